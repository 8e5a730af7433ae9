import ./fixtures { date, inn_holidays, inn_ledger }

fn standard() -> Plan {
  Plan {
    as_of: date("2026-03-23"),
    nights: 8,
    horizon: 8,
    history_from: none,
    season_days: 21,
    policy: Policy { min_matches: 3, margin: 15 },
  }
}

fn inn(plan: Plan, more_rows: Str = "") -> List<ComingNight> {
  of_hotel(
    ledger.parse(inn_ledger + more_rows).hotels[0],
    holidays.parse(inn_holidays),
    plan,
  ).nights
}

fn ComingNight.match_days(self) -> List<Int> { @matches.map(past => past.night.date.day) }

test "a coming night has its curve, its matches and a forecast" {
  tuesday = inn(standard())[0]
  expect tuesday.so_far == [3, 7, 3, 0, 0, 0, 0, 0]
  expect tuesday.match_days() == [3, 10, 17]
  expect tuesday.forecast == Forecast { likely: 8, low: 7, high: 9, usual: 12, outlook: :weak }
}

test "a night that's still to come is no match" {
  next_tuesday = inn(standard())[7]
  expect next_tuesday.match_days() == [10, 17]
  expect next_tuesday.forecast is none
}

test "a night that sold nothing is a match, but not one before the records begin" {
  nights =
    inn(standard(), "Inn,7,booked,2025-01-01,2025-02-01,2025-02-02,1\nInn,7,canceled,2025-01-02,,,")
  expect nights[1].match_days() == [6]
  expect nights[2].match_days() == [5, 12, 19]
}

test "history can be cut short, but not stretched" {
  expect inn(Plan { ..standard(), history_from: date("2026-03-10") })[0].match_days() == [10, 17]
  expect inn(Plan { ..standard(), history_from: date("2020-01-01") }) == inn(standard())
}

test "the night of the day itself is over" {
  expect inn(Plan { ..standard(), as_of: date("2026-03-17") })[6].match_days() == [3, 10, 17]
}

test "a hotel that hasn't opened has no matches" {
  expect inn(Plan { ..standard(), as_of: date("2026-03-02") })
    .all(coming => coming.matches.is_empty())
}

test "nothing that happens after the day shows" {
  later = each(
    "Inn,7,booked,2026-03-24,2026-03-24,2026-03-28,9",
    "Inn,7,booked,2026-03-24,2025-03-01,2026-03-28,9",
    "Inn,4,changed,2026-03-24,2026-03-25,2026-03-27,1",
    "Inn,1,canceled,2026-03-24,,,",
  )

  expect inn(standard(), later) == inn(standard())
}
