import ./fixtures { date, inn_holidays, inn_ledger, plan_for }

fn standard() -> Plan { plan_for("2026-03-23", nights: 8, horizon: 8) }

fn inn(plan: Plan, more_rows: Str = "") -> List<ComingNight> {
  of_hotel(
    ledger.parse(inn_ledger + more_rows).hotels[0],
    Sizes {},
    holidays.parse(inn_holidays),
    plan,
  ).nights
}

fn ComingNight.match_days(self) -> List<Int> { @matches.map(past => past.night.date.day) }

test "a coming night has its curve, its matches and a forecast" {
  tuesday = inn(standard())[0]
  expect tuesday.so_far == [3, 7, 3, 0, 0, 0, 0, 0]
  expect tuesday.match_days() == [3, 10, 17]
  expect tuesday.forecast == Forecast { likely: 8, low: 7, high: 9, usual: 12, outlook: :weak }
}

test "a night's forecast uses its own rooms and its own days left" {
  // Eight days out, only the 10th and the 17th had their first 7 and 8 rooms.
  rows = "Inn,7,booked,2026-03-20,2026-03-31,2026-04-01,9"
  next_tuesday = inn(Plan { ..standard(), season_days: 28 }, rows)[7]
  expect next_tuesday.match_days() == [3, 10, 17]
  expect next_tuesday.forecast
    == Forecast { likely: 15, low: 14, high: 19, usual: 12, outlook: :strong }
}

test "selling more lifts a night from weak to strong" {
  outlooks = [1, 2, 3, 5, 6].map(rooms => {
    inn(standard(), "Inn,7,booked,2026-03-23,2026-03-24,2026-03-25,{rooms}")[0].forecast?.outlook
  })

  expect outlooks.filter_map(outlook => outlook) == [:weak, :weak, :normal, :normal, :strong]
}

test "a night that's still to come is no match" {
  next_tuesday = inn(standard())[7]
  expect next_tuesday.match_days() == [10, 17]
  expect next_tuesday.forecast is none
}

test "a night that sold nothing is a match, but not one before the records begin" {
  nights =
    inn(standard(), "Inn,7,booked,2025-01-01,2025-02-01,2025-02-02,1\nInn,7,canceled,2025-01-02,,,")
  expect nights[1].match_days() == [6]
  expect nights[2].match_days() == [5, 12, 19]
}

test "a stay that's entered late doesn't stretch the records back to its arrival" {
  nights = inn(standard(), "Inn,7,booked,2026-02-26,2025-02-26,2026-02-27,1")
  expect nights[0].match_days() == [3, 10, 17]
  expect nights[1].match_days() == [6]

  // This one is in time, so the records reach back to last year's Fair.
  expect inn(standard(), "Inn,7,booked,2025-02-26,2025-02-26,2026-02-27,1")[1].match_days()
    == [11, 6]
}

test "a hotel where nobody has stayed has no matches" {
  rows = "Abbey,1,booked,2026-01-01,2026-02-01,2026-02-02,1\nAbbey,1,canceled,2026-01-02,,,"
  expect inn(standard(), rows).all(coming => coming.matches.is_empty() and coming.forecast is none)
}

test "history can be cut short, but not stretched" {
  expect inn(Plan { ..standard(), history_from: date("2026-03-10") })[0].match_days() == [10, 17]
  expect inn(Plan { ..standard(), history_from: date("2020-01-01") }) == inn(standard())
}

test "the night of the day itself is over" {
  expect inn(Plan { ..standard(), as_of: date("2026-03-17") })[6].match_days() == [3, 10, 17]
}

test "a hotel that hasn't opened has no matches" {
  expect inn(Plan { ..standard(), as_of: date("2026-03-02") })
    .all(coming => coming.matches.is_empty())
}

test "nothing that happens after the day shows" {
  later = each(
    "Inn,7,booked,2026-03-24,2026-03-24,2026-03-28,9",
    "Inn,7,booked,2026-03-24,2025-03-01,2026-03-28,9",
    "Inn,4,changed,2026-03-24,2026-03-25,2026-03-27,1",
    "Inn,1,canceled,2026-03-24,,,",
  )

  expect inn(standard(), later) == inn(standard())
}

type Offset = Int where 0 <= it <= 800
type Soon = Int where 1 <= it <= 8

fn after(start: Date, days: Int) -> Date { start.plus_days(days) else panic("it's near 2022") }

// The model puts the night's month and day into the years around the other date. No date here is
// near a leap day, which matching.tests covers.
fn is_in_season(night: Date, other: Date) -> Bool {
  [other.year - 1, other.year, other.year + 1].any(year => {
    Date.of(year, night.month, night.day) is some(same)
      and time.days_between(same, other).abs() <= 21
  })
}

test "the matches are all the nights that a search by hand finds" (
  opened: Offset,
  today: Offset,
  fair_in: Soon,
) {
  first = after(date("2021-01-01"), opened)
  as_of = after(date("2021-09-01"), today)
  fairs = [after(as_of, fair_in), after(as_of, fair_in - 361), after(as_of, fair_in - 709)]
  calendar = holidays.parse("date,holiday\n" + fairs.map(fair => "{fair},Fair").join("\n"))
  hotel = ledger.parse(
    "{fixtures.ledger_header}Inn,1,booked,{first},{first},{after(first, 1)},1"
  ).hotels[0]

  for coming in of_hotel(hotel, Sizes {}, calendar, Plan { ..standard(), as_of }).nights {
    night = coming.night.date
    expected = first.through(as_of).filter(past => {
      if fairs.has(night) { return fairs.has(past) }
      not fairs.has(past) and time.days_between(past, night) % 7 == 0 and is_in_season(night, past)
    })

    expect coming.matches.map(past => past.night.date) == expected
  }
}
