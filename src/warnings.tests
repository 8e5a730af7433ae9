import ./fixtures { date, ledger_header, plan_for }
import ./holidays
import ./pace

expect future_date(none, date("2026-03-24"), date("2026-03-23")).is_empty()
expect future_date(none, date("2026-03-25"), date("2026-03-23")).size == 1

// The spans that are warned of, for a hotel with a week's stay from each of `arrivals`. The one
// coming night is a Fair, as was the night `fair`.
fn spans(arrivals: [Str], fair: Str, as_of: Str = "2025-12-01", size_rows: Str = "") -> List<Text> {
  rows = arrivals.map(day => "Inn,{day},booked,2024-01-01,{day},{later(day, 7)},1")
  hotel = ledger.parse(ledger_header + rows.join("\n")).hotels[0]
  calendar = holidays.parse("date,holiday\n{fair},Fair\n{later(as_of, 1)},Fair")
  plan = plan_for(as_of, nights: 1, horizon: 1)
  own = sizes.parse("hotel,from,rooms\n{size_rows}").sizes_of("Inn")
  matched_lulls(pace.of_hotel(hotel, own, calendar, plan), plan.as_of)
    .filter_map(warning => warning.strip_prefix("no stay began from "))
    .map(rest => rest.cut(',').0)
}

fn later(day: Str, days: Int) -> Date { date(day).plus_days(days) else panic("it's near 2025") }

test "91 nights with no new stay are too many, but 90 aren't" {
  expect spans(["2025-01-01", "2025-04-02"], fair: "2025-02-01").is_empty()
  expect spans(["2025-04-03", "2025-01-01"], fair: "2025-02-01") == ["2025-01-02 to 2025-04-02"]
}

test "a closed season is passed over unless it has a match" {
  arrivals = ["2025-01-01", "2025-06-01"]
  expect spans(arrivals, fair: each("2025-01-01", "2025-06-01")).is_empty()
  expect spans(arrivals, fair: each("2025-01-02", "2025-05-31")) == ["2025-01-02 to 2025-05-31"]
}

test "the last lull ends on the as-of day, whatever is booked after it" {
  arrivals = ["2025-01-01", "2025-06-01"]
  expect spans(arrivals, fair: "2025-02-01", as_of: "2025-04-01").is_empty()
  expect spans(arrivals, fair: "2025-02-01", as_of: "2025-04-02") == ["2025-01-02 to 2025-04-02"]
  expect spans(arrivals, fair: "2025-07-01") == ["2025-06-02 to 2025-12-01"]
}

test "closed nights don't count toward the 90, but are within the warning's dates" {
  // The 150 nights from January 2 to May 31 have no new stay. These close 60 of them, and then 59.
  arrivals = ["2025-01-01", "2025-06-01"]
  for (closes, opens, warned) in [
    ("2025-01-02", "2025-03-03", false),
    ("2025-01-03", "2025-03-03", true),
    ("2025-04-02", "2025-07-01", false),
    ("2025-04-03", "2025-07-01", true),
  ] {
    size_rows = "Inn,{closes},0\nInn,{opens},5"
    expect spans(arrivals, fair: "2025-03-15", size_rows: size_rows)
      == if warned { ["2025-01-02 to 2025-05-31"] } else { [] }
  }
}

test "a lull is passed over if its only like night was closed" {
  size_rows = "Inn,2025-02-01,0\nInn,2025-02-02,5"
  expect spans(["2025-01-01", "2025-06-01"], fair: "2025-02-01", size_rows: size_rows).is_empty()
}
