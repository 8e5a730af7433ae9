import ./fixtures { date }
import ./holidays

const listed = """
  date,holiday
  2024-03-29,Easter
  2024-03-30,Easter
  2025-04-18,easter
  2025-04-19,easter
  2024-04-10,Eid
  2025-03-30,Eid
  2025-04-18,Fair
  2024-05-02,Fair
  """

fn is_match(night: Str, other: Str) -> Bool {
  calendar = holidays.parse(listed)
  resembles(calendar.night(date(night)), calendar.night(date(other)), 21)
}

test "an ordinary night matches its weekday in its season, in any year" {
  expect is_match("2025-06-20", each("2025-05-30", "2024-06-21", "2023-07-07"))
  expect not is_match("2025-06-20", each("2025-05-23", "2024-06-20", "2024-07-12"))
}

test "a season runs across the new year and the leap day" {
  expect is_match("2026-01-02", "2024-12-13")
  expect not is_match("2026-01-02", "2024-12-06")
  expect season_gap(date("2024-02-29"), date("2025-02-28")) == 0
}

test "the leap day doesn't count toward a season's reach" {
  expect season_gap(date("2024-02-20"), date("2024-03-13")) == 21
  expect season_gap(date("2024-02-29"), date("2024-03-01")) == 1
}

test "in common years, the gap between seasons is the days between the dates" {
  for first in date("2025-01-01").through(date("2025-12-31")) {
    for days in 0..=182 {
      second = first.plus_days(days) else panic("it's in 2025 or 2026")
      expect season_gap(first, second) == days and season_gap(second, first) == days
    }
  }
}

test "a holiday matches itself on another date and weekday" {
  expect is_match("2025-03-30", "2024-04-10")
  expect not is_match("2025-03-30", each("2024-03-30", "2024-03-24"))
}

test "each night of a long holiday matches only the same night" {
  expect is_match("2025-04-19", "2024-03-30")
  expect not is_match("2025-04-19", "2024-03-29")
}

test "a night with two holidays matches both" {
  expect is_match("2025-04-18", each("2024-03-29", "2024-05-02"))
}

test "an ordinary night doesn't match the holiday that fell there last year" {
  expect not is_match("2025-03-28", "2024-03-29")
  expect is_match("2025-03-28", "2024-03-22")
}

test "a past night needs three quarters of the coming night's size" {
  expect suits_size(12, each(9, 12, 1_000_000)) and not suits_size(12, 8)
  expect suits_size(13, 10) and not suits_size(13, 9)
}

test "a night of unknown size is compared with any that's open" {
  expect suits_size(1_000_000, none) and suits_size(none, none)
  expect not suits_size(0, none) and not suits_size(each(0, 1), 0) and not suits_size(0, 5)
}
