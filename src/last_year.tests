import ./fixtures { date }
import ./holidays

fn last_years(night: Str, holiday_rows: [Str] = [], season_days: SeasonDays = 21) -> Text {
  calendar = holidays.parse("date,holiday\n{holiday_rows.join("\n")}")
  found = night_for(calendar.night(date(night)), calendar, season_days) else return "none"
  "{found.date}"
}

test "an ordinary night goes back 364 days, even across a leap day" {
  expect last_years("2026-06-08") == "2025-06-09"
  expect last_years("2025-02-27") == "2024-02-29"
}

test "the calendar's first year has none before it" {
  expect last_years("0000-12-30") == "0000-01-01"
  expect last_years("0000-12-29") == "none"
  expect last_years("0000-12-01", ["0000-01-01,Fair", "0000-12-01,Fair"]) == "0000-01-01"
}

const easters: List<Str> = [
  "2024-03-29,Easter",
  "2024-03-30,Easter",
  "2025-04-18,Easter",
  "2025-04-19,Easter",
  "2026-04-03,Easter",
  "2026-04-04,Easter",
  "2026-04-05,Easter",
]

test "a holiday goes back to the same night of last year's, whichever way it moved" {
  expect last_years("2026-04-03", easters) == "2025-04-18"
  expect last_years("2026-04-04", easters) == "2025-04-19"
  expect last_years("2025-04-19", easters) == "2024-03-30"
}

test "a holiday is never set beside an ordinary night or another holiday" {
  expect last_years(each("2026-04-05", "2024-03-29"), easters) == "none"
  expect last_years("2026-06-08", ["2025-06-09,Gala", "2026-06-08,Fair"]) == "none"
}

test "an ordinary night is never set beside a holiday, or a night out of its season" {
  expect last_years("2026-04-17", easters) == "none"
  expect last_years("2026-06-08", season_days: 0) == "none"
  expect last_years("2026-06-08", season_days: 1) == "2025-06-09"
  expect last_years("2025-02-26", season_days: 1) == "none"
}

test "a holiday that's half a year or more from its place isn't last year's" {
  near = each("2024-12-10", "2025-12-07")
  expect last_years("2026-06-08", ["2026-06-08,Fair", "{near},Fair"]) == near
  far = each("2024-12-09", "2025-12-08")
  expect last_years("2026-06-08", ["2026-06-08,Fair", "{far},Fair"]) == "none"
}

test "of several nights, it's the nearest to 364 days back, and then the earlier" {
  fairs: List<Str> = ["2026-06-08,Fair", "2025-06-02,Fair", "2025-06-16,Fair"]
  expect last_years("2026-06-08", fairs) == "2025-06-02"
  expect last_years("2026-06-08", fairs + ["2026-06-08,Gala", "2025-06-15,Gala"]) == "2025-06-15"
}
