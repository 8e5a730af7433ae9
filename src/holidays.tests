import ./fixtures { date }

fn labels(rows: Str, dates: [Str]) -> List<Text> {
  calendar = parse("date,holiday\n{rows}")
  dates.map(each => calendar.night(date(each)).holiday_label())
}

test "a long holiday's nights are numbered afresh each year, in whatever order they're listed" {
  rows = "2026-04-04,Easter\n2025-04-18,Easter\n2026-04-03,EASTER"
  expect labels(rows, ["2025-04-18", "2026-04-03", "2026-04-04", "2026-04-05"])
    == ["Easter", "EASTER", "Easter, night 2", ""]
}

test "two holidays may share a night, and a repeated row counts once" {
  rows = "2026-04-02,Passover\n2026-04-03,Easter\n2026-04-03,Passover\n2026-04-03,easter"
  expect labels(rows, ["2026-04-03"]) == ["Easter + Passover, night 2"]
}

test "the list may be empty, but a holiday needs a name" {
  expect labels("", ["2026-04-03"]) == [""]
  expect labels("2026-04-03,", []) fails sheet.BadRow {
    line: 2,
    message: "holiday: can't be blank",
  }
}
