import ./fixtures { date }

fn labels(rows: Str, dates: [Str]) -> List<Text> {
  calendar = parse("date,holiday\n{rows}")
  dates.map(each => calendar.night(date(each)).holiday_label())
}

test "a long holiday's nights are numbered afresh each year, in whatever order they're listed" {
  rows = "2026-04-04,Easter\n2025-04-18,Easter\n2026-04-03,EASTER"
  expect labels(rows, ["2025-04-18", "2026-04-03", "2026-04-04", "2026-04-05"])
    == ["Easter", "EASTER", "Easter, night 2", ""]
}

test "two holidays may share a night, and a repeated row counts once" {
  rows = "2026-04-02,Passover\n2026-04-03,Easter\n2026-04-03,Passover\n2026-04-03,easter"
  expect labels(rows, ["2026-04-03"]) == ["Easter + Passover, night 2"]
}

test "the list may be empty, but a holiday needs a name" {
  expect labels("", ["2026-04-03"]) == [""]
  expect labels("2026-04-03,", []) fails sheet.BadRow {
    line: 2,
    message: "holiday: can't be blank",
  }
}

test "a long holiday runs across the new year and the leap day, and a gap starts it again" {
  rows = "2023-12-31,Gala\n2024-01-01,Gala\n2024-01-03,Gala\n2024-02-28,Fair\n2024-03-01,Fair"
  expect labels(rows, ["2024-01-01", "2024-01-03", "2024-03-01"])
    == ["Gala, night 2", "Gala", "Fair"]
  expect labels("{rows}\n2024-02-29,Fair", ["2024-03-01"]) == ["Fair, night 3"]
}

test "one holiday doesn't carry on another's numbering" {
  expect labels("2026-04-02,Fair\n2026-04-03,Easter", ["2026-04-03"]) == ["Easter"]
}

type DayOfWeek = Int where 1 <= it <= 7
type Spelling = fete | upper_fete | fair

table spelled(spelling: Spelling) -> Str {
  :fete       => "fête"
  :upper_fete => " FÊTE"
  :fair       => "fair"
}

test "each night is numbered by counting back through the file" (
  rows: List<(DayOfWeek, Spelling)>,
) {
  lines = rows.map(((day, spelling)) => "2026-06-0{day},{spelled(spelling)}")
  calendar = parse("date,holiday\n{lines.join("\n")}")
  for day in 1..=7 {
    var expected = List<(Text, Int)>()
    for key in ["fair", "fête"] {
      days = rows.filter(row => (row.1 is :fair) == (key == "fair")).map(row => Int(row.0))
      var position = 0
      while days.has(day - position) { position += 1 }
      if position > 0 { expected.push((key, position)) }
    }

    found = calendar.night(date("2026-06-0{day}")).holidays
    expect found.map(holiday => (holiday.key, holiday.position)).sorted() == expected
  }
}
