data Tally { name: Text, count: Int }

Tally is csv.Csv

type Few = Int where 0 <= it <= 5

// A column that no record uses, with the same cell in every row.
data OtherColumn { at: Few, title: Few, cell: Text }

data EmptyRow { at: Few, commas: Few, is_spaced: Bool }

const other_titles: List<Text> = ["", " ", "note", "Note", " note", "a,\nb"]

fn quoted(cell: Str) -> Text { "\"{cell.replace("\"", "\"\"")}\"" }

test "other columns and empty rows change no record, and each keeps its line" (
  counts: List<Int>,
  others: List<OtherColumn>,
  empties: List<EmptyRow>,
) {
  var grid: List<List<Text>> = [["Count", "name"]]
  for count in counts { grid.push(["{count}", "Lee,\n\"{count}\""]) }
  for other in others {
    for at, edit cells in grid {
      cell = if at == 0 { other_titles[other.title] } else { other.cell }
      cells.insert(other.at % (cells.size + 1), cell)
    }
  }

  var text = "", expected = List<Row<Tally>>()
  for at in 0..=grid.size {
    for empty in empties.filter(each => each.at == at) {
      text.add("{",".repeat(empty.commas)}{if empty.is_spaced { " \t" } else { "" }}\r\n")
    }

    cells = grid.get(at) else break
    if counts.get(at - 1) is some(count) {
      record = Tally { name: "Lee,\n\"{count}\"", count }
      expected.push(Row { line: text.count("\n") + 1, record })
    }

    text.add("{cells.map(cell => quoted(cell)).join(",")}\n")
  }

  expect rows<Tally>(text) == expected
}

test "a column that's used may not be repeated" {
  expect rows<Tally>("name,count,{each("count", " Count")}\nLee,1,2") fails BadRow { line: 1, .. }
}

// It may be the only sign that a cell was split at a comma, or that the file was cut short.
test "a row that isn't empty must be as wide as the header" {
  expect rows<Tally>(
    "name,count,note\n{each("Lee,1", "Lee,1,,", "Lee,1,200,x", ",,,x")}"
  ) fails BadRow { line: 2, message: "a row has a different number of cells than the header" }
}

test "a cell may hold any text, and loses only the spaces around it" (name: Text) {
  expect rows<Tally>("name,count\n{quoted(name)},1").map(row => row.record)
    == [Tally { name: name.trim_chars(ascii_set(" \t")), count: 1 }]
}
