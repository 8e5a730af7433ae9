// Reads the rows of a CSV file as records, and reports each kind of mistake in the same way.
import csv

pub data BadRow { line: Int, message: Text }

pub data Row<T> { line: Int, record: T }

pub type Name = Text where not it.is_blank(), "can't be blank"

// CSV with only the columns and rows that matter, and the line of the file that each row came from.
data Excerpt { text: Text, lines: List<Int> }

// Columns are found by name, in any order or case, and those that T doesn't have are ignored.
pub fn rows<T: csv.Csv + Owned>(text: Str) -> List<Row<T>> {
  wanted = excerpt(text, csv.column_names<T>()) catch csv.ParseError(bad) {
    fail BadRow { line: bad.line, message: "{bad.kind.message()}" }
  }

  var rows = List<Row<T>>()
  {
    var reader = csv.named_reader(wanted.text, ',')
    while reader.next() {
      line = wanted.lines[rows.size]
      record = reader.decode<T>(csv.RecordOptions { trim_cells: true }) catch bad {
        fail BadRow { line, message: "{bad.column}: {bad.message}" }
      }

      rows.push(Row { line, record })
    }
  } catch csv.ParseError(_) {
    panic("an excerpt is well formed")
  }

  rows
}

// A named reader would refuse the file itself over a repeated column or a short row, even one
// that's to be ignored.
fn excerpt(text: Str, names: [Text]) -> Excerpt {
  var reader = csv.reader(text, ',')
  header: List<Text> = if next_filled(edit reader) {
    reader.row.map(title => title.trim().lower_ascii())
  } else {
    []
  }

  columns = names.map(name => column_of(header, name, reader.line))

  var writer = csv.Writer.for_programs(','), lines = List<Int>()
  writer.write_row(names)
  while next_filled(edit reader) {
    if reader.row.size != header.size {
      fail csv.ParseError { line: reader.line, kind: :wrong_cell_count }
    }

    for column in columns { writer.write_cell(reader.row[column]) }
    writer.end_row()
    lines.push(reader.line)
  }

  Excerpt { text: writer.take_text(), lines }
}

// Moves on to the next row that isn't empty, if there is one.
fn next_filled(edit reader: csv.Reader) -> Bool {
  while reader.next() {
    if reader.row.any(cell => not cell.is_blank()) { return true }
  }

  false
}

fn column_of(header: [Text], name: Text, line: Int) -> Int {
  if header.count(title => title == name) > 1 {
    fail BadRow { line, message: "the header has more than one column called {name}" }
  }

  header.find(name) else fail BadRow { line, message: "the header has no column called {name}" }
}
