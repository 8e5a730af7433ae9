// Reads the rows of a CSV file as records, and reports each kind of mistake in the same way.
import csv

pub data BadRow { line: Int, message: Text }

pub data Row<T> { line: Int, record: T }

pub type Name = Text where not it.is_blank(), "can't be blank"

// Columns are found by name, in any order or case, and those that T doesn't have are ignored.
pub fn rows<T: csv.Csv + Owned>(text: Str) -> List<Row<T>> {
  var rows = List<Row<T>>()
  {
    var reader = csv.named_reader(text, ',')
    reader.rename_columns(name => name.trim().lower_ascii())
    for name in csv.column_names<T>() {
      if not reader.names.has(name) {
        fail BadRow { line: 1, message: "the header has no column called {name}" }
      }
    }

    while reader.next() {
      if reader.row.all(cell => cell.is_blank()) { continue }
      record = reader.decode<T>(csv.RecordOptions { trim_cells: true })
      rows.push(Row { line: reader.line, record })
    }
  } catch e {
    fail match e {
      BadRow(bad) => bad
      csv.ParseError(bad) => BadRow { line: bad.line, message: "{bad.kind.message()}" }
      csv.RecordError(bad) => BadRow { line: bad.line, message: "{bad.column}: {bad.message}" }
    }
  }

  rows
}
