// What the CSV inputs have in common.
import csv
import unicode

// Why a file was refused. A row is never skipped, since it may be the one that protects others.
pub data Invalid { message: Text }

pub fn invalid(line: Int, problem: Str) -> Invalid { Invalid { message: "line {line}: {problem}" } }

// The cells of one row, in the order that their columns were asked for, without spaces around them.
pub data Row { line: Int, cells: List<Text> }

// Reads the named columns, and ignores any others.
pub fn rows(text: Str, columns: [Str]) -> List<Row> {
  var reader = csv.named_reader(text, ',') catch e { fail Invalid { message: "{e}" } }
  positions = columns.map(column => {
    reader.names.find_where(name => name == column)
      else fail invalid(1, "there's no column named {column}")
  })

  var found = List<Row>()
  while (reader.next() catch e { fail Invalid { message: "{e}" } }) {
    cells = positions.map(at => Text(unicode.trim(reader.row[at])))
    found.push(Row { line: reader.line, cells })
  }

  found
}
