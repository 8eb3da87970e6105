// Reads the rows of a CSV file whose first line names its columns.
import csv

pub type Rows { reader: csv.Reader }

// Returns none unless the file has all of these columns. Their names are in lower case, and the
// file's may be in any.
pub fn open(text: Str, columns: [Str]) -> Rows? {
  var reader = csv.named_reader(text, ',')
  reader.rename_columns(name => name.trim().lower_ascii())
  if columns.all(column => reader.names.has(column)) { Rows { reader } } else { none }
}

// Moves to the next row, and returns false if there's none.
pub fn Rows.next(edit self) -> Bool {
  while @reader.next() {
    // A spreadsheet may leave rows of bare commas at the end.
    if not @reader.row.all(cell => cell.is_blank()) { return true }
  }

  false
}

// The line of the file on which this row starts.
pub fn Rows.line(self) -> Int { @reader.line }

// `column` is one of those that `open` was given. The cell keeps any spaces around it.
pub fn Rows.cell(self, column: Str) -> Str {
  @reader.get(column) else panic("the header was checked")
}
