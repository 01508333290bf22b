// Reads the rows of a CSV file that a person keeps, by the columns that its header names.
//
// csv.named_reader would be shorter, but it refuses a blank row that isn't as wide as the header,
// and a repeated name even among the columns that nobody reads.
import csv

pub data InvalidLine { line: Int, reason: Text }

InvalidLine is Shown {
  fn text(self) -> Text { "line {@line}: {@reason}" }
}

const padding = ascii_set(" \t")

pub type Sheet { reader: csv.Reader, header: List<Text>, pub readonly header_line: Int }

// Reads as far as the header, which is the first row that isn't blank.
pub fn Sheet.new(text: Str) -> Sheet {
  var reader = csv.reader(text, ',')
  if not next_filled_row(edit reader) { return Sheet { reader, header: [], header_line: 1 } }

  header = reader.row.map(name => name.trim().lower_ascii())
  header_line = reader.line
  Sheet { reader, header, header_line }
}

// The position of the one column that has this name.
pub fn Sheet.column(self, name: Str) -> Size {
  position = @header.find_where(heading => heading == name)
    else fail InvalidLine { line: @header_line, reason: "the header has no column called {name}" }

  if @header[position + 1..].any(heading => heading == name) {
    fail InvalidLine { line: @header_line, reason: "two columns have the same name" }
  }

  position
}

// Moves to the next row that isn't blank, or returns false if there's none.
pub fn Sheet.next(edit self) -> Bool {
  if not next_filled_row(edit @reader) { return false }

  // A stray comma would otherwise shift a cell into the wrong column.
  if @reader.row.size != @header.size {
    fail @mistake("a row has a different number of cells than the header")
  }

  true
}

// The current row's cell in this column, without the spaces and tabs around it.
pub fn Sheet.cell(self, column: Size) -> Str { @reader.row[column].trim_chars(padding) }

pub fn Sheet.line(self) -> Int { @reader.line }

pub fn Sheet.mistake(self, reason: Str) -> InvalidLine { InvalidLine { line: @line(), reason } }

// A spreadsheet saves a cleared row as a line of commas.
fn next_filled_row(edit reader: csv.Reader) -> Bool {
  while (reader.next() catch e {
    fail InvalidLine { line: e.line, reason: "{e.kind.message()}" }
  }) {
    if not reader.row.all(cell => cell.is_blank()) { return true }
  }

  false
}
