// Reads the rows of a CSV file that a person keeps, by the columns that its header names.
//
// csv.named_reader would be shorter, but it refuses a blank row that isn't as wide as the header,
// and a repeated name even among the columns that nobody reads.
import csv

pub data InvalidLine { line: Int, reason: Text }

InvalidLine is Shown {
  fn text(self) -> Text { "line {@line}: {@reason}" }
}

const padding = ascii_set(" \t")

pub type Sheet {
  reader: csv.Reader,
  pub readonly header: List<Text>,
  pub readonly header_line: Int,
}
  claim @reader.separator_byte() == ',' and not @reader.is_exact()

// A row's cells, as the csv library's own specification parses them.
pub type Cells = List<List<u8>>

spec fn is_filled(row: Cells) -> Bool {
  any cell in row { not utf8_chars(cell).all(char => is_blank_char(char)) }
}

spec fn filled_rows(text: [u8]) -> List<Cells> {
  csv.table_of(text, ',').filter(row => is_filled(row))
}

// A row for each line of a file that has anything in any cell. The first is the header.
pub spec fn rows_of(file: Str) -> List<Cells> {
  file.lines().map(line => csv.cells_of(line, ',')).filter(row => is_filled(row))
}

// Whether `row` has this value under this heading.
pub spec fn has_cell(header: Cells, row: Cells, heading: Str, value: Str) -> Bool {
  any column in 0..min(header.size, row.size) {
    header[column].trim().lower_ascii() == heading.bytes
      and row[column].trim_chars(padding) == value.bytes
  }
}

spec fn current_row(reader: csv.Reader) -> Cells { reader.row.map(cell => cell.bytes) }

pub spec fn Sheet.row(self) -> Cells { current_row(@reader) }
pub spec fn Sheet.rows_left(self) -> List<Cells> { filled_rows(@reader.remaining()) }

// Reads as far as the header, which is the first row that isn't blank.
pub fn Sheet.new(text: Str) -> Sheet {
  claim if succeeds {
    rows_of(text) == if result.header.is_empty() { [] } else { [result.row()] + result.rows_left() }
  }

  claim if succeeds and not result.header.is_empty() {
    result.header.size == result.row().size and every column in 0..result.header.size {
      result.header[column].bytes == result.row()[column].trim().lower_ascii()
    }
  }

  var reader = csv.reader(text, ',')
  if not next_filled_row(edit reader) { return Sheet { reader, header: [], header_line: 1 } }

  header = reader.row.map(name => name.trim().lower_ascii())
  header_line = reader.line
  Sheet { reader, header, header_line }
}

// The position of the one column that has this name.
pub fn Sheet.column(self, name: Str) -> Size {
  claim if succeeds { result < @header.size and @header[result] == name }

  position = @header.find_where(heading => heading == name)
    else fail InvalidLine { line: @header_line, reason: "the header has no column called {name}" }

  if @header[position + 1..].any(heading => heading == name) {
    fail InvalidLine { line: @header_line, reason: "two columns have the same name" }
  }

  position
}

// Moves to the next row that isn't blank, or returns false if there's none.
pub fn Sheet.next(edit self) -> Bool {
  claim @header == old @header
  claim if succeeds and result { @row().size == @header.size }
  claim if succeeds {
    (old self).rows_left() == if result { [@row()] + @rows_left() } else { [] }
  }

  if not next_filled_row(edit @reader) { return false }

  // A stray comma would otherwise shift a cell into the wrong column.
  if @reader.row.size != @header.size {
    fail @mistake("a row has a different number of cells than the header")
  }

  true
}

// The current row's cell in this column, without the spaces and tabs around it.
pub fn Sheet.cell(self, column: Size) -> Str {
  claim column < @row().size and result.bytes == @row()[column].trim_chars(padding)

  @reader.row[column].trim_chars(padding)
}

pub fn Sheet.line(self) -> Int { @reader.line }

pub fn Sheet.mistake(self, reason: Str) -> InvalidLine { InvalidLine { line: @line(), reason } }

// A spreadsheet saves a cleared row as a line of commas.
fn next_filled_row(edit reader: csv.Reader) -> Bool {
  proved require reader.separator_byte() == ',' and not reader.is_exact()
  claim reader.separator_byte() == ',' and not reader.is_exact()
  claim if succeeds and result { reader.row.size > 0 }
  claim if succeeds {
    filled_rows((old reader).remaining())
      == if result { [current_row(reader)] + filled_rows(reader.remaining()) } else { [] }
  }

  while (reader.next() catch e {
    fail InvalidLine { line: e.line, reason: "{e.kind.message()}" }
  }) {
    invariant reader.separator_byte() == ',' and not reader.is_exact()
    invariant filled_rows(reader.remaining()) == filled_rows((old reader).remaining())

    if not reader.row.all(cell => cell.is_blank()) { return true }
  }

  false
}
