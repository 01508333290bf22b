// Reads the rows of a CSV file that a person keeps, by the columns that its header names. Each
// line is parsed alone, so that a stray quote can't swallow the lines after it.
//
// csv.named_reader would be shorter, but it refuses a blank row that isn't as wide as the header,
// and a repeated name even among the columns that nobody reads.
import csv

pub data InvalidLine { line: Int, reason: Text }

InvalidLine is Shown {
  fn text(self) -> Text { "line {@line}: {@reason}" }
}

const padding = ascii_set(" \t")

pub type Sheet {
  lines: List<Str>,
  pub readonly line: Size = 0,  // the current row's line, counted from 1
  cells: List<Text> = [],
  pub readonly header: List<Text> = [],
  pub readonly header_line: Int = 1,
}
  claim @line <= @lines.size

// A row's cells, as the csv library's own specification parses them.
pub type Cells = List<List<u8>>

spec fn is_filled(row: Cells) -> Bool {
  any cell in row { not utf8_chars(cell).all(char => is_blank_char(char)) }
}

spec fn filled_rows(lines: [Str]) -> List<Cells> {
  lines.map(line => csv.cells_of(line, ',')).filter(row => is_filled(row))
}

proof fn first_line_is_a_row_or_blank(lines: [Str], first: Int) {
  require 0 <= first < lines.size

  spec row = csv.cells_of(lines[first], ',')
  claim filled_rows(lines[first..])
    == (if is_filled(row) { [row] } else { [] }) + filled_rows(lines[first + 1..])
}

// A row for each line of a file that has anything in any cell. The first is the header.
pub spec fn rows_of(file: Str) -> List<Cells> { filled_rows(file.lines()) }

pub spec fn has_heading(header: Cells, heading: Str) -> Bool {
  any cell in header { cell.trim().lower_ascii() == heading.bytes }
}

// Whether `row` has this value under this heading.
pub spec fn has_cell(header: Cells, row: Cells, heading: Str, value: Str) -> Bool {
  any column in 0..min(header.size, row.size) {
    header[column].trim().lower_ascii() == heading.bytes
      and row[column].trim_chars(padding) == value.bytes
  }
}

pub spec fn Sheet.row(self) -> Cells { @cells.map(cell => cell.bytes) }
pub spec fn Sheet.rows_left(self) -> List<Cells> { filled_rows(@lines[@line..]) }

// Reads as far as the header, which is the first row that isn't blank.
pub fn Sheet.new(text: Str) -> Sheet {
  claim if succeeds {
    rows_of(text) == if result.header.is_empty() { [] } else { [result.row()] + result.rows_left() }
  }

  claim if succeeds and not result.header.is_empty() {
    result.header.size == result.row().size and every column in 0..result.header.size {
      result.header[column].bytes == result.row()[column].trim().lower_ascii()
    }
  }

  var sheet = Sheet { lines: text.lines() }
  if sheet.next_filled_row() {
    sheet.header = sheet.cells.map(name => name.trim().lower_ascii())
    sheet.header_line = sheet.line
  }

  sheet
}

// The position of the one column that has this name.
pub fn Sheet.column(self, name: Str) -> Size {
  claim if succeeds { result < @header.size and @header[result] == name }

  position = @header.find_where(heading => heading == name)
    else fail InvalidLine { line: @header_line, reason: "the header has no column called {name}" }

  if @header[position + 1..].any(heading => heading == name) {
    fail InvalidLine { line: @header_line, reason: "two columns have the same name" }
  }

  position
}

// The same, for a column that the header may leave out.
pub fn Sheet.optional_column(self, name: Str) -> Size? {
  if @header.any(heading => heading == name) { @column(name) } else { none }
}

// Moves to the next row that isn't blank, or returns false if there's none.
pub fn Sheet.next(edit self) -> Bool {
  claim @header == old @header
  claim if succeeds and result { @row().size == @header.size }
  claim if succeeds {
    (old self).rows_left() == if result { [@row()] + @rows_left() } else { [] }
  }

  if not @next_filled_row() { return false }

  // A stray comma would otherwise shift a cell into the wrong column.
  if @cells.size != @header.size {
    fail @mistake("a row has a different number of cells than the header")
  }

  true
}

// The current row's cell in this column, without the spaces and tabs around it.
pub fn Sheet.cell(self, column: Size) -> Str {
  claim column < @row().size and result.bytes == @row()[column].trim_chars(padding)

  @cells[column].trim_chars(padding)
}

pub fn Sheet.mistake(self, reason: Str) -> InvalidLine { InvalidLine { line: @line, reason } }

// The mistake of a cell, in the current row and under this heading, that isn't what's expected.
pub fn Sheet.bad_cell(self, heading: Str, expected: Str) -> InvalidLine {
  is_empty = @cell(@column(heading)) == ""
  @mistake("{heading}: {if is_empty { "is empty, but " } else { "" }}must be {expected}")
}

// A spreadsheet saves a cleared row as a line of commas.
fn Sheet.next_filled_row(edit self) -> Bool {
  claim @header == old @header
  claim if succeeds and result { @cells.size > 0 }
  claim if succeeds {
    (old self).rows_left() == if result { [@row()] + @rows_left() } else { [] }
  }

  while @line < @lines.size {
    invariant @rows_left() == (old self).rows_left()

    proof first_line_is_a_row_or_blank(@lines, @line)
    @line += 1
    @cells = split_cells(@lines[@line - 1]) catch problem { fail @mistake(explain(problem)) }
    if not @cells.all(cell => cell.is_blank()) { return true }
  }

  false
}

fn split_cells(line: Str) -> List<Text> {
  claim if succeeds { result.map(cell => cell.bytes) == csv.cells_of(line, ',') }

  // The parser would accept a CR between quotes.
  if line.has('\r') { fail csv.ErrorKind.bare_cr }

  // Unlike csv.reader, this keeps a byte-order mark, which may only start the file.
  var reader = csv.reader_with_blank_lines(line, ',')
  has_row = reader.next() catch e { fail e.kind }
  if has_row { reader.row } else { [""] }
}

fn explain(problem: csv.ErrorKind) -> Text {
  if problem is :unclosed_quote | :bare_cr {
    "{problem.message()}: a cell can't span lines, and a stray \" may be the cause"
  } else {
    "{problem.message()}"
  }
}
