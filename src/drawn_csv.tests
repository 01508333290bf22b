// Helpers that write a CSV file in a drawn layout. They do it by hand, and not by the csv library.
import random

pub data Layout {
  shuffle: u16,  // seeds the order of the columns
  has_note: Bool,
  has_capitals: Bool,
  has_padding: Bool,
  quotes_everything: Bool,
  has_crlf: Bool,
  has_byte_order_mark: Bool,
  has_last_line_ending: Bool,
}

// Puts a row's cells, or anything else that has an item for each column, in the columns' order.
pub fn Layout.in_order<T: Copy>(self, items: [T]) -> List<T> {
  var ordered = copy items, rng = random.new(@shuffle)
  rng.shuffle(edit ordered)
  ordered
}

fn Layout.cell(self, value: Str) -> Text {
  padded = if @has_padding { " {value}\t" } else { "{value}" }
  needs_quotes = @quotes_everything or value.has(',') or value.has('"') or value.has('\n')
  if needs_quotes { `"` + padded.replace(`"`, `""`) + `"` } else { padded }
}

pub fn Layout.line(self, cells: [Text]) -> Text {
  @in_order(cells).map(cell => @cell(cell)).join(",")
}

pub fn Layout.file(self, lines: [Text]) -> Text {
  ending = if @has_crlf { "\r\n" } else { "\n" }
  var text: Text = if @has_byte_order_mark { "\u{feff}" } else { "" }
  text.add(lines.join(ending))
  if @has_last_line_ending { text.add(ending) }
  text
}

// Some of these differ only in case, and some could be mistaken for a comment or a header.
pub table Name | value: Str {
  plain        | "Ana"
  lowercase    | "ana"
  comma        | "Peña, Ana"
  quoted       | `5" disk`
  ditto        | `"`
  comment      | "#7"
  heading      | "event"
}
