// Helpers that draw text from the pieces that CSV or a spreadsheet treats specially.

pub table Piece | text: Str {
  letter        | "ñ"
  digit         | "1"
  space         | " "
  tab           | "\t"
  comma         | ","
  semicolon     | ";"
  quote         | `"`
  mark          | "'"
  newline       | "\n"
  equals        | "="
  plus          | "+"
  minus         | "-"
  at            | "@"
}

pub fn text_of(pieces: [Piece], suffix: Str) -> Text {
  pieces.map(piece => piece.text).join("") + suffix
}
