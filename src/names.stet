// The rules on a log's clerks and tasks. A slip in a name would split someone's work in two, so
// each name needs a letter or a digit, and no two may differ only in capitals, white space or
// invisible characters.
import unicode
import ./office { Assignment }
import ./sheet { Sheet }

// The clerks and the tasks of the finished lines so far.
pub type Names { clerks: Spellings, tasks: Spellings }

pub fn Names.new() -> Names { Names { clerks: Spellings(), tasks: Spellings() } }

pub spec fn Names.has(self, assignment: Assignment) -> Bool {
  @clerks.has(assignment.clerk) and @tasks.has(assignment.task)
}

// Adds the clerk and the task of the sheet's current row, or refuses that row.
pub fn Names.add(edit self, rows: Sheet, assignment: Assignment) {
  claim if succeeds { @has(assignment) }
  claim every earlier: Assignment {
    if succeeds and (old self).has(earlier) {
      @has(earlier)
        and not clash(assignment.clerk, earlier.clerk)
        and not clash(assignment.task, earlier.task)
    }
  }

  add_name(edit @clerks, rows, "clerk", assignment.clerk)
  add_name(edit @tasks, rows, "task", assignment.task)
}

fn add_name(edit known: Spellings, rows: Sheet, heading: Str, name: Str) {
  if not name.chars.any(is_letter_or_digit) {
    fail rows.bad_cell(heading, "a name with a letter or a digit")
  }

  if known.add(name, rows.line) is some(line) {
    difference = "capitals, white space or invisible characters"
    fail rows.mistake("the {heading} differs only in {difference} from the one on line {line}")
  }
}

// Unicode counts the Hangul fillers as letters, but they're invisible.
fn is_letter_or_digit(char: Char) -> Bool {
  (unicode.is_letter(char) or unicode.is_digit(char)) and not unicode.is_default_ignorable(char)
}

// A name's code points with their case folded, and without any that are White_Space or
// Default_Ignorable_Code_Point. The blank ones are all of the former and a few of the latter.
spec fn visible_chars(name: Str) -> List<Int> {
  utf8_chars(unicode.folded(name))
    .filter(code => not is_blank_char(code) and not unicode.is_default_ignorable_spec(code))
}

// Whether two names differ, but only in capitals, white space or invisible characters.
pub spec fn clash(name: Str, other: Str) -> Bool {
  name != other and visible_chars(name) == visible_chars(other)
}

// unicode.name_key would also match names that differ in their letters, like "Weiß" and "Weiss".
fn key_of(name: Str) -> Text {
  claim result.bytes == unicode.utf8_of_chars(visible_chars(name))

  var key = ""
  for char in unicode.fold_simple(name).chars {
    if not char.is_space() and not unicode.is_default_ignorable(char) { key.push_char(char) }
  }

  // Text is decided by its characters, so names with the same visible ones get the same key.
  prove utf8_chars(key) == visible_chars(name)
  proof unicode.utf8_round_trips_text(key)
  key
}

data Spelling { name: Text, line: Int }

// How each name was first spelled, by its key.
type Spellings { first: Map<Text, Spelling> }

fn Spellings.new() -> Spellings { Spellings { first: Map() } }

// Whether this name was added, spelled exactly like this.
spec fn Spellings.has(self, name: Str) -> Bool {
  any key, spelling in @first {
    key.bytes == unicode.utf8_of_chars(visible_chars(name)) and spelling.name == name
  }
}

// Adds the name, unless it was already spelled in a way that clashes. Then it returns the line that
// first had that spelling.
fn Spellings.add(edit self, name: Str, line: Int) -> Int? {
  claim if result is none { @has(name) }
  claim every other: Text {
    if (old self).has(other) { @has(other) }
  }

  claim every other: Text {
    if result is none and (old self).has(other) { not clash(name, other) }
  }

  first = @first.get_or_insert_by(key_of(name), () => Spelling { name, line })
  if first.name == name { none } else { first.line }
}
