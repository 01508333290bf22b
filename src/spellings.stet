// Remembers how a log first spelled each name, to catch a later one that differs only in capitals,
// white space or invisible characters.
import unicode

data Spelling { name: Text, line: Int }

// A name's code points with their case folded, and without any that are White_Space or
// Default_Ignorable_Code_Point. The blank ones are all of the former and a few of the latter.
spec fn visible_chars(name: Str) -> List<Int> {
  utf8_chars(unicode.folded(name))
    .filter(code => not is_blank_char(code) and not unicode.is_default_ignorable_spec(code))
}

// Whether two names differ, but only in capitals, white space or invisible characters.
pub spec fn clash(name: Str, other: Str) -> Bool {
  name != other and visible_chars(name) == visible_chars(other)
}

// unicode.name_key would also match names that differ in their letters, like "Weiß" and "Weiss".
fn key_of(name: Str) -> Text {
  claim result.bytes == unicode.utf8_of_chars(visible_chars(name))

  var key = ""
  for char in unicode.fold_simple(name).chars {
    if not char.is_space() and not unicode.is_default_ignorable(char) { key.push_char(char) }
  }

  // Text is decided by its characters, so names with the same visible ones get the same key.
  prove utf8_chars(key) == visible_chars(name)
  proof unicode.utf8_round_trips_text(key)
  key
}

pub type Spellings { first: Map<Text, Spelling> }

pub fn Spellings.new() -> Spellings { Spellings { first: Map() } }

// Whether this name was added, spelled exactly like this.
pub spec fn Spellings.has(self, name: Str) -> Bool {
  any key, spelling in @first {
    key.bytes == unicode.utf8_of_chars(visible_chars(name)) and spelling.name == name
  }
}

// Adds the name, unless it was already spelled in a way that clashes. Then it returns the line that
// first had that spelling.
pub fn Spellings.add(edit self, name: Str, line: Int) -> Int? {
  claim if result is none { @has(name) }
  claim every other: Text {
    if (old self).has(other) { @has(other) }
  }

  claim every other: Text {
    if result is none and (old self).has(other) { not clash(name, other) }
  }

  first = @first.get_or_insert_by(key_of(name), () => Spelling { name, line })
  if first.name == name { none } else { first.line }
}
