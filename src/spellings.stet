// Remembers how a log first spelled each name, to catch a later one that differs only in capitals.
import unicode

data Spelling { name: Text, line: Int }

// A name's code points with their case folded, and without any that are White_Space or
// Default_Ignorable_Code_Point. The blank ones are all of the former and a few of the latter.
pub spec fn visible_chars(name: Str) -> List<Int> {
  utf8_chars(unicode.folded(name))
    .filter(code => not is_blank_char(code) and not unicode.is_default_ignorable_spec(code))
}

// The keys are the names with their case folded. unicode.name_key would also match names that
// differ in more than capitals, such as "Weiß" and "Weiss".
pub type Spellings { first: Map<Text, Spelling> }

pub fn Spellings.new() -> Spellings { Spellings { first: Map() } }

// Whether this name was added, with exactly these capitals.
pub spec fn Spellings.has(self, name: Str) -> Bool {
  any key, spelling in @first { key.bytes == unicode.folded(name) and spelling.name == name }
}

// Adds the name, unless it was already spelled with other capitals. Then it returns the line that
// first had that spelling.
pub fn Spellings.add(edit self, name: Str, line: Int) -> Int? {
  claim if result is none { @has(name) }
  claim every other: Text {
    if (old self).has(other) { @has(other) }
  }

  first = @first.get_or_insert_by(unicode.fold_simple(name), () => Spelling { name, line })
  if first.name == name { none } else { first.line }
}
