// These are written out from Unicode's PropList.txt and DerivedCoreProperties.txt.
fn is_white_space(code: Int) -> Bool {
  code is 0x9..=0xd | 0x20 | 0x85 | 0xa0 | 0x1680 | 0x2000..=0x200a | 0x2028 | 0x2029 | 0x202f
    or code is 0x205f | 0x3000
}

fn is_ignorable(code: Int) -> Bool {
  code is 0xad | 0x34f | 0x61c | 0x115f | 0x1160 | 0x17b4 | 0x17b5 | 0x180b..=0x180f
    or code is 0x200b..=0x200f | 0x202a..=0x202e | 0x2060..=0x206f | 0x3164 | 0xfe00..=0xfe0f
    or code is 0xfeff | 0xffa0 | 0xfff0..=0xfff8 | 0x1bca0..=0x1bca3 | 0x1d173..=0x1d17a
    or code is 0xe0000..=0xe0fff
}

test "adding a character makes a clash exactly if it's white space or invisible" {
  for code in 0..=0x10ffff {
    char = Char.of(u32(code)) else continue
    var spellings = Spellings()
    expect spellings.add("Ana", 2) is none
    clashes = spellings.add("An{char}a", 3) == 2
    expect (code, clashes) == (code, is_white_space(code) or is_ignorable(code))
  }
}
