// A booth's code as people read it and write it.

const group_size = 5

// An older booth's code has six characters, and is shown whole.
pub fn grouped(code: Str) -> Text {
  if code.size != 2 * group_size { return code }
  "{code[..group_size]}-{code[group_size..]}"
}

expect grouped("BCDFGHJKMN") == "BCDFG-HJKMN"
expect grouped("QB7NSN") == "QB7NSN"

// Returns the code that the server knows, given one that was typed or is in a link.
pub fn read(written: Str) -> Text {
  var code = ""
  for char in written.chars {
    if not is_space_or_hyphen(char) { code.push_char(char.upper_ascii()) }
  }

  code
}

expect read(each("bcdfg hjkmn", " BCDFG-HJKMN\n", "BCDFGHJKMN")) == "BCDFGHJKMN"

// A phone or a chat app may swap in one of Unicode's own.
fn is_space_or_hyphen(char: Char) -> Bool {
  char.is_space()
    or char == '-'
    or Int(char) is 0xa0 | 0xad | 0x2000..=0x2015 | 0x202f | 0x2212 | 0x3000
}
