// People can type anything as a name, including what a screen doesn't show.
import unicode

// Two names with the same key look or sound alike. This doesn't match the letters of different
// alphabets, such as a Latin and a Cyrillic o.
pub fn key(name: Str) -> Text {
  var visible = ""
  for char in unicode.nfkc(name).chars {
    if not unicode.is_default_ignorable(char) { visible.push_char(char) }
  }

  unicode.name_key(unicode.words(visible).join(" "))
}

expect key(each("mary ann", " Mary\u{a0} Ann\n", "Ma\u{ad}ry A\u{200d}nn", "\u{ff2d}ary Ann"))
  == key("Mary Ann")

expect key(each("MaryAnn", "Mary Anne", "Mary Ann (2)", "M\u{e1}ry Ann")) != key("Mary Ann")
