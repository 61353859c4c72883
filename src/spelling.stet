// People can type anything as a name, including what a screen doesn't show.
import unicode

// A name that's safe to put in a sentence. Joiners stay, since some scripts and emoji need them.
pub fn legible(name: Str) -> Text {
  var kept = ""
  for char in name.chars {
    if sets_direction(char) { continue }
    kept.push_char(if counts_as_space(char) { ' ' } else { char })
  }

  if key(kept).is_empty() { "Someone" } else { unicode.words(kept).join(" ") }
}

expect legible("Mary\n\u{a0}Ann ") == "Mary Ann"
expect legible(each("\u{3164}", "\u{202e}", "\u{1}")) == "Someone"
expect legible("\u{1f469}\u{200d}\u{1f373} Zo\u{eb}") == "\u{1f469}\u{200d}\u{1f373} Zo\u{eb}"

// Unicode calls the empty Braille cell a symbol, but it's drawn as a gap.
fn counts_as_space(char: Char) -> Bool { unicode.category(char) is :control or char == '\u{2800}' }

fn sets_direction(char: Char) -> Bool {
  Int(char) is 0x61c | 0x200e | 0x200f | 0x202a..=0x202e | 0x2066..=0x2069
}

// Two names with the same key look or sound alike. This doesn't match different letters that
// only look the same, such as a Latin and a Cyrillic o.
pub fn key(name: Str) -> Text {
  var visible = ""
  for char in name.chars {
    if not unicode.is_default_ignorable(char) { visible.push_char(char) }
  }

  unicode.name_key(unicode.words(visible).join(" "))
}

expect key(each("mary ann", " Mary\u{a0} Ann\n", "Ma\u{ad}ry A\u{200d}nn")) == key("Mary Ann")

expect key(each("MaryAnn", "Mary Anne", "Mary Ann (2)", "M\u{e1}ry Ann")) != key("Mary Ann")
