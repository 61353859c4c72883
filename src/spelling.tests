// Each of these is drawn as a gap, whatever Unicode calls it.
const gap_ranges = [
  (0, 0x20), (0x7f, 0xa0), (0x2000, 0x200a), (0x2028, 0x2029), (0x202f, 0x202f), (0x205f, 0x205f),
  (0x2800, 0x2800), (0x3000, 0x3000),
]

// And these as nothing.
const unseen_marks = ["\u{ad}", "\u{200b}", "\u{200d}", "\u{202e}", "\u{3164}", "\u{fe0f}"]

type MarkIndex = Int where 0 <= it < 6
type Piece = gap | letter | dotted_cell | unseen(MarkIndex)

test "a name with any kind of gap, anywhere, is the name that a reader sees" (pieces: List<Piece>) {
  for (first, last) in gap_ranges {
    for code in first..=last {
      var typed = "", seen = ""
      for piece in pieces {
        (character, ink) = match piece {
          :gap => ("{Char.of(code) else never}", " ")
          :letter => (Text("a"), "a")
          :dotted_cell => (Text("\u{2801}"), "\u{2801}")
          :unseen(index) => (Text(unseen_marks[index]), "")
        }

        typed.add(character)
        seen.add(ink)
      }

      expected = if seen.is_blank() { "Someone" } else { seen.words().list().join(" ") }
      expect key(legible(typed)) == key(expected)
      if not pieces.any(piece => piece is :unseen(_)) { expect legible(typed) == expected }
    }
  }
}

test "every Braille cell that has dots is shown as it was typed" {
  for code in 0x2801..=0x28ff {
    cell = "{Char.of(code) else never}"
    expect legible(cell) == cell
  }
}
