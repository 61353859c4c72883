// Ties the story that a player reads to the coins that really fell.
part of leg

// `totals` is what the window held at the start, and after each move.
pub proof fn stories_are_true(leg: Leg, reader: Seat, slot: Slot, totals: List<Int>) {
  require totals.size == leg.moves.size + 1
  require every count, total in totals { total == total_in(leg.moves[..count], slot) }

  // Only a closed window's story rests on anything else.
  require leg.takers[slot] is not none or leg.bears_out_notes(reader, slot)

  claim every line in notebook.story(leg.seen_by(reader), slot) {
    line.inside.least <= totals[line.at + 1] <= line.inside.most
  }

  prove notebook.could_have_held(leg.seen_by(reader), slot, totals)
}

// Whether each peek at a window saw its true total, as `play` claims, and the range that's shown
// under it is right, which is only tested.
spec fn Leg.bears_out_notes(self, reader: Seat, slot: Slot) -> Bool {
  shown = notebook.estimate(@seen_by(reader), slot)
  shown.least <= total_in(@moves, slot) <= shown.most and every at, move in @moves {
    if move.deed is :peeked(there, total) and there == slot {
      total == total_in(@moves[..at], slot)
    }
  }
}
