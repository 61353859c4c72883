// What a player has chosen on their own screen. It all lasts until the next wall begins.
import ../../share/pie { Slot }
import ../../share/sight { Sight }

pub data Attention {
  made_on: Int,          // The index of the wall that the match was on.
  shown_index: Int,      // This is lower while they look back.
  picked: Slot? = none,  // The window for their next move.
  story: Slot? = none,   // The window of the shown wall whose story is open.
}

pub fn Attention.new(wall_index: Int) -> Attention {
  Attention { made_on: wall_index, shown_index: wall_index }
}

// What's left of it when the match is on this wall.
pub fn Attention.as_of(self, wall_index: Int) -> Attention {
  if @made_on == wall_index { self } else { Attention(wall_index) }
}

// Showing another wall closes the story, and keeps the pick.
pub fn Attention.showing(self, index: Int) -> Attention {
  if index == @shown_index { self } else { Attention { ..self, shown_index: index, story: none } }
}

// A player can pick a window while they wait, and someone else may open it first.
pub fn Attention.pick_if_closed(self, sight: Sight) -> Slot? {
  slot = try @picked
  if sight.takers[slot] is none { slot } else { none }
}
