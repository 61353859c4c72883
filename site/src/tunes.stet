// What a game sounds like, one beat after another.
import ../../share/pie { Slot }
import ../../share/sight { Action, Glimpse, Sight }
import ../../share/turns { Handful }

pub type Beat = clink | door_bell | turn_chime | rest

pub const beat_length = 280ms

// A hidden tab can get several moves at once. One that has been asleep for longer than a round at a
// full booth plays just that much, and not minutes of old coins.
const longest_catch_up = 6

// Moves are counted over all the walls, since one's last may arrive together with the next wall.
pub fn since(walls: [Sight], moves_heard: Int) -> List<Beat> {
  events = walls.flat_map(sight => sight.events)
  first = moves_heard.clamp(events.size - longest_catch_up, events.size)
  var tune = events[first..].flat_map(event => of_move(event.action))
  if walls.last() is some(sight) and sight.turn == sight.seat { tune.push(:turn_chime) }
  tune
}

// The rests let the coins land before whatever comes next.
pub fn of_move(action: Action) -> List<Beat> {
  claim result.count(beat => beat is :clink) == match action {
    :dropped(_, coins) | :opened(_, coins) => coins
    :peeked(_) | :missed | :gave_up(_) | :timed_out(_) => 0
  }

  claim result.has(:door_bell) == (action is :opened(_, _))

  var beats = List.filled(action.coins_heard(), Beat.clink)
  if action is :opened(_, _) { beats.push(:door_bell) }
  beats.grow_by(2, :rest)
  beats
}

// Friends may be in the same room. A move sounds the same wherever it was made, whatever a peek
// saw, and whether or not the listener knows those.
pub proof fn no_sound_depends_on_the_window(
  slot: Slot,
  other: Slot,
  coins: Handful,
  seen: Glimpse,
) {
  claim of_move(:dropped(slot, coins)) == of_move(:dropped(none, coins))
  claim of_move(:opened(slot, coins)) == of_move(:opened(other, coins))
  claim of_move(:peeked(seen)) == of_move(:peeked(none))
}
