// How a game came out, in words.
import ../../share/match_sight { MatchSight }
import ../../share/notebook
import ../../share/plates
import ../../share/sight { Sight }
import ./narration { coins, window_name }
import ./shown_wall { ShownWall }

fn seats(sight: Sight) -> List<Int> { List.filled_by(sight.purses.size, seat => seat) }
fn slots(sight: Sight) -> List<Int> { List.filled_by(sight.wall.size, slot => slot) }

pub fn winners(contest: MatchSight) -> Text {
  (sight, walls) = (contest.sight, contest.walls())
  best = seats(sight).filter(seat => plates.is_best(walls, seat))
  first = best.first() else return "Nobody got any pie"
  points = plates.total(walls, first).with_noun("point", "points")
  verb = if best.size > 1 { "share the win" } else if first == sight.seat { "win" } else { "wins" }
  "{best.map(seat => contest.name_at(seat)).join(" and ")} {verb} with {points}"
}

pub fn ending(contest: MatchSight) -> Str {
  if contest.wall_count > 1 and contest.left.size == contest.diners.size {
    return "Everyone has left."
  }

  if contest.sight.takers.has(none) { "The coins have run out." } else { "The pie has run out." }
}

// The slice whose taker paid furthest below its price.
pub fn best_bargain(wall: ShownWall) -> Text? {
  sight = wall.sight
  slot = try slots(sight).max_by(it => saving(sight, it))
  if saving(sight, slot) <= 0 { return none }
  (taker, price) = (try sight.takers[slot], sight.wall[slot].price)
  paid = coins(notebook.paid_by(sight, taker, slot))
  "{wall.names[taker]} paid {paid} for {window_name(sight, slot)}, priced at {price}."
}

fn saving(sight: Sight, slot: Int) -> Int {
  taker = sight.takers[slot] else return 0
  sight.wall[slot].price - notebook.paid_by(sight, taker, slot)
}

pub fn most_generous(wall: ShownWall) -> Text? {
  seat = try seats(wall.sight).max_by(it => gifts(wall.sight, it))
  given = gifts(wall.sight, seat)
  if given == 0 { return none }
  "{wall.names[seat]} put {coins(given)} toward other people's pie."
}

fn gifts(sight: Sight, seat: Int) -> Int {
  lost = slots(sight).filter(slot => sight.takers[slot] is some(taker) and taker != seat)
  lost.sum(slot => notebook.paid_by(sight, seat, slot))
}
