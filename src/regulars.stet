// The regulars, who fill seats when there aren't enough friends. They choose from the same Sight
// that a person would be sent, so they can't cheat.
import random { Rng }
import ../share/notebook
import ../share/pie { Slot, window_count }
import ../share/sight { Sight }
import ../share/turns { Choice }

// `nerve` is how likely they think it is that a nearly paid slice will still be there next turn.
// `curiosity` is how many points they'd give to rule out one possible total.
pub table Regular | title: Str | nerve: F64 | curiosity: F64 {
  mabel           | "Mabel"    | 0.40       | 0.30
  gus             | "Gus"      | 0.60       | 0.10
  dot             | "Dot"      | 0.50       | 0.25
  otis            | "Otis"     | 0.35       | 0.15
  pearl           | "Pearl"    | 0.55       | 0.35
}

// What a coin in the purse is worth, in points.
const coin_worth = 0.35
const guess_count = 24

pub fn Regular.choose(self, sight: Sight, edit rng: Rng) -> Choice {
  estimates = List.filled_by(window_count, slot => notebook.estimate(sight, slot))
  guesses = List.filled_by(guess_count, _ => guess_totals(sight, estimates, edit rng))
  var best: (Choice, F64)? = none
  for choice in open_choices(sight) {
    worth = match choice {
      :peek(slot) => @curiosity * F64(estimates[slot].most - estimates[slot].least) - coin_worth
      :drop(slot, coins) =>
        guesses.sum(totals => @worth_of_drop(sight, slot, coins, totals[slot])) / F64(guess_count)
    }

    // A whim keeps them from being read like a book.
    appeal = worth + rng.float()
    if best is none or (best is some((_, to_beat)) and appeal > to_beat) { best = (choice, appeal) }
  }

  (best else panic("whoever has the turn can afford a peek")).0
}

pub fn open_choices(sight: Sight) -> List<Choice> {
  var choices = List<Choice>()
  for slot, taker in sight.takers {
    if taker is not none { continue }
    choices.push(:peek(slot))
    for coins in 1..=min(3, sight.purses[sight.seat]) { choices.push(:drop(slot, coins)) }
  }

  choices
}

// One way that the wall could be, if the others favor the slices that are worth most.
fn guess_totals(sight: Sight, estimates: [notebook.Estimate], edit rng: Rng) -> List<Int> {
  var totals = estimates.map(estimate => estimate.least), unplaced = notebook.unplaced_coins(sight)
  while unplaced > 0 {
    weights = List.filled_by(window_count, slot => {
      has_room = sight.takers[slot] is none and totals[slot] < estimates[slot].most
      if has_room { F64(sight.wall[slot].points) } else { 0.0 }
    })

    slot = rng.weighted(weights) else panic("every coin that fell is in some window")
    coins = min(rng.between(2, 3), min(unplaced, estimates[slot].most - totals[slot]))
    totals[slot] += coins
    unplaced -= coins
  }

  totals
}

// The points that a drop can be expected to gain, if the window holds `total` now.
fn Regular.worth_of_drop(self, sight: Sight, slot: Slot, coins: Int, total: Int) -> F64 {
  slice = sight.wall[slot]
  short = max(0, slice.price - total - coins)
  chance = @chance_of_taking(sight, short, coins_left: sight.purses[sight.seat] - coins)
  chance * (F64(slice.points) - coin_worth * F64(short)) - coin_worth * F64(coins)
}

// How likely they are to get a slice that's still `short` of its price when their turn ends.
fn Regular.chance_of_taking(self, sight: Sight, short: Int, coins_left: Int) -> F64 {
  rivals_coins = sight.purses.sum() - sight.purses[sight.seat]
  if short == 0 { return 1.0 }
  if short > coins_left { return 0.0 }
  if short > rivals_coins { return 0.95 }
  if short <= 3 { @nerve } else { @nerve / 2.0 }
}
