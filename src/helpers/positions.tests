// Games that have been played to some point, for a scene to begin from.
import ./parties { Party, party_of, plain_party, take_numbers }

// Bo has 12 points and Ann has 9, after the first of two walls.
pub fn break_with_bo_ahead() -> Party {
  party = plain_party(2, ["ann", "bo"], coins: 9)
  party.take_turns([:drop(5, 3)])
  take_numbers(party, [5, 4, 3, 2, 1])
  party
}

// Ann takes the apple, for 7 points, and Cy the cherry, for 3. Bo pays toward both.
pub fn game_won_by_apple() -> Party {
  party = party_of(["ann", "bo", "cy"], coins: 5)
  party.take_turns([:drop(1, 3), :drop(1, 1), :drop(1, 1), :drop(0, 2), :drop(0, 3)])
  party.take_turns([:drop(4, 3), :peek(4), :peek(4)])
  party
}
