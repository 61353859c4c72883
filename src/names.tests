// How the players at a booth are named to each other.
import test_tabs { css }
import server/scenarios
import ./main { play }
import ./rematch
import ./seating
import ./helpers/lobbies { booth_with, names_at }
import ./helpers/parties { party_of, party_with }
import ./helpers/tabs { tab_at }
import ./helpers/users { guest_named, joined }

with scenarios

test "a name that looks numbered doesn't pass for another player's" {
  play(() => {
    (ann, guests) = (joined("ann"), ["ann (2)", "ann", "You"].map(name => guest_named(name)))
    expect names_at(ann, booth_with(ann, guests)) == ["ann", "ann (2)", "ann (3)", "You (2)"]
  })
}

test "a stray space or an invisible mark doesn't make a name a different one" {
  play(() => {
    guests = ["ann ", "You ", "\u{202e}nna", "a\u{200b}nn"].map(name => guest_named(name))
    ann = joined("ann")
    expect names_at(ann, booth_with(ann, guests))
      == ["ann", "ann (2)", "You (2)", "nna", "a\u{200b}nn (3)"]
  })
}

test "an empty Braille cell is a space, and one with dots is a letter" {
  play(() => {
    in_braille = "\u{2801}\u{281d}\u{281d}"
    (mary, guests) =
      (guest_named("Mary Ann"), ["Mary\u{2800}Ann", in_braille].map(name => guest_named(name)))
    expect names_at(mary, booth_with(mary, guests)) == ["Mary Ann", "Mary Ann (2)", in_braille]
  })
}

// These are the spaces, the line breaks, the controls and the marks that set a direction.
const unseen_ranges = [
  (0, 0x20), (0x7f, 0xa0), (0x61c, 0x61c), (0x2000, 0x200a), (0x200e, 0x200f), (0x2028, 0x202f),
  (0x2066, 0x2069),
]

test "nothing unseen in a name reaches the sentences that it's put in" {
  (first, last) = unseen_ranges[each(0..unseen_ranges.size)]
  play(() => {
    ann = joined("ann")
    for code in first..=last {
      unseen = Char.of(code) else never
      booth = booth_with(guest_named("{unseen}ann{unseen}"), [ann])
      expect names_at(ann, booth) == ["ann", "ann (2)"]
      ann.send(Server.seating.leave(booth))
    }
  })
}

test "a rematch's host goes by the name that they had in the game" {
  play(() => {
    party = party_with(["Sam", "Sam", "bo"].map(name => guest_named(name)), coins: 1)
    party.take_turns([:peek(0), :peek(0), :peek(0)])
    _ = party.players[1].send(Server.rematch.join(party.code))
    expect party.contest(2).rematch_host == "Sam (2)"
  })
}

// ## On the page

test "nobody passes for the reader or a rival by an empty Braille cell" with test_tabs {
  play(() => {
    names = ["Bo", "Ann", "\u{2800}", "Ann\u{2800}", "You\u{2800}"]
    party = party_with(names.map(name => guest_named(name)))
    party.take_turns([:peek(0), :peek(0), :peek(0), :drop(0, 1)])
    bo = tab_at(party, 0)
    expect bo.texts(css(".who b")) == ["You", "Ann", "Someone", "Ann (2)", "You (2)"]
    expect bo.texts(css(".news")) == ["You (2) dropped 1 coin somewhere."]
  })
}

test "a player called You isn't mistaken for the reader when the pie runs out" with test_tabs {
  play(() => {
    party = party_of(["ann", "You"], coins: 30)
    for slot in [0, 0, 1, 1, 2, 2, 3, 3, 3, 5, 4, 4, 4] { party.take_turns([:drop(slot, 3)]) }
    tab = tab_at(party, 0)
    expect tab.texts(css("h1")) == ["You (2) wins with 19 points"]
    expect tab.is_visible("The pie has run out.") and tab.texts(css(".score")) == ["19", "17"]
  })
}
