import tasks
import server/scenarios { TestClient }
import ./hosting
import ./main { play }
import ./playing
import ./rematch
import ./helpers/lobbies { booth_with, lobby, starting }
import ./helpers/parties { party_of }
import ./helpers/positions { party_in_break }
import ./helpers/users { guest_named, joined }

with scenarios

fn names(person: TestClient, code: Str) -> List<Text> {
  lobby(person, code).diners.map(diner => diner.name)
}

test "friends sit down once each, and can leave and come back" {
  play(() => {
    (ann, bo, cy) = (joined("ann"), joined("bo"), joined("cy"))
    code = booth_with(ann, [bo, cy])
    expect bo.send(Server.seating.sit(code)) fails e
      and e.message == "You already have a seat here."
    expect bo.send(Server.seating.sit("NOPE")) fails e and e.kind is :not_found
    bo.send(Server.seating.leave(code))
    expect names(ann, code) == ["ann", "cy"]
    bo.send(Server.seating.sit(code))
    expect names(ann, code) == ["ann", "cy", "bo"]
  })
}

test "seven friends race for five seats, and exactly five get one" {
  play(() => {
    ann = joined("ann")
    code = booth_with(ann, [])
    friends = ["bo", "cy", "di", "ed", "flo", "gil", "hal"].map(name => joined(name))
    replies = simulate(only: [], () => {
      tasks.map_index(friends.size, i => friends[i].post_call(Server.seating.sit(code)))
    })

    expect replies.count(reply => reply.contains("This booth is full.")) == 2
    expect names(ann, code).size == 6
  })
}

test "only the host removes a player, who then can't come back" {
  play(() => {
    (ann, bo, cy) = (joined("ann"), joined("bo"), joined("cy"))
    code = booth_with(ann, [bo, cy])
    remove_cy = Server.hosting.remove_player(code, lobby(ann, code).diners[2].id)
    expect bo.send(remove_cy) fails e and e.message == "Only the host can do that."
    ann.send(remove_cy)
    expect ann.send(remove_cy) fails e and e.message == "They've already left."
    expect cy.send(Server.seating.sit(code)) fails e and e.message.contains("has removed you")
  })
}

test "the host can't leave a booth, but is the only one who can close it" {
  play(() => {
    (ann, bo) = (joined("ann"), joined("bo"))
    code = booth_with(ann, [bo])
    remove_ann = Server.hosting.remove_player(code, lobby(ann, code).diners[0].id)
    expect ann.send(remove_ann) fails e and e.message.contains("close the booth")
    expect ann.send(Server.seating.leave(code)) fails e and e.message.contains("close the booth")
    expect bo.send(Server.hosting.close(code)) fails e and e.kind is :forbidden
    ann.send(Server.hosting.close(code))
    expect lobby(bo, code) fails e and e.kind is :not_found
  })
}

test "nobody is in more than 20 unfinished booths" {
  play(() => {
    (ann, bo) = (joined("ann"), joined("bo"))
    for _ in 0..20 { _ = booth_with(ann, []) }
    expect booth_with(ann, []) fails e and e.message.contains("20 booths")
    expect booth_with(bo, [ann]) fails e and e.message.contains("20 booths")
  })
}

test "a game counts toward the 20 until it's over" {
  play(() => {
    party = party_of(["ann", "bo"], coins: 1)
    ann = party.players[0]
    for _ in 0..19 { _ = booth_with(ann, []) }
    expect booth_with(ann, []) fails e and e.message.contains("20 booths")
    party.take_turns([:peek(0), :peek(0)])
    _ = booth_with(ann, [])
    expect ann.send(Server.rematch.join(party.code)) fails e and e.message.contains("20 booths")
  })
}

test "a match counts once toward the 20, and still does in a break" {
  play(() => {
    party = party_in_break()
    ann = party.players[0]
    for _ in 0..19 { _ = booth_with(ann, []) }
    expect booth_with(ann, []) fails e and e.message.contains("20 booths")
    expect ann.send(Server.rematch.join(party.code)) fails e
      and e.message == "Finish this game first."
  })
}

test "a game that you've given up still counts, so the refusal doesn't suggest that" {
  play(() => {
    party = party_of(["ann", "bo"])
    ann = party.players[0]
    for _ in 0..19 { _ = booth_with(ann, []) }
    ann.send(Server.playing.give_up(party.code))
    expect booth_with(ann, []) fails e and e.message.contains("leave one that hasn't started")
  })
}

test "a game doesn't start with a player whom the host hasn't seen" {
  play(() => {
    ann = joined("ann")
    code = booth_with(ann, [joined("bo")])
    from_old_screen = starting(ann, code)
    joined("mal").send(Server.seating.sit(code))
    expect ann.send(from_old_screen) fails e and e.message.contains("just come or gone")
  })
}

test "a name that looks numbered doesn't pass for another player's" {
  play(() => {
    (ann, guests) = (joined("ann"), ["ann (2)", "ann", "You"].map(name => guest_named(name)))
    expect names(ann, booth_with(ann, guests)) == ["ann", "ann (2)", "ann (3)", "You (2)"]
  })
}

test "a stray space or an invisible mark doesn't make a name a different one" {
  play(() => {
    guests = ["ann ", "You ", "\u{202e}nna", "a\u{200b}nn"].map(name => guest_named(name))
    ann = joined("ann")
    expect names(ann, booth_with(ann, guests))
      == ["ann", "ann (2)", "You (2)", "nna", "a\u{200b}nn (3)"]
  })
}

test "an empty Braille cell is a space, and one with dots is a letter" {
  play(() => {
    in_braille = "\u{2801}\u{281d}\u{281d}"
    (mary, guests) =
      (guest_named("Mary Ann"), ["Mary\u{2800}Ann", in_braille].map(name => guest_named(name)))
    expect names(mary, booth_with(mary, guests)) == ["Mary Ann", "Mary Ann (2)", in_braille]
  })
}

// These are the spaces, the line breaks, the controls and the marks that set a direction.
const unseen_ranges = [
  (0, 0x20), (0x7f, 0xa0), (0x61c, 0x61c), (0x2000, 0x200a), (0x200e, 0x200f), (0x2028, 0x202f),
  (0x2066, 0x2069),
]

test "nothing unseen in a name reaches the sentences that it's put in" {
  (first, last) = unseen_ranges[each(0..unseen_ranges.size)]
  play(() => {
    ann = joined("ann")
    for code in first..=last {
      unseen = Char.of(code) else never
      booth = booth_with(guest_named("{unseen}ann{unseen}"), [ann])
      expect names(ann, booth) == ["ann", "ann (2)"]
      ann.send(Server.seating.leave(booth))
    }
  })
}
