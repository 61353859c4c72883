// Playing through the page. Every figure here was worked out by hand from the sample wall.
import test_tabs { css }
import server/scenarios { wait }
import ../share/sight { Action, Event, Glimpse }
import ../site/src/steady_timer { Ticker }
import ./main { play }
import ./helpers/parties { party_of }
import ./helpers/tabs { IdleTicker, tab_at, take_turn }

with scenarios, test_tabs, Ticker = IdleTicker {}

test "three friends pay for a slice, and each sees only their own side of it" {
  play(() => {
    party = party_of(["ann", "bo", "cy"])
    (ann, bo, cy) = (tab_at(party, 0), tab_at(party, 1), tab_at(party, 2))
    expect ann.texts(css(".note")) == List.filled(6, Text("Empty"))
    expect bo.is_visible("Your turn") and ann.is_visible("bo's turn")

    take_turn(bo, 2, "Drop 3")
    expect bo.texts(css(".news")) == ["You dropped 3 coins into No. 2 Apple."]
    expect bo.texts(css(".note"))[..2] == ["Empty", "3 inside, 3 yours"]
    expect ann.texts(css(".news")) == ["bo dropped 3 coins somewhere."]
    expect ann.count(css(".chute .coin")) == 3
    expect ann.texts(css(".note"))[4..] == ["0–3 inside", "0–2 inside"]

    take_turn(cy, 2, "Peek for 1")
    expect cy.texts(css(".news")) == ["You peeked at No. 2 Apple and saw 3 coins."]
    expect ann.texts(css(".news")) == ["cy peeked at a window."]
    expect ann.count(css(".chute .coin")) == 0

    take_turn(ann, 2, "Drop 1")
    expect cy.texts(css(".note"))[..2] == ["0–1 inside", "3–4 inside"]
    expect cy.count(css("#gauge-1 i")) == 5
    expect cy.count(css("#gauge-1 .sure")) == 3 and cy.count(css("#gauge-1 .maybe")) == 1

    take_turn(bo, 4, "Drop 2")
    take_turn(cy, 2, "Drop 2")
    expect ann.texts(css(".news")) == ["cy dropped 2 coins and took No. 2 Apple!"]
    expect ann.texts(css(".taker")) == ["Served to cy"]
    expect ann.texts(css(".note"))[..2] == ["0–2 inside", "Paid: bo 3, cy 2, You 1"]
    expect cy.is_visible("You have 9 coins.")

    expect ann.texts(css(".purse")) == ["11 coins", "7 coins", "9 coins"]
    expect ann.texts(css(".score")) == ["0", "0", "7"]
    expect ann.count(css(".served")) == 1
      and ann.attribute(css("#plate-2 .served"), "aria-label") == "Apple"
    expect ann.attribute(css(".served"), "data-tip") == "Apple, 7 points"
    expect ann.texts(css(".window.open .plaque b")) == ["2"]
    expect cy.texts(css(".log .secret")) == ["You peeked at No. 2 Apple and saw 3 coins."]
    expect bo.texts(css("[aria-current] .who b")) == ["ann"]
    expect ann.is_visible("You can't place 2 coins that you heard fall.")
    expect bo.is_visible("Every coin is accounted for.")
    expect bo.texts(css(".log .secret")) == ["You dropped 2 coins into No. 4 Pecan."]
    expect ann.texts(css(".log li")) == [
      "cy dropped 2 coins and took No. 2 Apple!",
      "bo dropped 2 coins somewhere.",
      "You dropped 1 coin into No. 2 Apple.",
      "cy peeked at a window.",
      "bo dropped 3 coins into No. 2 Apple.",
    ]
  })
}

test "the page offers only the moves that the server would allow" {
  play(() => {
    party = party_of(["ann", "bo"], coins: 5)
    (ann, bo) = (tab_at(party, 0), tab_at(party, 1))
    expect bo.is_disabled("Drop 1")
    ann.click("Window 6")
    expect ann.is_disabled("Drop 1") and ann.is_disabled("Peek for 1")

    take_turn(bo, 6, "Drop 3")
    expect ann.is_disabled("Window 6") and ann.is_disabled("Drop 1")
    expect ann.texts(css("#note-5")) == ["Paid: bo 3"]
    take_turn(ann, 1, "Drop 1")
    bo.click("Window 1")
    expect bo.is_disabled("Drop 3") and not bo.is_disabled("Drop 2")
  })
}

test "each button sends its own move, to the window that was chosen" {
  slot = each(0..6)
  (button, action) = each(
    ("Drop 1", Action.dropped(slot, 1)),
    ("Drop 2", Action.dropped(slot, 2)),
    ("Drop 3", if slot == 5 { Action.opened(5, 3) } else { Action.dropped(slot, 3) }),
    ("Peek for 1", Action.peeked(Glimpse { slot, total: 0 })),
  )

  play(() => {
    party = party_of(["ann", "bo"])
    take_turn(tab_at(party, 1), slot + 1, button)
    expect party.sight(1).events == [Event { seat: 1, action }]
  })
}

test "the tray says what to do next, down to a player's last coin" {
  play(() => {
    party = party_of(["ann", "bo"], coins: 4)
    bo = tab_at(party, 1)
    (prompt, chosen) = (css(".prompt"), css(`[aria-pressed="true"] .flavor`))
    expect bo.texts(prompt) == ["Choose a window"]
    expect [1, 2, 3].map(n => bo.count(css(".moves button:nth-child({n}) .coin"))) == [1, 2, 3]
    bo.click("Window 4")
    expect bo.texts(prompt) == ["No. 4 Pecan"] and bo.texts(chosen) == ["Pecan"]

    bo.click("Drop 3")
    wait(2s)
    expect bo.texts(prompt) == ["Listen for the coins"] and bo.count(chosen) == 0

    party.take_turns([:peek(0)])
    wait(2s)
    take_turn(bo, 1, "Drop 1")
    expect bo.texts(prompt) == ["Sit back while the others finish"]
  })
}

test "a drop is paid for once, whatever the network does" {
  play(() => {
    party = party_of(["ann", "bo"])
    bo = tab_at(party, 1)
    bo.set_network(each(:lost_request(1), :lost_reply(1), :repeat(5s)))
    take_turn(bo, 4, "Drop 2")
    wait(45s)
    expect party.sight(0).purses == [12, 10] and bo.is_visible("You have 10 coins.")
  })
}

test "the clock counts a turn down, and a player can leave the game" {
  play(() => {
    ann = tab_at(party_of(["ann", "bo"]), 0)
    wait(45500ms)
    expect ann.texts(css(".countdown")) == ["1:15"]
    wait(64s)
    expect ann.count(css(".urgent")) == 0
    wait(1s)
    expect ann.texts(css(".urgent")) == ["0:10"]
    wait(20s)
    expect ann.texts(css(".news")) == ["bo ran out of time and lost a coin."]
    expect ann.texts(css(".countdown")) == ["1:50"]
    ann.click("Leave the game")
    ann.click("Cancel")
    wait(1s)
    expect ann.is_visible("You have 12 coins.")
    ann.click("Leave the game")
    ann.click("Leave")
    expect ann.texts(css(".news")) == ["You left the game and lost 12 coins."]
    expect ann.is_disabled("Window 1") and not ann.is_visible("Leave the game")
  })
}

test "a third miss costs the purse, and the log doesn't call that leaving" {
  play(() => {
    party = party_of(["ann", "bo"])
    wait(10m + 30s)
    expect tab_at(party, 0).texts(css(".news"))
      == ["bo ran out of time again and lost a purse of 10 coins."]
  })
}

test "a hidden tab's title says when it's your turn, and muting outlasts a reload" {
  play(() => {
    party = party_of(["ann", "bo"])
    ann = tab_at(party, 0)
    ann.reload()
    expect ann.attribute("Mute", "aria-pressed") == "true"
    ann.hide()
    party.take_turns([:drop(0, 1)])
    wait(5s)
    expect ann.title() == "Your turn"
  })
}

test "a game can be played with the sound on" {
  set_time_limit(2m)
  play(() => {
    party = party_of(["ann", "bo"])
    bo = party.players[1].open_tab("/booth/{party.code}")
    take_turn(bo, 6, "Drop 3")
    expect bo.texts(css(".news")) == ["You dropped 3 coins and took No. 6 Blueberry!"]
  })
}
