// Reading a window's story through the page.
import test_tabs { BrowserTab, css }
import server/scenarios { wait }
import ../share/pie { sample_wall, wall_priced }
import ./main { play }
import ./playing
import ./helpers/parties { Party, get_ready, party_of }
import ./helpers/tabs { tab_at }

with scenarios, test_tabs

// The heading of whatever story is open, and then all that's under it.
fn story(tab: BrowserTab) -> List<Text> { tab.texts(css(".story h2, .story li, .story p")) }

fn story_of(tab: BrowserTab, window: Int) -> List<Text> {
  tab.click("Window {window}")
  story(tab)
}

const hint = "Choose a window to read its story."
const never_opened = "It never opened, so anyone else's moves here stay secret."

// The game is over, and Ann has taken No. 1 and No. 3, which the others helped to pay for.
fn game_with_two_stories() -> Party {
  party = party_of(["Ann", "Bo", "Cy"], coins: 4)
  party.take_turns([:drop(0, 3), :drop(2, 3), :drop(0, 1), :drop(2, 1), :drop(2, 1), :drop(2, 3)])
  party
}

// The first of two walls is over, and Ann has taken its No. 2.
fn break_with_one_story() -> Party {
  party = party_of(["Ann", "Bo"], coins: 3, walls: [sample_wall(), sample_wall()])
  party.take_turns([:drop(1, 3), :drop(1, 3)])
  party
}

test "a story gives each drop with how full it left the window, and one is open at a time" {
  play(() => {
    party = game_with_two_stories()
    (ann, bo) = (tab_at(party, 0), tab_at(party, 1))
    expect ann.is_visible(hint) and story(ann).is_empty()
    expect story_of(ann, 1) == [
      "No. 1 Cherry",
      "Bo dropped 3 coins, making 3 of 4.",
      "You dropped 1 coin, making 4 of 4, and took it.",
    ]

    bo.click("Window 1")
    expect story_of(bo, 3) == [
      "No. 3 Lemon meringue",
      "Cy dropped 3 coins, making 3 of 6.",
      "You dropped 1 coin, making 4 of 6.",
      "Cy dropped 1 coin, making 5 of 6.",
      "Ann dropped 3 coins, making 8 of 6, and took it.",
    ]
    expect bo.texts(css("#note-2")) == ["Paid: Cy 4, Ann 3, You 1"]
    expect bo.texts(css(`[aria-pressed="true"] .flavor`)) == ["Lemon meringue"]
  })
}

test "a story has its reader's peeks, but no rival's, and no missed turn" {
  play(() => {
    party = party_of(["Ann", "Bo"], coins: 3)
    party.take_turns([:drop(0, 2), :peek(0)])
    wait(125s)
    party.take_turns([:drop(0, 2)])
    expect story_of(tab_at(party, 0), 1)[1..] == [
      "Bo dropped 2 coins, making 2 of 4.",
      "You peeked and saw 2 coins.",
      "You dropped 2 coins, making 4 of 4, and took it.",
    ]
    expect story_of(tab_at(party, 1), 1)[1..]
      == ["You dropped 2 coins, making 2 of 4.", "Ann dropped 2 coins, making 4 of 4, and took it."]
  })
}

test "the stories of windows that never opened are the same wherever a rival played" {
  rivals_slot = each(2, 3, 4)
  play(() => {
    party = party_of(["Ann", "Bo"], coins: 3)
    party.take_turns([:peek(rivals_slot), :drop(3, 1), :drop(rivals_slot, 2), :drop(3, 2)])
    ann = tab_at(party, 0)
    expect story_of(ann, 4) == [
      "No. 4 Pecan",
      "You dropped 1 coin, making 1 of 7.",
      "You dropped 2 coins, making 3–5 of 7.",
      never_opened,
    ]
    expect story_of(ann, 5) == ["No. 5 Key lime", "You made no moves at this window.", never_opened]
  })
}

test "a story is opened and closed by the keyboard, which goes back to its window" {
  play(() => {
    ann = tab_at(game_with_two_stories(), 0)
    ann.press_in("Window 3", each("enter", "space"))
    expect story(ann)[0] == "No. 3 Lemon meringue" and ann.is_focused(css(".story"))
    if each(true, false) { ann.press("escape") } else { ann.press_in("Close the story", "enter") }
    expect story(ann).is_empty() and ann.is_focused("Window 3")
  })
}

test "Escape closes a story after Ready, and first closes any dialog that's over it" {
  play(() => {
    party = break_with_one_story()
    ann = tab_at(party, 0)
    ann.click("Window 2")
    ann.click("Ready")
    ann.press("escape")
    expect story(ann).is_empty() and party.contest(0).awaited == [1]

    told = story_of(ann, 2)
    ann.click("How to play")
    ann.press("escape")
    wait(1s)
    expect not ann.is_visible("Got it") and story(ann) == told
    ann.press("escape")
    expect story(ann).is_empty()
    before = ann.screen()
    ann.press("escape")
    expect ann.screen() == before
  })
}

// Twenty presses of Tab go all round the page. A control's tooltip appears in the wait.
test "Escape closes a story wherever the focus and the pointer are" {
  set_time_limit(2m)
  is_in_break = each(true, false)
  play(() => {
    ann = tab_at(if is_in_break { break_with_one_story() } else { game_with_two_stories() }, 0)
    for tabs in 0..20 {
      ann.press_in("Window 2", "enter")
      for _ in 0..tabs { ann.press("tab") }
      expect_escape_to_close_story(ann)
    }

    ann.click("Window 2")
    ann.click(css("h1"))
    expect_escape_to_close_story(ann)

    ann.click("Window 2")
    ann.click("Window 3")
    ann.hover("Mute")
    expect_escape_to_close_story(ann)
    expect ann.is_focused("Window 3")
  })
}

fn expect_escape_to_close_story(tab: BrowserTab) {
  wait(1s)
  expect not story(tab).is_empty()
  tab.press("escape")
  expect story(tab).is_empty()
}

test "Escape closes only the dialog that's over a story, even if it's held down" {
  button = each("How to play", "Leave the match")
  play(() => {
    ann = tab_at(break_with_one_story(), 0)
    ann.click("Window 2")
    ann.press_in(button, "enter")
    ann.key_down("escape")
    ann.key_repeat("escape")
    ann.key_up("escape")
    expect ann.count(css("dialog[open]")) == 0
    expect_escape_to_close_story(ann)
  })
}

test "reading a story in a break changes nothing, and it closes when the next wall begins" {
  play(() => {
    party = break_with_one_story()
    (bo, before) = (tab_at(party, 1), party.contest(1))
    log = bo.texts(css(".log li"))
    expect bo.is_visible(hint)
    bo.click("Window 2")
    wait(30500ms)
    expect story(bo) == [
      "No. 2 Apple",
      "You dropped 3 coins, making 3 of 5.",
      "Ann dropped 3 coins, making 6 of 5, and took it.",
    ]
    expect bo.is_visible("Waiting for Ann and you.") and bo.texts(css(".countdown")) == ["1:30"]
    expect party.contest(1) == before and bo.texts(css(".log li")) == log

    get_ready(party, [0])
    wait(2s)
    expect bo.is_visible("Waiting for you.") and story(bo).size == 3
    wait(90s)
    expect story(bo).is_empty() and not bo.is_visible(hint)
    expect bo.is_visible("Wall 2 of 2") and bo.texts(css("h1")) == ["Ann's turn"]
    expect bo.texts(css(".prompt")) == ["Listen for the coins"]
  })
}

test "reading an earlier wall's story keeps a pick, and each wall has its own stories" {
  play(() => {
    party = break_with_one_story()
    get_ready(party, [0, 1])
    ann = tab_at(party, 0)
    on_first_wall: List<Text> = [
      "No. 2 Apple",
      "Bo dropped 3 coins, making 3 of 5.",
      "You dropped 3 coins, making 6 of 5, and took it.",
    ]
    expect story_of(ann, 2).is_empty()
    ann.click("Wall 1")
    expect ann.is_visible(hint) and story_of(ann, 2) == on_first_wall
    ann.click("Close the story")
    expect story(ann).is_empty()
    ann.click("Wall 2")
    expect ann.texts(css(".prompt")) == ["No. 2 Apple"] and ann.is_visible("You have 3 coins.")

    ann.click("Drop 3")
    wait(2s)
    party.take_turns([:drop(1, 2)])
    party.players[1].send(Server.playing.give_up(party.code))
    wait(2s)
    expect story(ann).is_empty()
      and story_of(ann, 2) == [
        "No. 2 Apple",
        "You dropped 3 coins, making 3 of 5.",
        "Bo dropped 2 coins, making 5 of 5, and took it.",
      ]

    ann.click(css("[role=tab]", text: "Wall 1"))
    expect story(ann).is_empty() and story_of(ann, 2) == on_first_wall
    for wall in ["Wall 2", "Wall 1"] {
      ann.click(css("[role=tab]", text: wall))
      expect story(ann).is_empty()
    }
  })
}

test "an earlier wall's story stays open while play goes on, until the next wall begins" {
  play(() => {
    party = party_of(["Ann", "Bo"], coins: 3, walls: List.filled(3, sample_wall()))
    party.take_turns([:drop(1, 3), :drop(1, 3)])
    get_ready(party, [0, 1])
    ann = tab_at(party, 0)
    ann.click("Wall 1")
    told = story_of(ann, 2)
    party.take_turns([:drop(1, 3), :drop(0, 3)])
    wait(2s)
    expect ann.is_visible("Ready") and told.size == 3 and story(ann) == told
    get_ready(party, [0, 1])
    wait(2s)
    expect story(ann).is_empty() and ann.is_visible("Wall 3 of 3")
  })
}

// ## On a phone

const phone_height = 640

// Ann and Bo have taken turns to fill No. 1 of the first wall, a coin at a time.
fn after_twenty_drops(wall_count: Int) -> Party {
  walls = List.filled(wall_count, wall_priced([20, 5, 6, 7, 8, 3]))
  party = party_of(["Ann", "Bo"], coins: 10, walls: walls)
  for _ in 0..20 { party.take_turns([:drop(0, 1)]) }
  party
}

fn phone_at(party: Party, seat: Int) -> BrowserTab {
  tab = tab_at(party, seat)
  tab.resize(360, phone_height)
  tab
}

fn is_in_view(tab: BrowserTab, target: Str) -> Bool {
  box = tab.bounding_box(target)
  0.0 <= box.y and box.y + box.height <= F64(phone_height)
}

test "a long story comes into view on a phone, and needs no scrolling sideways" {
  set_time_limit(2m)
  play(() => {
    ann = phone_at(after_twenty_drops(1), 0)
    ann.tap("Window 1")
    wait(1s)
    expect is_in_view(ann, css(".story h2")) and is_in_view(ann, css(".story li:first-child"))
    lines = story(ann)[1..]
    expect lines.size == 20 and lines[19] == "You dropped 1 coin, making 20 of 20, and took it."
    expect not ann.overflows_horizontally(css("html, .story, .story li"))

    ann.tap("Close the story")
    wait(1s)
    expect is_in_view(ann, "Window 1")
  })
}

test "the next wall comes into view on a phone that had scrolled down to a story" {
  set_time_limit(2m)
  play(() => {
    party = after_twenty_drops(2)
    ann = phone_at(party, 0)
    ann.tap("Window 1")
    get_ready(party, [0, 1])
    wait(2s)
    expect is_in_view(ann, css("h1")) and is_in_view(ann, "Window 1")
  })
}
