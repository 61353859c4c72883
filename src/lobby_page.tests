// Setting up a game through the page.
import test_tabs { BrowserTab, css, open_tab }
import server/scenarios { wait }
import ../share/pie { sample_wall, wall_priced }
import ./hosting
import ./main { play }
import ./helpers/lobbies { booth_with, lobby, set_wall_count, starting, stock }
import ./helpers/parties { Party }
import ./helpers/tabs { tab_at }
import ./helpers/users { guest_named, join_by_form, joined, signed_in }

with scenarios, test_tabs

test "the host fills the windows and sets the rules, and a friend sees it happen" {
  play(() => {
    (ann, bo) = (joined("ann").open_tab("/"), joined("bo").open_tab("/"))
    ann.click("Host a game")
    expect ann.is_disabled("Start the game")
    bo.type("Booth code", " {ann.texts(css(".code"))[0].lower_ascii()} ")
    bo.click("Join a game")
    bo.click("Take a seat")
    expect not bo.is_visible("Change window 1") and not bo.is_visible("Start the game")

    wait(1s)
    for number in 1..=6 {
      ann.click("Change window {number}")
      ann.type("Slice", "Key lime")
      ann.type("Price in coins", "{number}")
      ann.type("Points", "{number + 10}")
      ann.click("Save")
    }

    wait(1s)
    expect bo.texts(css(".flavor")) == List.filled(6, Text("Key lime"))
    expect bo.texts(css(".price"))
      == ["1 coin", "2 coins", "3 coins", "4 coins", "5 coins", "6 coins"]
    expect bo.texts(css(".points"))[5] == "16 pts"
    expect bo.texts(css(".bill dd")) == ["14", "21", "2 minutes", "1"]

    ann.click("Change the house rules")
    ann.type("Coins each", "0")
    ann.click("Save")
    expect ann.is_visible("Choose from 1 to 99 coins.")
    ann.type("Coins each", "9")
    ann.type("Time for a turn", "30 seconds")
    ann.click("Save")
    wait(1s)
    expect bo.texts(css(".bill dd")) == ["9", "21", "30 seconds", "1"]
  })
}

test "a code is shown in two groups of five, and it takes both to find the booth" {
  play(() => {
    ann = joined("ann").open_tab("/")
    ann.click("Host a game")
    (first, some(second)) = copy ann.texts(css(".code"))[0].cut('-') else panic("it's one group")
    expect first.size == 5 and second.size == 5

    for (name, typed) in [("bo", "{first} {second}".lower_ascii()), ("cy", "{first}{second}")] {
      typing_code(name, typed).click("Take a seat")
    }

    wait(1s)
    expect ann.texts(css(".seats .name")) == ["ann", "bo", "cy"]
    expect typing_code("di", first).has_text(css("h1"), "There's no booth with that code")
  })
}

test "a code that's typed or in a link is read without regard to case, spaces or hyphens" {
  // A phone or a chat app may put in a space or a dash of its own.
  gap = each("", "-", " ", " - ", "\u{a0}", "\u{2011}", "\u{2013}")
  (is_typed, is_lower) = (each(true, false), each(true, false))
  play(() => {
    ann = joined("ann")
    code = booth_with(ann, [])
    spelled = "{gap}{code[..2]}{gap}{code[2..5]}{gap}{code[5..]}{gap}"
    written = if is_lower { spelled.lower_ascii() } else { spelled }
    bo = if is_typed {
      typing_code("bo", written)
    } else {
      joined("bo").open_tab("/booth/{written}")
    }

    bo.click("Take a seat")
    expect lobby(ann, code).diners.size == 2
  })
}

// Returns the tab of a newcomer who has just typed this code.
fn typing_code(name: Str, typed: Str) -> BrowserTab {
  tab = joined(name).open_tab("/")
  tab.type("Booth code", typed)
  tab.click("Join a game")
  tab
}

test "the copied link takes a newcomer through joining to the booth" {
  play(() => {
    ann = joined("ann")
    address: Text = "/booth/{booth_with(ann, [])}"
    (host, newcomer) = (ann.open_tab(address), open_tab(address))
    host.click("Copy the link")
    expect host.copied()?.ends_with(address) == true
    expect newcomer.is_visible("A friend has invited you to their booth.")
    join_by_form(newcomer, "bo")
    newcomer.click("Take a seat")
    expect newcomer.texts(css(".seats .name")) == ["ann", "bo"]
    newcomer.click("Leave this booth")
    wait(1s)
    expect newcomer.address() == "/" and host.texts(css(".seats .name")) == ["ann"]
  })
}

test "the host seats a regular, removes a player and closes the booth" {
  play(() => {
    (ann, bo) = (joined("ann"), joined("bo"))
    address: Text = "/booth/{booth_with(ann, [bo])}"
    (host, friend) = (ann.open_tab(address), bo.open_tab(address))
    host.click("Seat a regular")
    host.click("Remove bo")
    host.click("Remove")
    wait(1s)
    expect friend.texts(css(".seats .name")) == ["ann", "Mabel"]
    expect friend.is_visible("The host has removed you from this booth.")
    host.click("Close this booth")
    host.click("Cancel")
    wait(1s)
    expect host.address() == address
    host.click("Close this booth")
    host.click("Close it")
    wait(1s)
    expect host.address() == "/" and friend.has_text(css("h1"), "There's no booth with that code")
  })
}

test "Remove says that a player could come back as a new guest" {
  play(() => {
    ann = joined("ann")
    host = ann.open_tab("/booth/{booth_with(ann, [guest_named("Bo")])}")
    host.click("Remove Bo")
    expect host.is_visible(
      "They can't come back with the same account or as the same guest, but the booth's code will still let them in as a new guest."
    )
  })
}

test "what Remove says of each way to come back is what then happens" {
  way = each("with the same account", "as the same guest", "as a new guest")
  play(() => {
    ann = joined("ann")
    bo = if way == "with the same account" { joined("Bo") } else { guest_named("Bo") }
    address: Text = "/booth/{booth_with(ann, [bo])}"
    host = ann.open_tab(address)
    host.click("Remove Bo")
    question = copy host.texts(css("dialog"))[0]
    (barred, allowed) = question.cut_text(", but ")
    host.click("Remove")

    returning = match way {
      "with the same account" => signed_in("Bo")
      "as the same guest" => bo
      else => guest_named("Bo")
    }

    tab = returning.open_tab(address)
    if tab.is_visible("The host has removed you from this booth.") {
      expect barred.contains(way)
    } else {
      tab.click("Take a seat")
      expect tab.texts(css(".seats .name")) == ["ann", "Bo"] and allowed?.contains(way) == true
    }
  })
}

test "the host starts a game for two, with the wall and the coins that the lobby showed" {
  play(() => {
    (ann, bo) = (joined("ann"), joined("bo"))
    party = Party { code: booth_with(ann, [bo]), players: [ann, bo] }
    (host, friend) = (tab_at(party, 0), tab_at(party, 1))
    expect friend.texts(css("h1")) == ["ann's booth"]
    expect friend.texts(css(".seats .badge")) == ["Host", "You"]
    expect host.count(css(".seats button")) == 1 and friend.count(css(".seats button")) == 0

    (wall, coins) = (friend.texts(css(".window")), friend.texts(css(".bill dd"))[0])
    host.click("Start the game")
    wait(2s)
    expect friend.texts(css("h1")) == ["Your turn"] and friend.texts(css(".window")) == wall
    expect friend.texts(css(".purse")) == ["{coins} coins", "{coins} coins"]
  })
}

test "regulars fill a booth, share its coins, and play with no clock" {
  play(() => {
    ann = joined("ann")
    code = booth_with(ann, [])
    stock(ann, code, [sample_wall()])
    host = tab_at(Party { code, players: [ann] }, 0)
    for coins_each in ["21", "14", "11", "9", "7"] {
      host.click("Seat a regular")
      wait(1s)
      expect host.texts(css(".bill dd"))[0] == coins_each
    }

    expect not host.is_visible("Seat a regular")
    host.click("Start the game")
    expect host.texts(css("h1")) == ["Mabel's turn"] and host.count(css(".countdown")) == 0
  })
}

fn choose_walls(tab: BrowserTab, count: Int) {
  tab.click("Change the house rules")
  tab.type("Number of walls", "{count}")
  tab.click("Save")
  wait(1s)
}

test "the lobby shows every wall with its coins, and only the last ones come or go" {
  play(() => {
    (ann, bo) = (joined("ann"), joined("bo"))
    party = Party { code: booth_with(ann, [bo, joined("cy")]), players: [ann, bo] }
    walls = [wall_priced([6; 6]), wall_priced([5, 5, 5, 5, 10, 10]), wall_priced([4; 6])]
    set_wall_count(ann, party.code, 3)
    stock(ann, party.code, walls)
    (host, friend) = (tab_at(party, 0), tab_at(party, 1))
    expect friend.texts(css(".wall-terms p")) == [
      "15 coins each, for slices that cost 36",
      "17 coins each, for slices that cost 40",
      "10 coins each, for slices that cost 24",
    ]
    expect friend.texts(css(".bill dd")) == ["15, 17, 10", "2 minutes", "3"]
    expect friend.texts(css(".price"))[11..13] == ["10 coins", "4 coins"]
    expect friend.count(css(".window-button")) == 0
    expect bo.send(Server.hosting.restock(party.code, 2)) fails e and e.kind is :forbidden

    choose_walls(host, 2)
    expect friend.count(css(".window")) == 12
    choose_walls(host, 3)
    raised = lobby(bo, party.code).walls
    expect raised.size == 3 and raised[..2] == walls[..2] and raised[2] != walls[2]

    host.click("Refill all six of wall 2 at random")
    refilled = lobby(bo, party.code).walls
    expect refilled[0] == raised[0] and refilled[1] != raised[1] and refilled[2] == raised[2]

    from_old_screen = starting(ann, party.code)
    host.click("Change window 4 of wall 3")
    host.type("Price in coins", "20")
    host.click("Save")
    expect lobby(bo, party.code).walls[2][3].price == 20
    expect ann.send(from_old_screen) fails e and e.message.contains("just changed")

    choose_walls(host, 0)
    expect host.is_visible("Choose from 1 to 6 walls.")
    host.type("Number of walls", "7")
    host.click("Save")
    expect host.is_visible("Choose from 1 to 6 walls.") and lobby(bo, party.code).walls.size == 3
  })
}

test "the house rules give the coins once if every wall has as many" {
  play(() => {
    (ann, bo) = (joined("ann"), joined("bo"))
    party = Party { code: booth_with(ann, [bo, joined("cy")]), players: [ann, bo] }
    set_wall_count(ann, party.code, 3)
    (host, friend) = (tab_at(party, 0), tab_at(party, 1))
    (middling, dear) = (wall_priced([6; 6]), wall_priced([5, 5, 5, 5, 10, 10]))
    for (walls, coins) in [
      ([middling, middling, wall_priced([6, 6, 6, 6, 6, 5])], "15"),
      ([middling, dear, middling], "15, 17, 15"),
      ([middling, dear, wall_priced([4; 6])], "15, 17, 10"),
    ] {
      stock(ann, party.code, walls)
      wait(2s)
      expect friend.texts(css(".bill dd"))[0] == coins
    }

    host.click("Change the house rules")
    host.type("Coins each", "9")
    host.click("Save")
    wait(1s)
    expect friend.texts(css(".bill dd")) == ["9", "2 minutes", "3"]
  })
}

test "on a phone, the players and the house rules come before several walls, and after one" {
  set_time_limit(2m)
  play(() => {
    ann = joined("ann")
    party = Party { code: booth_with(ann, [joined("bo"), joined("cy")]), players: [ann] }
    host = tab_at(party, 0)
    (code, players, rules, walls) = (css(".code"), css(".seats"), css(".bill"), css(".cabinet"))
    host.resize(390, 800)
    expect is_top_to_bottom(host, [code, walls, players, rules])
    choose_walls(host, 3)
    expect is_top_to_bottom(host, [code, players, rules, walls])

    // A wide screen still has them side by side.
    host.resize(1280, 800)
    (wall, seats) = (host.bounding_boxes(walls)[0], host.bounding_box(players))
    expect wall.x + wall.width < seats.x and seats.y < wall.y < seats.y + seats.height
  })
}

fn is_top_to_bottom(tab: BrowserTab, targets: [Text]) -> Bool {
  tops = targets.flat_map(target => tab.bounding_boxes(target)).map(box => box.y)
  tops.size >= targets.size and every i in 1..tops.size { tops[i - 1] < tops[i] }
}
