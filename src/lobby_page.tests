// Setting up a game through the page.
import test_tabs { css, open_tab }
import server/scenarios { wait }
import ./account { join_by_form, joined }
import ./main { play }
import ./seating { booth_with }

with scenarios, test_tabs

test "the host fills the windows and sets the rules, and a friend sees it happen" {
  play(() => {
    (ann, bo) = (joined("ann").open_tab("/"), joined("bo").open_tab("/"))
    ann.click("Host a game")
    expect ann.is_disabled("Start the game")
    bo.type("Booth code", " {ann.texts(css(".code"))[0].lower_ascii()} ")
    bo.click("Join a game")
    bo.click("Take a seat")
    expect not bo.is_visible("Change window 1") and not bo.is_visible("Start the game")

    wait(1s)
    for number in 1..=6 {
      ann.click("Change window {number}")
      ann.type("Slice", "Key lime")
      ann.type("Price in coins", "{number}")
      ann.type("Points", "{number + 10}")
      ann.click("Save")
    }

    wait(1s)
    expect bo.texts(css(".flavor")) == List.filled(6, Text("Key lime"))
    expect bo.texts(css(".price"))
      == ["1 coin", "2 coins", "3 coins", "4 coins", "5 coins", "6 coins"]
    expect bo.texts(css(".points"))[5] == "16 pts"
    expect bo.texts(css(".bill dd")) == ["14", "21", "2 minutes"]

    ann.click("Change the house rules")
    ann.type("Coins each", "0")
    ann.click("Save")
    expect ann.is_visible("Choose from 1 to 99 coins.")
    ann.type("Coins each", "9")
    ann.type("Time for a turn", "30 seconds")
    ann.click("Save")
    wait(1s)
    expect bo.texts(css(".bill dd")) == ["9", "21", "30 seconds"]
  })
}

test "the copied link takes a newcomer through joining to the booth" {
  play(() => {
    ann = joined("ann")
    address: Text = "/booth/{booth_with(ann, [])}"
    (host, newcomer) = (ann.open_tab(address), open_tab(address))
    host.click("Copy the link")
    expect host.copied()?.ends_with(address) == true
    expect newcomer.is_visible("A friend has invited you to their booth.")
    join_by_form(newcomer, "bo")
    newcomer.click("Take a seat")
    expect newcomer.texts(css(".seats .name")) == ["ann", "bo"]
    newcomer.click("Leave this booth")
    wait(1s)
    expect newcomer.address() == "/" and host.texts(css(".seats .name")) == ["ann"]
  })
}

test "the host seats a regular, removes a player and closes the booth" {
  play(() => {
    (ann, bo) = (joined("ann"), joined("bo"))
    address: Text = "/booth/{booth_with(ann, [bo])}"
    (host, friend) = (ann.open_tab(address), bo.open_tab(address))
    host.click("Seat a regular")
    host.click("Remove bo")
    host.click("Remove")
    wait(1s)
    expect friend.texts(css(".seats .name")) == ["ann", "Mabel"]
    expect friend.is_visible("The host has removed you from this booth.")
    host.click("Close this booth")
    host.click("Close it")
    wait(1s)
    expect host.address() == "/" and friend.has_text(css("h1"), "There's no booth with that code")
  })
}
