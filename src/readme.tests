// The steps under "Try it" in README.md.
import test_tabs { css, open_tab }
import server/scenarios { wait }
import ./main { play }
import ./helpers/tabs { take_turn }
import ./helpers/users { enter_as_guest }

test "two guests go from the welcome screen to taking a slice" with scenarios, test_tabs {
  play(() => {
    ann = open_tab("/")
    enter_as_guest(ann, "Ann")
    ann.click("Mute")
    ann.click("Host a game")
    ann.click("Change window 1")
    ann.type("Slice", "Cherry")
    ann.type("Price in coins", "4")
    ann.click("Save")
    ann.click("Copy the link")
    expect ann.copied()?.ends_with(ann.address()) == true

    bo = open_tab(ann.address(), browser: "private")
    enter_as_guest(bo, "Bo")
    bo.click("Mute")
    bo.click("Take a seat")
    wait(2s)
    ann.click("Start the game")
    wait(2s)

    take_turn(bo, 1, "Drop 3")
    expect ann.texts(css(".news")) == ["Bo dropped 3 coins somewhere."]
    take_turn(ann, 1, "Drop 1")
    expect ann.texts(css(".news")) == ["You dropped 1 coin and took No. 1 Cherry!"]
  })
}
