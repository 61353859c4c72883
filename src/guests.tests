import test_tabs { css, open_tab }
import server/scenarios
import ./account { joined, signed_in }
import ./main { play }
import ./people
import ./seating { booth_with }

test "a guest sits down with just a name, and is warned before signing out"
    with scenarios, test_tabs {
  play(() => {
    tab = open_tab("/booth/{booth_with(joined("ann"), [])}")
    tab.type("What shall we call you?", "Bo")
    tab.click("Play as a guest")
    tab.click("Take a seat")
    expect tab.texts(css(".seats .name")) == ["ann", "Bo"]

    tab.click("Your account")
    expect not tab.is_visible("Change password")
    tab.click("Back")
    tab.click("Sign out")
    tab.click("Sign out for good")
    expect tab.is_visible("Play as a guest")
    expect signed_in("admin").send(Server.people.list(1)).people.last()?.email == "guest"
  })
}
