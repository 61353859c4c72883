import test_tabs { BrowserTab, css, open_tab }
import server/scenarios { checkpoint }
import ./account { joined, mailed_code, sign_in_by_form, signed_in }
import ./game_page { take_turn }
import ./main { play }
import ./people
import ./seating { booth_with, starting }

with scenarios, test_tabs

const warning = "A guest has no password, so you won't be able to get back to your games."

fn enter_as_guest(tab: BrowserTab, name: Str) {
  tab.type("What shall we call you?", name)
  tab.click("Play as a guest")
}

// Returns the mailed link.
fn invitation_for(name: Str) -> Text {
  since = checkpoint()
  signed_in("admin").send(Server.people.invite(name, "{name}@example.com", :member))
  "/reset#{mailed_code(name, since)}"
}

fn set_password(tab: BrowserTab) {
  tab.type("Password", "a-password")
  tab.click("Set password")
}

test "a guest sits down with just a name, and is warned before signing out" {
  play(() => {
    tab = open_tab("/booth/{booth_with(joined("ann"), [])}")
    enter_as_guest(tab, "Bo")
    tab.click("Take a seat")
    expect tab.texts(css(".seats .name")) == ["ann", "Bo"]

    tab.click("Your account")
    expect not tab.is_visible("Change password")
    tab.click("Back")
    tab.click("Sign out")
    tab.click("Sign out for good")
    expect tab.is_visible("Play as a guest")
    expect signed_in("admin").send(Server.people.list(1)).people.last()?.email == "guest"
  })
}

test "a guest who accepts an invitation in the middle of a game is warned, and can back out" {
  play(() => {
    (ann, link, tab) = (joined("ann"), invitation_for("bo"), open_tab("/"))
    code = booth_with(ann, [])
    enter_as_guest(tab, "Bo")
    tab.click("Mute")
    tab.visit("/booth/{code}")
    tab.click("Take a seat")
    ann.send(starting(ann, code))

    mail = open_tab(link)
    set_password(mail)
    mail.click("Sign in with it")
    expect mail.is_visible(warning)
    mail.click("Cancel")
    tab.reload()
    take_turn(tab, 1, "Peek for 1")
    expect tab.is_visible("ann's turn")
    expect signed_in("bo").send(Server.account.my_name()) == "bo"

    mail.click("Sign in with it")
    mail.click("Sign out for good")
    sign_in_by_form(mail, "bo", "a-password")
    expect mail.attribute("Your account", "data-tip") == "bo"
  })
}

test "a guest who signs in from a second welcome tab is warned, and stays the host" {
  play(() => {
    (_, first, second) = (joined("ann"), open_tab("/"), open_tab("/"))
    enter_as_guest(first, "Di")
    first.click("Host a game")
    sign_in_by_form(second, "ann", "a-password")
    expect second.is_visible(warning)
    second.click("Cancel")
    first.reload()
    expect first.is_visible("Di's booth") and first.is_visible("Close this booth")
  })
}

test "a reset link leads to the sign-in form with no warning, if no guest is signed in" {
  is_signed_in = each(false, true)
  play(() => {
    (_, link, tab) = (joined("ann"), invitation_for("bo"), open_tab("/"))
    if is_signed_in { sign_in_by_form(tab, "ann", "a-password") }
    tab.visit(link)
    set_password(tab)
    tab.click("Sign in with it")
    expect tab.is_visible("Play with an account") and not tab.is_visible(warning)
  })
}
