import test_tabs { BrowserTab, css, open_tab }
import server/scenarios { anonymous, becomes_true, checkpoint, wait }
import ./main { play }
import ./people
import ./reset
import ./helpers/lobbies { booth_with, starting }
import ./helpers/tabs { take_turn }
import ./helpers/users { enter_as_guest, joined, mailed_code, sign_in_by_form, signed_in }

with scenarios, test_tabs

const warning = "A guest has no password, so you won't be able to get back to your games."

// Returns the mailed link.
fn invitation_for(name: Str) -> Text {
  since = checkpoint()
  signed_in("admin").send(Server.people.invite(name, "{name}@example.com", :member))
  "/reset#{mailed_code(name, since)}"
}

fn set_password(tab: BrowserTab) {
  tab.type("Password", "a-password")
  tab.click("Set password")
}

test "a guest sits down with just a name, and is warned before signing out" {
  play(() => {
    tab = open_tab("/booth/{booth_with(joined("ann"), [])}")
    enter_as_guest(tab, "Bo")
    tab.click("Take a seat")
    expect tab.texts(css(".seats .name")) == ["ann", "Bo"]

    tab.click("Your account")
    expect not tab.is_visible("Change password")
    tab.click("Back")
    tab.click("Sign out")
    tab.click("Sign out for good")
    expect tab.is_visible("Play as a guest")
    expect signed_in("admin").send(Server.people.list(1)).people.last()?.email == "guest"
  })
}

test "a guest who accepts an invitation in the middle of a game is warned, and can back out" {
  play(() => {
    (ann, link, tab) = (joined("ann"), invitation_for("bo"), open_tab("/"))
    code = booth_with(ann, [])
    enter_as_guest(tab, "Bo")
    tab.click("Mute")
    tab.visit("/booth/{code}")
    tab.click("Take a seat")
    ann.send(starting(ann, code))

    mail = open_tab(link)
    set_password(mail)
    mail.click("Sign in with it")
    expect mail.is_visible(warning)
    mail.click("Cancel")
    tab.reload()
    take_turn(tab, 1, "Peek for 1")
    expect tab.is_visible("ann's turn")
    expect signed_in("bo").send(Server.account.my_name()) == "bo"

    mail.click("Sign in with it")
    mail.click("Sign out for good")
    sign_in_by_form(mail, "bo", "a-password")
    expect mail.attribute("Your account", "data-tip") == "bo"
  })
}

test "a guest who signs in from a second welcome tab is warned, and stays the host" {
  play(() => {
    (_, first, second) = (joined("ann"), open_tab("/"), open_tab("/"))
    enter_as_guest(first, "Di")
    first.click("Host a game")
    sign_in_by_form(second, "ann", "a-password")
    expect second.is_visible(warning)
    second.click("Cancel")
    first.reload()
    expect first.is_visible("Di's booth") and first.is_visible("Close this booth")
  })
}

test "a guest who agrees to sign out, but gives the wrong password, stays the host" {
  play(() => {
    (_, second) = (joined("ann"), open_tab("/"))
    first = hosting_as_guest()
    sign_in_by_form(second, "ann", "a-wrong-one")
    second.click("Sign out for good")
    expect second.is_visible("Those details don't match an account.") and is_still_host(first)
  })
}

test "a reset link leads to the sign-in form with no warning, if no guest is signed in" {
  is_signed_in = each(false, true)
  play(() => {
    (_, link, tab) = (joined("ann"), invitation_for("bo"), open_tab("/"))
    if is_signed_in { sign_in_by_form(tab, "ann", "a-password") }
    tab.visit(link)
    set_password(tab)
    tab.click("Sign in with it")
    expect tab.is_visible("Play with an account") and not tab.is_visible(warning)
  })
}

// ## Every way to leave a guest's sign-in

type Way = sign_out | sign_in | ask_to_join | finish_joining | invitation | password_reset

// Takes a tab to just before the press that would end a sign-in, and returns that button's label.
fn get_ready_to(way: Way, tab: BrowserTab) -> Text {
  _ = joined("ann")
  since = checkpoint()
  match way {
    :sign_out => return "Sign out"
    :sign_in => {
      tab.type("Email", "ann@example.com")
      tab.type("Password", "a-password")
      return "Sign in"
    }
    :ask_to_join | :finish_joining => {
      tab.click("Create an account")
      tab.type("Email", "bo@example.com")
      tab.type("Name", "bo")
      tab.type("Password", "a-password")
      if way is :finish_joining {
        tab.click("Join")
        tab.type("Code", mailed_code("bo", since))
      }

      return "Join"
    }
    :invitation => tab.visit(invitation_for("bo"))
    :password_reset => {
      anonymous().send(Server.reset.send_link("ann@example.com"))
      tab.visit("/reset#{mailed_code("ann", since)}")
    }
  }

  set_password(tab)
  "Sign in with it"
}

fn hosting_as_guest() -> BrowserTab {
  tab = open_tab("/")
  enter_as_guest(tab, "Di")
  tab.click("Host a game")
  tab
}

fn is_still_host(tab: BrowserTab) -> Bool {
  tab.reload()
  tab.is_visible("Close this booth")
}

// The other tab was opened first, so it doesn't know of the guest unless it's been reloaded.
test "whatever a guest presses in another tab, they lose their games only if they agree to" {
  set_time_limit(2m)
  (way, answer) = (Way.all[each(0..Way.all.size)], each("Cancel", "Sign out for good"))
  play(() => {
    other = open_tab("/")
    (button, guest) = (get_ready_to(way, other), hosting_as_guest())
    if way is :sign_out { other.reload() }
    other.click(button)
    expect other.is_visible(warning) and is_still_host(guest)
    other.click(answer)
    wait(5s)
    expect is_still_host(guest) == (answer == "Cancel")
  })
}

test "a guest who agrees goes on into the account, and is asked only once" {
  way = each(Way.sign_in, Way.ask_to_join, Way.finish_joining)
  play(() => {
    other = open_tab("/")
    (button, _, since) = (get_ready_to(way, other), hosting_as_guest(), checkpoint())
    other.click(button)
    other.click("Sign out for good")
    if way is :ask_to_join {
      other.type("Code", mailed_code("bo", since))
      other.click("Join")
    }

    expect other.attribute("Your account", "data-tip") == if way is :sign_in { "ann" } else { "bo" }
  })
}

test "a guest's sign-in isn't ended while the page can't find out whose it is" {
  set_time_limit(2m)
  way = each(Way.sign_in, Way.finish_joining, Way.invitation)
  play(() => {
    other = open_tab("/")
    (button, guest) = (get_ready_to(way, other), hosting_as_guest())
    other.set_network(:offline)
    other.click(button)
    wait(each(3s, 1m))
    other.set_network(:ok)
    wait(1m)
    expect is_still_host(guest)
  })
}

test "a second welcome tab can't put a new guest in the first one's place" {
  play(() => {
    (other, guest) = (open_tab("/"), hosting_as_guest())
    enter_as_guest(other, "Ed")
    expect is_still_host(guest)
  })
}

test "a tab that was offering to sign in again shows the guest who has come in since" {
  play(() => {
    (ann, other) = (joined("ann"), open_tab("/"))
    sign_in_by_form(other, "ann", "a-password")
    ann.send(Server.account.change_password("a-password", "another-password"))
    expect becomes_true(40s, () => other.is_visible("Your session has ended."))
    other.type("Email", "ann@example.com")
    _ = hosting_as_guest()
    expect other.attribute("Your account", "data-tip") == "Di"
  })
}
