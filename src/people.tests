import test_tabs { BrowserTab, css }
import server/scenarios { anonymous, checkpoint }
import ./main { play }
import ./reset
import ./helpers/users { guest_named, id_of, invited, joined, mailed_code, signed_in }

test "an admin invites someone as staff, demotes them, and disables them"
    with scenarios, test_tabs {
  play(() => {
    (office, since) = (signed_in("admin").open_tab("/account"), checkpoint())
    office.click("People")
    office.type("Their name", "ann")
    office.type("Their email", "ann@example.com")
    office.type("Their role", "staff")
    office.click("Invite")
    anonymous().send(Server.reset.set_password(mailed_code("ann", since), "a-password"))

    ann = signed_in("ann")
    expect ann.send(Server.people.list(1)).people.size == 2
    office.click("Make ann@example.com member")
    expect ann.send(Server.people.list(1)) fails e and e.kind is :forbidden
    office.click("Disable ann@example.com")
    expect ann.send(Server.people.list(1)) fails e and e.kind is :signed_out
  })
}

test "staff can't give a role, or change their equals or an admin" with scenarios {
  play(() => {
    ((ann, _), _) = (invited("ann", :staff), invited("bo", :staff))
    inviting = Server.people.invite("cy", "cy@example.com", :staff)
    expect ann.send(inviting) fails e and e.kind is :forbidden
    for person in ann.send(Server.people.list(1)).people {
      expect ann.send(Server.people.set_disabled(person.id, true)) fails e and e.kind is :forbidden
    }
  })
}

test "an admin can disable another, even the first, but not themselves" with scenarios {
  play(() => {
    ((ann, ann_id), first) = (invited("ann", :admin), signed_in("admin"))
    ann.send(Server.people.set_disabled(id_of(ann, "admin"), true))
    expect first.send(Server.people.list(1)) fails e and e.kind is :signed_out
    expect ann.send(Server.people.set_disabled(ann_id, true)) fails e and e.kind is :forbidden
  })
}

// The names on the page that's showing.
fn names_shown(office: BrowserTab) -> List<Text> {
  office.texts(css(".list li > div")).map(row => Text(row.cut(' ').0))
}

test "the staff's list has pages of 100, with accounts first, and the same powers on each"
    with scenarios, test_tabs {
  play(() => {
    names = List.filled_by(250, i => "g{i}")
    guests = names.map(name => guest_named(name))
    _ = (joined("ann"), joined("bo"))
    office = signed_in("admin").open_tab("/people")
    expect names_shown(office).size == 100
    expect names_shown(office)[..3] == ["Admin", "ann", "bo"]
    expect names_shown(office)[3..] == names[..97]
    office.click("Next page")
    expect names_shown(office) == names[97..197]
    office.click("Next page")
    expect names_shown(office) == names[197..] and office.is_disabled("Next page")

    office.click(css(".list li:last-child button", text: "Disable"))
    expect guests[249].send(Server.account.my_name()) fails e and e.kind is :signed_out
    expect guests[248].send(Server.account.my_name()) == "g248"
    expect names_shown(office) == names[197..] and office.is_visible("Enable")
  })
}

test "the pages list everyone once, however many there are and whenever the accounts came"
    with scenarios, test_tabs {
  // With the admin's and two more, these just fill a page or two, or just spill over.
  (guest_count, accounts_from) = (each(0, 97, 98, 197), each(0, 60))
  play(() => {
    guests = List.filled_by(guest_count, i => "g{i}")
    early = min(accounts_from, guest_count)
    for name in guests[..early] { _ = guest_named(name) }
    admin = signed_in("admin")
    admin.send(Server.people.invite("ann", "ann@example.com", :member))
    for name in guests[early..] { _ = guest_named(name) }
    _ = joined("bo")

    office = admin.open_tab("/people")
    everyone: List<Text> = ["Admin", "ann", "bo"]
    for number, page in (everyone + guests).chunks(100) {
      if number > 0 { office.click("Next page") }
      expect names_shown(office) == page
    }

    expect not office.is_visible("Next page") or office.is_disabled("Next page")
  })
}

test "withdrawing an invitation that leaves the last of the pages empty shows the one before"
    with scenarios, test_tabs {
  play(() => {
    for i in 0..99 { _ = guest_named("g{i}") }
    admin = signed_in("admin")
    admin.send(Server.people.invite("ann", "ann@example.com", :member))
    office = admin.open_tab("/people?page=2")
    expect names_shown(office) == ["g98"]
    admin.send(Server.people.withdraw(id_of(admin, "ann")))
    office.reload()
    expect names_shown(office).size == 100 and names_shown(office).last() == "g98"
    for page in [Int.min_value(), 0, Int.max_value()] {
      expect admin.send(Server.people.list(page)).number == 1
    }
  })
}
