import tasks
import test_tabs { css }
import server/scenarios { TestClient, anonymous, checkpoint, kill, start, wait }
import ./account
import ./main { play }
import ./people
import ./reset
import ./support/accounts { id_of, invited, mailed_code, signed_in }

test "an admin invites someone as a lead, demotes them, and disables them"
    with scenarios, test_tabs {
  play(() => {
    (office, since) = (signed_in("admin").open_tab("/account"), checkpoint())
    office.click("People")
    office.type("Their name", "ann")
    office.type("Their email", "ann@example.com")
    office.type("Their role", "lead")
    office.click("Invite")
    anonymous().send(Server.reset.set_password(mailed_code("ann", since), "a-password"))

    ann = signed_in("ann")
    expect ann.send(Server.people.list()).size == 2
    office.click("Make ann@example.com operator")
    expect ann.send(Server.people.list()) fails e and e.kind is :forbidden
    office.click("Disable ann@example.com")
    expect ann.send(Server.people.list()) fails e and e.kind is :signed_out
  })
}

test "a lead can't give a role, or change their equals or an admin" with scenarios {
  play(() => {
    ((ann, _), _) = (invited("ann", :lead), invited("bo", :lead))
    inviting = Server.people.invite("cy", "cy@example.com", :lead)
    expect ann.send(inviting) fails e and e.kind is :forbidden
    for person in ann.send(Server.people.list()) {
      expect ann.send(Server.people.set_disabled(person.id, true)) fails e and e.kind is :forbidden
    }
  })
}

test "an admin can disable another, even the first, but not themselves" with scenarios {
  play(() => {
    ((ann, ann_id), first) = (invited("ann", :admin), signed_in("admin"))
    ann.send(Server.people.set_disabled(id_of(ann, "admin"), true))
    expect first.send(Server.people.list()) fails e and e.kind is :signed_out
    expect ann.send(Server.people.set_disabled(ann_id, true)) fails e and e.kind is :forbidden
  })
}

test "a lead can't rename, demote or remove an admin by way of an invitation" with scenarios {
  play(() => {
    (lea, admin) = (invited("lea", :lead).0, signed_in("admin"))
    admin.send(Server.people.invite("cy", "cy@example.com", :admin))
    everyone = admin.send(Server.people.list())
    for name in ["admin", "cy"] {
      expect lea.send(Server.people.invite("Nobody", "{name}@example.com", :operator)) fails _
      expect lea.send(Server.people.withdraw(id_of(admin, name))) fails _
    }

    expect admin.send(Server.people.list()) == everyone
  })
}

// ## Names

fn invite_as(staff: TestClient, name: UserName, address: Str) {
  staff.send(Server.people.invite(name, "{address}@example.com", :operator))
}

fn is_taken(staff: TestClient, name: UserName, address: Str = "new") -> Bool {
  invite_as(staff, name, address) catch e { return e.kind is :invalid and e.field == "name" }
  false
}

test "nobody is invited under a name that someone else has" with scenarios {
  play(() => {
    ((lea, _), (_, ann_id)) = (invited("lea", :lead), invited("ann"))
    lea.send(Server.people.set_disabled(ann_id, each(false, true)))
    everyone = lea.send(Server.people.list())
    expect is_taken(lea, "ANN ") and is_taken(lea, "a\u{200b}nn") and is_taken(lea, "Admin")
    expect lea.send(Server.people.list()) == everyone

    invite_as(lea, "Ann B", "ab")
    invite_as(lea, "Ann B", "ab")
    expect is_taken(lea, "Ann B") and is_taken(lea, "annb") and is_taken(lea, "Ann", "ab")
    lea.send(Server.people.withdraw(id_of(lea, "ab")))
    invite_as(lea, "Ann B", "new")
  })
}

test "a name that's taken is refused beside its field" with scenarios, test_tabs {
  play(() => {
    tab = invited("lea", :lead).0.open_tab("/people")
    tab.type("Their name", "Lea")
    tab.type("Their email", "other@example.com")
    tab.click("Invite")
    expect tab.has_text(css("form > div:has([name=name])"), "Someone else has that name.")
  })
}

test "a name with a hidden mark, or with nothing to see, is refused with no mail sent"
    with scenarios, test_tabs {
  play(() => {
    (lea, _) = invited("lea", :lead)
    (tab, since) = (lea.open_tab("/people"), checkpoint())
    tab.type("Their email", "new@example.com")
    for (name, why) in [
      ("\u{202e}nna", "A name can't have control characters or direction marks."),
      ("\u{ad}", "Enter a name that can be seen."),
      ("\u{2800}", "Enter a name that can be seen."),
      ("cy\u{1}", "A name can't have control characters or direction marks."),
    ] {
      tab.type("Their name", name)
      tab.click("Invite")
      expect tab.has_text(css("form > div:has([name=name])"), why)
      wait(5s)
    }

    expect since.outgoing_calls("MAIL new@example.com").is_empty()
    expect lea.send(Server.people.list()).size == 2
  })
}

test "names in any script are accepted, even one that only looks like another" with scenarios {
  play(() => {
    (lea, _) = invited("lea", :lead)
    for i, name in ["José", "דנה", "李明", "علی\u{200c}رضا", "l\u{435}a"] {
      invite_as(lea, name, "new{i}")
    }
  })
}

test "a non-joiner in a name is accepted, but not a filler alone, or an isolate" with scenarios {
  play(() => {
    admin = signed_in("admin")
    invite_as(admin, "\u{645}\u{6cc}\u{200c}\u{646}\u{627}", "mina")
    expect invite_as(admin, "\u{3164}", "new") fails e
      and e.message == "Enter a name that can be seen."
    expect invite_as(admin, "di\u{2067}", "new") fails e
      and e.message == "A name can't have control characters or direction marks."
  })
}

test "of three invitations under one name at once, one is sent" with scenarios {
  play(() => {
    admin = signed_in("admin")
    replies = tasks.map_index(3, i => {
      admin.post_call(Server.people.invite("cy", "cy{i}@example.com", :operator))
    })

    expect replies.map(reply => reply.status()).sorted() == [200, 400, 400]
  })
}

test "an admin who is added by the settings gets a name that nobody has" with scenarios {
  play(() => {
    invite_as(signed_in("admin"), "admin2", "cy")
    kill()
    start(["ADMIN_EMAIL=second@example.com"])
    expect signed_in("second").send(Server.account.my_name()) == "Admin 3"
  })
}
