// An invitation, once whoever sent it has been disabled or demoted.
import random
import tasks
import server/scenarios { TestClient, anonymous, checkpoint, kill, start, wait }
import ./account
import ./main { play }
import ./people
import ./reset
import ./roles { Role }
import ./support/accounts { id_of, invited, mailed_code, signed_in }

with scenarios

// Returns the code in the invitation's link.
fn invite(sender: TestClient, name: Str, role: Role = :operator) -> Text {
  since = checkpoint()
  sender.send(Server.people.invite(name, "{name}@example.com", role))
  mailed_code(name, since)
}

fn is_accepted(code: Str) -> Bool {
  anonymous().send(Server.reset.set_password(code, "a-password")) catch e {
    expect e.code == "bad-link"
    return false
  }

  true
}

fn listed(staff: TestClient) -> List<Text> {
  staff.send(Server.people.list()).map(it => copy it.name).sorted()
}

test "disabling or demoting someone ends the invitations that they sent, for good" {
  play(() => {
    (admin, (eve, eve_id)) = (signed_in("admin"), invited("eve", :admin))
    cys = invite(eve, "cy", :admin)
    expect is_accepted(invite(eve, "di"))
    fays = invite(admin, "fay")
    is_disabled = each(true, false)
    if is_disabled {
      admin.send(Server.people.set_disabled(eve_id, true))
    } else {
      admin.send(Server.people.set_role(eve_id, :lead))
    }

    for round in 0..3 {
      if round == 1 {
        kill()
        start([])
      } else if round == 2 {
        admin.send(Server.people.set_disabled(eve_id, false))
        admin.send(Server.people.set_role(eve_id, :admin))
      }

      wait(11m)  // Nobody is sent two links within ten minutes.
      since = checkpoint()
      anonymous().send(Server.reset.send_link("cy@example.com"))
      wait(1m)
      expect since.outgoing_calls("MAIL cy@example.com").is_empty() and not is_accepted(cys)
      expect listed(admin) == ["Admin", "di", "eve", "fay"]
    }

    expect signed_in("di").send(Server.account.my_name()) == "di"
    expect is_accepted(fays) and is_accepted(invite(admin, "cy"))
    expect signed_in("cy").send(Server.account.my_name()) == "cy"
  })
}

test "an invitation is from whoever sent it last, even if its role has changed since" {
  play(() => {
    (admin, (eve, eve_id)) = (signed_in("admin"), invited("eve", :lead))
    _ = (invite(eve, "cy"), invite(admin, "di"))
    (cys, dis) = (invite(admin, "cy"), invite(eve, "di"))
    admin.send(Server.people.set_role(id_of(admin, "di"), :admin))
    admin.send(Server.people.set_disabled(id_of(admin, "di"), each(false, true)))
    admin.send(Server.people.set_role(eve_id, each(:lead, :admin)))
    expect listed(admin) == ["Admin", "cy", "di", "eve"]
    admin.send(Server.people.set_disabled(eve_id, true))
    expect listed(admin) == ["Admin", "cy", "eve"] and is_accepted(cys) and not is_accepted(dis)
  })
}

test "an invitation that races its sender's removal doesn't outlast it" {
  play(() => {
    (admin, (eve, eve_id)) = (signed_in("admin"), invited("eve", :admin))
    (is_disabled, admins_turn) = (each(true, false), each(0..4))
    replies = tasks.map_index(4, i => if i != admins_turn {
      eve.post_call(Server.people.invite("cy{i}", "cy{i}@example.com", :operator))
    } else if is_disabled {
      admin.post_call(Server.people.set_disabled(eve_id, true))
    } else {
      admin.post_call(Server.people.set_role(eve_id, :operator))
    })

    expect replies[admins_turn].status() == 200 and listed(admin) == ["Admin", "eve"]
  })
}

// ## Whatever happens

// `link` is there until it's used, and has who sent it and its code.
data Account { role: Role, is_disabled: Bool = false, link: (Text, Text)? = none }

test "a link works just until it's used, replaced or deleted, or its sender loses standing" (
  seed: u32,
) {
  set_time_limit(3m)
  play(() => {
    var rng = random.new(seed)
    var accounts = Map<Text, Account>(), codes = List<Text>()
    for name in ["a", "b"] {
      _ = invited(name, :admin)
      accounts[name] = Account { role: :admin }
    }

    admin = signed_in("admin")
    for _ in 0..40 {
      names: List<Text> = ["a", "b", "c", "d", "e"]
      (name, sender) = (names[rng.below(5)], names[rng.below(3)])
      (role, is_disabled) = (Role.all[rng.below(3)], rng.below(2) == 0)
      found = copy accounts.get(name)
      match (rng.below(8), found) {
        (0..=3, _) => {
          standing = copy accounts.get(sender) else continue
          if standing.is_disabled or standing.link is not none { continue }
          code = invite(signed_in(sender), name, role) catch _ { continue }
          accounts[name] = Account { role, link: (copy sender, copy code) }
          codes.push(code)
        }
        (4, some(Account { link: some((_, code)), is_disabled: false, .. })) => {
          if rng.below(3) == 0 {
            admin.send(Server.people.withdraw(id_of(admin, name)))
            _ = accounts.swap_remove(name)
          } else {
            expect is_accepted(code)
            accounts[name].link = none
          }
        }
        (5, some(Account { link: none, .. })) => {
          admin.send(Server.people.set_disabled(id_of(admin, name), is_disabled))
          accounts[name].is_disabled = is_disabled
          if is_disabled { accounts.retain((_, it) => it.link?.0 != name) }
        }
        (6 | 7, some(was)) => {
          admin.send(Server.people.set_role(id_of(admin, name), role))
          accounts[name].role = role
          if Int(role) < Int(was.role) { accounts.retain((_, it) => it.link?.0 != name) }
        }
        else => continue
      }

      expect listed(admin)[1..] == accounts.keys().sorted()
    }

    for code in codes {
      expect is_accepted(code) == accounts.any((_, it) => it.link?.1 == code)
    }
  })
}
