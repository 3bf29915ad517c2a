// An invitation, once whoever sent it has been disabled or demoted.
import server/scenarios { TestClient, anonymous, checkpoint, kill, start, wait }
import ./account
import ./account { mailed_code, signed_in }
import ./main { play }
import ./people
import ./people { id_of, invited }
import ./reset
import ./roles { Role }

with scenarios

// Returns the code in the invitation's link.
fn invite(sender: TestClient, name: Str, role: Role = :operator) -> Text {
  since = checkpoint()
  sender.send(Server.people.invite(name, "{name}@example.com", role))
  mailed_code(name, since)
}

fn is_accepted(code: Str) -> Bool {
  anonymous().send(Server.reset.set_password(code, "a-password")) catch e {
    expect e.code == "bad_code"
    return false
  }

  true
}

fn listed(staff: TestClient) -> List<Text> {
  staff.send(Server.people.list()).map(it => copy it.name).sorted()
}

test "disabling or demoting someone ends the invitations that they sent, for good" {
  play(() => {
    (admin, (eve, eve_id)) = (signed_in("admin"), invited("eve", :admin))
    cys = invite(eve, "cy", :admin)
    expect is_accepted(invite(eve, "di"))
    fays = invite(admin, "fay")
    is_disabled = each(true, false)
    if is_disabled {
      admin.send(Server.people.set_disabled(eve_id, true))
    } else {
      admin.send(Server.people.set_role(eve_id, :lead))
    }

    for round in 0..3 {
      if round == 1 {
        kill()
        start([])
      } else if round == 2 {
        admin.send(Server.people.set_disabled(eve_id, false))
        admin.send(Server.people.set_role(eve_id, :admin))
      }

      wait(11m)  // Nobody is sent two links within ten minutes.
      since = checkpoint()
      anonymous().send(Server.reset.send_link("cy@example.com"))
      wait(1m)
      expect since.outgoing_calls("MAIL cy@example.com").is_empty() and not is_accepted(cys)
      expect listed(admin) == ["Admin", "di", "eve", "fay"]
    }

    expect signed_in("di").send(Server.account.my_name()) == "di"
    expect is_accepted(fays) and is_accepted(invite(admin, "cy"))
    expect signed_in("cy").send(Server.account.my_name()) == "cy"
  })
}
