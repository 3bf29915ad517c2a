import test_tabs { open_tab }
import server/scenarios { anonymous }
import ./main { play }
import ./support/accounts { invited, sign_in_by_form }

test "signing in takes the right password, which its owner can change" with scenarios, test_tabs {
  play(() => {
    (_, tab) = (invited("ann").0, open_tab("/"))
    sign_in_by_form(tab, "ann", "a-wrong-one")
    expect tab.is_visible("Those details don't match an account.")
    sign_in_by_form(tab, "ann", "a-password")
    tab.visit("/account")
    tab.type("Current password", "a-password")
    tab.type("New password", "another-password")
    tab.click("Change password")
    expect tab.is_visible("Your password has been changed.")
  })
}

test "a request to join is refused, and makes no account" with scenarios {
  play(() => {
    for code in [none, some(Text(""))] {
      joining = Server.account.join("cy", "cy@example.com", "a-password", code)
      expect anonymous().send(joining) fails e
        and e.kind is :forbidden
        and e.message == "You need an invitation to join."
    }

    expect anonymous().send(Server.account.sign_in("cy@example.com", "a-password")) fails _
  })
}
