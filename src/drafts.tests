import test_tabs { css }
import server/scenarios
import ./main { play }
import ./people { invited }

with scenarios

test "a lead starts a draft, which an operator neither sees nor could start" with test_tabs {
  play(() => {
    (lea, ann) = (invited("lea", :lead).0, invited("ann").0)
    tab = lea.open_tab("/runbooks")
    tab.click("New runbook")
    tab.type("Title", "Rotate the keys")
    tab.click("Create draft")
    expect tab.texts(css("main li")) == ["Rotate the keys"]

    screen = ann.open_tab("/runbooks").screen()
    expect not screen.contains("Rotate the keys") and not screen.contains("New runbook")
    expect ann.send(Server.drafts.create(Heading { title: "Mine" })) fails e
      and e.message == "Only a lead can write runbooks."
  })
}
