import test_tabs { css }
import server/scenarios { becomes_true }
import ../share/writing { Heading }
import ./drafts
import ./main { play }
import ./support/accounts { invited }
import ./support/drafting { publish_draft, retitle, seen_draft }
import ./support/team { publish_sample }

with scenarios

test "operators see a lead's edit only once it's published" {
  play(() => {
    (lea, ann) = (invited("lea", :lead).0, invited("ann").0)
    id = publish_sample(lea).id
    retitle(lea, id, "Planned failover")
    expect lea.send(Server.runbooks.list())[0].stage is :edited
    expect ann.send(Server.runbooks.list())[0].stage is :published
    expect ann.send(Server.runbooks.list())[0].title == "Database failover"

    publish_draft(lea, id)
    expect ann.send(Server.runbooks.list())[0].title == "Planned failover"
    expect ann.send(Server.runbooks.latest(id))?.version == 2
    expect publish_draft(lea, id) fails e and e.message == "This draft is already published."
  })
}

test "a draft isn't published if it's empty, has a problem or has changed since it was read" {
  play(() => {
    lea = invited("lea", :lead).0
    empty = lea.send(Server.drafts.create(Heading { title: "Empty" }))
    expect publish_draft(lea, empty) fails e and e.message == "Add a step first."

    id = lea.send(Server.drafts.create_example())
    as_read = seen_draft(lea, id)
    lea.send(Server.drafts.move_step(id, "lag", none))
    expect lea.send(Server.runbooks.publish(id, as_read)) fails e and e.code == "changed_elsewhere"
    expect publish_draft(lea, id) fails e
      and e.message == "Step 3 has a problem. It relies on step 6, which doesn't come before it."
  })
}

test "discarding a draft goes back to what's published, or deletes it if nothing is" {
  play(() => {
    lea = invited("lea", :lead).0
    (kept, gone) = (publish_sample(lea).id, lea.send(Server.drafts.create_example()))
    retitle(lea, kept, "Oops")
    for id in [kept, gone] {
      lea.send(Server.runbooks.discard_draft(id, seen_draft(lea, id)))
    }

    expect lea.send(Server.runbooks.list()).map(row => row.stage) == [:published]
  })
}

test "an operator can't read a draft, or publish, discard or retire anything" {
  play(() => {
    (lea, ann) = (invited("lea", :lead).0, invited("ann").0)
    id = publish_sample(lea).id
    retitle(lea, id, "Next")
    seen = seen_draft(lea, id)
    expect ann.send(Server.drafts.review(id)) fails e and e.kind is :forbidden
    expect ann.send(Server.runbooks.publish(id, seen)) fails e and e.kind is :forbidden
    expect ann.send(Server.runbooks.discard_draft(id, seen)) fails e and e.kind is :forbidden
    expect ann.send(Server.runbooks.set_retired(id, true)) fails e and e.kind is :forbidden
  })
}

test "a lead publishes the example, reviews a change to it, and retires it" with test_tabs {
  play(() => {
    (tab, operator) =
      (invited("lea", :lead).0.open_tab("/runbooks"), invited("ann").0.open_tab("/runbooks"))
    tab.click("Start from an example")
    tab.click("Publish…")
    expect operator.has_text(css(".empty"), "once a lead has published")
    tab.click("Publish version 1")
    expect becomes_true(3s, () => operator.is_visible("Database failover"))
    expect operator.texts(css("tbody td"))[1..] == ["6", "2", "Published"]

    tab.click("Edit")
    expect tab.is_disabled("Publish…")
    tab.click("Edit Confirm the backup")
    tab.type("Minutes that it stays good", "20")
    tab.click("Save step")
    tab.click("Publish…")
    expect tab.has_text(css("dialog"), "good for 30 min")
      and tab.has_text(css("dialog"), "good for 20 min")
    tab.click("Publish version 2")
    expect tab.texts(css(".badge"))
      == [20, 5, 30, 10, 5, 10].map(it => Text("Check, good for {it} min"))

    tab.click("Retire")
    expect becomes_true(3s, () => operator.is_visible("Retired"))
  })
}

test "a lead discards a draft that was never published" with test_tabs {
  play(() => {
    tab = invited("lea", :lead).0.open_tab("/runbooks")
    tab.click("Start from an example")
    tab.click("Discard draft")
    tab.click("Discard")
    expect tab.address() == "/runbooks" and tab.is_visible("Start from an example")
  })
}
