import test_tabs { css, open_tab }
import server/scenarios
import ./main { play }
import ./support/accounts { sign_in_by_form }
import ./support/screen { doubt_warnings, instruction, look_away, pass_check }

// Keep this in step with "Try it" in README.md.
test "the README's example runs as shown" with scenarios, test_tabs {
  set_time_limit(3m)
  play(() => {
    tab = open_tab("/")
    sign_in_by_form(tab, "admin", "a-password")
    for button in ["Runbooks", "Start from an example", "Publish…", "Publish version 1"] {
      tab.click(button)
    }

    tab.click("Start a run")
    tab.type("Primary", "db-1")
    tab.type("Replica", "db-2")
    tab.type("Ticket", "OPS-1")
    tab.click("Complete step")
    expect instruction(tab).contains("db-1")
    pass_check(tab, "Backup ID", "bk-7")
    pass_check(tab, "Lag", "2s")
    expect tab.texts(css(".step-card h2")) == ["Promote the replica"]

    look_away(tab, 5m)
    expect tab.has_text(css(".sent-back"), "This check has gone stale.")
    expect doubt_warnings(tab).size == 1
    pass_check(tab, "Lag", "1s")
    tab.type("Timeline", "7")
    for title in ["Promote the replica", "Repoint the apps", "Close the ticket"] {
      expect tab.texts(css(".step-card h2")) == [Text(title)]
      tab.click("Complete step")
    }

    expect tab.is_visible("This run is finished")
    tab.click("History")
    expect tab.texts(css("td .badge")) == ["Finished"]
  })
}
