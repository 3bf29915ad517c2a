// A step's time, on the run's screen.
import test_tabs { BrowserTab, css, open_blank_tab }
import server/scenarios { kill, start, wait }
import ./main { play }
import ./support/clock { march, until }
import ./support/failover { hosts, promote, reopen, repoint }
import ./support/screen { fill_in_by_dialog, look_away }
import ./support/team { Participant, start_run, team_at, team_rolling_back }

with scenarios, test_tabs

fn listed_times(tab: BrowserTab) -> List<Text> { tab.texts(css(".outline-steps time")) }

// Newest first, and without their seconds, which depend on how long the scene took.
fn logged_times(tab: BrowserTab) -> List<Text> {
  tab.texts(css(".log time")).map(it => match it.split(':').list() {
    [hour, minute, seconds] => "{hour}:{minute}{seconds[2..]}"
    else => copy it
  })
}

test "everyone sees when a step was done, and in the log, when it was recorded too" {
  play(() => {
    team = team_at(promote)
    wait(until("09:04"))
    team.ann.complete(promote, done_at: march("09:01"))
    if each(false, true) {
      kill()
      start([])
    }

    for person in [team.ann, team.bo] {
      tab = person.open_run()
      expect tab.texts(css(".outline-steps li:has(time) .title"))
        == ["Name the hosts", "Promote the replica"]
      expect listed_times(tab) == ["Mar 1, 2027, 9:00 AM", "Mar 1, 2027, 9:01 AM"]
      expect logged_times(tab)
        == ["Done Mar 1, 2027, 9:01 AM", "Recorded Mar 1, 2027, 9:04 AM"]
          + List.filled(4, Text("Mar 1, 2027, 9:00 AM"))
    }
  })
}

test "a given time is marked as one even in the minute that it's recorded" {
  play(() => {
    team = team_rolling_back()
    team.ann.complete(reopen, done_at: march("09:10"))
    tab = team.bo.open_run()
    expect tab.texts(css(".rollback-outline time")) == ["Mar 1, 2027, 9:10 AM"]
    expect listed_times(tab).size == 4  // Step 6 only may have been done, so it has none.
    expect logged_times(tab)[..3]
      == ["Done Mar 1, 2027, 9:10 AM", "Recorded Mar 1, 2027, 9:10 AM", "Mar 1, 2027, 9:10 AM"]
  })
}

// ## Typing a time

const field = "When it was done"

fn complete_with(tab: BrowserTab, typed: Str) {
  tab.type(field, typed)
  tab.click("Complete step")
}

fn open_in_zone(person: Participant, zone: Str) -> BrowserTab {
  person.client.open_tab("/").close()  // This signs their browser in.
  tab = open_blank_tab(person.client.name)
  tab.set_time_zone(zone)
  tab.visit(person.address())
  tab
}

fn refusals(tab: BrowserTab) -> List<Text> { tab.texts(css(".done-at .field-error")) }

test "a time that's refused says why and keeps what was typed, and the run ends when it's recorded" {
  set_time_limit(3m)
  play(() => {
    team = team_at(promote)
    wait(until("09:04"))
    tab = team.ann.open_run()
    tab.type("Timeline", "7")
    complete_with(tab, "2027-03-01T09:01")
    expect tab.is_visible("Step 5 of 6") and tab.value(field) == ""

    look_away(tab, until("09:20"))
    tab.type("What happened", "The pool was slow.")
    for (typed, why) in [
      ("2027-03-01T09:00", "That time is before step 4, Promote the replica, was done."),
      ("2027-03-01T09:21", "That time is in the future."),
    ] {
      complete_with(tab, typed)
      expect refusals(tab) == [Text(why)] and tab.count(css(".log .headline")) == 5
      expect tab.value("What happened") == "The pool was slow." and tab.value(field) == typed
    }

    complete_with(tab, "2027-03-01T09:02")
    expect tab.texts(css(".log .note")) == ["The pool was slow."]

    look_away(tab, until("09:30"))
    fill_in_by_dialog(tab, "Ticket", "OPS-4")
    complete_with(tab, "2027-03-01T09:02")
    expect listed_times(tab) == ["9:00", "9:01", "9:02", "9:02"].map(it => "Mar 1, 2027, {it} AM")
    tab.click("History")
    expect tab.texts(css("tbody time")) == ["Mar 1, 2027, 9:30 AM"]
  })
}

test "a step needs no time, and a check has no place for one" {
  play(() => {
    team = team_at(hosts)
    tab = team.ann.open_run()
    expect tab.is_visible(field)
    tab.type("Primary", "db-1")
    tab.type("Replica", "db-2")
    tab.click("Complete step")
    expect tab.is_visible("Record check") and not tab.is_visible(field)
    expect logged_times(tab) == ["Mar 1, 2027, 9:00 AM", "Mar 1, 2027, 9:00 AM"]
  })
}

test "a rollback step takes a time too" {
  play(() => {
    team = team_rolling_back()
    wait(until("09:15"))
    tab = team.ann.open_run()
    complete_with(tab, "2027-03-01T09:09")
    expect refusals(tab) == ["That time is before the rollback started."]
    complete_with(tab, "2027-03-01T09:10")
    expect tab.texts(css(".rollback-outline time")) == ["Mar 1, 2027, 9:10 AM"]
  })
}

test "a time has a date, and is typed and read in each screen's own zone" {
  play(() => {
    // Ann's clock says 23:50, and Bo's is two hours ahead of hers.
    (anns_zone, bos_zone, in_utc) =
      each(("UTC", "Africa/Cairo", "23:50"), ("Asia/Tokyo", "Pacific/Noumea", "14:50"))
    team = team_at(hosts)
    wait(until(in_utc))
    ann = start_run(team.ann.client, team.runbook, repoint)
    wait(15m)
    tab = open_in_zone(ann, anns_zone)
    complete_with(tab, "2027-03-02T23:58")
    expect refusals(tab) == ["That time is in the future."]
    complete_with(tab, "2027-03-01T23:58")
    expect listed_times(tab).last() == "Mar 1, 2027, 11:58 PM"

    bos_tab = open_in_zone(ann.beside(team.bo.client), bos_zone)
    expect listed_times(bos_tab).last() == "Mar 2, 2027, 1:58 AM"
    expect logged_times(bos_tab)[..2]
      == ["Done Mar 2, 2027, 1:58 AM", "Recorded Mar 2, 2027, 2:05 AM"]
  })
}

test "a time that comes twice as the clocks go back is the later one, once that has begun" {
  play(() => {
    // Sydney's clocks go back from 3:00 to 2:00 on April 4, which begins at this moment.
    midnight = march("13:00") + 24h * 33
    (recorded_after, typed, meant_after) = each(
      (2h + 40m, "02:30", 2h + 30m),
      (3h + 20m, "02:30", 2h + 30m),
      (3h + 40m, "02:30", 3h + 30m),
      (3h + 40m, "01:30", 1h + 30m),
      (5h, "03:30", 4h + 30m),
    )

    wait(midnight - Clock.now())
    team = team_at(repoint)
    wait(recorded_after)
    complete_with(open_in_zone(team.ann, "Australia/Sydney"), "2027-04-04T{typed}")
    expect team.shown().steps[repoint].done_at == midnight + meant_after
  })
}

test "a time that's only partly typed stops the form, and isn't taken for none" {
  play(() => {
    team = team_at(repoint)
    tab = team.ann.open_run()
    tab.type(field, "2027-03-01T09:00")
    tab.press_in(field, "backspace")
    tab.click("Complete step")
    expect refusals(tab) == ["Enter a date and a time."] and team.shown().position == repoint
  })
}
