// A step's time, on the run's screen.
import test_tabs { BrowserTab, css }
import server/scenarios { kill, start }
import ./main { play }
import ./run { lag, promote, repoint }
import ./runs { do_step, team_at }
import ./step_time { give, march, reopen, team_rolling_back, wait_until }

with scenarios, test_tabs

fn listed_times(tab: BrowserTab) -> List<Text> { tab.texts(css(".outline-steps time")) }

// Newest first, and without their seconds, which depend on how long the scene took.
fn logged_times(tab: BrowserTab) -> List<Text> {
  tab.texts(css(".log time")).map(it => match it.split(':').list() {
    [hour, minute, seconds] => "{hour}:{minute}{seconds[2..]}"
    else => copy it
  })
}

test "everyone sees when a step was done, and in the log, when it was recorded too" {
  play(() => {
    team = team_at(promote)
    wait_until("09:04")
    expect give(team.ann, team.id, promote, march("09:01")) is none
    if each(false, true) {
      kill()
      start([])
    }

    for person in [team.ann, team.bo] {
      tab = person.open_tab("/runs/{team.id}")
      expect tab.texts(css(".outline-steps li:has(time) .title"))
        == ["Name the hosts", "Promote the replica"]
      expect listed_times(tab) == ["Mar 1, 2027, 9:00 AM", "Mar 1, 2027, 9:01 AM"]
      expect logged_times(tab)
        == ["Done Mar 1, 2027, 9:01 AM", "Recorded Mar 1, 2027, 9:04 AM"]
          + List.filled(4, Text("Mar 1, 2027, 9:00 AM"))
    }
  })
}

test "a given time is marked as one even in the minute that it's recorded" {
  play(() => {
    team = team_rolling_back()
    expect give(team.ann, team.id, reopen, march("09:10")) is none
    tab = team.bo.open_tab("/runs/{team.id}")
    expect tab.texts(css(".rollback-outline time")) == ["Mar 1, 2027, 9:10 AM"]
    expect listed_times(tab).size == 4  // Step 6 only may have been done, so it has none.
    expect logged_times(tab)[..3]
      == ["Done Mar 1, 2027, 9:10 AM", "Recorded Mar 1, 2027, 9:10 AM", "Mar 1, 2027, 9:10 AM"]
  })
}
