// A scene has no memory limit, so the scripts in test/ fill a real server.
import calls { Seen }
import tasks
import test_tabs { css }
import server/scenarios { kill, main_host, start }
import ./main { play }
import ./runs
import ./support/failover { hosts, run_at }
import ./support/switchover { freeze, rolling_back, switch, switchover_at }
import ./support/team { start_run, team_at }

with scenarios

// Leaves a disk with room for three and a half runs of the example.
fn shrink_disk() {
  bytes = disk_factor * to_finish(run_at(hosts)) * 7 / 2
  main_host().edit_disk(disk => { disk.free_bytes = bytes })
}

test "of many starts at once, just those that there's room to finish are taken" {
  play(() => {
    team = team_at(hosts)
    shrink_disk()
    starting = Server.runs.start(team.runbook.id, Seen.of(1), "")
    replies = tasks.map_index(8, _ => team.bo.client.post_call(starting))
    expect replies.count(reply => reply.status() == 200) == 2
  })
}

test "a start that's refused says why, and works once a run has ended" with test_tabs {
  play(() => {
    team = team_at(hosts)
    for _ in 0..2 { _ = start_run(team.bo.client, team.runbook, hosts) }

    kill()
    start([])
    shrink_disk()
    tab = team.bo.client.open_tab("/runbooks/{team.runbook.id}")
    tab.click("Start a run")
    expect tab.has_text(css("form"), "This site has no room for another run.")

    team.ann.abandon()
    tab.reload()
    tab.click("Start a run")
    expect tab.is_visible("Step 1 of 6")
  })
}

test "starting a rollback needs no more room than its run already had set aside" {
  position = each(freeze, switch)
  (before, after) = (switchover_at(position), rolling_back(position, :may_have_been))
  expect to_finish(after) + bytes_per_entry + max_note_bytes <= to_finish(before)
  expect to_finish(after)
    == after.course().sum(it => to_complete(after.steps[it])) + bytes_to_fill_in
}
