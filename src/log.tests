import test_tabs { css }
import server/scenarios
import ./main { play }
import ./support/failover { backup, lag }
import ./support/team { team_at }

with scenarios

test "the log says who did what, and keeps each instruction as it was shown" with test_tabs {
  play(() => {
    team = team_at(lag)
    (ann, bo) = (team.ann, team.bo)
    ann.fail_check(lag, "A minute behind.")
    team.ann.hand_over(team.bo_id, "Over to you.")
    bo.set_value("Primary", "db-0")
    bo.set_value("Ticket", "OPS-1")
    bo.complete(backup, ["bk-8"])
    ann.take_over("I'm back.")
    ann.hand_over(none)
    bo.take_over("")
    bo.abandon("It recovered.")

    tab = team.lea.open_run()
    expect tab.is_visible("This run was abandoned at step 3")
    expect tab.texts(css(".log .headline")) == [
      "bo abandoned the run",
      "bo picked the run up",
      "ann left the run for anyone to pick up",
      "ann took the run over from bo",
      "bo repeated step 2, Confirm the backup",
      "bo filled in Ticket as “OPS-1”",
      "bo changed Primary from “db-1” to “db-0”",
      "ann handed the run to bo",
      "ann reported a failure at step 3, Check replication lag",
      "ann completed step 2, Confirm the backup",
      "ann completed step 1, Name the hosts",
      "ann started the run",
    ]
    expect tab.texts(css(".log .note"))
      == ["It recovered.", "I'm back.", "Over to you.", "A minute behind."]
    expect tab.texts(css(".readings > span")) == [
      "Backup ID bk-8",
      "Backup ID bk-7",
      "Primary db-1",
      "Replica db-2",
      "Ticket left for later",
    ]

    reports =
      bo.client.send(Server.log.of_run(team.ann.run_id)).filter_map(line => copy line.report)
    expect reports.filter(it => it.index == backup).map(it => copy it.command)
      == ["dbctl backup latest --host db-0 --verify", "dbctl backup latest --host db-1 --verify"]
  })
}
