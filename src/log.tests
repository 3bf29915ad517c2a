import test_tabs { css }
import server/scenarios
import ./handover { hand_to_bo }
import ./main { play }
import ./record
import ./runs { seen_run, team_at }
import ./support/failover { backup, lag }

with scenarios

test "the log says who did what, and keeps each instruction as it was shown" with test_tabs {
  play(() => {
    team = team_at(lag)
    (ann, bo, id) = (team.ann, team.bo, team.id)
    ann.send(Server.record.fail_check(seen_run(ann, id), lag, "A minute behind."))
    hand_to_bo(team, "Over to you.")
    bo.send(Server.record.set_value(seen_run(bo, id), "Primary", "db-0"))
    bo.send(Server.record.set_value(seen_run(bo, id), "Ticket", "OPS-1"))
    bo.send(Server.record.complete(seen_run(bo, id), backup, ["bk-8"], ""))
    ann.send(Server.handover.take_over(seen_run(ann, id), "I'm back."))
    ann.send(Server.handover.hand_over(seen_run(ann, id), none, ""))
    bo.send(Server.handover.take_over(seen_run(bo, id), ""))
    bo.send(Server.record.abandon(seen_run(bo, id), "It recovered."))

    tab = team.lea.open_tab("/runs/{id}")
    expect tab.is_visible("This run was abandoned at step 3")
    expect tab.texts(css(".log .headline")) == [
      "bo abandoned the run",
      "bo picked the run up",
      "ann left the run for anyone to pick up",
      "ann took the run over from bo",
      "bo repeated step 2, Confirm the backup",
      "bo filled in Ticket as “OPS-1”",
      "bo changed Primary from “db-1” to “db-0”",
      "ann handed the run to bo",
      "ann reported a failure at step 3, Check replication lag",
      "ann completed step 2, Confirm the backup",
      "ann completed step 1, Name the hosts",
      "ann started the run",
    ]
    expect tab.texts(css(".log .note"))
      == ["It recovered.", "I'm back.", "Over to you.", "A minute behind."]
    expect tab.texts(css(".readings > span")) == [
      "Backup ID bk-8",
      "Backup ID bk-7",
      "Primary db-1",
      "Replica db-2",
      "Ticket left for later",
    ]

    reports = bo.send(Server.log.of_run(id)).filter_map(line => copy line.report)
    expect reports.filter(it => it.index == backup).map(it => copy it.command)
      == ["dbctl backup latest --host db-0 --verify", "dbctl backup latest --host db-1 --verify"]
  })
}
