// A runbook that a lead can start from, which shows values, blanks, checks and a rollback.
import ../share/writing { DraftField, DraftStep, Heading, StepDetails }
import ./state { Draft }

pub fn failover() -> Draft {
  Draft {
    heading: Heading {
      title: "Database failover",
      summary: "Move writes to a replica when the primary is failing or needs maintenance.",
    },
    steps: [
      DraftStep { id: "hosts", details: name_hosts },
      DraftStep { id: "backup", details: confirm_backup },
      DraftStep { id: "lag", details: check_lag },
      DraftStep { id: "promote", details: promote },
      DraftStep { id: "repoint", details: repoint },
      DraftStep { id: "close", details: close_ticket },
      DraftStep { id: "reopen", details: reopen_ticket, undoes: "close" },
      DraftStep { id: "reach", details: check_reach, undoes: "repoint" },
      DraftStep { id: "point-back", details: point_back, undoes: "repoint" },
      DraftStep { id: "health", details: check_health, undoes: "promote" },
      DraftStep { id: "copy-back", details: copy_back, undoes: "promote" },
      DraftStep { id: "compare", details: compare, undoes: "promote" },
      DraftStep { id: "reinstate", details: reinstate, undoes: "promote" },
      DraftStep { id: "writes", details: confirm_writes, undoes: "promote" },
    ],
  }
}

const name_hosts = StepDetails {
  title: "Name the hosts",
  instruction: "List the cluster. Note the primary, and pick the healthiest replica to replace it.",
  command: "dbctl cluster list",
  fields: [
    DraftField { id: 1, name: "Primary" },
    DraftField { id: 2, name: "Replica" },
    DraftField { id: 3, name: "Ticket", can_wait: true },
  ],
}

const confirm_backup = StepDetails {
  title: "Confirm the backup",
  instruction: `Find the newest backup of {{Primary}}. It passes if it's verified and under an hour old.`,
  command: `dbctl backup latest --host {{Primary}} --verify`,
  fields: [DraftField { id: 4, name: "Backup ID" }],
  good_for: 30,
}

const check_lag = StepDetails {
  title: "Check replication lag",
  instruction: `It passes if {{Replica}} is less than 5 seconds behind {{Primary}}, or has already been promoted. In that case, enter “promoted” as the lag.`,
  command: `dbctl lag --host {{Replica}}`,
  fields: [DraftField { id: 5, name: "Lag" }],
  good_for: 5,
}

const promote = StepDetails {
  title: "Promote the replica",
  instruction: `Fence {{Primary}} and promote {{Replica}}. If that goes wrong, roll back, or else restore {{Backup ID}}.`,
  command: `dbctl promote {{Replica}} --fence {{Primary}}`,
  fields: [DraftField { id: 6, name: "Timeline" }],
  relies_on: ["lag"],
}

const repoint = StepDetails {
  title: "Repoint the apps",
  instruction: `Send the connection pool to {{Replica}}, and wait for writes to succeed.`,
  command: `poolctl set-writer {{Replica}}`,
}

const close_ticket = StepDetails {
  title: "Close the ticket",
  instruction: `Say in {{Ticket}} that {{Replica}} is now the primary, on timeline {{Timeline}}.`,
  command: `ticket close {{Ticket}}`,
}

// ## The rollback
// Each list has to work whether or not its step was really carried out. So none uses the timeline,
// which may not exist. Nor do they rely on the backup or the lag, which may no longer pass.

const reopen_ticket = StepDetails {
  title: "Reopen the ticket",
  instruction: `If {{Ticket}} is closed, reopen it. Say there that writes are going back to {{Primary}}.`,
  command: `ticket reopen {{Ticket}}`,
}

const check_reach = StepDetails {
  title: "Check that the pool can reach the old primary",
  instruction: `It passes if {{Primary}} is healthy and answers the pool, even though it's fenced. If it can't be made to, leave the apps on {{Replica}} and abandon the run.`,
  command: `dbctl health --host {{Primary}} && poolctl ping {{Primary}}`,
  good_for: 10,
}

const point_back = StepDetails {
  title: "Point the apps back",
  instruction: `Send the connection pool back to {{Primary}}. Writes will fail until it's reinstated, a few steps from now.`,
  command: `poolctl set-writer {{Primary}}`,
  relies_on: ["reach"],
}

const check_health = StepDetails {
  title: "Check the old primary",
  instruction: `It passes if {{Primary}} is up and its disk is healthy, whether or not it's fenced. If it can't be made to pass, there's nothing to go back to, so abandon this run and fail over again.`,
  command: `dbctl health --host {{Primary}}`,
  good_for: 30,
}

const copy_back = StepDetails {
  title: "Copy new writes back",
  instruction: `Fence {{Replica}}, and copy the writes that it has taken to {{Primary}}. If it was never promoted, there will be none.`,
  command: `dbctl fence {{Replica}} && dbctl copy-writes --from {{Replica}} --to {{Primary}}`,
  relies_on: ["health"],
}

const compare = StepDetails {
  title: "Check that no write would be lost",
  instruction: `It passes if {{Replica}} takes no writes, and has none that {{Primary}} lacks.`,
  command: `dbctl compare {{Replica}} {{Primary}}`,
  good_for: 10,
}

const reinstate = StepDetails {
  title: "Reinstate the old primary",
  instruction: `Lift any fence on {{Primary}}, and make {{Replica}} follow it again.`,
  command: `dbctl unfence {{Primary}} && dbctl follow {{Primary}} --host {{Replica}}`,
  relies_on: ["compare"],
}

const confirm_writes = StepDetails {
  title: "Confirm that writes succeed",
  instruction: `It passes if the apps are writing to {{Primary}}, and {{Replica}} is following it.`,
  command: `poolctl status && dbctl lag --host {{Replica}}`,
  good_for: 5,
}
