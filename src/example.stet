// A runbook that a lead can start from, which shows values, blanks and checks working together.
import ../share/writing { DraftField, DraftStep, Heading, StepDetails }
import ./state { Draft }

pub fn failover() -> Draft {
  Draft {
    heading: Heading {
      title: "Database failover",
      summary: "Move writes to a replica when the primary is failing or needs maintenance.",
    },
    steps: [
      DraftStep { id: "hosts", details: name_hosts },
      DraftStep { id: "backup", details: confirm_backup },
      DraftStep { id: "lag", details: check_lag },
      DraftStep { id: "promote", details: promote },
      DraftStep { id: "repoint", details: repoint },
      DraftStep { id: "close", details: close_ticket },
    ],
  }
}

const name_hosts = StepDetails {
  title: "Name the hosts",
  instruction: "List the cluster. Note the primary, and pick the healthiest replica to replace it.",
  command: "dbctl cluster list",
  fields: [
    DraftField { id: 1, name: "Primary" },
    DraftField { id: 2, name: "Replica" },
    DraftField { id: 3, name: "Ticket", can_wait: true },
  ],
}

const confirm_backup = StepDetails {
  title: "Confirm the backup",
  instruction: `Find the newest backup of {{Primary}}. It passes if it's verified and under an hour old.`,
  command: `dbctl backup latest --host {{Primary}} --verify`,
  fields: [DraftField { id: 4, name: "Backup ID" }],
  good_for: 30,
}

const check_lag = StepDetails {
  title: "Check replication lag",
  instruction: `It passes if {{Replica}} is less than 5 seconds behind {{Primary}}, or has already been promoted. In that case, enter “promoted” as the lag.`,
  command: `dbctl lag --host {{Replica}}`,
  fields: [DraftField { id: 5, name: "Lag" }],
  good_for: 5,
}

const promote = StepDetails {
  title: "Promote the replica",
  instruction: `Fence {{Primary}} and promote {{Replica}}. If that goes wrong, restore {{Backup ID}}.`,
  command: `dbctl promote {{Replica}} --fence {{Primary}}`,
  fields: [DraftField { id: 6, name: "Timeline" }],
  relies_on: ["lag"],
}

const repoint = StepDetails {
  title: "Repoint the apps",
  instruction: `Send the connection pool to {{Replica}}, and wait for writes to succeed.`,
  command: `poolctl set-writer {{Replica}}`,
}

const close_ticket = StepDetails {
  title: "Close the ticket",
  instruction: `Say in {{Ticket}} that {{Replica}} is now the primary, on timeline {{Timeline}}.`,
  command: `ticket close {{Ticket}}`,
}
