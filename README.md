# Fresh Checks

Runbooks that carry recorded values into later instructions, and send the operator back to any check that has gone stale.

A **lead** writes steps with blanks such as `{{Backup ID}}`, says how many minutes each check stays good, and publishes a version. An **operator** starts a run, sees one filled-in instruction at a time, and types in what happened. A **colleague** who is handed the run, or takes it over, sees its position, its values, the checks to repeat and the whole log.

## Starting it
    ADMIN_EMAIL=you@example.com ADMIN_PASSWORD=a-long-password stet run --watch

Open http://127.0.0.1:8081 and sign in. Under Runbooks, "Start from an example" gives you a database failover to publish and run. Under People, invite your leads and operators. Their links are printed in the terminal until you set up mail. The server also starts with no settings, but nobody can sign in until it has an admin. `stet run --watch` and the tests need Node 22.15 or later.

## What's proved
`stet prove` shows that no mutation can break these, and the server also checks them on every change:
- A step isn't completed while one of its listed blanks is empty, or one of its listed checks has expired, has failed or was made with a value that has since changed. Making those two lists from what the lead wrote is only tested.
- Only its holder records steps and values in a run, hands it over or ends it. Anyone else has to take it over first. A run that has ended never changes.
- A run starts empty, keeps its steps, moves on by at most one at a time, finishes only after the last, and is never deleted.
- A check is stamped with the server's time and the person who recorded it.
- Every change to a run has a log entry in its maker's name, and no entry is edited or removed. What the entry says is only tested.
- Only a lead or an admin changes a draft or a runbook.

Three functions are proved too, though it's only tested that the right code calls them:
- `access.held_run` refuses a screen that has missed any change to the run, such as a handover there and back.
- `access.open` never gives an operator a row that's marked for leads, as each draft is.
- `Run.check_ready` refuses a step only for a check that isn't fresh or a blank that's empty. That a check counts as fresh for all of its minutes is only tested.

That a published step needs only what comes before it is checked at every publish, and isn't proved.

## What's only tested
Everything else, including the whole page and signing in. The tests cover races between people, late and lost requests, restarts, a countdown with no network, and whether an operator can learn anything about a draft. A script takes the largest allowed runbook through the built server.

    stet prove --thorough && stet test --thorough --scripts

## Where things are
- src/state.stet has what's saved. Its rules are there and in src/run_rules.stet, and src/access.stet says who may see and do what.
- src/procedure.stet and src/problems.stet turn a draft into steps, and src/run.stet decides what's fresh and what can be recorded.
- src/routes.stet lists the files of queries and mutations, which the screens in site/src/ call. Both sides use share/.

The page uses Stet's look, data_table, sortable, code_view, diff_view, dialog, combobox, tooltips and icons. It leaves out tabs and menus, so that a run's checks, values and buttons are always in view. It has no toasts, since each result stays on the screen, and no shortcuts, since a stray key shouldn't complete a step.

## Putting it online
Stet's pages are experimental, and `stet doc KNOWN.pages` lists their known bugs.

For a hosting service, run `stet release --verify --target x86_64-linux-gnu` and then `stet deploy docker`, which adds a Dockerfile and out/backup. Ship everything in out/, and give it these settings. `stet doc DEPLOY BACKUPS` has the rest.
- HOST=0.0.0.0 serves other machines, and PORT is 8080 by default. HOSTS lists the names that people call it by, separated by commas, such as notes.example.com or a router's nas.lan or nas.fritz.box. The server refuses any other, apart from an address or a local name such as localhost.
- STET_BEHIND_PROXY=https says that a proxy in front of it handles TLS. With no proxy, as on a local network, set it to `none`. Passwords and cookies then travel unencrypted.
- DATA is the folder that it saves in, which has to be on a disk that lasts. After the first start, set DATA_THERE=1, so that it won't start empty if that disk is missing. Back it up with `out/backup --from FOLDER --to NEW_FOLDER`, and never with cp.
- ADMIN_EMAIL and ADMIN_PASSWORD add an admin. Use an address that's yours, since its mail can reset the password. If no admin can sign in, a new address adds another.
- SMTP is the mail relay's HOST:PORT, and SMTP_LOGIN is user:password@HOST if it needs a login. MAIL_FROM is the sender's address, and SITE_URL is where a mail's links lead.
