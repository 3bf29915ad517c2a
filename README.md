# Fresh Checks

Fresh Checks is a web app for a team that carries out risky procedures, such as a database failover. It shows one instruction at a time, fills it in with what was recorded earlier, and sends the operator back to any check that has gone stale.

A **lead** writes a *runbook*, which is a list of steps with blanks such as `{{Backup ID}}`. Some steps are *checks*, which stay good for only so many minutes. An **operator** starts a *run* of it, does each step, and types in what happened. The app never runs a command itself.

Only one person holds a run at a time. A colleague who is handed it, or takes it over, sees its position, its values, the checks to repeat and its whole log. If a run goes wrong, its holder can roll it back, and is taken through the steps that the lead wrote for undoing what has been done.

## Try it
You need Stet, and Node 22.15 or later. Start the server from this folder, where it will save its data in data/.

    ADMIN_EMAIL=you@example.com ADMIN_PASSWORD=a-long-password stet run --watch

This takes the example failover through a stale check to its end. Its commands are made up, so don't run them.

1. Open http://127.0.0.1:8081, and sign in with that address and password.
2. Go to **Runbooks**, and press **Start from an example**. Press **Publish…**, and then **Publish version 1**.
3. Press **Start a run**. Enter `db-1` as Primary, `db-2` as Replica and `OPS-1` as Ticket, and press **Complete step**.
4. The backup check now names db-1. Choose **It passed**, enter `bk-7` as Backup ID, and press **Record check**.
5. Pass the lag check in the same way, with `2s` as Lag. It's good for 5 minutes.
6. You're now at "Promote the replica". Wait 5 minutes, and the screen sends you back with "This check has gone stale." It also warns that the promotion may already have been carried out, since you had been shown it.
7. Pass the lag check again, with `1s` as Lag. You're back at the promotion, so enter `7` as Timeline and press **Complete step**.
8. Press **Complete step** for "Repoint the apps", and again for "Close the ticket". The screen says "This run is finished", and the run is now under **History**.

To try a handover, invite a colleague under **People**. Their link is printed in the terminal until you set up mail. The whole team can read every value, and the log keeps it, so never enter a password as one.

## Known limits
- Picking a value from the editor's list, in a command that has a lone `{`, can leave an extra `}}`.
- The known values and the log show two spaces as one.
- U+2800, the blank braille cell, counts as a value, and it or U+0001 counts as a reason.
- A check's typed values survive if the run is lost and regained while the tab is hidden. What's typed for a check that's being repeated early isn't shown after a handover.
- A pass that's sent just before its minutes end can be saved just after them.
- After a check is passed on another device, the first press for the next step isn't stopped.
- Reopening a run gives no warning that its step may have been carried out, and an abandoned run has none.

## What's proved and what's only tested
This command checks all of it, and takes about ten minutes. NOTES.md gives the rules in full.

    stet prove --thorough && stet test --thorough --scripts

### Proved
No request can break these rules, even by way of code that's added later. The server also checks them on every change.
- **Checks and blanks.** A step isn't recorded as completed while one of its blanks is empty, or a check that it relies on has expired, has failed or was made with other values. When a check fails, those that rely on it have to be passed again too.
- **Holding a run.** Only its holder records anything in a run, and never from a screen that has missed a change, such as a handover. A run that has ended never changes, and none is deleted.
- **Order.** A run keeps the published steps that it started with. Apart from starting a rollback, it moves on one step at a time, as each passes. No value is erased, and a check's values change only as that check passes.
- **Offers.** A run notes who was first free to carry out its next step, unless that's a check, and keeps that until the step is completed or a rollback starts.
- **The log.** Every change to a run is logged under its maker's name and the server's time, and no entry is edited or removed.
- **Times.** A time that an operator gives for a step never changes. It isn't for a check or in the future, nor in an earlier minute than the previous step or the start of the run or its rollback.
- **Rollbacks.** A run is called rolled back only once just the right rollback steps have been completed, in their published order. A rollback never covers a point of no return, and no main step is completed once it has started, apart from repeating a check.
- **Runbooks.** Only a lead or an admin changes one. A published step has its draft's instruction, command, values and ticked checks, and it needs only what earlier steps give.
- **People.** Nobody is given a name that the server takes to be someone else's, or finds a flaw in. No invitation is saved as someone else's.

A server that refused everything would keep those rules. So it's also proved that the functions which complete a step, fail a check, accept a time and start a rollback accept all that they should, and that completing a step stores its values. So is the function that decides who may read a draft, and the one that decides when to warn that a step may have been carried out. The one that lists which of a completed step's values have changed is proved to miss none, unless that step is a check.

### Only tested
Everything else is only tested, and these are the parts that matter most.
- The whole page is only tested, including its warnings, its forms' messages, keeping what's typed, and telling the server which state of the run it showed.
- So is the code between a request and those functions. That includes saving the verdict, the time, the rollback's answer and the colleague that the holder chose, asking for a reason, a run's starting time, and what a log entry says.
- So is reading text: finding and filling blanks, telling that a value is empty, and telling that two names are the same or that one has a flaw. Names that only look alike aren't caught, so "ann" with a Cyrillic а passes for a new name.
- So are signing in, who may invite people or give out roles, and ending someone's invitations. That only a lead sets someone else's name isn't proved either, but it's checked on every change.
- So are keeping a draft's rollback steps in order, that a sound draft can be published, and the room that's set aside for a run.
- The proofs are about changes, so they don't cover what's already saved. A run from before runs kept their offers and failures gets those from its log, which is only tested.

The tests compare the server and the screen with a plain model, on generated runbooks and requests. They also cover races between people, lost requests and restarts, and take the largest allowed runbook through the built server.

Both the proofs and the tests take an operator's word that a check has just been made, and for when a step was done. They also trust Stet's store, the server's clock, and what signing in says about a caller.

## Where things are
- The server is in src/, the page is in site/src/, and both use share/. AGENTS.md says what to watch for in changing them.
- src/routes.stet lists the files of queries and mutations, and src/access.stet says who may see and do what.
- src/state.stet has what's saved. The files named *_rules.stet say how that may change, and those named *_promises.stet prove what the rules come to.
- src/procedure.stet and src/problems.stet turn a draft into steps. src/run.stet has a run, and src/run/ judges its checks and records its steps.
- In site/src/, the files named draft_* are the lead's editor, and those named run_* are the operator's screen.
- The tests are the .tests files in src/, and their shared helpers are in src/support/. The scripts in test/ use the built server.

The page uses Stet's look, data_table, sortable, code_view, diff_view, dialog, combobox, tooltips and icons, and its drafts keep what's typed for a step that isn't a check. It leaves out tabs and menus, so that a run's checks, values and buttons are always in view. It has no toasts, since each result stays on the screen, and no shortcuts, since a stray key shouldn't complete a step.

## Putting it online
Stet's pages are experimental, and `stet doc KNOWN.pages` lists their known bugs.

For a hosting service, run `stet release --verify --target x86_64-linux-gnu` and then `stet deploy docker`, which adds a Dockerfile and out/backup. Ship everything in out/, and give it these settings. `stet doc DEPLOY BACKUPS` has the rest.
- HOST=0.0.0.0 serves other machines, and PORT is 8080 by default. HOSTS lists the names that people call it by, separated by commas, such as notes.example.com or a router's nas.lan or nas.fritz.box. The server refuses any other, apart from an address or a local name such as localhost.
- STET_BEHIND_PROXY=https says that a proxy in front of it handles TLS. With no proxy, as on a local network, set it to `none`. Passwords and cookies then travel unencrypted.
- DATA is the folder that it saves in, which has to be on a disk that lasts. After the first start, set DATA_THERE=1, so that it won't start empty if that disk is missing. Back it up with `out/backup --from FOLDER --to NEW_FOLDER`, and never with cp.
- ADMIN_EMAIL and ADMIN_PASSWORD add an admin, without whom nobody can sign in. Use an address that's yours, since its mail can reset the password. If no admin can sign in, a new address adds another.
- SMTP is the mail relay's HOST:PORT, and SMTP_LOGIN is user:password@HOST if it needs a login. MAIL_FROM is the sender's address, and SITE_URL is where a mail's links lead.

### When someone leaves
Disabling or demoting someone ends every unused invitation that they were the last to send. **That doesn't cover invitations from before the server saved their senders.** Each of those works for a week after it was sent. So after upgrading from such a release, look under People for anyone who is marked "invited", and delete them or invite them again. An account whose invitation has been accepted stays, so look through those too.

What's typed for a step is kept on its writer's device. Signing out erases it, and the end of a session or closing the tab may.

### The clock
The server's clock is trusted, so keep it right. If it's set back an hour, each check that was made before then counts for an hour too long, even one that had expired. Such a check is only stale while the clock says more than a minute before it was made. A warning that a step may have been carried out can then be missing too, if it rested on a check's expiry. And no time can be given for a step until the clock has caught up with its limits, though it can still be completed without one.

### Going back a release
A release from before invitations' senders were saved won't start once this one has invited someone. Letting it drop that table only forgets the senders, so their invitations then outlast them.

A release from before steps could be given a time won't start once one has been. Letting it drop the new fields would lose the given times.

A release from before rollbacks won't start once this one has offered a step with a blank, or saved a rollback step or a point of no return. Go back with a backup (`stet doc STORE-MIGRATIONS.back`). Don't let it drop the new fields if any runbook has rollback steps, since it would take them for main steps.

### Room for runs
Everything is kept in memory, and no run is deleted. STET_MEMORY, as in `2G`, is the limit, which is otherwise the container's or the machine's memory.

A run that's under way has room set aside to complete each of its remaining steps once, with the longest values and note. That includes starting a rollback, and all of its rollback steps. A start is refused, saying so, if that and what's in use would come to over half of the memory limit, or a fifth of the disk's free space. With 600 MB, about 650 runs of 30 short steps can be under way at once, or about 50 of 100 very long ones. A run that has ended takes only what it used.

**If starts are refused,** finish or abandon the runs that nobody needs, which frees what was set aside for them. If that isn't enough, raise STET_MEMORY or enlarge the disk, and restart.

**The remaining limit** is that nothing is set aside for handovers, corrections, failed or repeated checks, drafts or runbooks. They share about another tenth of the memory at the least, which with 600 MB is thousands of the longest notes. If they fill it, or something else fills the disk, every change gets "This site has no room to save that", until you make room in the same way. So does a server that was already full before starts were limited.
