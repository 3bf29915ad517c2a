# Fresh Checks

Runbooks that carry recorded values into later instructions, and send the operator back to any check that has gone stale.

A **lead** writes steps with blanks such as `{{Backup ID}}`, says how many minutes each check stays good, and publishes a version. An **operator** starts a run, sees one filled-in instruction at a time, and types in what happened. A **colleague** who is handed the run, or takes it over, sees its position, its values, the checks to repeat and the whole log. Everyone is warned if the next step may already have been carried out, or if it uses a value that was different when an earlier step was done. What an operator has typed for a step, unless it's a check, stays in their tab until they record or discard it.

A lead can give a step **rollback steps**, or mark it as a **point of no return**. If a run goes wrong, its holder chooses "Roll back…", and is taken through the rollback steps of what has been done, latest first, with the same blanks and checks. A rollback *covers* every completed step, and the next one if the holder answers that it may have been carried out.

An operator who records a step late can say **when it was done**, unless it's a check. The list of steps then has that time, and the log has both it and the time of recording.

## Starting it
    ADMIN_EMAIL=you@example.com ADMIN_PASSWORD=a-long-password stet run --watch

Open http://127.0.0.1:8081 and sign in. Under Runbooks, "Start from an example" gives you a database failover to publish, run and roll back. Under People, invite your leads and operators. Their links are printed in the terminal until you set up mail. The server also starts with no settings, but nobody can sign in until it has an admin. `stet run --watch` and the tests need Node 22.15 or later.

## Known limits
- Picking a value from the editor's list, in a command that has a lone `{`, can leave an extra `}}`.
- The known values and the log show two spaces as one.
- U+2800, the blank braille cell, counts as a value, and it or U+0001 counts as a reason.
- A check's typed values survive if the run is lost and regained while the tab is hidden. What's typed for a check that's being repeated early isn't shown after a handover.
- A pass that's sent just before its minutes end can be saved just after them.
- After a check is passed on another device, the first press for the next step isn't stopped.
- Reopening a run gives no warning that its step may have been carried out, and an abandoned run has none.

## What's proved
`stet prove` shows that no mutation can break these, even one that's added later. The server also checks them on every change.

**Runs**
- A step isn't completed while one of its blanks is empty, or a check that it relies on has expired, has failed or was made with other values than the run has now. That's judged when the step is recorded, and not at a time that's given for it.
- When a check fails, each check that relies on it has to be passed again too.
- A step that isn't a check is *offered* once it's next, with its checks fresh and its blanks filled. The run notes to whom and when it was first offered, and keeps that until the step is completed or a rollback starts.
- A run starts empty, with the steps of the published version that it names, and keeps them, its label and its starting time. A retired runbook isn't started, and no run is deleted.
- Apart from starting a rollback, a run moves on one step at a time, only as that step passes, and never goes back. With no rollback, it finishes with its last main step. Only a check can fail or be repeated, and it's only repeated while a remaining step relies on it.
- No value is erased, or set before its step is completed or covered by a rollback. A check's values change only as that check passes.
- Only its holder records steps and values in a run, hands it over, rolls it back or ends it. Anyone else has to take it over first. A run that has ended never changes.
- A run isn't changed from a screen that has missed a change to it, such as a handover there and back.
- A step is stamped with the server's time and the person who recorded it, whatever time is given for it, and a run's end with the server's time.
- Every change to a run has a log entry with its maker's name and its time. There are no other entries, and none is edited or removed.

**Steps' times**
- Only a step that isn't a check can be given a time, and only as it's completed. That time never changes.
- A given time is never in the future. Nor is it in an earlier minute than the run's start, the time of the step completed before it, or the start of its rollback. Handovers, corrections, and failed or repeated checks don't move those limits.
- After a run's start, the log says that a step was completed or a rollback started just when that happened. A step's entry keeps its given time, if it has one, as well as when it was recorded.

**Rollbacks**
- A run is called rolled back only once all the rollback steps of the covered steps, and no others, have been completed. The latest covered step's list comes first, and each list is in the draft's order.
- Once a rollback has started, no main step is completed, apart from repeating a check.
- No rollback covers a point of no return.
- A rollback has an answer about the next step if that had been offered, and otherwise has none.
- A rollback has at least one step. It's never called off, changed or started again.

**Runbooks**
- Only a lead or an admin changes a draft or a runbook. Each draft is saved as private to them.
- A published step has its draft's instruction, command and minutes, undoes the same step, and is a point of no return just if its draft is. Its blanks include every one in that instruction and command. Its checks include every one that the lead ticked, those whose values it uses, and the checks behind those.
- A published step records every value that its draft does. One can be left for later just if the lead allowed that and the step isn't a check.
- Every blank is filled by an earlier step, a step relies only on earlier checks, and no two steps record a value with the same name.
- A published rollback step undoes a main step that isn't a check, and isn't on or after a point of no return. It uses only main steps up to its own and earlier steps in its list, and no other step uses it.
- A published version is only replaced by one with a higher number.

**People**
- Nobody is given a name that someone else has. Ignoring case, spaces and invisible characters is only tested. Names that merely look alike aren't caught, so "ann" with a Cyrillic а passes for a new name.
- Nobody is given a new name that `naming.flaw` objects to. That it objects just to control characters, direction marks and names with nothing visible is only tested.
- Nobody can save someone else as an invitation's sender. That the sender is saved at all, and that disabling or demoting them ends the invitation, are only tested.

A server that refused everything would keep those rules. So these are proved too, though it's only tested that the right code calls them:
- `access.held_run` accepts just the holder, from a screen that's up to date.
- `Run.complete` accepts a step just when it's next or may be repeated, its checks are fresh, its blanks are filled, and each value that can't wait has been typed in. A check is fresh for all of its minutes, unless it or a check behind it fails, a value in it changes or the clock is set back.
- After `Run.complete` or `Run.set_value`, the run has each value that was typed.
- `step_time.check` accepts just the times that are within the limits under "Steps' times", for a step that isn't a check.
- `Run.fail_check` accepts a failure of any check that's next or may be repeated, and that check then stops counting, as do those that rely on it.
- `rollback.start` accepts just a run's first rollback, with the answer that's needed, if it has a step and covers no point of no return. No check or blank can stop it.
- `Run.is_in_doubt`, which turns on the warning that a step may have been carried out, is true just when the step has been offered, the run hasn't ended, and it has changed since or the step is no longer ready.
- `runs.changes_since`, which the warnings about changed values are drawn from, lists each value in a completed step's instruction and command that has changed since, with both its texts, unless that step is a check.
- `access.open` lets a lead or an admin read a draft, and refuses anyone else.

### Where the proofs stop
- They take a text's blanks to be those that `blanks.parse` finds. Finding them, and filling them in, are only tested.
- It's only tested that what's saved is what the holder chose: a check's pass or failure, the answer that decides what a rollback covers, and the colleague who is handed the run.
- It's only tested that a run's starting time is the true one, and that its log begins with its start.
- That the screen shows the warning when `Run.is_in_doubt` says to is only tested.
- It's only tested that a step shows the warnings about the values that it uses, once each, and no others.
- That a draft keeps its rollback steps in order, and with their step, is only tested. It's checked on every publication, and one that's out of order would be stopped by a panic.
- It's only tested that a rollback needs a reason, that its preview is right, that the screen shows which values have changed, and that a check or a rollback step can't be made a point of no return.
- It's only tested that the time that's saved is the one that was typed, to the minute and in the screen's time zone, that a refusal says why and keeps what was typed, and that the list of steps and the log show the right times with the right words.
- The limits for a run that an earlier release started come from the log that it wrote. A scene can't run that release, so this was only tried by hand.
- They take a typed value to be what `value_of` makes of it. Trimming it, and telling that it's empty, are only tested.
- It's only tested that no two of a step's values share a name, that the rest of a log entry describes its change, that a step relies on no more checks than it should, that the checks which nothing relies on are named, and that a sound draft can be published.
- A request says which revision its screen showed. That the page sends the right one is only tested. The server can't put another in its place with `Seen.of`, though code that set out to could decode one from text.
- They're about changes. Rows that another release saved, or that an upgrade converts, aren't checked when the server starts.
- A run that was saved before runs kept their offers and failures gets those from its log (src/recall.stet), which is only tested.
- They take an operator's word for when a step was done, and that a check has just been made. They also trust Stet's store, the server's clock, and what signing in says about a caller and their role.

## What's only checked or tested
That only a lead sets someone else's name is checked on every change, and isn't proved.

Everything else is only tested, including the whole page, keeping what's typed and showing it only to its writer, what a run's last step says, signing in, and who may invite people or give out roles. src/model.tests compares the server with a plain model, on generated runbooks and requests, including rollbacks and given times, and compares what the screen says of changed and empty values too. Generated scenes follow typed text through reloads, handovers and rollbacks, and invitations through changes to their senders. Other tests cover races between people, late and lost requests, restarts, a countdown with no network, a screen that's left and opened again, and whether an operator can learn anything about a draft. Scripts take the largest allowed runbook through the built server, and fill it with runs and then finish them all or roll them back. So the room that's set aside for a run is only tested.

    stet prove --thorough && stet test --thorough --scripts

## Where things are
- src/state.stet has what's saved. Its rules are there, in src/run_rules.stet and in src/runbook_rules.stet, and src/rollback_promises.stet proves what they come to for a rollback. src/access.stet says who may see and do what.
- src/procedure.stet and src/problems.stet turn a draft into steps, and src/run.stet decides what's fresh and what can be recorded.
- share/places.stet says where rollback steps go in a runbook, and src/rollback.stet plans and starts a rollback.
- src/step_time.stet says which times a step may be given. The store's rules for those are in src/time_rules.stet, and src/time_promises.stet proves what they come to.
- src/room.stet says how much room the server has, and how much a run may need.
- src/routes.stet lists the files of queries and mutations, which the screens in site/src/ call. Both sides use share/.

The page uses Stet's look, data_table, sortable, code_view, diff_view, dialog, combobox, tooltips and icons, and its drafts keep what's typed for a step that isn't a check. It leaves out tabs and menus, so that a run's checks, values and buttons are always in view. It has no toasts, since each result stays on the screen, and no shortcuts, since a stray key shouldn't complete a step.

## Putting it online
Stet's pages are experimental, and `stet doc KNOWN.pages` lists their known bugs.

For a hosting service, run `stet release --verify --target x86_64-linux-gnu` and then `stet deploy docker`, which adds a Dockerfile and out/backup. Ship everything in out/, and give it these settings. `stet doc DEPLOY BACKUPS` has the rest.
- HOST=0.0.0.0 serves other machines, and PORT is 8080 by default. HOSTS lists the names that people call it by, separated by commas, such as notes.example.com or a router's nas.lan or nas.fritz.box. The server refuses any other, apart from an address or a local name such as localhost.
- STET_BEHIND_PROXY=https says that a proxy in front of it handles TLS. With no proxy, as on a local network, set it to `none`. Passwords and cookies then travel unencrypted.
- DATA is the folder that it saves in, which has to be on a disk that lasts. After the first start, set DATA_THERE=1, so that it won't start empty if that disk is missing. Back it up with `out/backup --from FOLDER --to NEW_FOLDER`, and never with cp.
- ADMIN_EMAIL and ADMIN_PASSWORD add an admin. Use an address that's yours, since its mail can reset the password. If no admin can sign in, a new address adds another.
- SMTP is the mail relay's HOST:PORT, and SMTP_LOGIN is user:password@HOST if it needs a login. MAIL_FROM is the sender's address, and SITE_URL is where a mail's links lead.

### When someone leaves
Disabling or demoting someone ends every unused invitation that they were the last to send. **That doesn't cover invitations that an earlier release sent,** since it didn't save their senders. Each of those works for a week after it was sent. So after upgrading, look under People for anyone who is marked "invited", and delete them or invite them again. An account whose invitation has been accepted stays, so look through those too.

What's typed for a step is kept on its writer's device, and signing out erases it.

### The clock
The server's clock is trusted, so keep it right. If it's set back an hour, each check that was made before then counts for an hour too long, even one that had expired. Such a check is only stale while the clock says more than a minute before it was made. A warning that a step may have been carried out can then be missing too, if it rested on a check's expiry. And no time can be given for a step until the clock has caught up with its limits, though it can still be completed without one.

### Going back a release
A release from before invitations' senders were saved won't start once this one has invited someone. Letting it drop that table only forgets the senders, so their invitations then outlast them.

A release from before steps could be given a time won't start once one has been. Letting it drop the new fields would lose the given times.

A release from before rollbacks won't start once this one has offered a step with a blank, or saved a rollback step or a point of no return. Go back with a backup (`stet doc STORE-MIGRATIONS.back`). Don't let it drop the new fields if any runbook has rollback steps, since it would take them for main steps.

### Room for runs
Everything is kept in memory, and no run is deleted. STET_MEMORY, as in `2G`, is the limit, which is otherwise the container's or the machine's memory.

A run that's under way has room set aside to complete each of its remaining steps once, with the longest values and note. That includes starting a rollback, and all of its rollback steps. A start is refused, saying so, if that and what's in use would come to over half of the memory limit, or a fifth of the disk's free space. With 600 MB, about 650 runs of 30 short steps can be under way at once, or about 50 of 100 very long ones. A run that has ended takes only what it used.

**If starts are refused,** finish or abandon the runs that nobody needs, which frees what was set aside for them. If that isn't enough, raise STET_MEMORY or enlarge the disk, and restart.

**The remaining limit** is that nothing is set aside for handovers, corrections, failed or repeated checks, drafts or runbooks. They share about another tenth of the memory at the least, which with 600 MB is thousands of the longest notes. If they fill it, or something else fills the disk, every change gets "This site has no room to save that", until you make room in the same way. So does a server that was already full before starts were limited.
