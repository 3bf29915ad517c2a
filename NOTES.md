# Notes

## Open questions
None.

## Rules that always hold
### Who may see and do what
- A visitor sees only the sign-in screens. People join by invitation.
- An **operator** reads every published runbook and every run, starts runs, and takes them over.
- A **lead** also writes, publishes and retires runbooks, and invites and disables operators. Only leads and admins see a draft.
- An **admin** also gives out roles, and can demote or disable any other admin.
- No invitation can be used once whoever last sent it has been disabled or demoted, unless it was sent before senders were saved.
- Unrecorded text is never shown to anyone but its writer.
- Nobody is given a name that someone else has, ignoring case, spaces and invisible characters. Invited and disabled people count.
- Nobody is given a name that has a control character or a direction mark, or nothing visible. Existing names stay.

### Runs
- No step is completed while a check that it relies on is stale. Relying on a check means relying on the checks behind it too.
- Nobody waives a stale check. If one can't pass any more, the only ways out are a rollback that doesn't rely on it, and abandoning the run.
- A pass from before the failure of a check that it relies on, directly or through others, never counts again. The check is stale until it's passed again itself.
- No step is completed while one of its blanks is empty.
- A step that may have been carried out is never offered again without a warning.
- No step is shown with a corrected value without naming the completed steps, other than checks, that were done with another.
- Steps are completed in order, and no completion is taken back. None is skipped, except that a rollback drops the remaining main steps.
- Only a check can be repeated, and only while a remaining step relies on it. Those are the main steps until a rollback starts, and then that rollback's steps.
- A check's minutes count from when the server recorded it, and nobody can give it another time. That it was made just then is the operator's word, and the server's clock is trusted.
- At most one person holds a run, and only they can record anything in it, roll it back or end it.
- Taking a run over from someone needs a reason, which goes in the log, but not their consent.
- After a handover, the previous operator's open screen can't record anything. What it sent is refused even if the run has come back to them since.
- A run starts with the instructions of the published version that it names, and keeps them whatever happens to its runbook.
- A run that has ended never changes, and no run is deleted.
- Starting runs can't stop anyone from finishing one that's under way, or from starting or finishing its rollback. A start is refused for want of room instead, and nobody has a quota.
- Every change to a run is in its log, under the name of whoever made it. Nobody can edit the log.

### Steps' times
- A *step's time* is the one that its holder gave when completing it, or else when it was first completed. Only a step that isn't a check, whether a main step or a rollback step, can be given one.
- A given time is never in the future. Nor is it in an earlier minute than the time of the step completed before it, the run's start or, for a rollback step, the rollback's start.
- Handovers, corrections, and failed or repeated checks don't move those limits. They hold for runs that an earlier release started too.
- A given time is never changed.
- Anyone who reads the log can tell a time that an operator gave from the time of recording. The log is in the order of recording, and a run ends when its last step is recorded.

### Rollbacks
- A rollback *covers* every completed step, and the next one if the holder says that it may have been carried out.
- A run is called rolled back only once all the rollback steps of the covered steps, and no others, have been completed. The latest covered step's list comes first, and each list is in its own order.
- Once a rollback has started, no main step is completed, apart from repeating a check.
- No rollback covers a point of no return.
- A run has at most one rollback, which has at least one step and can't be called off. A finished run can't be rolled back.
- A rollback needs a reason. If the next step has been offered, it also needs the holder's answer: "wasn't carried out" or "may have been". Everyone sees both, and the log keeps them.
- The rules for blanks, checks, corrections, handovers and offers apply to rollback steps too.

### Runbooks
- Only a lead or an admin changes a draft or a runbook.
- In a published runbook, every blank is filled by an earlier step, and a step relies only on earlier checks.
- Only a main step that isn't a check has rollback steps, or is a point of no return. No published rollback step belongs to a point of no return, or to a step after one.
- A rollback step uses only the values and checks of main steps up to and including its own, and of those before it in its list. No other step uses a rollback step's.

## Other rules that a user would notice
- A check that's good for 10 minutes is stale at exactly 10 minutes.
- A check also stops counting if a repeat of it fails, or if a value in its instruction or command changes. If the value is changed back, the check counts again for its remaining minutes.
- A check that only expires, and is repeated with the same values, leaves the checks that rely on it as they are.
- A step that uses a value warns everyone of each completed step, other than a check, whose instruction or command had another text for it. That includes checks and rollback steps, and values that a repeated check has changed. The warning names that step, the value and both texts, once. It goes if the value is changed back, blocks nothing, and makes no check stale.
- A step that isn't a check is *offered* once it's next, with its checks fresh and its blanks filled, whether or not its holder is looking. If anything else is then recorded, including a handover, or one of its checks goes stale, everyone who opens the run is warned that it may already have been carried out.
- That warning says to whom and when the step was first offered. It shows while a check is repeated too, stays until the step is completed, a rollback starts or the run ends, and blocks nothing.
- "It passed" has to be chosen again if it isn't recorded within the check's minutes. Any verdict does if the run changes, or another step is shown meanwhile.
- The values typed for a check are cleared if a value in its instruction or command changes, or if the run is lost and regained. After Back or a reload, what was typed for a check is only quoted.
- What was typed for a check but not recorded stays on its writer's screen after a handover, and isn't passed on.
- What's typed for a step that isn't a check stays in its writer's tab until they record it or discard it, across a reload or Back, whatever has happened to the run. It's in the step's fields while they can record it, and is otherwise quoted under the step that's shown. Their other tabs on that browser quote it too.
- Signing out erases what was typed from the device, and so may the end of a session. Closing the tab may lose it.
- If another screen changes a run, or a new version is published, the next press that would record a step or start that runbook is stopped once.
- A step that uses a value from a check relies on that check, whether or not the lead ticked it.
- A check's values change only by repeating the check. The holder can correct any other value, but can't erase it.
- A lead can let a value be left for later, unless a check records it. A step that needs it waits until it's filled in.
- The step that will end a run or its rollback says that values left empty will stay empty, and names any that earlier steps left empty. It can still be completed with them empty. Its fields don't speak of later, and its log entry says "left empty", even in a run that ended under an earlier release.
- A note is optional, except for a failed check, a takeover from someone, starting a rollback, or abandoning a run.
- A value is one line of up to 500 characters, with no control characters or direction marks. It goes into a command just as it was typed, with no quoting. The whole team can read it and the log keeps it, so it's no place for a password.
- A value or a reason that has only invisible characters is empty.
- A check is stale while the server's clock says more than a minute before it was recorded.
- Giving a step's time is optional. It's a date and a time to the minute, in the time zone of the holder's screen, and each reader sees it in their own. Any seconds in a request are dropped.
- In the hour that repeats when the clocks go back, a time is the later of the two once that has begun, and otherwise the earlier.
- A time that the clocks skipped is read as if they hadn't changed yet, so 2:30 becomes 3:30. One that's only partly typed stops the form.
- A time that's refused says why. Nothing is then recorded, and what was typed stays.
- A step's checks have to be fresh when it's recorded, whatever time is given for it. They aren't judged at the given time, and the log has the step's values as they were when it was recorded.
- A run's list of steps shows the time of each completed step that isn't a check. If it was given, the step's log entry has it as "Done" and its own time as "Recorded", even in the same minute.
- A handover takes effect at once, with nothing to accept, and sends no mail. It can only go to someone who can sign in, or to whoever picks the run up.
- Only the holder is offered a command to copy, and only once the step's blanks are filled.
- Anything between `{{` and `}}` is a blank, and has to match a value's name exactly. `{{{{` stands for a plain `{{`. No two values in a runbook have names that differ only in case, though they may differ only in spaces or invisible characters. A blank can't come straight after a lone `{`.
- Deleting or moving a check doesn't free the steps that ticked it. The draft can't be published until the lead has dealt with each.
- A draft's screen and the review before publishing name each check that no later step relies on, unless it's the last main step or the last in a list of rollback steps. One that only rollback steps rely on isn't named. The draft can still be published, and such a check never holds up a run once it has passed.
- A runbook has up to 100 steps, counting rollback steps, though the list of runbooks counts only the main ones. A step records up to 10 values, and a check is good for a minute to a week.
- Rollback steps are numbered after the step that they undo, so step 5's are 5.1, 5.2 and so on. They move and are deleted with it, and can only be reordered within their list.
- Stale or failed checks and empty blanks don't prevent a rollback from starting. The holder isn't asked about a step that hasn't been offered, and an answer about one is refused.
- Before confirming a rollback, the holder sees its steps and the covered steps, other than checks, that have none, or else why it would be refused.
- A rollback step names the step that it undoes. It shows the old and the new of each value in that step's instruction or command that differs from when the step was completed, or else first offered. Blanks get the new one.
- The values of a covered step that wasn't completed can be filled in and corrected, like those left for later.
- A run's screen, the list of runs and the history tell "rolling back", "rolled back" and "abandoned during rollback" from the other states.
- A retired runbook can't be started, but its runs go on. Publishing it again doesn't bring it back.
- A lead can enable any operator, even one whom an admin disabled.
- Disabling or demoting someone ends every unused invitation that they were the last to send, as if it had been deleted, whatever role it was for. Enabling or promoting them doesn't bring it back. Accepted invitations are unaffected.
- A name that's refused says why, and no mail is sent. A line or paragraph separator counts as a control character. Names in any script are accepted, as are letters that merely look alike.
- People who already share a name keep it, and such a person can be invited again under it. So can someone whose name would now be refused.
- An admin who is added by the settings is called "Admin", or else the first of "Admin 2", "Admin 3" and so on that nobody has.
