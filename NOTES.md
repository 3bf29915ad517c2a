# Notes

## Open questions
None.

## Rules that always hold
### Who may see and do what
- A visitor sees only the sign-in screens. People join by invitation.
- An **operator** reads every published runbook and every run, starts runs, and takes them over.
- A **lead** also writes, publishes and retires runbooks, and invites, disables and enables any operator. Only leads and admins see a draft, or change a draft or a runbook.
- An **admin** also gives out roles, and can demote or disable any other admin.
- Disabling or demoting someone deletes, for good, every unused invitation that's saved as last sent by them, whatever role it was for.
- Nobody is given a name that someone else has, ignoring case, spaces and invisible characters, and counting invited and disabled people. Nor is anyone given one that has a control character, a line or paragraph separator or a direction mark, or nothing visible. Any script will do, and someone who is invited again may keep the name that they have.
- Unrecorded text is never shown to anyone but its writer.

### Runs
- No step is completed while one of its blanks is empty, or a check that it relies on is stale. Relying on a check means relying on the checks behind it too.
- Nobody waives a stale check. If one can't pass any more, the only ways out are a rollback that doesn't rely on it, and abandoning the run.
- A pass from before the failure of a check that it relies on, directly or through others, never counts again. The check is stale until it's passed again itself.
- A check's minutes count from when the server recorded it, and nobody can give it another time.
- A step that isn't a check is *offered* once it's next, with its checks fresh and its blanks filled, whether or not its holder is looking. If anything else is then recorded, including a handover, or one of its checks goes stale, everyone is warned that it may already have been carried out. The warning stays until the step is completed, a rollback starts or the run ends.
- No step is shown with a corrected value without naming the completed steps, other than checks, whose instruction or command had another text for it.
- Steps are completed in order, and no completion is taken back. None is skipped, except that a rollback drops the remaining main steps.
- Only a check can be repeated, and only while a remaining step relies on it. Those are the main steps until a rollback starts, and then that rollback's steps.
- At most one person holds a run, and only they can record anything in it, roll it back or end it.
- Taking a run over from someone needs a reason, which goes in the log, but not their consent.
- After a handover, the previous operator's open screen can't record anything. What it sent is refused even if the run has come back to them since.
- A run starts with the instructions of the published version that it names, and keeps them whatever happens to its runbook.
- A run that has ended never changes, and no run is deleted.
- Starting runs can't stop anyone from finishing one that's under way, or from starting or finishing its rollback. A start is refused for want of room instead, and nobody has a quota.
- Every change to a run is in its log, under the name of whoever made it. Nobody can edit the log.

### Steps' times
- A *step's time* is the one that its holder gave when completing it, or else when it was first completed. Only a step that isn't a check can be given one, and that never changes.
- A given time is never in the future. Nor is it in an earlier minute than the time of the step completed before it, the run's start or, for a rollback step, the rollback's start. Handovers, corrections, and failed or repeated checks don't move those limits.
- Anyone who reads the log can tell a time that an operator gave from the time of recording. The log is in the order of recording, and a run ends when its last step is recorded.

### Rollbacks
- A rollback *covers* every completed step, and the next one if the holder says that it may have been carried out. It never covers a point of no return.
- A run is called rolled back only once all the rollback steps of the covered steps, and no others, have been completed. The latest covered step's list comes first, and each list is in its own order.
- Once a rollback has started, no main step is completed, apart from repeating a check.
- A run has at most one rollback, which has at least one step and can't be called off.
- A rollback needs a reason. Just if the next step has been offered, it also needs the holder's answer: "wasn't carried out" or "may have been". Everyone sees both, and the log keeps them.
- The rules for blanks, checks, corrections, handovers, offers and times apply to rollback steps too.

### Runbooks
- In a published runbook, every blank is filled by an earlier step, and a step relies only on earlier checks.
- Only a main step that isn't a check has rollback steps, or is a point of no return. No published rollback step belongs to a point of no return, or to a step after one.
- A rollback step uses only the values and checks of main steps up to and including its own, and of those before it in its list. No other step uses a rollback step's.
- For the same mistakes, the forms for a new step, a new rollback step and editing a step show the same messages, all at once.
- A refused step changes nothing in the draft, and one that's accepted is added once, in its place.

## Other rules that a user would notice
### Checks
- A check that's good for 10 minutes is stale at exactly 10 minutes. If it only expires, and is repeated with the same values, the checks that rely on it aren't affected.
- A check also stops counting if a repeat of it fails, or if a value in its instruction or command changes. If the value is changed back, the check counts again for its remaining minutes.
- A step that uses a value from a check relies on that check, whether or not the lead ticked it.
- "It passed" has to be chosen again if it isn't sent within the check's minutes. Any verdict does if the run changes, or another step is shown meanwhile.

### Values and notes
- A value is one line of up to 500 characters, with no control characters or direction marks. It goes into a command as it was typed, with no quoting.
- A value or a reason is empty if it has only spaces and the characters that Unicode says to ignore, such as a soft hyphen.
- A check's values change only by repeating the check. The holder can correct any other value, but can't erase it.
- A lead can let a value be left for later, unless a check records it. The step that will end a run or its rollback doesn't speak of later. It says that values left empty will stay empty, names any that earlier steps left empty, and can still be completed. Its log entry says "left empty".
- A note is optional, except for a failed check, a takeover from someone, starting a rollback, or abandoning a run.
- While its writer's tab is open and signed in, what's typed but not recorded is kept in one of two ways.
  - For a step that isn't a check, it stays until it's recorded or discarded, across a reload or Back, whatever has happened to the run. It's in the step's fields while its writer can record it, and is otherwise quoted under the step that's shown. Their other tabs on that browser quote it too.
  - For a check, it stays in the fields while another check interrupts. After Back or a reload it's only quoted, as it is after a handover unless the check was being repeated early. Its values are cleared if a value in its instruction or command changes, or if the tab shows the run lost and then regained.

### A run's screen
- The warning that a step may have been carried out says to whom and when it was first offered. It shows while a check is repeated too, and blocks nothing.
- The warning about a changed value names the earlier step, the value and both texts, once. Checks show it too, and it covers values that a repeated check has changed. It goes if the value is changed back, blocks nothing, and makes no check stale.
- If another screen changes a run, or a new version is published, the next press that would record a step or start that runbook is stopped once. It may not be if the change was a check's pass.
- Only the holder is offered a command to copy, and only once the step's blanks are filled.
- A handover takes effect at once, with nothing to accept, and sends no mail. It can only go to someone who can sign in, or to whoever picks the run up.

### Giving a step's time
- It's optional, and is a date and a time to the minute, in the time zone of the holder's screen. Each reader sees it in their own.
- In the hour that repeats when the clocks go back, a time is the later of the two once that has begun, and otherwise the earlier. One that the clocks skipped is read as if they hadn't changed yet, so 2:30 becomes 3:30.
- A time that's refused, or only partly typed, stops the form and says why. What was typed stays.
- A step's checks are judged, and its values logged, as they are when it's recorded, whatever time is given.
- A run's list of steps shows the time of each completed step that isn't a check. If it was given, the step's log entry has it as "Done" and its own time as "Recorded", even in the same minute.

### Rolling back
- Stale or failed checks and empty blanks don't prevent a rollback from starting.
- Before confirming a rollback, the holder sees its steps and the covered steps, other than checks, that have none, or else why it would be refused.
- A rollback step names the step that it undoes. It shows the old and the new of each value in that step's instruction or command that differs from when the step was completed, or else first offered. Blanks get the new one.
- The values of a covered step that wasn't completed can be filled in and corrected, like those left for later.
- A run's screen, the list of runs and the history tell "rolling back", "rolled back" and "abandoned during rollback" from the other states.

### Writing runbooks
- Anything between `{{` and `}}` is a blank, and has to match a value's name exactly. `{{{{` stands for a plain `{{`, and a blank can't come straight after a lone `{`. No two values in a runbook have names that differ only in case.
- One press of "Save step" shows each field's mistake at that field, and keeps what was typed. What only the server refuses, such as an instruction of nothing but spaces or a check that's a point of no return, is shown once the others are put right.
- Deleting or moving a check doesn't free the steps that ticked it. The draft can't be published until the lead has dealt with each.
- A draft's screen and the review before publishing name each check that no later step or rollback step relies on, unless it's the last main step or the last in a list of rollback steps. The draft can still be published.
- A runbook has up to 100 steps, counting rollback steps, though the list of runbooks counts only the main ones. A step records up to 10 values, and a check is good for a minute to a week.
- Rollback steps are numbered after the step that they undo, so step 5's are 5.1, 5.2 and so on. They move and are deleted with it, and can only be reordered within their list.
- A retired runbook can't be started, but its runs go on. Publishing it again doesn't bring it back.

### People
- A name that's refused says why, and no mail is sent. An admin who is added by the settings is called "Admin", or else the first of "Admin 2", "Admin 3" and so on that nobody has.
