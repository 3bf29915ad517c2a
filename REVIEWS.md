# Reviews

## 2027-01-08, of a28d082
I read the server and the page, and tried the built server by requests and in Chromium, and in scenes where time had to pass.
- **Given times:** typed key by key in three zones, partly typed and then cleared, at both changes of the clocks, with odd years, for a check, and refused as future and then sent again.
- **People and the network:** a visitor, a non-holder, a completion racing a takeover and a rollback, a killed server, double clicks, and lost, late and repeated requests.
- **Typed text:** reloads, Back, links, takeovers and rollbacks, with checks fresh and stale.
- **Odd and large input:** invisible characters, braces, copying a command, 100 long steps with 990 values, and one operator filling a 600 MB server. He was refused after about 42,000 of the longest notes, and a colleague could still go on.

No step was saved with a stale check, an empty blank or a time outside its limits, or by anyone but its holder. The bugs below use the example.

### Bugs
**1. Leaving the screen while a check is stale silently loses what was typed for the step.**
- Input: Ann completes steps 1 to 3. At Promote the replica she types a Timeline, a note and when it was done. After 5 minutes she's sent back to the lag check. She reloads, or goes to History and presses Back, or goes to Runs and opens the run again. Then she passes the check.
- Right: step 4 still has her text, or at least quotes it. It's kept if the check is fresh when she leaves, or if she doesn't leave. An operator who records a step late, as the ticket describes, will often meet a stale check.
- Seen: all three fields are empty, with no notice. She can then complete the step without noticing that its time has gone, and that can't be mended.

**2. After a takeover, what was typed doesn't stay on its writer's screen.**
- Input: Ann types the same for step 4. The lag check goes stale, and Bo takes the run over. He repeats the check, and completes step 4.
- Right: Ann can still read her text, to tell Bo how the promotion went. NOTES.md says "What was typed but not recorded stays on its writer's screen after a handover".
- Seen: after the takeover it's nowhere on her screen. It appears once Bo has repeated the check, and goes for good when he completes the step.

**3. A direction mark in a name makes it pass for another, and turns the log's lines backwards.**
- Input: "ann" is a member. An admin invites someone as U+202E followed by "nna", and they take Ann's run over.
- Right: the name is refused, or it's shown without disturbing the text round it. The log has to say who did what.
- Seen: it's accepted and drawn as "ann". The log's line is drawn as "nna morf revo nur eht koot ann", and the bar that names the holder is backwards too.

**4. Four rules in NOTES.md fail at their edges.** None did much harm.
- A check's typed values should be cleared "if the run is lost and regained". Ann types Lag "1s" and hides her tab, and Bo takes the run and hands it back. Her tab still has "1s", though the verdict is cleared.
- "It passed" should have to be chosen again after the check's minutes. Ann chooses it for the lag at 9:00, and presses Record check at 9:04:52 with the network down for 20 seconds. The pass is saved at 9:05:12.
- A value or a reason with only invisible characters should be empty. U+2800, the blank braille cell, is accepted as Primary. So are U+2800 and U+0001 as the reason for a takeover.
- After another screen's change, the next press should be stopped once. Ann's tab shows step 3, and she passes it on another device. The tab's first Complete step, for step 4, goes through.

### For the owner to decide
These look deliberate, but could hurt someone.
- **Should the log say when a step's checks were stale at its given time?** The lag check expired at 9:05 and was repeated at 9:20. The promotion was then accepted as done at 9:10, with no remark.
- **Should a given time affect which values a step is logged with?** In that run Replica was corrected from db-2 to db-3 at 9:19. The log says that "dbctl promote db-3" was shown and done at 9:10, when the screen had db-2. A rollback then mentions no changed value.
- **Should the form ask which time is meant in the hour that repeats?** At the second 2:40, "2:30" is saved as the second 2:30, for good. If the first was meant, the next step's true "2:45" is then refused as too early.
- **Should a holder who reopens a run be warned?** Ann is shown Repoint the apps, closes her tab and comes back 3 hours later. She's offered the command with no warning, since nothing was recorded and the step has no check.
- **Should an abandoned run keep its warning?** Once it's abandoned at step 4, nothing says that the promotion may have been carried out.
- **Should starting a rollback keep what was typed for the step?** With "It may have been", step 4's typed Timeline and note vanish.
- **Is the clock to be trusted this far?** Setting it back an hour made a check that had been stale for 55 minutes fresh again.
- **Should look-alike names be refused?** Beside "ann", a lead can invite "аnn" with a Cyrillic а, and the full-width "Ａｎｎ".
- **Should values be quoted in commands?** A value with spaces, `$` or `&` is copied into the command as it is.
- **Should a blank be allowed straight after a brace?** `cp f.{{{Suffix}},bak}` and `up{{{Labels}}}` can't be published, and there's no escape for one brace.

## 2027-01-08, of edd7717
I looked where the review above didn't, using the built server, by requests and in Chromium. The code hasn't changed since, so its bugs and questions still stand.
- **Writing:** two leads editing, publishing and discarding at once, a step deleted under its editor, dragging between lists, the picker for blanks, odd minutes and names, the review before publishing, and 1,500 random requests on drafts.
- **People:** disabling and demoting someone whose screen is open, signing in again as oneself or another, two admins disabling each other, invitations, changed admin settings, and a mail relay that's down across a restart.
- **Runs:** the dialogs while things change under them, a whole rollback, eight tabs, a minute's outage, odd addresses for the history, and a phone's width.
- **Saved data:** runs under way from three earlier releases (a443b37, 4116160 and 3a52c61), and going back to each, which went as README.md says. Also two servers on one folder, and a journal that's damaged, missing or cut short. Each of those is refused, except one cut short after a kill, which the store takes for a crash and warns of.
- **Size:** 500 runbooks, 650 runs under way, 5,000 past ones, a log of 2,000 entries, and 100 checks that each rely on all before them. The slowest screen was that last one's draft, at 7 seconds.

I found no way round a stale check, an empty blank or a handover, and no panic. I didn't try backups or the Docker image.

### Bugs
**1. Once a run has changed hands, a reload silently loses what was typed, even if the run has come back.** Unlike the first two bugs above, this needs no stale check.
- Input: in the example, Ann types Timeline "7" and a note for step 4. Bo takes the run over and hands it back, and her fields show both texts again. She reloads, or goes to History and presses Back.
- Right: the texts are still there, or at least quoted, as they are if the run never left her. NOTES.md says "What was typed but not recorded stays on its writer's screen after a handover".
- Seen: both fields are empty, with no notice. If she adds to the note first, that's quoted, but the Timeline isn't. The text also goes with no notice if she reloads while Bo holds the run, or after handing it over herself.

**2. A run's last step says that a value "Can be filled in later", when it never can.**
- Input: a lead publishes a runbook whose last step, File the report, records "Report link" with Can wait ticked. Ann leaves it empty, as its field invites her to, and completes the step.
- Right: she can fill it in later, or else isn't told that she can. NOTES.md says "A lead can let a value be left for later, unless a check records it".
- Seen: the run finishes at once. The log says "left for later", the value is "Empty" with no button, and a request to set it gets "This run has ended".

**3. Picking a value can still spoil a command.**
- Input: a step's command is `grep -F '{' {{Ticket}}`. The lead selects "Ticket", types "Pri", and presses Enter to pick Primary.
- Right: `grep -F '{' {{Primary}}`, as in a command with no lone brace.
- Seen: `grep -F '{' {{Primary}}}}`. It's published with no problem named, and the operator is offered `grep -F '{' db-1}}` to copy.

**4. The known values and the log show two spaces in a value as one.**
- Input: in the example, Ann records the Backup ID `Jan  8.dump`, with two spaces. She also corrects Ticket from `Jan  8` to `Jan 8`.
- Right: each is shown as it was recorded, since that's what goes into commands, and a colleague who takes over reads it there.
- Seen: both places show "Jan 8.dump", and the log says "ann changed Ticket from “Jan 8” to “Jan 8”".

**5. Someone can be given a name that can't be seen.**
- Input: a lead invites someone whose name is just a soft hyphen, U+00AD, and they take Ann's run over.
- Right: it's refused as blank, as U+200B is. The log has to say who did what.
- Seen: the run's screen says " holds this run" and " took the run over from ann".

### For the owner to decide
- **Should disabling an admin end the invitations that they sent?** An admin invited a second address as an admin, and was then disabled. The link still worked, and gave a full admin's account. It lasts a week, and People doesn't say who sent it.
- **Should a lead be able to enable an operator whom an admin disabled?** They can. NOTES.md only says that a lead disables operators.
- **Should a correction reach the checks that depend on it through an ordinary step?** Step 2 takes a snapshot of `{{Host}}` and records Snap, check 3 verifies `{{Snap}}`, and step 4 wipes `{{Host}}`, relying on that check. With Host then corrected from a to b, the check stayed fresh and `wipe b` was accepted, though b has no snapshot. Only a rollback says that an earlier step was done with another value.
- **Should the holder be warned before finishing a run with empty values?** One that was left for later, and that no step uses, stays empty for good.
- **Should values' names that differ only in spaces or invisible characters be refused?** A draft with "Old host" twice, once with a no-break space, has no problem named. Names that differ only in case are refused.
