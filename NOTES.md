# Notes

## Open questions
There are none.

## Rules that must always hold
A repair's author is whoever wrote it up, until it's handed over. It's the *own* repair of its author, and of everyone who wrote it up or saved a version of its script or counts.

| Who | May |
|-|-|
| A visitor | Sign in, and nothing else |
| A developer | Read everything, comment, write up a repair or a correction, and try someone else's |
| A repair's author | Also edit it, withdraw it, start its run, call that off, record its counts and explain its mismatches |
| A lead | Also approve someone else's repair, take an approval back, and accept or send back an explanation. On any repair, hand it over, withdraw it, call off or record a started run, and explain a mismatch. See People, and disable and enable developers |
| An admin | All that a lead may, give out roles, and send an invitation, send it again or withdraw it |

1. **Who may.** Nobody does more than that table allows, joins without an invitation, or signs a step in someone else's name. No invitation gives an account a name that another has.
2. **A second person.** Nothing is run on its author's word alone. Nobody tries, approves or decides on the explanations of their own repair, whatever their role and whoever has it now. Nor does a handover make an approval, or the trial that it rests on, someone's own, so an approved repair never goes to the person who tried or approved it.
3. **Approval.** A repair is approved only if its trial's counts match the expected ones, table by table. Editing the script or those counts cancels both the trial and the approval. Nothing else drops a trial, and otherwise an approval ends only when a lead takes it back.
4. **Runs.** Only an approved repair is run, and its script can't change once the run has started. A started run can always be recorded, and is called off only before that. Recorded counts never change.
5. **Withdrawals and handovers** come only before the run starts. A withdrawal is for good. A handover changes only the author, and never the script, the expected counts, the trial or the approval.
6. **Holds.** No repair, not even a correction, is approved or started while a table that it lists, or that its script names, has an unexplained mismatch. While such a table awaits correction, only a correction of a repair that awaits one there is.
7. **Explanations.** Only a recorded mismatch is explained. No explanation lifts or eases a hold until it's accepted by a lead who didn't write it. A closed mismatch stays closed, and takes no more explanations or decisions.
8. **Corrections.** A correction is written up only for a repair with a table that awaits one, and that link never changes. It's approved or started only while its original awaits correction in a table that the correction lists. No start leaves two corrections of one repair running.
9. **Closing.** A correction closes its original's mismatch on just the awaiting tables where it expected more than 0 rows: when its run gets that many, or else when its own mismatch there closes.
10. **What was seen.** A trial, an approval or a start is of the version that the person was shown, and a decision is on the explanation that they were shown. Someone who knows only an earlier version is told of the edit before they can try, approve or start the new one.
11. **Listed tables.** A write-up in a form that README.md lists can't be saved without listing the table that it changes, within the limits given there. Nobody has to list an alias, except a WITH query's own name when a statement changes it directly.
12. **The history.** No repair is deleted. Every step is in its history, with the time that it was saved, and nothing else is. That includes every explanation and decision, and who made each handover, from whom, to whom and why. The history is never rewritten.

## Other rules
### People
- A name is taken whether its account has joined, is only invited or is disabled, and withdrawing an invitation frees it. An invitation under a taken name saves and mails nothing, but one can always be sent again under its own name. Accounts that already share a name keep working.
- Names are the same if they differ only in capitals, Polish ones included, in spaces at either end or repeated between words, or in whether an accent is a character of its own. `Łukasz` and `Lukasz` differ, and so do names that only look alike, as with an invisible character.
- A link from "Forgot your password?" replaces an invitation's link, and doesn't extend its week. Disabling someone who is only invited ends their link, even if they're enabled again.
- An approval outlasts its lead's role or account.
- A step can be left with nobody who may take it, until the admin makes another lead. That happens when every lead has written a version of a repair, or when the only lead explains the mismatch of an author who has left.

### Write-ups
- A script can have up to 200 KB, and list up to 50 tables, any of them with 0 rows. A trial or a run needs a count for every listed table. It may add up to 50 others, which were expected to have 0.
- Any change to the script is a new version, even to a space or a comment, and changing it back restores nothing. Changing only the title or the reason cancels nothing.
- `Stock`, `"stock"` and `public.stock` are the same table, so tables of one name in two schemas are counted, and held, as one.
- The form takes away only the tables that it filled in and that have no count yet. A saved repair's list is checked again only when it's next edited.
- The "No WHERE" warning, and what counts as an alias, go by the readings of a script under which its quotes and comments pair up. For those, `# ` always begins a comment, so Postgres's `a # b` can bring a needless warning.
- From about 300 lines on, a script is drawn without colors, but its hidden characters are still named. The browser's Find may miss lines in the history's comparison of two versions.

### Trials and decisions
- Of several trials, the latest counts, and the lead is warned if an earlier one of the same version differed. An approved repair takes no more trials.
- A trial is refused if the version has changed since its person saw it. Any decision, including a start or a handover, is refused if anything has been added to the history since, even a comment.
- Calling off a run, or sending back an explanation, takes a reason. A run that's called off stays approved.

### Known versions
- Each person knows the latest version that they wrote or pressed "Go on with version …" for, or else the one that they first opened. That lasts across browsers, restarts and handovers. Looking again doesn't move it on, and nor does changing only the title or the reason. Someone who has never opened or written any version knows none, and gets no card.
- While a newer version exists, they get the "It has been edited" card in place of a trial, an approval or a start, and an author gets it at any stage before the run. Each tab that was open during an edit also asks for itself, even the author's.
- An opening counts once the repair's page has told the server, which it keeps trying to do. A download isn't an opening. Opening or going on adds nothing to the history.
- If an earlier build saved a writer's opening of a later version, while someone else had the repair, they know that one.

### Handovers
- A handover is to someone who has joined, isn't disabled and doesn't have the repair already. The dialog offers only those who can take it, with nobody preselected, and gives the addresses of two who share a name.
- Afterward the heading, the desk, the log and the CSV name the new author, and "Written up" and the earlier history keep their names. An author who saved no version is like any other colleague once it has been handed on.
- A repair that isn't approved can go to the person who tried it. Their trial stays, but doesn't count while they're the author, so "Needs approval" becomes "Needs a trial".

### Mismatches and holds
- A mismatch holds only the tables whose real count differs, and a trial that differs holds nothing. An approved repair keeps its approval during a hold.
- A name in a column or a string brings a hold too, but not one in the title or the reason. Polish letters count as letters, and `$`, `#` and `-` don't. The page says when a held table is only named. Such a table needs no count, and the log, the CSV and Tables don't put the repair under it.
- A mismatch is explained one table at a time, with any text and a finding, of which neither is preselected. A new explanation replaces one that's waiting, whoever wrote that.
- Accepting "The data is correct" closes the mismatch. After "The data needs correcting" the table may be explained again, which changes nothing until that's accepted. A mismatch that was explained before there were findings is closed, with no finding and nobody named as accepting.
- A repair with mismatches is "Mismatch" while any is unexplained, and then "Needs correcting" while any awaits correction. After that it's "Corrected" if a correction closed any, and otherwise "Explained".

### Corrections
- A repair may have several corrections, and a correction may list any tables. For rule 8, a table that's listed with 0 rows counts, and one that's only named doesn't.
- If its original awaits none in the tables that it lists, a correction's page says so until it's recorded or withdrawn. It keeps its stage and any approval, and can still be edited, tried or handed over.
- While a correction is running, another of the same repair can be approved, and its page names the one that's running.
- When a correction closes a mismatch, an explanation that was waiting there lapses. The original's history names whoever recorded the run or accepted the explanation that closed it. That may be the original's own author, if they're a lead.

### The desk and the CSV
- A waiting explanation is a task for just the leads who may accept it. An unexplained table with none waiting is a task for the author and every lead.
- A repair that's "Needs correcting" is its author's task, even while a new explanation waits, unless it has a correction that's still open. One that's "Mismatch" or "Needs correcting" itself is open, and so is one that's waiting to be withdrawn.
- Until its run starts, the only task on a correction that isn't awaited is its author's, to withdraw it.
- The CSV has a row for each table that a repair lists, or that its latest trial or its run has a count for, with semicolons between cells and times in UTC. "Explanation", "Finding" and "Accepted by" are of the table's latest accepted explanation. "Corrected by" is the correction that closed that table's mismatch, and "Corrects" is on every row of a correction.
