# Notes

## Open questions
There are none.

## Rules that must always hold
A repair's author is whoever wrote it up, until it's handed over. It's the *own* repair of its author, and of everyone who wrote it: whoever wrote it up, or saved a version of its script or counts.

Who may do what:

| Who | May |
|-|-|
| A visitor | Sign in, and nothing else. Nobody joins without an invitation |
| A developer | Read everything, comment, write up a repair or a correction, and try someone else's |
| A repair's author | Also edit it, withdraw it, start its run, call that off, record its counts and explain its mismatches |
| A lead | Also approve someone else's repair and take an approval back. On any repair, hand it over, withdraw it, call off or record a started run, and explain a mismatch. Accept or send back an explanation, if they didn't write it and the repair isn't their own. See People, and disable and enable developers |
| An admin | All that a lead may, give out roles, and send an invitation, send it again or withdraw it |

1. A repair is approved only if its trial's counts match the expected ones, table by table.
2. Nobody enters the trial of their own repair.
3. Only a lead approves, and never their own repair.
4. Editing the script or the expected counts cancels both the trial and the approval.
5. No repair, not even a correction, is approved or started while a table that it lists, or that its script names, has an unexplained mismatch.
6. Nothing is run on its author's word alone. Only an approved repair is run, and its script can't change once the run has started.
7. A real run's counts are never changed. Every explanation, and every decision on one, stays in the history unchanged.
8. Only its author edits a repair, and nobody signs a step in someone else's name.
9. A repair is withdrawn only by its author or a lead, before its run starts, and for good.
10. No repair is ever deleted. Every change to one is in its history, and the history is never rewritten.
11. A write-up in a form that README.md lists can't be saved without listing the table that it changes, within the limits that README.md gives, such as lines that aren't SQL.
12. Nobody has to list an alias as though it were a table. The one exception is a WITH query's own name, when a statement changes it directly.
13. A trial, an approval or a start is of the version that the person was shown, and a decision on an explanation is on the one that the lead was shown.
14. An approval ends only by an edit, or when a lead takes it back. A trial is dropped only by an edit. A run is called off only by the author or a lead, before it's recorded.
15. Only a table with a recorded mismatch is explained. A closed mismatch stays closed, and takes no more explanations or decisions.
16. Each step carries the time that it was saved, and the history tells of each step and of nothing else.
17. Nobody but an admin can invite a person.
18. No invitation gives an account a name that another account has.
19. Someone who knows only an earlier version of a repair is told of the edit before they can try, approve or start the new one.
20. No explanation lifts or eases a hold until it's accepted by a lead who wrote neither it nor the repair, and isn't the repair's author.
21. While a table awaits correction, nothing that lists it or whose script names it is approved or started, except a correction of a repair that awaits one there.
22. A correction is written up only for a repair with a table that awaits one, and its link to that repair never changes.
23. A correction closes its original's mismatch on just the awaiting tables where it expected more than 0 rows: when its run gets that many, or else when its own mismatch there closes.
24. A run that has been started can always be recorded.
25. Only a lead or an admin hands a repair over, and only before its run starts.
26. A handover changes only the author, and never the script, the expected counts, the trial or the approval.
27. Every change of author is in the history, with who made it, from whom, to whom and why.
28. Neither an approval nor the trial that it rests on is by someone whose own repair it is, even after a handover.
29. An approved repair is never handed to the person who tried it or approved it, even by a lead who picks themselves. A lead can pick someone else, or take the approval back first.
30. Someone who wrote any version of a repair never tries it, approves it or decides on its explanations, whatever their role and whoever has it now. So a repair can't be approved once every lead has written a version of it.
31. A correction is approved or started only while its original awaits correction in a table that the correction lists.
32. No start leaves two corrections of one repair running.

## Other rules
- A name is taken whether its account has joined, is only invited or is disabled, and withdrawing an invitation frees it. An invitation under a taken name saves nothing and mails nothing.
- Names are the same if they differ only in capitals, Polish ones included, in spaces at either end or repeated between words, or in whether an accent is a character of its own. `Łukasz` and `Lukasz` differ, and so do names that only look alike, as with an invisible character.
- An invitation can always be sent again under its own name. Accounts that already share a name keep working, and an admin whom the settings add is never refused for theirs.
- "Forgot your password?" works for someone who is only invited, until the invitation expires. Anyone who types their address has a new link mailed to it, which replaces the old one and doesn't extend the week.
- A lead can disable a developer who is only invited. That ends the link, even if they enable the account again, so an admin has to send the invitation again.
- An invitation that a lead sent under an earlier build still works, and so does its account.
- A lead may both try and approve someone else's repair, so every repair takes at least two people. A team with one lead needs the admin to approve that lead's repairs.
- An approval outlasts its lead's role. If the lead is demoted or leaves, the repair can still be run, unless another lead takes the approval back.
- A handover takes a reason, and is to someone who has joined, isn't disabled and doesn't have the repair already. It's a decision, so it's refused from a screen that's out of date. A withdrawn repair can't be handed over, and one whose run was called off can.
- The dialog offers only those who can take the repair, with nobody preselected. Two of them who share a name are shown with their addresses.
- After a handover, the heading, the desk, the log and the CSV's "Author" name the new author. "Written up" and the earlier history keep their names.
- A repair that isn't approved can go to the person who tried it. Their trial stays, but while they're the author it can't be approved on that, so "Needs approval" becomes "Needs a trial". "Trial differs" stays as it is.
- Someone who had a repair for a while, and changed at most its title or reason, is like any other colleague once it has been handed on.
- A repair that's already approved keeps its approval during a hold, but can't be started. The app can't stop anyone from running SQL, so the author presses "Start the run" first, which is when holds are checked.
- A mismatch holds only the tables whose real count differs, and not the repair's other tables. A trial that differs holds nothing.
- A mismatch is explained one table at a time, with any text and a finding, of which neither is preselected. A new explanation replaces one that's waiting, whoever wrote that. Sending one back takes a reason.
- Accepting "The data is correct" closes the mismatch. After "The data needs correcting" the table awaits correction, and may be explained again, which changes nothing until that's accepted.
- The author of an original may accept the explanation of its correction, if they're a lead who may otherwise decide on it, even though that can close their own repair's mismatch.
- If a team has one lead, counting the admin, and a mismatch's author has left, that lead can explain it but can't accept that. The table stays held until the admin makes someone else a lead.
- A mismatch that was explained before there were findings is closed, with no finding and nobody named as accepting.
- A repair with mismatches is "Mismatch" while any is unexplained, and then "Needs correcting" while any awaits correction. After that it's "Corrected" if a correction closed any, and otherwise "Explained".
- A repair may have several corrections, and a correction may list any tables. For rule 31, a table that's listed with 0 rows counts, and one that's only named doesn't.
- If its original awaits none in the tables that it lists, a correction's page says so until it's recorded or withdrawn. It keeps its stage and any approval. Until its run starts, the only task on it is its author's, to withdraw it, though it can still be edited, tried or handed over.
- While a correction is running, another of the same repair can be approved but not started, and its page names the one that's running. Two that an earlier build let start can both be recorded.
- When a correction closes a mismatch, an explanation that was waiting there lapses. The original's history names whoever recorded the run or accepted the explanation that closed it.
- A waiting explanation is a task for each lead who may accept it, and for nobody else. An unexplained table with none waiting is a task for the author and every lead.
- A repair that's "Needs correcting" is its author's task, even while a new explanation waits, unless it has a correction that's still open. One that's "Mismatch" or "Needs correcting" itself is open, and so is one that's waiting to be withdrawn.
- Of several trials, the latest counts. The lead is warned if an earlier trial of the same version differed.
- Any change to the script is a new version, even to a space or a comment. Changing it back doesn't restore a trial or an approval. Changing only the title or the reason cancels nothing.
- A trial or a decision is refused if what it was made on has changed since the person saw it. For a decision, including one on an explanation, anything new in the repair's history counts as a change, even a comment.
- If a new version is saved while a repair's page is open, its reader has to press "Go on with version …" before they can try, approve or start it. That holds for its author too, and for each tab by itself.
- Each person knows the latest version of a repair that they wrote up, saved or pressed "Go on with version …" for, or else the one that they first opened. That lasts through a reload, another browser, signing out, a restart and a handover. While a newer version exists, they get the "It has been edited" card in place of a trial, an approval or a start, and the server refuses those. An author gets the card at any stage before the run starts.
- There's no card for someone who has never opened or written any version, even if they were handed the repair. Looking again doesn't count as going on, and nor does changing only the title or the reason.
- Writing a version counts for repairs that are already saved too. But if an earlier build saved a writer's opening of a later version, while someone else had the repair, they know that one.
- Opening a repair or going on adds nothing to its history, and makes nobody's screen out of date.
- An opening counts once the repair's page has told the server, which it keeps trying to do while it's open. Downloading a script by its address isn't an opening, and nor is a visit from before openings were saved.
- `Stock`, `"stock"` and `public.stock` are the same table, so a hold can't be missed by spelling. Tables of the same name in two schemas are counted, and held, as one.
- A write-up is refused if its script plainly changes a table that it doesn't list. A table may be listed with 0 rows.
- A script names a table wherever its name appears, in any capitals, with no letter, digit or underscore next to it. That includes a table that's only read, a column, a string and a comment, but not the title or the reason. Polish letters count as letters, and `$`, `#` and `-` don't.
- A hold on a table that's only named works just as if it were listed, also for a repair that's already saved, and the page says that the script names it. Such a table needs no count, and the log, the CSV and Tables don't put the repair under it.
- A script is read for several databases at once, and isn't refused for what can't be followed. A table that's missed, as README.md lists, needs no count unless the author lists it.
- A table whose name has a space or punctuation, such as `"on hand"`, can't be listed, since `stock s` is far more likely to be a slip. A change to it isn't found, counted or held, and has no warning of a missing WHERE.
- Where an UPDATE or a DELETE names its target by an alias that the same statement defines, the table behind it must be listed, and the alias needn't be. Behind a subquery's alias are all the tables that the subquery joins.
- `WITH d AS (SELECT … FROM stock) DELETE FROM d` changes `stock` in SQL Server, but a table called `d` in Postgres. So that no hold is missed, both must be listed.
- Every table that's joined or listed between UPDATE and SET must be listed, with 0 rows if it's only read. One that appears only in a subquery needn't be.
- A table must be listed if the script changes it under any reading of its backslashes and comments. Those under which its quotes and comments pair up decide what's an alias and whether a WHERE is missing. For that, `# ` is always taken for a comment, so Postgres's `a # b` can bring a needless warning.
- What's between dollar quotes is read as code, since it may be a DO block, and hides nothing after those quotes close.
- The form fills in the same tables that saving asks for, and takes away only those that it filled in and that have no count yet.
- A repair that's already saved stays as it is, and is checked only when it's next edited. So one that an earlier build saved with a table missing needs no count for that table. Pressing Edit and then Save on it names what's missing.
- A trial or a run needs a count for every listed table. It may add others, as when a trigger fires, and those were expected to have 0.
- An approved repair takes no more trials, unless a lead takes the approval back.
- The author can call off a run alone, with any reason, which stays in the history. The repair goes back to being approved.
- A repair's page draws every line of its script, so the browser's Find reaches them all. From about 300 lines on, a script has no colors, but its hidden characters are still named. The history's comparison of two versions makes no such promise.
- A script can have up to 200 KB, and list up to 50 tables. A trial or a run can add up to 50 more.
- The CSV has a row for each table that a repair lists, or that its latest trial or its run has a count for, with semicolons between cells and times in UTC. "Explanation", "Finding" and "Accepted by" are of the table's latest accepted explanation. "Corrected by" is the correction that closed that table's mismatch, and "Corrects" is on every row of a correction.
