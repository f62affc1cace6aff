# Two People per Data Fix

A log of hand repairs to an online pharmacy's stock database. A developer writes up a script and the rows that it should change in each table. A colleague tries it elsewhere, a lead approves it once the counts agree, and the developer records the real run. A mismatch holds other repairs to that table until a lead accepts someone else's explanation. If that finds that the data needs correcting, only a correction may run there until it's put right. When an author is away, a lead can hand their repair to someone else. [NOTES.md](NOTES.md) has the rules.

Each person has a desk of what's waiting for them. Each repair has its history, with a diff of every version, and a download of the exact script with its SHA-256. The whole log can be searched, or saved as CSV.

## Starting it
It's written in Stet, and needs Node 22.15 or later.

    ADMIN_NAME=Agata ADMIN_EMAIL=agata@example.com ADMIN_PASSWORD=a-long-password stet run --watch

Open http://127.0.0.1:8081, sign in, and invite the team from People. Only an admin can do that, and nobody can join by themselves. With no mail settings, `stet run` prints each invitation's link.

    stet prove --thorough
    stet test --thorough --scripts    # some tests open the page in Chromium
    stet accept                       # records the saved types, after they change

## Which repairs a hold stops
A hold stops any repair that lists its table, or whose script names it. The name counts in any capitals, wherever no letter, digit or underscore is next to it. So a hold on `stock` stops `SELECT sku FROM stock` and `-- the stock is fine`, but not `restock` or `stock_audit`. Those needless waits are the price of a rule that holds whatever runs the script.

A script can still change a table that it never names, as through a trigger, a view or a name that's built from pieces. A hold stops that only if the author lists the table.

## The same rows can be corrected twice
The app counts rows, and can't tell which rows two corrections share. So two approved corrections of one repair can both change the same rows, in two ways:
- One correction puts `stock` right, while `batches` still awaits correction. Another that lists both tables can still be run, and changes `stock` again.
- One correction changes only some of the rows that it should, and a lead accepts that it needs correcting too. The original still awaits correction, so a second one that was approved earlier can be run in full.

## Which tables a script has to list
Only the listed tables need counts. So the form fills in, and saving asks for, the tables that a script changes in these forms:

| Form | What has to be listed |
|-|-|
| `UPDATE stock …`, `DELETE FROM stock …`, `INSERT INTO`, `REPLACE INTO` or `MERGE INTO stock …`, `TRUNCATE stock`, and SQL Server's `DELETE stock`, `INSERT stock` and `MERGE stock` | `stock`, but not a table that's only read after FROM or USING |
| `UPDATE s SET … FROM stock s JOIN …` | `stock`, and not its alias |
| `DELETE s FROM stock s JOIN …`, `DELETE FROM s USING stock s …`, `DELETE FROM s FROM stock s …` | The table behind each target |
| `UPDATE batches b JOIN stock s ON … SET …`, `UPDATE batches b, stock s SET …` | Every table before SET, with 0 rows if it's only read, but not a subquery's |
| A target that's the alias of a subquery or of a WITH query | The tables that the query joins. If the target is the WITH query's own name, that name too |

They're found anywhere outside strings and comments (`--`, `/* */`, MySQL's `#`, and the rest of a line after psql's `\`). That includes between `$$` or `$tag$` quotes, as in a DO block. Databases differ on whether a backslash escapes a quote, whether `#` begins a comment and whether comments nest. So a script is read in each way, and a table that's changed in any of them has to be listed.

**It can ask for a name that isn't a table,** as it asks for `statistics` after `UPDATE STATISTICS stock`. Listing that name with 0 rows will do.

**The author must list any other table by hand.** The check reads words and doesn't parse SQL. It misses, for example, triggers, cascades, functions, the tables behind a view, SQL in a `'…'` string or in MySQL's `/*! */`, COPY, BULK INSERT, `OUTPUT … INTO`, Oracle's `INSERT ALL`, MySQL's `REPLACE stock SET`, SQLite's `DELETE FROM 'stock'`, ALTER and DROP, and a name with a client's variable in it, such as `:schema.stock`. A table whose own name has a space, or punctuation other than `_`, `-`, `$` or `#`, is missed too, and can't be listed by hand. An apostrophe in Oracle's `q'…'`, or in a `#comment` that has no space and is inside a statement, can hide the statements after it.

**Lines that aren't SQL can mislead the filled-in tables and the "No WHERE" warning.** A progress line such as `PROMPT Zeroing negative stock...` can hide the next statement from both, and an apostrophe in such a line or in inline data, as in `A1,Nature's Way`, can hide all that follow. Neither hides a table from its hold. A backslash before a quote, as in `'Children\'s syrup'`, can mislead the script's colors, so that code looks like a string.

## What's proved
These hold of every change that the server can make. Most are in `State.rules` in src/state.stet, which also checks them before each change is saved.

Here a *lead* is a lead or an admin. A repair is someone's *own* if they're its author now, or if they wrote it up or saved a version of its script or counts. Handing it on never erases who wrote it.

**Trials, approvals and edits**
- Nobody enters the trial of their own repair. Only a lead approves, and never their own repair.
- An approved repair has a trial whose counts match, table by table. Even after a handover, neither the trial nor the approval is by someone whose own repair it is.
- Only its author edits a repair. Changing the script or the expected counts cancels both the trial and the approval.
- Otherwise an approval ends only when a lead takes it back. A trial is only ever replaced by a newer one, and not while the repair is approved.

**Runs and withdrawals**
- Only the author starts a run, and only of an approved repair. The script can't change after that, unless the run is called off.
- Only the author or a lead records a run's counts, or calls it off before they're recorded. Once recorded, they never change.
- Only the author or a lead withdraws a repair, and only before its run starts. A withdrawn repair never changes again.

**Holds, explanations and corrections**
- No repair, not even a correction, is approved or started while a table that it lists, or that its script names, has a mismatch with no accepted explanation.
- While a table awaits correction, a repair that lists it or names it is approved or started only if it corrects a repair that awaits one there.
- The search for a table's name looks at every place where it appears in the script. Ignoring capitals, and telling whether a letter, digit or underscore is next to it, are only tested, on scripts built from random pieces.
- A new or edited write-up lists every table that's found in its script. Finding them is only tested, and a table that's missed needs no count unless the author lists it.
- Only the author or a lead explains a mismatch, and only while it's open. Only a lead accepts that or sends it back, and never their own explanation or one of their own repair. It's accepted word for word, with its finding.
- Only two things lift or ease a hold: a lead accepts an explanation, or a correction of that repair puts the table right. A closed mismatch stays closed.
- A correction puts a table right if it expected more than 0 rows there, and either got that many or has had its own mismatch closed. If the original awaits correction there, its mismatch closes at once, and so on up a chain of corrections.
- A correction is written up only for a repair that awaits one, and that link never changes.
- A correction is approved or started only while its original awaits correction in a table that it lists, and is never started while another correction of that repair is running.

**Handovers**
- Only a lead hands a repair over, and only if its run isn't started and it isn't withdrawn.
- A handover changes only the author, so the script, the expected counts, the trial and the approval stay.
- The history says who handed it over, from whom and to whom.

**The history**
- No repair is deleted. Each step is added to the end of its history, with the account that took it and the server's time.
- Each entry tells of a step that was really taken, and none is ever rewritten.

**What a person saw and sent** (src/as_shown.stet and src/known_versions.stet)
- A trial, an approval or a start is either refused, or is of exactly the script and the expected counts on the page that it came from, whatever others did meanwhile. An approval is also of that page's title, reason and trial counts.
- Likewise, accepting an explanation or sending it back is either refused, or is of the text and the finding that the page had.
- A decision on an explanation, an approval, taking one back, a start, calling one off, a handover and a withdrawal are refused if the repair's history has grown since the person saw it.
- Once someone's opening of a repair has been saved, they can't try or approve a later version until they press "Go on with version …". Nobody else can press it for them.
- An author who opened or wrote only an earlier version can't start the run until they press it either. Opening the repair again doesn't count.
- The script and the counts that are saved are the ones that were sent, with each count under its table's name. So are an explanation's table, text and finding.

**People**
- Only an admin sends an invitation, sends it again or withdraws it. But anyone can use "Forgot your password?" to have a new link mailed to an address that's already invited.
- Only an admin gives, changes or removes someone else's name.
- No account is given a name that another has, apart from an admin whom the settings add.

**That a proper step is accepted,** since refusing everything would keep all of those rules too. Who may take each step, and when, is proved to be just what `is_allowed` says in src/permissions.stet, which restates NOTES.md. So a hold never stops an author from recording a started run, and any lead may explain a mismatch.
- A step that's allowed is accepted and takes effect, unless it comes from a screen that's out of date, or its script or list of counts is refused. That's only tested for a plain write-up or an edit, and so is that an accepted comment is kept.
- A trial, an approval or a start also needs its person to have pressed "Go on", if they know only an earlier version.
- A handover also needs a new author who has joined, isn't disabled and doesn't have the repair already. If it's approved, they mustn't be the one who tried or approved it.
- An explanation also needs its table's mismatch to be open, and a decision needs someone else's explanation to be waiting for that table.

**Where the proofs stop**
- They're about the server. What the browser draws and sends is only tested, and that includes reporting an opening and showing the "It has been edited" card. So are the downloaded script, its SHA-256 and the CSV.
- They trust Stet's store, and its word for who is calling, with what role, and who has joined or is disabled. Who may give a role or disable an account is only tested, and so is which roles count as a lead or an admin.
- Which spellings count as one table, or as one person's name, is only tested. So is that a good script, list of counts or invitation isn't refused.
- They say nothing of a call that panics, or of a backup that's restored under an open page.
- They cover this build's changes, so an earlier build may have saved a repair with a table missing from its list. Of the repairs that are already saved, a new release checks just two things when it starts: that each approval has a colleague's trial that matches, and that nothing was run on its author's word alone.

## What's checked as it runs
This isn't proved, but a change that breaks it isn't saved:
- Only someone who is signed in takes a step, and never a background job.

## What's only tested
- That `Stock` and `public.stock` are one table, which tables a script changes in the forms above, and the warning of a missing WHERE. Besides examples, scripts are built from random joins, aliases, quoted names, strings and comments, so that the right tables are known.
- That the steps work together. Five people, of whom three may approve and one of those gains and loses that role, take random steps on repairs with up to three tables each, some from screens that are out of date. Every answer, repair, hold and known version is compared with a plain model of the rules, and so are the stage and the task of a repair that has been run. Some runs start from a chain of corrections, some from three corrections of one repair, and some hand a repair over before each step.
- Whose desk a repair is on, whether a closed one is called "Corrected" or "Explained", and that data from before findings opens with its explained mismatches closed (test/earlier_data.py).
- That repairs from an earlier build are held by the names in their scripts, that their writers are told of an edit, and that two corrections which are both running can be recorded (test/earlier_data.py).
- Who is offered for a handover, which author each screen and the CSV name after one, and that a repair from an earlier build can be handed over.
- That a reader who comes and goes on two devices, among edits and restarts, gets the card just when they should, and that an invitation that's refused for its name sends no mail.
- That titles, reasons and comments are saved as they were typed, that an edit from an old screen is refused, and the words in which the history is shown.
- That visitors and people who have left see nothing. The whole team sees every repair, so the tables are private to one module, which asks for a signed-in user, and rows have no owners.
- That a repair's page draws every line of its script with its number, which is what the browser's Find searches, up to the most lines that can be saved.
- Accounts, the screens and the downloads, along with lost replies, restarts and people acting at once.

The app never connects to the pharmacy's database, so it takes people's word for their counts and for what they ran. It tells people apart by their accounts, and no rule can tell that two addresses are one person. **The admin is trusted with that:** one who invited a second address of their own could take a repair through alone. Any admin can demote or disable another.

## The code
Start with src/repair.stet for the data, src/permissions.stet for who may take each step, and src/rules/ for what must hold. src/holds.stet works out the holds, with script_names.stet to say which tables a script names. src/obstacles.stet adds what else stops a correction, and src/closing.stet closes what a correction has put right, with its lemmas in closing_proofs.stet. The other files in src/ export what the screens in site/src/ call, and both sides use share/, where sql_writes.stet finds the tables that a script changes. `busy_week` in src/testing/situations.tests fills a server for tests and screenshots.

The page uses Stet's data table, code view and field, diff view, dialogs, menus, toasts and relative times. The code view draws only the lines in sight once there are over 300, and the browser's Find would miss the rest, so site/src/script_view.stet draws a longer script itself, from the same parts. The page leaves out the combobox, since a table's name is filled in from the script and a team fits in a plain select, and tabs, since a lead should see the script, the counts and the history together.

## Putting it online
Stet's pages are experimental.

For a hosting service, run `stet release --verify --target x86_64-linux-gnu` and then `stet deploy docker`, which adds a Dockerfile and out/backup. Ship everything in out/, and give it these settings. `stet doc DEPLOY BACKUPS` has the rest.
- HOST=0.0.0.0 serves other machines, and PORT is 8080 by default. HOSTS lists the names that people call it by, separated by commas, such as fixes.example.com. The server refuses any other, apart from an address or a local name such as localhost.
- STET_BEHIND_PROXY=https says that a proxy in front of it handles TLS. With no proxy, as on a local network, set it to `none`. Passwords and cookies then travel unencrypted.
- DATA is the folder that it saves in, which has to be on a disk that lasts. After the first start, set DATA_THERE=1, so that it won't start empty if that disk is missing. Back it up with `out/backup --from FOLDER --to NEW_FOLDER`, and never with cp.
- ADMIN_NAME, ADMIN_EMAIL and ADMIN_PASSWORD add an admin. Use an address that's yours, since its mail can reset the password. If no admin can sign in, a new address adds another.
- SMTP is the mail relay's HOST:PORT, and SMTP_LOGIN is user:password@HOST if it needs a login. MAIL_FROM is the sender's address, and SITE_URL is where a mail's links lead.

A release from before handovers refuses data that this one has saved, so back up before upgrading from one.
