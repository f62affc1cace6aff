# Two People per Data Fix

A log of hand repairs to an online pharmacy's stock database. A developer writes up a script and the rows that it should change in each table. A colleague tries it elsewhere, a lead approves it once the counts agree, and the developer records the real run. A mismatch holds other repairs to that table until a lead accepts someone else's explanation. If that finds that the data needs correcting, only a correction may run there until it's put right. When an author is away, a lead can hand their repair to someone else. [NOTES.md](NOTES.md) has the rules, and the questions that are still open.

Each person has a desk of what's waiting for them. Each repair has its history, with a diff of every version, and a download of the exact script with its SHA-256. The whole log can be searched, or saved as CSV.

## Starting it
It's written in Stet, and needs Node 22.15 or later.

    ADMIN_NAME=Agata ADMIN_EMAIL=agata@example.com ADMIN_PASSWORD=a-long-password stet run --watch

Open http://127.0.0.1:8081, sign in, and invite the team from People. Only an admin can do that, and nobody can join by themselves. With no mail settings, `stet run` prints each invitation's link.

    stet prove --thorough
    stet test --thorough --scripts    # some tests open the page in Chromium
    stet accept                       # records the saved types, after they change

## Which tables a script has to list
A hold only stops the repairs that list its table. So the form fills in, and saving asks for, the tables that a script changes in these forms:

| Form | What has to be listed |
|-|-|
| `UPDATE stock …`, `DELETE FROM stock …`, `INSERT INTO`, `REPLACE INTO` or `MERGE INTO stock …`, `TRUNCATE stock`, and SQL Server's `DELETE stock`, `INSERT stock` and `MERGE stock` | `stock`, but not a table that's only read after FROM or USING |
| `UPDATE s SET … FROM stock s JOIN …` | `stock`, and not its alias |
| `DELETE s FROM stock s JOIN …`, `DELETE FROM s USING stock s …`, `DELETE FROM s FROM stock s …` | The table behind each target |
| `UPDATE batches b JOIN stock s ON … SET …`, `UPDATE batches b, stock s SET …` | Every table before SET, with 0 rows if it's only read, but not a subquery's |
| A target that's the alias of a subquery or of a WITH query | The tables that the query joins. If the target is the WITH query's own name, that name too |

They're found anywhere outside strings and comments (`--`, `/* */`, MySQL's `#`, and the rest of a line after psql's `\`). That includes between `$$` or `$tag$` quotes, as in a DO block. Databases differ on whether a backslash escapes a quote, whether `#` begins a comment and whether comments nest. So a script is read in each way, and a table that's changed in any of them has to be listed.

**It can ask for a name that isn't a table,** as it asks for `statistics` after `UPDATE STATISTICS stock`. Listing that name with 0 rows will do.

**The author must list any other table by hand.** The check reads words and doesn't parse SQL. It misses, for example, triggers, cascades, functions, the tables behind a view, SQL in a `'…'` string or in MySQL's `/*! */`, COPY, BULK INSERT, `OUTPUT … INTO`, ALTER and DROP, and a name with a client's variable in it, such as `:schema.stock`. A table whose own name has a space, or punctuation other than `_`, `-`, `$` or `#`, is missed too, and can't be listed by hand. An apostrophe in Oracle's `q'…'` or PROMPT, or in a `#comment` that has no space and is inside a statement, can hide the statements after it.

## What's proved
**Of every change that the server can make.** These are in `State.rules` in src/state.stet, and are checked again before each change is saved. A repair is the *own* repair of its author, and of whoever wrote it up or saved a version of it, even after it's handed on.
- Nobody enters the trial of their own repair. An approved repair has a trial whose counts match table by table, and neither that nor the approval is by someone whose own repair it is now.
- Only a lead or an admin approves, and never their own repair. An approval ends only when one of them takes it back, or by an edit.
- Only its author edits a repair, and changing the script or the expected counts cancels both the trial and the approval. Nothing else drops a trial, and a new one replaces it only while there's no approval.
- Only a lead or an admin changes a repair's author, and only if its run isn't started and it isn't withdrawn. That changes nothing else, so the script, the expected counts, the trial and the approval stay. The history gains an entry with who did it, from whom and to whom.
- A repair never forgets who wrote it up or saved a version of it.
- A new or edited write-up lists every table that's found in its script. Finding them is only tested.
- No repair, not even a correction, is approved or started while a table that it lists has an unexplained mismatch. While a table awaits correction, only a correction of a repair that awaits one there is.
- A hold is lifted or eased in only two ways: a lead accepts a waiting explanation that they didn't write, of a repair that isn't their own, or a correction of that repair puts the table right. A closed mismatch stays closed.
- A correction puts a table right if it expected more than 0 rows there, and either got that many or has had its own mismatch closed. If the original awaits correction there, its mismatch closes in the same change, and so on up a chain of corrections.
- A correction is written up only for a repair with a table that awaits one, and that link never changes.
- A run is started only by the author, of an approved repair, and the script can't change until that's called off. Only the author or a lead calls it off, and only before its counts are recorded.
- A run's counts come from the author or a lead, and never change.
- Only the author or a lead explains a table, and only while its mismatch is open. Only a lead who didn't write the explanation, and whose own repair it isn't, accepts it or sends it back, and it's accepted word for word, with its finding.
- Only the author or a lead withdraws a repair, before its run starts, and it never changes again.
- Each step carries the account that took it, and the server's time when it was saved.
- No repair is deleted. Each step adds an entry of its kind to the end of the history, each entry is true of the change that added it, and none is ever rewritten.
- Nobody tries or approves a newer version of a repair than the one that they're recorded as knowing. Only they change that record, and only forward, to a version that exists.
- Only an admin gives, changes or removes someone else's name.
- No account is given a name that another has, apart from an admin whom the settings add. Which spellings count as one name is only tested, and so is that a free name is accepted.

**Of invitations** (src/people.stet). Only an admin sends one, sends it again or withdraws it. That an admin isn't refused is only tested. "Forgot your password?" is outside this: it mails a new link to an address that has already been invited.

**Of what a person saw** (src/as_shown.stet). Whatever the team does after the server sends a repair's page, a trial, an approval or a start that's sent with that page's version is either refused, or is of exactly the script and the expected counts on it. An approval also has the title, the reason and the trial's counts that were on it. No other call can save those three steps. Accepting an explanation or sending it back is either refused, or is of the text and the finding that were waiting for that table on the page. A person's first opening of a repair is recorded with the version that it names, and only going on replaces that (src/known_versions.stet). What the browser does is only tested: that it draws what it was sent, sends back that version, reports an opening, and tells its reader of an edit before they can go on.

**Of what was typed.** The script and the counts that are saved are those in the request, with each count under its table's name. How a name is spelled for saving is only tested. An explanation is saved under its table, as it was typed and with the finding that was chosen.

**Of what's accepted,** since refusing everything would keep all of those rules too:
- Each step is allowed exactly when NOTES.md says so, which src/permissions.stet states as `is_allowed`. So a hold never stops an author from recording a started run, and any lead may explain a mismatch.
- An approval, taking one back, a start, calling one off and a withdrawal are accepted exactly when they're allowed and the screen was up to date, and then take effect. An approval also needs its lead to have gone on, if they opened an earlier version. A comment is always accepted, and an explanation is saved when it's allowed and its table's mismatch is open.
- A handover is saved exactly when it's allowed, the screen was up to date, and it's to someone else who has joined, isn't disabled and, if the repair is approved, neither tried nor approved it. That person is then the author.
- A decision on an explanation is saved exactly when it's allowed, the screen was up to date, and someone else's explanation is waiting for that table. A correction is saved when it's allowed, unless its script or its list of counts is refused.
- A trial or a run's counts are accepted when they're allowed and up to date, unless the list of counts is refused, or a trial is from someone who opened an earlier version and hasn't gone on. That a good list isn't refused is only tested, and so is that a good write-up is accepted.

**Where the proofs stop.** They trust Stet's store, and its word for who is calling and with what role, and for who has joined or is disabled. Which roles count as a lead or an admin is only tested. They say nothing of a call that panics. They cover this build's changes, and not a backup that's restored under an open page, or a repair that an earlier build saved with a table missing from its list. Of the repairs that are already saved, a new release checks just two things when it starts: that each approval has a colleague's trial that matches, and that nothing was run on its author's word alone.

## What's checked as it runs
This isn't proved, but a change that breaks it isn't saved:
- Only someone who is signed in takes a step, and never a background job.

## What's only tested
- That `Stock` and `public.stock` are one table, which tables a script changes in the forms above, and the warning of a missing WHERE. Besides examples, scripts are built from random joins, aliases, quoted names, strings and comments, so that the right tables are known.
- That the steps work together. Five people, of whom three may approve and one of those gains and loses that role, take random steps on repairs with up to three tables each, some from screens that are out of date. Every answer, repair and hold is compared with a plain model of the rules, and so are the stage and the task of a repair that has been run. Some runs start from a chain of corrections, and some hand a repair over before each step.
- Whose desk a repair is on, whether a closed one is called "Corrected" or "Explained", and that data from before findings opens with its explained mismatches closed (test/earlier_data.py).
- Who is offered for a handover, which author each screen and the CSV name after one, and that a repair from an earlier build can be handed over.
- That a reader who comes and goes on two devices, among edits and restarts, gets the card just when they should, and that an invitation that's refused for its name sends no mail.
- That titles, reasons and comments are saved as they were typed, that an edit from an old screen is refused, and the words in which the history is shown.
- That visitors and people who have left see nothing. The whole team sees every repair, so the tables are private to one module, which asks for a signed-in user, and rows have no owners.
- Accounts, the screens and the downloads, along with lost replies, restarts and people acting at once.

The app never connects to the pharmacy's database, so it takes people's word for their counts and for what they ran. It tells people apart by their accounts, and no rule can tell that two addresses are one person. **The admin is trusted with that:** one who invited a second address of their own could take a repair through alone. Any admin can demote or disable another.

## The code
Start with src/repair.stet for the data, src/permissions.stet for who may take each step, and src/rules.stet and src/history_rules.stet for what must hold. src/holds.stet works out the holds, and src/closing.stet closes what a correction has put right, with its lemmas in closing_proofs.stet. The other files in src/ export what the screens in site/src/ call, and both sides use share/, where sql_writes.stet finds the tables that a script changes. `busy_week` in src/sample.tests fills a server for tests and screenshots.

The page uses Stet's data table, code view and field, diff view, dialogs, menus, toasts and relative times. It leaves out the combobox, since a table's name is filled in from the script and a team fits in a plain select, and tabs, since a lead should see the script, the counts and the history together.

## Putting it online
Stet's pages are experimental.

For a hosting service, run `stet release --verify --target x86_64-linux-gnu` and then `stet deploy docker`, which adds a Dockerfile and out/backup. Ship everything in out/, and give it these settings. `stet doc DEPLOY BACKUPS` has the rest.
- HOST=0.0.0.0 serves other machines, and PORT is 8080 by default. HOSTS lists the names that people call it by, separated by commas, such as fixes.example.com. The server refuses any other, apart from an address or a local name such as localhost.
- STET_BEHIND_PROXY=https says that a proxy in front of it handles TLS. With no proxy, as on a local network, set it to `none`. Passwords and cookies then travel unencrypted.
- DATA is the folder that it saves in, which has to be on a disk that lasts. After the first start, set DATA_THERE=1, so that it won't start empty if that disk is missing. Back it up with `out/backup --from FOLDER --to NEW_FOLDER`, and never with cp.
- ADMIN_NAME, ADMIN_EMAIL and ADMIN_PASSWORD add an admin. Use an address that's yours, since its mail can reset the password. If no admin can sign in, a new address adds another.
- SMTP is the mail relay's HOST:PORT, and SMTP_LOGIN is user:password@HOST if it needs a login. MAIL_FROM is the sender's address, and SITE_URL is where a mail's links lead.

A release from before handovers refuses data that this one has saved, so back up before upgrading from one.
