# Two People per Data Fix

This web app is a log of hand repairs to an online pharmacy's stock database. It makes sure that a second person has checked a script before anyone runs it, and that a run which changes the wrong number of rows gets looked into.

A developer writes up a script, with the number of rows that it should change in each table. A colleague tries it on a copy of the database, and a lead approves it once the counts agree. The developer then runs it, and records the real counts.

If a real count differs, that's a *mismatch*, and other repairs to that table are *on hold* until a lead accepts someone else's explanation. If the explanation finds that the data needs correcting, only a *correction* may run there until the table is put right. When an author is away, a lead can hand their repair to someone else.

Each person has a desk of what's waiting for them, and each repair has its history and a download of its exact script. The whole log can be searched, or saved as CSV. [NOTES.md](NOTES.md) has the rules in full.

## Your first repair
You need Stet, and Node 22.15 or later. Start the server from this folder:

    ADMIN_NAME=Agata ADMIN_EMAIL=agata@example.com ADMIN_PASSWORD=a-long-password stet run

A repair takes two people, so you'll play both Agata, who is the admin, and her colleague Kasia. You don't need a database, since you type in the counts.

1. Open http://127.0.0.1:8080, and sign in as `agata@example.com` with `a-long-password`.
2. Go to **People**, and press **Invite someone**. Enter `Kasia` and `kasia@example.com`, and press **Invite**. With no mail settings, the server prints the invitation in its terminal.
3. Copy the link from between its quotes, and open it in a private window, which will be Kasia's. Enter `another-long-password`, press **Set password** and **Sign in with it**, and sign in as `kasia@example.com`.
4. As Kasia, press **Write up a repair**. Give it the title `Zero negative stock`, say that `An import ran twice.`, and paste `UPDATE stock SET qty = 0 WHERE qty < 0;` as its script. The form lists `stock` for you. Enter `12` rows beside it, and press **Send for a trial**.
5. As Agata, open the repair from the **Desk**. This is when she'd try the script on a copy of the database. Enter `12` for `stock` and `Staging` for where you tried it, and press **Record the trial**.
6. The counts agree, and an admin can do all that a lead can, so press **Approve version 1**.
7. As Kasia, press **Start the run**. This is when she'd run the script for real. Enter `12` for `stock`, and press **Record the run**.

The repair is now "Done". Had Kasia recorded 14, it would be a "Mismatch", and `stock` would be on hold.

## Limits
### It takes people's word
The app never connects to the pharmacy's database, so it can't check a count, or stop anyone from running SQL. It tells people apart by their accounts, and can't tell that two addresses are one person. **The admin is trusted with that,** since one who invited a second address of their own could take a repair through alone. Any admin can demote or disable another.

### The same rows can be corrected twice
The app counts rows, and can't tell which rows two corrections share. So two approved corrections of one repair can both change the same rows, in two ways:
- One correction puts `stock` right, while `batches` still awaits correction. Another that lists both tables can still be run, and changes `stock` again.
- One correction changes only some of the rows that it should, and a lead accepts that it needs correcting too. The original still awaits correction, so a second one that was approved earlier can be run in full.

### A hold goes by a table's name
A hold stops any repair that lists its table, or whose script names it. The name counts in any capitals, wherever no letter, digit or underscore is next to it. So a hold on `stock` needlessly stops `SELECT sku FROM stock` and `-- the stock is fine`, though not `restock` or `stock_audit`.

A script can still change a table that it never names, as through a trigger, a view or a name that's built from pieces. A hold stops that only if the author lists the table.

### The form doesn't find every table
Only the listed tables need counts. The form fills in, and saving asks for, the tables that a script changes in these forms:

| Form | What has to be listed |
|-|-|
| `UPDATE stock …`, `DELETE FROM stock …`, `INSERT INTO`, `REPLACE INTO` or `MERGE INTO stock …`, `TRUNCATE stock`, and SQL Server's `DELETE stock`, `INSERT stock` and `MERGE stock` | `stock`, but not a table that's only read after FROM or USING |
| `UPDATE s SET … FROM stock s JOIN …` | `stock`, and not its alias |
| `DELETE s FROM stock s JOIN …`, `DELETE FROM s USING stock s …`, `DELETE FROM s FROM stock s …` | The table behind each target |
| `UPDATE batches b JOIN stock s ON … SET …`, `UPDATE batches b, stock s SET …` | Every table before SET, with 0 rows if it's only read, but not a subquery's |
| A target that's the alias of a subquery or of a WITH query | The tables that the query joins. If the target is the WITH query's own name, that name too |

They're found anywhere outside strings and comments (`--`, `/* */`, MySQL's `#`, and the rest of a line after psql's `\`), and also between `$$` or `$tag$` quotes, as in a DO block. Databases differ on backslashes, `#` and nested comments, so a script is read in each way, and a table that's changed in any of them has to be listed.

**It can ask for a name that isn't a table,** as it asks for `statistics` after `UPDATE STATISTICS stock`. Listing that name with 0 rows will do.

**The author must list any other table by hand.** The check reads words and doesn't parse SQL. It misses, for example, triggers, cascades, functions, the tables behind a view, SQL in a `'…'` string or in MySQL's `/*! */`, COPY, BULK INSERT, `OUTPUT … INTO`, Oracle's `INSERT ALL`, MySQL's `REPLACE stock SET`, SQLite's `DELETE FROM 'stock'`, ALTER and DROP, and a name with a client's variable in it, such as `:schema.stock`. A table whose own name has a space, or punctuation other than `_`, `-`, `$` or `#`, is missed too, and can't be listed by hand. An apostrophe in Oracle's `q'…'`, or in a `#comment` that has no space and is inside a statement, can hide the statements after it.

**Lines that aren't SQL can mislead the filled-in tables and the "No WHERE" warning.** A progress line such as `PROMPT Zeroing negative stock...` can hide the next statement from both, and an apostrophe in such a line or in inline data, as in `A1,Nature's Way`, can hide all that follow. Neither hides a table from its hold. A backslash before a quote, as in `'Children\'s syrup'`, can mislead the script's colors, so that code looks like a string.

## What's proved
Stet's prover shows that these hold of every change that the server can make. Here a *lead* includes an admin, and a repair is someone's *own* if they're its author or wrote any version of it.

- **A second person checks every repair.** An approval is by a lead, and rests on a trial whose counts match, table by table. Neither is by someone whose own repair it is, even after a handover.
- **Only the approved script is run.** Only its author edits a repair, and changing the script or the counts cancels its trial and its approval. Only the author starts a run, and only once it's approved. The script can't change while it's running, and recorded counts never change.
- **Only the author or a lead** records a run, calls it off, explains its mismatch or withdraws the repair. A withdrawal comes before the start, and is for good. Only a lead takes back an approval, or hands a repair over, which changes nothing but its author.
- **A hold stops an approval and a start.** The one exception is a correction, on a table where its original awaits one and no mismatch is unexplained.
- **No hold is lifted on one person's word.** Either a lead accepts someone else's explanation of a repair that isn't their own, or a correction puts the table right. A closed mismatch stays closed.
- **A correction goes ahead only while it's needed.** It's approved or started only while its original awaits correction in a table that it lists, and is never started while another correction of that repair is running.
- **People sign for what they saw.** A trial, an approval or a start is of the script and the counts on the page that it came from, and a decision on an explanation is on the one that the page had. Someone who has opened or written only an earlier version is refused a trial, an approval or a start until they press "Go on with version …".
- **The record is true.** Scripts, counts and explanations are saved as they were sent, and a new or edited write-up lists every table that's found in its script. No repair is deleted. Each step is added to its history with who took it and when, and every entry tells of a real step and is never rewritten.
- **Only an admin sends or withdraws an invitation,** or names someone else, though anyone can use "Forgot your password?" to have a new link mailed to an invited address. No account is given a name that another has, apart from an admin whom the settings add.
- **A proper step is accepted,** since refusing everything would keep those rules too. A step that `is_allowed` in src/permissions.stet permits is refused only for what was sent, such as a bad count, for a screen that's out of date, or until its person presses "Go on". So a hold never stops a started run from being recorded. For a plain write-up or an edit, this is only tested.

The proofs trust Stet's store, and its word for who is calling, with what role, and who has joined or is disabled. They say nothing of a call that panics, or of a backup that's restored under an open page. They cover only this build's changes, so an earlier build may have saved a repair with a table missing from its list. Of the repairs that are already saved, a new release checks two things when it starts: that each approval has a colleague's trial that matches, and that nothing was run on its author's word alone.

One rule isn't proved, but is checked on every change: only someone who is signed in takes a step.

## What's only tested
- **Everything that the browser draws and sends is only tested.** That includes the example above, reporting that a repair was opened, the "It has been edited" card, and drawing every line of a long script. So are the desk, the log, the downloads and the SHA-256.
- **Reading a script is only tested,** on examples and on scripts that are built from random pieces. That covers which tables it changes, the "No WHERE" warning, and which spellings are one table. The search for a held table's name is proved to look everywhere, but its handling of capitals and of a word's edges is only tested.
- **Accounts are only tested.** That covers who may give a role or disable someone, which roles count as a lead or an admin, which names are the same, and that visitors and people who have left see nothing.
- **Tests show that good input is accepted,** that titles, reasons and comments are saved as they were typed, and that an edit from an old screen is refused.
- **Tests show that the steps work together.** Five people take random steps, and the server's answers are compared with a plain model of the rules. Other tests lose replies, restart the server, have people act at once, and open data that earlier builds saved.

## Working on it
    stet run --watch                  # serves http://127.0.0.1:8081, and follows your edits
    stet prove --thorough
    stet test --thorough --scripts    # some tests open the page in Chromium
    stet accept                       # records the saved types, after they change

The server is in src/, the page is in site/src/, and both use share/. Read the server in this order:

| Where | What it has |
|-|-|
| repair.stet and state.stet | What's saved |
| permissions.stet and access.stet | Who may take each step, and when |
| holds.stet and obstacles.stet | How other repairs stand in a repair's way |
| saving.stet, closing.stet and knowing.stet | Saving a step, closing a corrected mismatch, and the version that someone knows |
| The files that routes.stet lists | What the screens call |
| rules/ | What every change has to keep, with a file for each subject |
| specs.stet, as_shown.stet and closing_proofs.stet | What the other claims are written in, and the longer proofs |
| testing/ | The helpers that tests share, such as `busy_week`, which fills a server for screenshots |

The rules, the spec functions and the model in src/permissions.tests can look like copies of the code that they check. Keep them apart from it, so that one slip can't change both.

The page uses Stet's data table, code view and field, diff view, dialogs, menus, toasts and relative times. The code view draws only the lines in sight once there are over 300, and the browser's Find would miss the rest, so site/src/script_view.stet draws a longer script itself. The page leaves out the combobox, since a table's name is filled in from the script and a team fits in a plain select. It leaves out tabs, since a lead should see the script, the counts and the history together.

## Putting it online
Stet's pages are experimental.

For a hosting service, run `stet release --verify --target x86_64-linux-gnu` and then `stet deploy docker`, which adds a Dockerfile and out/backup. Ship everything in out/, and give it these settings. `stet doc DEPLOY BACKUPS` has the rest.
- HOST=0.0.0.0 serves other machines, and PORT is 8080 by default. HOSTS lists the names that people call it by, separated by commas, such as fixes.example.com. The server refuses any other, apart from an address or a local name such as localhost.
- STET_BEHIND_PROXY=https says that a proxy in front of it handles TLS. With no proxy, as on a local network, set it to `none`. Passwords and cookies then travel unencrypted.
- DATA is the folder that it saves in, which has to be on a disk that lasts. After the first start, set DATA_THERE=1, so that it won't start empty if that disk is missing. Back it up with `out/backup --from FOLDER --to NEW_FOLDER`, and never with cp.
- ADMIN_NAME, ADMIN_EMAIL and ADMIN_PASSWORD add an admin. Use an address that's yours, since its mail can reset the password. If no admin can sign in, a new address adds another.
- SMTP is the mail relay's HOST:PORT, and SMTP_LOGIN is user:password@HOST if it needs a login. MAIL_FROM is the sender's address, and SITE_URL is where a mail's links lead.

A release from before handovers refuses data that this one has saved, so back up before upgrading from one.
