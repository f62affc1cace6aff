# Two People per Data Fix

A log of hand repairs to an online pharmacy's stock database. A developer writes up a script and the rows that it should change in each table. A colleague tries it elsewhere, a lead approves it once the counts agree, and the developer records the real run. A mismatch holds other repairs to that table until it's explained. [NOTES.md](NOTES.md) has the rules, and the questions that the brief left open.

Each person has a desk of what's waiting for them. Each repair has its history, with a diff of every version, and a download of the exact script with its SHA-256. The whole log can be searched, or saved as CSV.

## Starting it
It's written in Stet, and needs Node 22.15 or later.

    ADMIN_NAME=Agata ADMIN_EMAIL=agata@example.com ADMIN_PASSWORD=a-long-password stet run --watch

Open http://127.0.0.1:8081, sign in, and invite the team from People. Nobody can join by themselves. With no mail settings, `stet run` prints each invitation's link.

    stet prove --thorough
    stet test --thorough --scripts    # some tests open the page in Chromium
    stet accept                       # records the saved types, after they change

## Which tables a script has to list
A hold only stops the repairs that list its table. So the form fills in, and saving asks for, the tables that a script changes in these forms:

| Form | What has to be listed |
|-|-|
| `UPDATE stock …`, `DELETE FROM stock …`, `INSERT INTO`, `REPLACE INTO` or `MERGE INTO stock …`, `TRUNCATE stock` | `stock`, but not a table that's only read after FROM or USING |
| `UPDATE s SET … FROM stock s JOIN …` | `stock`, and not its alias |
| `DELETE s FROM stock s JOIN …`, `DELETE FROM s USING stock s …`, `DELETE FROM s FROM stock s …` | The table behind each target |
| `UPDATE batches b JOIN stock s ON … SET …`, `UPDATE batches b, stock s SET …` | Every table before SET, with 0 rows if it's only read, but not a subquery's |
| A target that's the alias of a subquery or of a WITH query | The tables that the query joins. If the target is the WITH query's own name, that name too |

They're found anywhere outside strings and comments (`--`, `/* */`, psql's `\` commands, and `# ` at the start of a line or after a semicolon). That includes between `$$` or `$tag$` quotes, as in a DO block. A script is read both as if a backslash escapes a quote and as if it doesn't, and a table that's changed either way has to be listed.

**The author must list any other table by hand.** The check reads words and doesn't parse SQL. It misses, for example, triggers, cascades, functions, the tables behind a view, SQL in a `'…'` string, COPY, ALTER and DROP, an INSERT with no INTO, a DELETE with no FROM, and a name such as `db..stock`. An apostrophe in `[brackets]`, in Oracle's `q'…'` or in any other kind of comment can hide the statements after it.

## What's proved
These are proved for every call that the server has, and checked again before each change is saved (src/state.stet and src/rules.stet):
- An approved repair has a trial whose counts match table by table, entered by someone other than its author.
- Only a lead or an admin approves, and never their own repair.
- Changing the script or the expected counts cancels both the trial and the approval.
- No repair is approved or started while a table that it lists has an unexplained mismatch.
- A run is started only by the author, of an approved repair, and the script can't change until that's called off.
- A run's counts and their explanations come from the author or a lead, and never change. Nor does a withdrawn repair.
- No repair is deleted, each change to one adds to its history, and the history is never rewritten.

Refusing everything would keep those rules too. So it's also proved, of the function that decides, that a lead is allowed to approve when the rules are met, that a hold never stops an author from recording a started run, and that any lead may explain a mismatch.

## What's only tested
- That `Stock` and `public.stock` are one table, that a write-up lists the tables that its script changes in the forms above, and the warning of a missing WHERE. Besides examples, scripts are built from random joins, aliases and quoted text, so that the right tables are known.
- That the counts which are saved are the ones that were typed, and that the history describes each step rightly.
- That a trial or a decision from a screen that's out of date is refused.
- Who may take back an approval or call off a run, and that each allowed step then works. Random steps are compared with a plain model of the rules.
- That visitors and people who have left see nothing. The whole team sees every repair, so the tables are private to one module, which asks for a signed-in user, and rows have no owners.
- Accounts, the screens and the downloads, along with lost replies, restarts and people acting at once.

The app never connects to the pharmacy's database, so it takes people's word for their counts and for what they ran. It tells people apart by their accounts, and a lead or an admin could invite themselves under a second address. Any admin can demote or disable another.

## The code
Start with src/repair.stet for the data, src/permissions.stet for who may take each step, and src/rules.stet. The other files in src/ export what the screens in site/src/ call, and both sides use share/, where sql_writes.stet finds the tables that a script changes. `busy_week` in src/sample.tests fills a server for tests and screenshots.

The page uses Stet's data table, code view and field, diff view, dialogs, menus, toasts and relative times. It leaves out the combobox, since a table's name is filled in from the script, and tabs, since a lead should see the script, the counts and the history together.

## Putting it online
Stet's pages are experimental.

For a hosting service, run `stet release --verify --target x86_64-linux-gnu` and then `stet deploy docker`, which adds a Dockerfile and out/backup. Ship everything in out/, and give it these settings. `stet doc DEPLOY BACKUPS` has the rest.
- HOST=0.0.0.0 serves other machines, and PORT is 8080 by default. HOSTS lists the names that people call it by, separated by commas, such as fixes.example.com. The server refuses any other, apart from an address or a local name such as localhost.
- STET_BEHIND_PROXY=https says that a proxy in front of it handles TLS. With no proxy, as on a local network, set it to `none`. Passwords and cookies then travel unencrypted.
- DATA is the folder that it saves in, which has to be on a disk that lasts. After the first start, set DATA_THERE=1, so that it won't start empty if that disk is missing. Back it up with `out/backup --from FOLDER --to NEW_FOLDER`, and never with cp.
- ADMIN_NAME, ADMIN_EMAIL and ADMIN_PASSWORD add an admin. Use an address that's yours, since its mail can reset the password. If no admin can sign in, a new address adds another.
- SMTP is the mail relay's HOST:PORT, and SMTP_LOGIN is user:password@HOST if it needs a login. MAIL_FROM is the sender's address, and SITE_URL is where a mail's links lead.
