# Reviews

## 2027-01-09, at 6be00df
One bug was found, in how a script's tables are found. None was found in handovers.

### What was tried
All of it was on the built server, by its calls and in Chromium.
- Handovers: to the tester, the approver and oneself, back again after an edit, under an open dialog or editor, and sent twice. In 60 races of two handovers, a start and an edit, exactly one was saved each time.
- A visitor's and a developer's calls, inviting a taken name or address, a kill and restart, and a restart with ADMIN_EMAIL naming a demoted admin or a developer.
- Unsent counts and explanations through a reload, an edit and a call-off, counts such as `1,208` and 2^53 + 1, hidden characters in a script, and a formula in the CSV.
- Over 100 scripts in the styles of Postgres, MySQL, SQL Server and Oracle. They weren't run on a database.
- A log of 3,020 repairs, 120 of them near 200 KB, with 1,000 tables on hold. The desk, the search and the CSV each took under 0.1 s.

### Bugs
**1. An apostrophe in a psql script's inline data hides the statements after it, so a repair to a held table is approved and started.**

Give `products` an unexplained mismatch, and then paste this into "Write up a repair":

    BEGIN;
    UPDATE prices SET net = 19.99 WHERE sku = 'A1';
    CREATE TEMP TABLE fix (sku text, name text);
    COPY fix FROM STDIN WITH (FORMAT csv);
    A1,Nature's Way
    \.
    UPDATE products p SET name = f.name FROM fix f WHERE p.sku = f.sku;
    COMMIT;

- **The right answer:** the form fills in `products`, saving asks for it, and its hold stops the approval. That's what happens with `Natures Way`. The second UPDATE is in the first form that README.md lists, and outside any string or comment, so rule 11 in NOTES.md covers it, and SPEC.md rules the approval out. README.md says that the table which a COPY fills is missed, but not the statements after it.
- **What it did:** the form filled in only `prices`, and saved with no warning. After a trial of `prices` 1, the repair was approved and started while the desk showed `products` on hold. With that UPDATE's WHERE taken out, the "No WHERE" warning is missing too.
- `\copy … from stdin` does the same, and so does a double quote in tab-separated data, as in `5" tape`.
- Two rarer scripts break the same rule, and aren't among README.md's exceptions. `REM don't run twice`, with `UPDATE stock SET qty = 0 WHERE id = 1;` on the next line, was approved while `stock` was held. The four lines `DELIMITER $$`, `UPDATE stock SET a=1$$`, `DELETE FROM prices$$` and `TRUNCATE batches$$` were saved listing `prices$$` and `batches$$`, and not `prices` or `batches`.

### For the owner to decide
Each of these was seen, and could hurt someone. They aren't counted as bugs, since README.md or NOTES.md allows them or an owner could fairly want them.
1. **An author who gets a repair back isn't told that its script has changed.** Kasia writes version 1, Olek is handed it and saves version 2, that's approved, and it's handed back. She opens it to "Ready to run" and starts it with no "It has been edited" card, though the file that she has is version 1. Only the version number and the history show the edit.
2. **The same rows can be corrected twice.** Two corrections of one repair are approved, and the first closes its mismatch. The second still says "Ready to run", with no warning beyond its original's "Corrected" badge, and can be run.
3. **Calling off a run can lose its counts.** Kasia starts a run, and a lead calls it off and hands the repair to Olek. If she had run the script, she can't record what it changed, nothing is held, and he's told "Ready to run". An author can also call off their own run alone and start again, so a bad run needn't ever hold a table.
4. **A table can stay on hold with no task on anyone's desk.** That happens when a repair "Needs correcting" and its author is disabled, since a repair that has been run can't be handed over. It also happens with two leads, when one wrote the repair and the other explains its mismatch, since neither may accept that. The hold's banner does still show.
5. **A repair can wait for an approval that nobody may give.** With two leads, one writes it, and the other takes it and saves a version. It then says "Needs approval", is nobody's task, and nothing says why (open question 2).
6. **The forms of script that README.md lists as missed escape a hold with no warning.** `EXECUTE 'UPDATE products …'`, `COPY products FROM …`, `DROP TABLE products` and `UPDATE :schema.products …` were each approved while `products` was held. A table such as `[Apteka Sp$Item]` can't be listed at all.
7. **Accounts are trusted a long way.** The admin invited a second address and took a repair to "Done" alone, and could invite a second "Kasia" with an invisible character in the name. A lead can enable a developer whom the admin has disabled, and a disabled lead's approval can still be run.
8. **Pasting a script with Windows line endings saves it with Unix ones,** even inside a string. So the SHA-256 on the page is the download's, and not that of the author's own file. Nothing says so.

## 2027-01-09, a second review, at 3adb623
Two more bugs were found, both in how a script's tables are found. The code hasn't changed since the review above, so its bug stands too, and mending apostrophes alone won't mend these.

### What was tried
All of it was on the built server, by its calls and in Chromium. Only the scripts showed a bug.
- About 120 more scripts, with clients' own commands, odd spaces, WITH queries, hints and PL/SQL. Those below that are said to run in `sqlite3` were run there, and the rest on no database.
- Pasting, copying, comparing and retitling scripts of nearly 200 KB, on 3,700 lines and on one, and a script with odd spaces and accents. Each came back exactly, and a new title kept the approval.
- Drafts in two tabs, ten tabs at once, a double click and a reload while sending, a comment under the "Record a mismatch?" dialog, and signing in as someone else in another tab.
- Counts such as `1 208`, `1.000` and `1,000` in Polish, German and English browsers. None was misread.
- The log's search, filters, sorting and pages, with Polish letters, odd table names and extreme page numbers.
- Links that were used, replaced or sent before a disabling, a changed password, and 40 races of two admins demoting each other, which always left one.
- A data file that was cut short, damaged or missing, and two servers on one folder. The server refused to start, except that a file cut partway lost its later changes, with a warning in the log.
- An upgrade from the build at b39205d, with a started run, a hold, an invitation and pages open.

### Bugs
**1. A progress line or remark that ends in a full stop hides the next statement, so a repair to a held table is approved and started.**

Give `stock` an unexplained mismatch, and then paste this SQL*Plus script into "Write up a repair":

    UPDATE prices SET net = 19.99 WHERE sku = 'A1';
    PROMPT Zeroing negative stock...
    UPDATE stock SET qty = 0 WHERE qty < 0;
    COMMIT;

- **The right answer:** the form fills in `stock`, saving asks for it, and its hold stops the approval. That's what happens without the three dots. The UPDATE is in the first form that README.md lists, and outside any string or comment, so rule 11 in NOTES.md covers it, and SPEC.md rules the approval out. README.md's exception for PROMPT is only for an apostrophe, and there's none in that line.
- **What it did:** the form filled in only `prices`, and saved with no warning. After a trial of `prices` 1, the repair was approved and started while `stock` was on hold. With the second WHERE taken out, the "No WHERE" warning is missing too.
- The same happened with `prompt Loading STOCK...` before an INSERT, `prompt Truncating STOCK...` before a TRUNCATE, and `REM Clear the stock.` and a blank line before `DELETE FROM stock;`.
- It also happened with `.print Zeroing negative stock...` as the second line and no COMMIT. That script runs in `sqlite3`, and does change `stock`.

**2. A table whose name is in single quotes, as SQLite allows, escapes its hold.** This matters only if SQLite is used.

With `stock` held, write up:

    UPDATE prices SET net = 19.99 WHERE sku = 'A1';
    DELETE FROM 'stock';

- **The right answer:** `stock` is asked for, its hold stops the approval, and line 2 has the "No WHERE" warning. The script empties `stock` in `sqlite3`, and NOTES.md says that a hold can't be missed by spelling. README.md excepts SQL that's inside a string, but here only the name is quoted.
- **What it did:** it listed only `prices`, gave no warning, and was approved and started. So was `UPDATE 'stock' SET …`. For `INSERT INTO 'stock' VALUES (1)`, saving asks for a table called `values`, and not for `stock`.

### For the owner to decide
Each of these was seen, and none is in the list above. They aren't counted as bugs, since README.md or NOTES.md allows them or an owner could fairly want them.
1. **A repair that an earlier build saved with a table missing still gets past that table's hold.** One with `UPDATE batches b JOIN stock s … SET s.qty = 0` was saved by the build at b39205d without `stock`. After the upgrade, its page said "Ready for your approval" with no warning, and it was approved and started while `stock` was held. Any open repair that's saved with one of these bugs will be in the same position once they're mended.
2. **Two more forms escape a hold, which README.md lists as neither found nor missed.** They're Oracle's `INSERT ALL INTO stock … INTO stock …`, a common way to insert several rows there, and MySQL's `REPLACE stock SET …`. Each was approved and started while `stock` was held.
3. **The browser's Find misses most of a long script.** In one of 400 lines, a search of the page for `DELETE` found nothing, though line 201 had one. It was found in 300 lines. A lead who checks a script that way is told that it has none.
4. **The log's search can miss a repair that has the very text.** `#4471` doesn't find one whose reason says "Order #4471", since it's taken for a repair's number. `4471` does.
5. **Disabling an author tells no lead that their repair needs handing over.** Their approved repair, and their started run with no counts yet, are in neither the lead's nor the admin's "Waiting for you". Such a run holds nothing until someone records it.
6. **A correction's draft can't be got back once its original's mismatch is closed.** The form is replaced by "None of its tables awaits a correction". A notice quotes what was typed, but after a reload that's gone too.
