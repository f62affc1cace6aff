# Reviews

## 2027-01-09, at 6be00df
One bug was found, in how a script's tables are found. None was found in handovers.

### What was tried
All of it was on the built server, by its calls and in Chromium.
- Handovers: to the tester, the approver and oneself, back again after an edit, under an open dialog or editor, and sent twice. In 60 races of two handovers, a start and an edit, exactly one was saved each time.
- A visitor's and a developer's calls, inviting a taken name or address, a kill and restart, and a restart with ADMIN_EMAIL naming a demoted admin or a developer.
- Unsent counts and explanations through a reload, an edit and a call-off, counts such as `1,208` and 2^53 + 1, hidden characters in a script, and a formula in the CSV.
- Over 100 scripts in the styles of Postgres, MySQL, SQL Server and Oracle. They weren't run on a database.
- A log of 3,020 repairs, 120 of them near 200 KB, with 1,000 tables on hold. The desk, the search and the CSV each took under 0.1 s.

### Bugs
**1. An apostrophe in a psql script's inline data hides the statements after it, so a repair to a held table is approved and started.**

Give `products` an unexplained mismatch, and then paste this into "Write up a repair":

    BEGIN;
    UPDATE prices SET net = 19.99 WHERE sku = 'A1';
    CREATE TEMP TABLE fix (sku text, name text);
    COPY fix FROM STDIN WITH (FORMAT csv);
    A1,Nature's Way
    \.
    UPDATE products p SET name = f.name FROM fix f WHERE p.sku = f.sku;
    COMMIT;

- **The right answer:** the form fills in `products`, saving asks for it, and its hold stops the approval. That's what happens with `Natures Way`. The second UPDATE is in the first form that README.md lists, and outside any string or comment, so rule 11 in NOTES.md covers it, and SPEC.md rules the approval out. README.md says that the table which a COPY fills is missed, but not the statements after it.
- **What it did:** the form filled in only `prices`, and saved with no warning. After a trial of `prices` 1, the repair was approved and started while the desk showed `products` on hold. With that UPDATE's WHERE taken out, the "No WHERE" warning is missing too.
- `\copy … from stdin` does the same, and so does a double quote in tab-separated data, as in `5" tape`.
- Two rarer scripts break the same rule, and aren't among README.md's exceptions. `REM don't run twice`, with `UPDATE stock SET qty = 0 WHERE id = 1;` on the next line, was approved while `stock` was held. The four lines `DELIMITER $$`, `UPDATE stock SET a=1$$`, `DELETE FROM prices$$` and `TRUNCATE batches$$` were saved listing `prices$$` and `batches$$`, and not `prices` or `batches`.

### For the owner to decide
Each of these was seen, and could hurt someone. They aren't counted as bugs, since README.md or NOTES.md allows them or an owner could fairly want them.
1. **An author who gets a repair back isn't told that its script has changed.** Kasia writes version 1, Olek is handed it and saves version 2, that's approved, and it's handed back. She opens it to "Ready to run" and starts it with no "It has been edited" card, though the file that she has is version 1. Only the version number and the history show the edit.
2. **The same rows can be corrected twice.** Two corrections of one repair are approved, and the first closes its mismatch. The second still says "Ready to run", with no warning beyond its original's "Corrected" badge, and can be run.
3. **Calling off a run can lose its counts.** Kasia starts a run, and a lead calls it off and hands the repair to Olek. If she had run the script, she can't record what it changed, nothing is held, and he's told "Ready to run". An author can also call off their own run alone and start again, so a bad run needn't ever hold a table.
4. **A table can stay on hold with no task on anyone's desk.** That happens when a repair "Needs correcting" and its author is disabled, since a repair that has been run can't be handed over. It also happens with two leads, when one wrote the repair and the other explains its mismatch, since neither may accept that. The hold's banner does still show.
5. **A repair can wait for an approval that nobody may give.** With two leads, one writes it, and the other takes it and saves a version. It then says "Needs approval", is nobody's task, and nothing says why (open question 2).
6. **The forms of script that README.md lists as missed escape a hold with no warning.** `EXECUTE 'UPDATE products …'`, `COPY products FROM …`, `DROP TABLE products` and `UPDATE :schema.products …` were each approved while `products` was held. A table such as `[Apteka Sp$Item]` can't be listed at all.
7. **Accounts are trusted a long way.** The admin invited a second address and took a repair to "Done" alone, and could invite a second "Kasia" with an invisible character in the name. A lead can enable a developer whom the admin has disabled, and a disabled lead's approval can still be run.
8. **Pasting a script with Windows line endings saves it with Unix ones,** even inside a string. So the SHA-256 on the page is the download's, and not that of the author's own file. Nothing says so.
