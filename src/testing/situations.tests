// Where scenes start from.
import server/scenarios { TestClient, wait }
import ../../share/counts { Rows }
import ../../share/findings { Finding }
import ../comments
import ../repair { Prose, Title }
import ../write_ups { WriteUp }
import ./accounts { Team, team }
import ./samples { expecting, lines }
import ./steps {
  accept_by, agree_on, approve_by, edit_script, explain_by, latest, record_by, run_by, start_by,
  tried, try_out,
}

// Kasia's #1 is `recall()`, which expected 12 rows of stock and 3 of batches, and changed this
// many. With a finding, Marta has accepted Kasia's explanation of each difference. With
// `has_second`, Piotr's #2 expects 37 rows of stock, and was approved before the run.
pub fn bad_run(
  stock: Rows = 14,
  batches: Rows = 3,
  finding: Finding? = none,
  has_second: Bool = false,
) -> Team {
  (kasia, piotr, marta) = team()
  approve_by(marta, tried(kasia, piotr))
  if has_second {
    approve_by(marta, tried(piotr, kasia, expecting([("stock", 37)])))
  }

  run_by(kasia, 1, [("stock", stock), ("batches", batches)])
  if finding is some(found) {
    if stock != 12 { agree_on(kasia, marta, 1, "stock", found) }
    if batches != 3 { agree_on(kasia, marta, 1, "batches", found) }
  }

  (kasia, piotr, marta)
}

// A busy week at the pharmacy, with repairs at most stages, which also suits screenshots. They're
// numbered in the order that they're written up here.
pub fn busy_week() -> Team {
  (kasia, piotr, marta) = team()

  approve_by(marta, tried(kasia, piotr, repair("Set VAT on supplements to 8%", [("prices", 214)])))
  start_by(kasia, 1)
  record_by(kasia, 1, [("prices", 214)])
  wait(3h)

  approve_by(marta, tried(piotr, kasia, repair("Release orphaned reservations", [("stock", 37)])))
  approve_by(marta, tried(kasia, piotr, recalled_syrup()))
  start_by(kasia, 3)
  record_by(kasia, 3, [("batches", 3), ("stock", 14), ("stock_audit", 14)])
  explain_by(
    kasia,
    3,
    "stock_audit",
    :correct,
    text: "Production has an audit trigger that staging lacks.",
  )
  accept_by(marta, 3, "stock_audit")
  wait(2h)

  _ = tried(piotr, kasia, repair("Zero negative stock in Łódź", [("stock", 1_208)]))
  _ = tried(kasia, piotr, repair("Mark pseudoephedrine as limited sale", [("products", 9)]))

  _ = piotr.send(Server.write_ups.add(repair("Merge duplicate EANs", [
    ("products", 6), ("prices", 6),
  ])))
  wait(40m)

  _ = kasia.send(Server.write_ups.add(repair("Fix swapped expiry dates", [("batches", 52)])))
  edit_script(kasia, 7, "UPDATE batches\n   SET needs_review = false\n WHERE import_id = 4472;")
  try_out(piotr, 7, [("batches", 49)])
  piotr.send(Server.comments.add(7, "Three of those were fixed by hand on Friday."))

  _ = piotr.send(Server.write_ups.add(repair("Delete test products", [("products", 4)])))
  marta.send(Server.write_ups.withdraw(latest(marta, 8), "The nightly job removes these."))

  approve_by(marta, tried(piotr, kasia, repair("Restore the cold-chain flag", [("products", 18)])))
  start_by(piotr, 9)
  (kasia, piotr, marta)
}

fn repair(title: Title, expected: [(Str, Rows)]) -> WriteUp {
  statements = expected.map(
    ((table, _)) => "UPDATE {table}\n   SET needs_review = false\n WHERE import_id = 4471;"
  )
  reason: Prose = "Last night's wholesaler import stopped halfway."
  WriteUp { ..expecting(expected, script: statements.join("\n")), title, reason }
}

fn recalled_syrup() -> WriteUp {
  WriteUp {
    title: "Pull the recalled cough syrup from sale",
    reason: "GIF has recalled three lots, but our import skipped them because of a trailing space. They can still be ordered.",
    script: """
      BEGIN;

      UPDATE batches
         SET is_recalled = true
       WHERE trim(lot) IN ('A2611', 'A2612', 'A2701');

      -- Keep the units on hand, since they go back to the wholesaler.
      UPDATE stock
         SET sellable = 0
       WHERE batch_id IN (SELECT id FROM batches WHERE is_recalled) AND sellable > 0;

      COMMIT;
      """,
    lines: lines([("batches", 3), ("stock", 12)]),
  }
}
