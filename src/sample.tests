// A busy week at the pharmacy, with a repair at every stage. It's for scenes and for screenshots.
import server/scenarios { TestClient, wait }
import ../share/counts { Rows }
import ./approvals { approve_by, latest, tried }
import ./people { invited }
import ./repair { Title }
import ./runs { record_by, start_by }
import ./trials { try_out }
import ./write_ups { WriteUp, edit_script, lines }
import ./comments

// Marta is the lead. Each repair's number is beside it.
pub fn busy_week() -> (TestClient, TestClient, TestClient) {
  (kasia, piotr, marta) = (invited("Kasia").0, invited("Piotr").0, invited("Marta", :lead).0)

  // 1
  approve_by(marta, tried(kasia, piotr, repair("Set VAT on supplements to 8%", [("prices", 214)])))
  start_by(kasia, 1)
  record_by(kasia, 1, [("prices", 214)])
  wait(3h)

  // 2
  approve_by(marta, tried(piotr, kasia, repair("Release orphaned reservations", [("stock", 37)])))
  approve_by(marta, tried(kasia, piotr, recalled_syrup()))  // 3
  start_by(kasia, 3)
  record_by(kasia, 3, [("batches", 3), ("stock", 14), ("stock_audit", 14)])
  kasia.send(
    Server.runs.explain(3, "stock_audit", "Production has an audit trigger that staging lacks.")
  )
  wait(2h)

  _ = tried(piotr, kasia, repair("Zero negative stock in Łódź", [("stock", 1_208)]))          // 4
  _ = tried(kasia, piotr, repair("Mark pseudoephedrine as limited sale", [("products", 9)]))  // 5

  // 6
  _ = piotr.send(Server.write_ups.add(repair("Merge duplicate EANs", [
    ("products", 6), ("prices", 6),
  ])))
  wait(40m)

  _ = kasia.send(Server.write_ups.add(repair("Fix swapped expiry dates", [("batches", 52)])))  // 7
  edit_script(kasia, 7, "UPDATE batches\n   SET needs_review = false\n WHERE import_id = 4472;")
  try_out(piotr, 7, [("batches", 49)])
  piotr.send(Server.comments.add(7, "Three of those were fixed by hand on Friday."))

  _ = piotr.send(Server.write_ups.add(repair("Delete test products", [("products", 4)])))  // 8
  marta.send(Server.write_ups.withdraw(latest(marta, 8), "The nightly job removes these."))

  // 9
  approve_by(marta, tried(piotr, kasia, repair("Restore the cold-chain flag", [("products", 18)])))
  start_by(piotr, 9)
  (kasia, piotr, marta)
}

fn repair(title: Title, expected: [(Str, Rows)]) -> WriteUp {
  statements = expected.map(
    ((table, _)) => "UPDATE {table}\n   SET needs_review = false\n WHERE import_id = 4471;"
  )
  WriteUp {
    title,
    reason: "Last night's wholesaler import stopped halfway.",
    script: statements.join("\n"),
    lines: lines(expected),
  }
}

fn recalled_syrup() -> WriteUp {
  WriteUp {
    title: "Pull the recalled cough syrup from sale",
    reason: "GIF has recalled three lots, but our import skipped them because of a trailing space. They can still be ordered.",
    script: """
      BEGIN;

      UPDATE batches
         SET is_recalled = true
       WHERE trim(lot) IN ('A2611', 'A2612', 'A2701');

      -- Keep the units on hand, since they go back to the wholesaler.
      UPDATE stock
         SET sellable = 0
       WHERE batch_id IN (SELECT id FROM batches WHERE is_recalled) AND sellable > 0;

      COMMIT;
      """,
    lines: lines([("batches", 3), ("stock", 12)]),
  }
}
