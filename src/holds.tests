import csv
import tasks
import test_tabs { css }
import extra/data_table { Query }
import server/scenarios { TestClient, becomes_true, kill, start }
import ../share/counts { Rows }
import ./approvals
import ./history
import ./main { play }
import ./repair_log
import ./repairs
import ./runs
import ./tables
import ./write_ups { WriteUp }
import ./testing/accounts { team }
import ./testing/pages { explain_stock_in }
import ./testing/samples { expecting, lines }
import ./testing/situations { bad_run }
import ./testing/steps {
  accept_by, agree_on, approve_by, explain_by, latest, record_by, run_by, stage, start_by, tried,
  tried_correction, try_out,
}

const stock_is_held = "stock is on hold until the mismatch in repair #1 is explained."
const stock_notice = "On hold: stock awaits an explanation of repair #1."

test "a mismatch holds other repairs to its table until it's explained" with scenarios, test_tabs {
  play(() => {
    (kasia, piotr, marta) = bad_run()
    respelled =
      expecting([(`public."Stock"`, 1)], script: `DELETE FROM public."Stock" WHERE id = 1`)
    held = marta.open_tab("/repairs/{tried(piotr, kasia, respelled)}")
    expect held.texts(css(".hold")) == [stock_notice] and not held.is_visible("Approve version 1")
    expect approve_by(marta, 2) fails e and e.message == stock_is_held

    tab = kasia.open_tab("/repairs/1")
    expect tab.texts(css(".mismatch .summary")) == ["stock changed 14, not 12"]
    explain_stock_in(tab, "The data is correct", "Two more deliveries came in overnight.")
    accept_by(marta, 1, "stock")
    tab.reload()
    expect tab.texts(css(".stage")) == ["Explained"] and tab.is_visible("Explained by Kasia")

    expect becomes_true(15s, () => held.is_visible("Approve version 1"))
    held.click("Approve version 1")
    expect stage(marta, 2) is :approved and held.count(css(".hold")) == 0
  })
}

test "only the tables that differ are held, listed or not, and a restart lifts nothing"
    with scenarios {
  play(() => {
    (kasia, piotr, marta) = team()
    approve_by(marta, tried(kasia, piotr))
    run_by(kasia, 1, [("stock", 0), ("batches", 3), ("audit", 5), ("prices", 0)])
    kill()
    start([])
    approve_by(marta, tried(piotr, kasia, expecting([("batches", 1)])))
    approve_by(marta, tried(piotr, kasia, expecting([("prices", 1)])))
    (on_stock, on_audit) = (
      tried(piotr, kasia, expecting([("stock", 1)])),
      tried(piotr, kasia, expecting([("audit", 1)])),
    )
    expect approve_by(marta, on_audit) fails e and e.message.starts_with("audit is on hold")

    agree_on(kasia, marta, 1, "audit", :correct)
    approve_by(marta, on_audit)
    expect approve_by(marta, on_stock) fails e and e.message == stock_is_held
    expect stage(kasia, 1) is :mismatch
  })
}

test "a hold stops an approved repair from starting, but not a started one from being recorded"
    with scenarios, test_tabs {
  play(() => {
    (kasia, piotr, marta) = team()
    for _ in 1..=3 {
      approve_by(marta, tried(kasia, piotr, expecting([("stock", 1)])))
    }

    start_by(kasia, 1)
    start_by(kasia, 2)
    record_by(kasia, 1, [("stock", 2)])
    expect start_by(kasia, 3) fails e and e.message == stock_is_held
    tab = kasia.open_tab("/repairs/3")
    expect tab.is_visible("Don't run it yet") and not tab.is_visible("Start the run")

    tab.visit("/repairs/2")
    expect tab.texts(css(".hold")) == [stock_notice]
      and tab.has_text(css("aside"), "A hold began after the start.")

    // There are now two mismatches on the table, and both need explaining.
    record_by(kasia, 2, [("stock", 0)])
    agree_on(kasia, marta, 1, "stock", :correct)
    expect start_by(kasia, 3) fails e and e.message.contains("repair #2")
    agree_on(kasia, marta, 2, "stock", :correct)
    start_by(kasia, 3)
  })
}

test "the author or a lead explains a mismatch, and the later explanation waits"
    with scenarios, test_tabs {
  play(() => {
    (kasia, piotr, marta) = bad_run(batches: 4)
    expect not piotr.open_tab("/repairs/1").is_visible("Explain stock")
    expect explain_by(piotr, 1, "stock", :correct) fails e and e.kind is :forbidden
    expect explain_by(kasia, 1, "prices", :correct) fails e
      and e.message == "prices has no mismatch left to explain."

    both = [copy kasia, marta]
    replies = tasks.map_index(
      2,
      i => both[i].post_call(Server.runs.explain(1, "stock", :correct, "Reason {i}.")),
    )
    expect replies.all(reply => reply.status() == 200)
    offers = kasia.send(Server.history.list(1)).filter(it => it.kind is :offered)
    expect offers.size == 2
    expect kasia.send(Server.repairs.one(1)).mismatches[0].waiting?.by.name == offers[1].name
  })
}

test "an approval that races a mismatch never leads to a run" with scenarios {
  play(() => {
    (kasia, piotr, marta) = team()
    approve_by(marta, tried(kasia, piotr, expecting([("stock", 1)])))
    start_by(kasia, 1)
    approving =
      Server.approvals.approve(latest(marta, tried(piotr, kasia, expecting([("stock", 1)]))))
    recording = Server.runs.record(latest(kasia, 1), lines([("stock", 9)]))
    simulate(only: [], () => {
      statuses = tasks.map_index(
        2,
        i => (if i == 0 {
          marta.post_call(approving)
        } else {
          kasia.post_call(recording)
        }).status(),
      )
      expect statuses[1] == 200
        and stage(piotr, 2) == if statuses[0] == 200 { :approved } else { :needs_approval }
      expect start_by(piotr, 2) fails _
    })
  })
}

fn expect_saved_but_held(author: TestClient, lead: TestClient, write_up: WriteUp) {
  number = tried(author, lead, write_up)
  expect approve_by(lead, number) fails e and e.message.starts_with("stock is on hold")
}

test "a table that's only read after FROM needn't be listed, but its hold still counts"
    with scenarios {
  play(() => {
    (kasia, piotr, marta) = bad_run()
    script = "UPDATE products p SET is_active = false FROM stock s WHERE s.product_id = p.id AND s.qty = 0;"
    expect_saved_but_held(piotr, marta, expecting([("products", 3)], script: script))
    agree_on(kasia, marta, 1, "stock", :correct)
    approve_by(marta, 2)
    expect stage(piotr, 2) is :approved
  })
}

const set_price = "UPDATE prices SET net = 19.99 WHERE sku = 'A1';"
const one_price: List<(Str, Rows)> = [("prices", 1)]

// In both, the change to stock isn't found, since the line before it misleads the reading.
const after_progress_line = """
  {set_price}
  PROMPT Zeroing negative stock...
  UPDATE stock SET qty = 0 WHERE qty < 0;
  """

const after_inline_data = """
  {set_price}
  COPY fix FROM STDIN WITH (FORMAT csv);
  A1,Nature's Way
  \\.
  UPDATE stock SET qty = 0 WHERE qty < 0;
  """

const named_notice = "{stock_notice} It isn't listed here, but the script names it."

test "a hold stops a statement that follows a progress line or inline data"
    with scenarios, test_tabs {
  play(() => {
    (kasia, piotr, marta) = bad_run()
    for script in [after_progress_line, after_inline_data] {
      number = tried(kasia, piotr, expecting(one_price, script: script))
      expect approve_by(marta, number) fails e and e.message == stock_is_held
      tab = marta.open_tab("/repairs/{number}")
      expect tab.texts(css(".hold")) == [named_notice] and not tab.is_visible("Approve version 1")
    }

    agree_on(kasia, marta, 1, "stock", :correct)
    for number in 2..=3 { approve_by(marta, number) }
  })
}

test "a hold goes by a whole name anywhere in the script, and not by the title or the reason"
    with scenarios {
  play(() => {
    (kasia, piotr, marta) = bad_run()
    naming: [Str] = [
      "DELETE FROM 'stock';",
      "DROP TABLE public.STOCK;",
      "SELECT sku FROM stock;",
      "-- the stock is fine",
    ]

    for line in naming {
      expect_saved_but_held(kasia, marta, expecting(one_price, script: "{set_price}\n{line}"))
    }

    for line in ["-- restock", "SELECT sku FROM stock_audit;", "SELECT sku FROM stock2;"] {
      approve_by(marta, tried(kasia, piotr, expecting(one_price, script: "{set_price}\n{line}")))
    }

    approve_by(marta, tried(kasia, piotr, WriteUp {
      ..expecting(one_price, script: set_price),
      title: "stock",
      reason: "stock",
    }))
  })
}

test "an approved repair that only names a held table waits until that's corrected"
    with scenarios, test_tabs {
  play(() => {
    (kasia, piotr, marta) = team()
    approve_by(marta, tried(kasia, piotr))
    for _ in 2..=3 {
      approve_by(marta, tried(kasia, piotr, expecting(one_price, script: after_progress_line)))
    }

    for number in [1, 3] { start_by(kasia, number) }
    record_by(kasia, 1, [("stock", 14), ("batches", 3)])
    kill()
    start([])

    record_by(kasia, 3, [("prices", 1)])
    expect stage(kasia, 3) is :done and start_by(kasia, 2) fails e and e.message == stock_is_held
    tab = kasia.open_tab("/repairs/2")
    expect tab.texts(css(".badges .badge")) == ["Approved", "On hold"]
    tab.visit("/")
    expect tab.count(css(".others .held")) == 1

    agree_on(kasia, marta, 1, "stock", :needs_correcting)
    expect start_by(kasia, 2) fails refusal
      and refusal.message == "stock is on hold, and awaits a correction of repair #1."
    approve_by(marta, tried_correction(kasia, piotr, 1, [("stock", 2)]))
    start_by(kasia, 4)
    record_by(kasia, 4, [("stock", 2)])
    start_by(kasia, 2)
  })
}

test "a correction may name a table that its original awaits, and no other that's held"
    with scenarios {
  play(() => {
    (kasia, piotr, marta) = bad_run(batches: 5)
    agree_on(kasia, marta, 1, "stock", :needs_correcting)
    script = "UPDATE stock SET qty = 0 WHERE lot IN (SELECT lot FROM batches)"
    _ = kasia.send(Server.write_ups.correct(1, expecting([("stock", 3)], script: script)))
    try_out(piotr, 2, [("stock", 3)])
    expect approve_by(marta, 2) fails e and e.message.starts_with("batches is on hold until")

    agree_on(kasia, marta, 1, "batches", :needs_correcting)
    approve_by(marta, 2)
    start_by(kasia, 2)
  })
}

test "a repair that's held by a table that it only names isn't filed under that table"
    with scenarios {
  play(() => {
    kasia = bad_run().0
    script = "UPDATE prices SET net = 1 WHERE sku IN (SELECT sku FROM stock);"
    _ = kasia.send(Server.write_ups.add(expecting(one_price, script: script)))

    log = kasia.send(Server.repair_log.search(Query {})).rows
    expect log.map(line => (line.number, line.is_held)) == [(2, true), (1, false)]
    on_stock = kasia.send(Server.repair_log.search(Query { filter: "tables:stock" })).rows
    expect on_stock.map(line => line.number) == [1]

    sheet = csv.rows(kasia.get("/downloads/log.csv").body, ';')
    expect sheet.filter(row => row[0] == "2").map(row => copy row[11]) == ["prices"]
    not_yet_run = kasia.send(Server.tables.list()).map(it => "{it.name} {it.open}")
    expect not_yet_run == ["stock 0", "batches 0", "prices 1"]
  })
}
