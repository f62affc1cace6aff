// Explaining a mismatch, and a lead's decision on that.
import tasks
import test_tabs { BrowserTab, css }
import server/scenarios { TestClient, wait }
import ./history
import ./main { play }
import ./repairs
import ./runs
import ./testing/accounts { invited, signed_in }
import ./testing/pages { explain_stock_in }
import ./testing/situations { bad_run }
import ./testing/steps {
  accept_by, agree_on, approve_by, explain_by, latest, record_by, stage, start_by, tasks_of, tried,
}

const accept_stock = "Accept the explanation for stock"

test "an explanation holds its table until a lead accepts it, and can be sent back"
    with scenarios, test_tabs {
  play(() => {
    ((kasia, piotr, marta), agata) = (bad_run(has_second: true), signed_in("admin"))
    tab = kasia.open_tab("/repairs/1")
    expect not tab.is_checked("The data is correct")
      and not tab.is_checked("The data needs correcting")
    tab.type("Explanation for stock", ".")
    tab.click("Explain stock")
    expect tasks_of(kasia) == [(1, :explain)]

    explain_stock_in(tab, "The data is correct", ".")
    expect tab.texts(css(".stage")) == ["Mismatch"] and not tab.is_visible(accept_stock)
    expect start_by(piotr, 2) fails e and e.message.starts_with("stock is on hold")
    expect tasks_of(marta) == [(1, :decide)] and tasks_of(agata) == [(1, :decide)]
    for developer in [copy kasia, copy piotr] {
      expect tasks_of(developer).is_empty()
      expect accept_by(developer, 1, "stock") fails e
        and e.message == "Only a lead can decide on an explanation."
    }

    review = marta.open_tab("/repairs/1")
    review.click("Send back the explanation for stock")
    review.type("Reason", "Which rows?")
    review.click("Send it back")
    expect tasks_of(kasia) == [(1, :explain)]
    expect start_by(piotr, 2) fails e and e.message.starts_with("stock is on hold")

    wait(20s)
    expect tab.texts(css(".sent-back")) == ["Marta sent the last explanation back: Which rows?"]
    expect not tab.is_checked("The data is correct")
    explain_stock_in(tab, "The data is correct", "Every row of that lot.")
    expect tab.count(css(".sent-back")) == 0
    review.reload()
    review.click(accept_stock)
    expect review.texts(css(".stage")) == ["Explained"]
    expect review.texts(css(".mismatch small")) == ["Explained by Kasia", "Accepted by Marta"]
    start_by(piotr, 2)
    expect kasia.send(Server.history.list(1))[5..].map(it => "{it.name} {it.deed}: {it.remark}")
      == [
        "Kasia explained the mismatch in stock: The data is correct.\n.",
        "Marta sent back the explanation for stock: Which rows?",
        "Kasia explained the mismatch in stock: The data is correct.\nEvery row of that lot.",
        "Marta accepted the explanation for stock: The data is correct.",
      ]

    expect explain_by(kasia, 1, "stock", :correct) fails e
      and e.message == "It has no mismatch left to explain."
    expect accept_by(agata, 1, "stock") fails e and e.kind is :forbidden
  })
}

test "the server refuses an explanation with no finding" with scenarios {
  play(() => {
    kasia = bad_run().0
    fields = `"number": 1, "table": "stock", "text": "."`
    expect kasia.post("/_calls/runs/explain", "\{{fields}}").status() == 400
    expect kasia.post("/_calls/runs/explain", "\{{fields}, \"finding\": \"correct\"}").status()
      == 200
  })
}

test "a decision is refused once the explanation that was shown has been replaced" with scenarios {
  play(() => {
    ((kasia, _, marta), agata) = (bad_run(), signed_in("admin"))
    explain_by(marta, 1, "stock", :correct)
    expect accept_by(marta, 1, "stock") fails e
      and e.message == "No explanation by someone else is waiting."

    seen = latest(agata, 1)
    explain_by(kasia, 1, "stock", :needs_correcting)
    expect agata.send(Server.runs.accept(seen, "stock")) fails e and e.code == "changed_elsewhere"
    expect stage(agata, 1) is :mismatch
    accept_by(marta, 1, "stock")
    expect stage(agata, 1) is :needs_correcting
  })
}

test "a table that needs correcting stays held, until it's accepted as correct after all"
    with scenarios, test_tabs {
  play(() => {
    (kasia, piotr, marta) = bad_run(has_second: true)
    tab = kasia.open_tab("/repairs/1")
    explain_stock_in(tab, "The data needs correcting", "The WHERE was missing.")
    accept_by(marta, 1, "stock")
    held = piotr.open_tab("/repairs/2")
    expect held.texts(css(".hold")) == ["On hold: stock awaits a correction of repair #1."]
    held.click("repair #1")
    expect held.texts(css(".stage")) == ["Needs correcting"]

    wait(20s)
    tab.click("Explain stock again")
    expect not tab.is_checked("The data needs correcting")
    explain_stock_in(tab, "The data is correct", "We restored the backup.")
    expect tab.texts(css(".finding")) == ["The data needs correcting", "The data is correct"]
    expect tab.texts(css(".stage")) == ["Needs correcting"] and tasks_of(marta) == [(1, :decide)]
    expect tasks_of(kasia) == [(1, :correct)]
    marta.send(Server.runs.send_back(latest(marta, 1), "stock", "Which backup?"))
    explain_by(kasia, 1, "stock", :correct)
    expect start_by(piotr, 2) fails e
      and e.message == "stock is on hold, and awaits a correction of repair #1."

    accept_by(marta, 1, "stock")
    expect stage(kasia, 1) is :explained
    start_by(piotr, 2)
  })
}

test "a lead decides neither on their own explanation nor on their own repair" with scenarios {
  play(() => {
    (marta, agata) = (invited("Marta", :lead).0, signed_in("admin"))
    approve_by(agata, tried(marta, agata))
    start_by(marta, 1)
    record_by(marta, 1, [("stock", 14), ("batches", 3)])
    explain_by(agata, 1, "stock", :correct)
    for lead in [copy marta, copy agata] {
      expect tasks_of(lead).is_empty()
      expect accept_by(lead, 1, "stock") fails e and e.kind is :forbidden
      expect lead.send(Server.runs.send_back(latest(lead, 1), "stock", "No.")) fails e
        and e.kind is :forbidden
    }

    agree_on(marta, agata, 1, "stock", :correct)
    expect stage(marta, 1) is :explained
  })
}

test "each table's explanation has its own writer and its own decision" with scenarios, test_tabs {
  play(() => {
    (kasia, _, marta) = bad_run(stock: 40_000, batches: 5)
    explain_by(marta, 1, "stock", :correct)
    expect tasks_of(kasia) == [(1, :explain)] and tasks_of(marta) == [(1, :explain)]

    explain_by(kasia, 1, "batches", :correct)
    expect accept_by(marta, 1, "stock") fails e
      and e.message == "No explanation of stock by someone else is waiting."
    tab = marta.open_tab("/repairs/1")
    expect not tab.is_visible(accept_stock)
    tab.click("Accept the explanation for batches")
    expect tab.texts(css(".mismatch.open .summary")) == ["stock changed 40,000, not 12"]
    expect tasks_of(marta).is_empty()
  })
}

test "someone else's explanation doesn't lose what's being typed" with scenarios, test_tabs {
  play(() => {
    (kasia, _, marta) = bad_run()
    tab = kasia.open_tab("/repairs/1")
    tab.type("Explanation for stock", "The WHERE was")
    explain_by(marta, 1, "stock", :correct)
    wait(20s)
    tab.click("Explain stock again")
    expect tab.value("Explanation for stock") == "The WHERE was"
    expect tab.is_visible("This replaces the one that's waiting.")
  })
}

test "one press doesn't decide on an explanation that was replaced under an open page"
    with scenarios, test_tabs {
  (is_sent_back_first, is_accepting) = each((false, true), (true, true), (false, false))
  play(() => {
    (kasia, _, marta) = bad_run()
    explain_by(kasia, 1, "stock", :correct, text: "First.")
    tab = signed_in("admin").open_tab("/repairs/1")
    if not is_accepting {
      tab.click("Send back the explanation for stock")
      tab.type("Reason", "Which rows?")
    }

    if is_sent_back_first {
      marta.send(Server.runs.send_back(latest(marta, 1), "stock", "No."))
    }

    wait(20s)
    explain_by(kasia, 1, "stock", :correct, text: "Second.")
    wait(20s)

    button = if is_accepting { accept_stock } else { "Send it back" }
    tab.click(button)
    expect kasia.send(Server.repairs.one(1)).mismatches[0].waiting?.text == "Second."
    wait(5s)
    tab.click(button)
    expect kasia.send(Server.repairs.one(1)).mismatches[0].waiting is none
  })
}

test "of an acceptance, a sending back and a replacement at once, an unseen one is never accepted"
    with scenarios {
  play(() => {
    ((kasia, _, marta), agata) = (bad_run(), signed_in("admin"))
    explain_by(kasia, 1, "stock", :correct, text: "First.")
    seen = latest(marta, 1)
    simulate(only: [], () => {
      are_saved = tasks.map_index(3, i => {
        reply = match i {
          0 => marta.post_call(Server.runs.accept(seen, "stock"))
          1 => agata.post_call(Server.runs.send_back(seen, "stock", "No."))
          else => kasia.post_call(Server.runs.explain(1, "stock", :correct, "Second."))
        }

        reply.status() == 200
      })

      shown = kasia.send(Server.repairs.one(1))
      if are_saved[0] {
        expect are_saved == [true, false, false]
          and shown.mismatches[0].explanation?.text == "First."
      } else {
        expect shown.stage is :mismatch and shown.mismatches[0].waiting?.text == "Second."
      }
    })
  })
}
