import test_tabs { BrowserTab, css }
import server/scenarios { TestClient, anonymous, kill, start }
import ./history
import ./main { play }
import ./testing/accounts { invited, team }
import ./testing/samples { lines, recall }
import ./testing/steps { approve_by, edit_script, latest, start_by, tried }

test "a repair is added once, even if it's sent again after a restart" with scenarios {
  play(() => {
    (kasia, _) = invited("Kasia")
    same_call = kasia.with_header("idempotency-key", "k1")
    expect same_call.send(Server.write_ups.add(recall())) == 1
    kill()
    start([])
    expect same_call.send(Server.write_ups.add(recall())) == 1
    expect kasia.send(Server.write_ups.add(recall())) == 2
    expect anonymous().send(Server.write_ups.add(recall())) fails e and e.kind is :signed_out
  })
}

test "a list of tables that's empty, or repeats, omits or misnames one, is refused" with scenarios {
  play(() => {
    (kasia, _) = invited("Kasia")
    for (listed, message) in [
      (lines([]), "List at least one table."),
      (lines([("stock", 1), ("public.Stock", 2)]), "stock is listed twice. Give it one total."),
      (lines([("stock", 12)]), "The script changes batches, so list it, even if it's with 0 rows."),
      (lines([("stock, batches", 1)]), "“stock, batches” isn't the name of one table."),
    ] {
      expect kasia.send(Server.write_ups.add(WriteUp { ..recall(), lines: listed })) fails e
        and e.message == message
    }
  })
}

test "only its author can edit a repair" with scenarios, test_tabs {
  play(() => {
    ((kasia, _), (lead, _)) = (invited("Kasia"), invited("Marta", :lead))
    _ = kasia.send(Server.write_ups.add(recall()))
    expect edit_script(lead, 1, "SELECT 1") fails e
      and e.message == "Only its author can edit a repair."
    expect not lead.open_tab("/repairs/1").is_visible("Edit")
    expect lead.open_tab("/repairs/1/edit").is_visible("Only its author can edit a repair.")

    tab = kasia.open_tab("/repairs/1")
    tab.click("Edit")
    tab.type("Rows in table 1", "13")
    tab.click("Save")
    expect tab.is_visible("Script, version 2")
    expect kasia.send(Server.write_ups.one(1)).lines == lines([("stock", 13), ("batches", 3)])
  })
}

test "reordering or respelling the tables doesn't make a new version" with scenarios {
  play(() => {
    (kasia, _) = invited("Kasia")
    _ = kasia.send(Server.write_ups.add(recall()))
    respelled = WriteUp { ..recall(), lines: lines([("Batches", 3), ("public.stock", 12)]) }
    expect kasia.send(Server.write_ups.revise(1, Edit.of(recall(), respelled))) == recall()
    expect kasia.send(Server.history.list(1)).size == 1
  })
}

test "an edit from a screen that's out of date doesn't undo a newer one" with scenarios {
  play(() => {
    (kasia, _) = invited("Kasia")
    _ = kasia.send(Server.write_ups.add(recall()))
    edit_script(kasia, 1, "SELECT 1")
    late = Edit.of(recall(), WriteUp { ..recall(), title: "Recall" })
    expect kasia.send(Server.write_ups.revise(1, late)) fails e and e.code == "changed_elsewhere"
  })
}

test "a repair can be withdrawn until its run starts, and then goes no further"
    with scenarios, test_tabs {
  play(() => {
    (kasia, piotr, marta) = team()
    approve_by(marta, tried(kasia, piotr))
    expect piotr.send(Server.write_ups.withdraw(latest(piotr, 1), "No")) fails e
      and e.kind is :forbidden
    tab = marta.open_tab("/repairs/1")
    tab.click("Withdraw")
    tab.type("Reason", "The importer has been fixed.")
    tab.click("Withdraw it")
    expect tab.texts(css(".stage")) == ["Withdrawn"]
    expect start_by(kasia, 1) fails e and e.message == "It has been withdrawn."
    expect edit_script(kasia, 1, "SELECT 1") fails e and e.message == "It has been withdrawn."

    approve_by(marta, tried(kasia, piotr))
    start_by(kasia, 2)
    expect kasia.send(Server.write_ups.withdraw(latest(kasia, 2), "No")) fails e
      and e.message == "Its run has already started."
  })
}
