import test_tabs { BrowserTab, css }
import server/scenarios { TestClient, anonymous, kill, start }
import ./history
import ./main { play }
import ./testing/accounts { invited, team }
import ./testing/samples { lines, recall, touching }
import ./testing/steps { approve_by, edit_script, latest, start_by, tried }

test "a repair is added once, even if it's sent again after a restart" with scenarios {
  play(() => {
    (ann, _) = invited("ann")
    same_call = ann.with_header("idempotency-key", "k1")
    expect same_call.send(Server.write_ups.add(recall())) == 1
    kill()
    start([])
    expect same_call.send(Server.write_ups.add(recall())) == 1
    expect ann.send(Server.write_ups.add(recall())) == 2
    expect anonymous().send(Server.write_ups.add(recall())) fails e and e.kind is :signed_out
  })
}

test "a list of tables that's empty, or repeats, omits or misnames one, is refused" with scenarios {
  play(() => {
    (ann, _) = invited("ann")
    for (listed, message) in [
      (lines([]), "List at least one table."),
      (lines([("stock", 1), ("public.Stock", 2)]), "stock is listed twice. Give it one total."),
      (lines([("stock", 12)]), "The script changes batches, so list it, even if it's with 0 rows."),
      (lines([("stock, batches", 1)]), "“stock, batches” isn't the name of one table."),
    ] {
      expect ann.send(Server.write_ups.add(WriteUp { ..recall(), lines: listed })) fails e
        and e.message == message
    }
  })
}

test "the form lists the tables that the script changes, and warns of a missing WHERE"
    with scenarios, test_tabs {
  play(() => {
    tab = invited("ann").0.open_tab("/new")
    tab.type("Script", "UPDATE sto")
    tab.type("Script", "UPDATE stock SET qty = 0 WHERE qty < 0;\nDELETE FROM batches;")
    expect tab.count(css(".count-line")) == 2
    expect (tab.value("Table 1"), tab.value("Table 2")) == ("stock", "batches")
    expect tab.is_visible("No WHERE on line 2, so every row of the table may change.")

    // A count that has been typed is kept, even if its table leaves the script.
    tab.type("Rows in table 1", "5")
    tab.type("Script", "DELETE FROM prices WHERE id = 1")
    expect (tab.value("Table 1"), tab.value("Rows in table 1"), tab.value("Table 2"))
      == ("stock", "5", "prices")
    expect tab.count(css(".unfiltered")) == 0
  })
}

test "a table that's added by hand stays in the form when the script is changed"
    with scenarios, test_tabs {
  play(() => {
    tab = invited("ann").0.open_tab("/new")
    tab.click("Add a table")
    tab.type("Table 1", "audit")
    expect paste(tab, "DELETE FROM stock WHERE id = 1").0 == ["audit", "stock"]
  })
}

test "a double click on Remove takes one table off the list" with scenarios, test_tabs {
  play(() => {
    tab = invited("ann").0.open_tab("/new")
    tab.type("Script", "TRUNCATE stock, batches, prices")
    tab.double_click("Remove table 1")
    expect listed_in(tab) == ["batches", "prices"]
  })
}

test "through every change of script, the form lists its tables and those that were added by hand"
    with scenarios, test_tabs {
  set_time_limit(120s)
  play(() => {
    tab = invited("ann").0.open_tab("/new")
    for i, table in ["audit", "prices"] {
      tab.click("Add a table")
      tab.type("Table {i + 1}", table)
    }

    tab.type("Rows in table 2", "5")

    // Each of the three follows each other one.
    choices: List<List<Text>> = [[], ["stock"], ["audit", "prices", "batches"]]
    for choice in [0, 1, 2, 0, 2, 1, 0] {
      tables = choices[choice]
      tab.type("Script", tables.map(table => "TRUNCATE {table};").join(""))
      expect listed_in(tab) == Set.of(["audit", "prices"] + tables).into_list()
    }
  })
}

fn listed_in(tab: BrowserTab) -> List<Text> {
  List.filled_by(tab.count(css(".count-line")), i => tab.value("Table {i + 1}"))
}

// The tables and the warnings that the form shows for this script.
fn paste(tab: BrowserTab, script: Str) -> (List<Text>, List<Text>) {
  tab.type("Script", script)
  (listed_in(tab), tab.texts(css(".unfiltered")))
}

const joined_stock = "stock s JOIN batches b ON b.id = s.batch_id"

pub const update_by_alias = "UPDATE s SET s.qty = 0 FROM {joined_stock} WHERE b.lot = 'A2611';"

const unfiltered_delete = "DELETE s FROM stock AS s JOIN batches b ON b.id = s.batch_id"

pub const delete_by_alias = "{unfiltered_delete} WHERE b.lot = 'A2611';"

test "the form fills in the table behind an alias" with scenarios, test_tabs {
  set_time_limit(120s)
  play(() => {
    tab = invited("ann").0.open_tab("/new")
    expect paste(tab, update_by_alias) == (["stock"], [])
    expect paste(tab, delete_by_alias) == (["stock"], [])
    expect paste(tab, unfiltered_delete)
      == (["stock"], ["No WHERE on line 1, so every row of the table may change."])

    first = "UPDATE t SET t.qty = 0 FROM stock t WHERE t.id = 1;"
    second = "UPDATE t SET t.net = 5 FROM prices t WHERE t.id = 1;"
    expect paste(tab, "{first} {second}") == (["stock", "prices"], [])
  })
}

pub const update_by_join = "UPDATE batches b JOIN stock s ON s.batch_id = b.id SET b.is_recalled = 1, s.qty = 0 WHERE b.lot = 'A2611';"

pub const update_by_list = "UPDATE batches b, stock s SET s.qty = 0 WHERE s.batch_id = b.id;"

test "the form fills in every table between UPDATE and SET" with scenarios, test_tabs {
  play(() => {
    tab = invited("ann").0.open_tab("/new")
    expect paste(tab, update_by_join) == (["batches", "stock"], [])
    expect paste(tab, "") == ([], [])
    expect paste(tab, update_by_list) == (["batches", "stock"], [])
  })
}

pub const quoted_names: List<Text> = [
  `'Children\'s syrup'`,
  "$$Children's syrup$$",
  "$n$Children's syrup$n$",
  `'C:\'`,
]

pub fn rename_and_empty(name: Str) -> Text {
  "UPDATE products SET name = {name} WHERE id = 7; UPDATE stock SET qty = 0 WHERE product_id = 7;"
}

test "the form reads on past an apostrophe in a name" with scenarios, test_tabs {
  set_time_limit(120s)
  play(() => {
    tab = invited("ann").0.open_tab("/new")
    for name in quoted_names {
      expect paste(tab, rename_and_empty(name)) == (["products", "stock"], [])
      expect paste(tab, "UPDATE prices SET note = {name} WHERE id = 7;\nDELETE FROM batches;")
        == (["prices", "batches"], ["No WHERE on line 2, so every row of the table may change."])
    }
  })
}

test "a name that's asked for but isn't a table can be listed with 0 rows" with scenarios {
  play(() => {
    (ann, _) = invited("ann")
    refreshing = WriteUp {
      ..touching("stock"),
      script: "DELETE FROM stock; UPDATE STATISTICS stock",
    }

    expect ann.send(Server.write_ups.add(refreshing)) fails e
      and e.message == "The script changes statistics, so list it, even if it's with 0 rows."

    listed = WriteUp { ..refreshing, lines: lines([("stock", 1), ("statistics", 0)]) }
    expect ann.send(Server.write_ups.add(listed)) == 1
  })
}

test "only its author can edit a repair" with scenarios, test_tabs {
  play(() => {
    ((ann, _), (lead, _)) = (invited("ann"), invited("lena", :lead))
    _ = ann.send(Server.write_ups.add(recall()))
    expect edit_script(lead, 1, "SELECT 1") fails e
      and e.message == "Only its author can edit a repair."
    expect not lead.open_tab("/repairs/1").is_visible("Edit")
    expect lead.open_tab("/repairs/1/edit").is_visible("Only its author can edit a repair.")

    tab = ann.open_tab("/repairs/1")
    tab.click("Edit")
    tab.type("Rows in table 1", "13")
    tab.click("Save")
    expect tab.is_visible("Script, version 2")
    expect ann.send(Server.write_ups.one(1)).lines == lines([("stock", 13), ("batches", 3)])
  })
}

test "reordering or respelling the tables doesn't make a new version" with scenarios {
  play(() => {
    (ann, _) = invited("ann")
    _ = ann.send(Server.write_ups.add(recall()))
    respelled = WriteUp { ..recall(), lines: lines([("Batches", 3), ("public.stock", 12)]) }
    expect ann.send(Server.write_ups.revise(1, Edit.of(recall(), respelled))) == recall()
    expect ann.send(Server.history.list(1)).size == 1
  })
}

test "an edit from a screen that's out of date doesn't undo a newer one" with scenarios {
  play(() => {
    (ann, _) = invited("ann")
    _ = ann.send(Server.write_ups.add(recall()))
    edit_script(ann, 1, "SELECT 1")
    late = Edit.of(recall(), WriteUp { ..recall(), title: "Recall" })
    expect ann.send(Server.write_ups.revise(1, late)) fails e and e.code == "changed_elsewhere"
  })
}

test "a repair can be withdrawn until its run starts, and then goes no further"
    with scenarios, test_tabs {
  play(() => {
    (ann, bo, lena) = team()
    approve_by(lena, tried(ann, bo))
    expect bo.send(Server.write_ups.withdraw(latest(bo, 1), "No")) fails e and e.kind is :forbidden
    tab = lena.open_tab("/repairs/1")
    tab.click("Withdraw")
    tab.type("Reason", "The importer has been fixed.")
    tab.click("Withdraw it")
    expect tab.texts(css(".stage")) == ["Withdrawn"]
    expect start_by(ann, 1) fails e and e.message == "It has been withdrawn."
    expect edit_script(ann, 1, "SELECT 1") fails e and e.message == "It has been withdrawn."

    approve_by(lena, tried(ann, bo))
    start_by(ann, 2)
    expect ann.send(Server.write_ups.withdraw(latest(ann, 2), "No")) fails e
      and e.message == "Its run has already started."
  })
}
