// Which tables a write-up has to list: the form fills them in, and saving asks for them.
import test_tabs { BrowserTab, css }
import server/scenarios { TestClient }
import ../share/counts { Rows }
import ./main { play }
import ./write_ups { WriteUp }
import ./testing/accounts { invited }
import ./testing/samples { expecting, lines }
import ./testing/situations { bad_run }
import ./testing/steps { agree_on, approve_by, stage, tried }

// ## The list in the form

fn listed_in(tab: BrowserTab) -> List<Text> {
  List.filled_by(tab.count(css(".count-line")), i => tab.value("Table {i + 1}"))
}

// The tables and the warnings that the form shows for this script.
fn paste(tab: BrowserTab, script: Str) -> (List<Text>, List<Text>) {
  tab.type("Script", script)
  (listed_in(tab), tab.texts(css(".unfiltered")))
}

test "the form lists the tables that the script changes, and warns of a missing WHERE"
    with scenarios, test_tabs {
  play(() => {
    tab = invited("Kasia").0.open_tab("/new")
    tab.type("Script", "UPDATE sto")
    tab.type("Script", "UPDATE stock SET qty = 0 WHERE qty < 0;\nDELETE FROM batches;")
    expect tab.count(css(".count-line")) == 2
    expect (tab.value("Table 1"), tab.value("Table 2")) == ("stock", "batches")
    expect tab.is_visible("No WHERE on line 2, so every row of the table may change.")

    // A count that has been typed is kept, even if its table leaves the script.
    tab.type("Rows in table 1", "5")
    tab.type("Script", "DELETE FROM prices WHERE id = 1")
    expect (tab.value("Table 1"), tab.value("Rows in table 1"), tab.value("Table 2"))
      == ("stock", "5", "prices")
    expect tab.count(css(".unfiltered")) == 0
  })
}

test "a table that's added by hand stays in the form when the script is changed"
    with scenarios, test_tabs {
  play(() => {
    tab = invited("Kasia").0.open_tab("/new")
    tab.click("Add a table")
    tab.type("Table 1", "audit")
    expect paste(tab, "DELETE FROM stock WHERE id = 1").0 == ["audit", "stock"]
  })
}

test "a double click on Remove takes one table off the list" with scenarios, test_tabs {
  play(() => {
    tab = invited("Kasia").0.open_tab("/new")
    tab.type("Script", "TRUNCATE stock, batches, prices")
    tab.double_click("Remove table 1")
    expect listed_in(tab) == ["batches", "prices"]
  })
}

test "through every change of script, the form lists its tables and those that were added by hand"
    with scenarios, test_tabs {
  set_time_limit(120s)
  play(() => {
    tab = invited("Kasia").0.open_tab("/new")
    for i, table in ["audit", "prices"] {
      tab.click("Add a table")
      tab.type("Table {i + 1}", table)
    }

    tab.type("Rows in table 2", "5")

    // Each of the three follows each other one.
    choices: List<List<Text>> = [[], ["stock"], ["audit", "prices", "batches"]]
    for choice in [0, 1, 2, 0, 2, 1, 0] {
      tables = choices[choice]
      tab.type("Script", tables.map(table => "TRUNCATE {table};").join(""))
      expect listed_in(tab) == Set.of(["audit", "prices"] + tables).into_list()
    }
  })
}

// ## Forms of script

// Tries the script with each list of tables, and returns the number of the repair that's saved.
fn expect_stock_asked_for(author: TestClient, script: Str, refused: [Str], saved: [Str]) -> Int {
  partial = expecting(refused.map(table => (table, 3)), script: script)
  expect author.send(Server.write_ups.add(partial)) fails e
    and e.message == "The script changes stock, so list it, even if it's with 0 rows."
  author.send(Server.write_ups.add(expecting(saved.map(table => (table, 3)), script: script)))
}

const joined_stock = "stock s JOIN batches b ON b.id = s.batch_id"

const update_by_alias = "UPDATE s SET s.qty = 0 FROM {joined_stock} WHERE b.lot = 'A2611';"

const unfiltered_delete = "DELETE s FROM stock AS s JOIN batches b ON b.id = s.batch_id"

const delete_by_alias = "{unfiltered_delete} WHERE b.lot = 'A2611';"

test "the form fills in the table behind an alias" with scenarios, test_tabs {
  set_time_limit(120s)
  play(() => {
    tab = invited("Kasia").0.open_tab("/new")
    expect paste(tab, update_by_alias) == (["stock"], [])
    expect paste(tab, delete_by_alias) == (["stock"], [])
    expect paste(tab, unfiltered_delete)
      == (["stock"], ["No WHERE on line 1, so every row of the table may change."])

    first = "UPDATE t SET t.qty = 0 FROM stock t WHERE t.id = 1;"
    second = "UPDATE t SET t.net = 5 FROM prices t WHERE t.id = 1;"
    expect paste(tab, "{first} {second}") == (["stock", "prices"], [])
  })
}

test "saving asks for the table behind an alias, and not for the alias" with scenarios {
  play(() => {
    (kasia, _) = invited("Kasia")
    first = expect_stock_asked_for(kasia, update_by_alias, refused: ["s"], saved: ["stock"])
    second = expect_stock_asked_for(kasia, delete_by_alias, refused: ["batches"], saved: ["stock"])
    expect (first, second) == (1, 2)  // The refused ones took no numbers.
  })
}

const update_by_join = "UPDATE batches b JOIN stock s ON s.batch_id = b.id SET b.is_recalled = 1, s.qty = 0 WHERE b.lot = 'A2611';"

const update_by_list = "UPDATE batches b, stock s SET s.qty = 0 WHERE s.batch_id = b.id;"

test "the form fills in every table between UPDATE and SET" with scenarios, test_tabs {
  play(() => {
    tab = invited("Kasia").0.open_tab("/new")
    expect paste(tab, update_by_join) == (["batches", "stock"], [])
    expect paste(tab, "") == ([], [])
    expect paste(tab, update_by_list) == (["batches", "stock"], [])
  })
}

test "saving asks for an UPDATE's second table" with scenarios {
  play(() => {
    (kasia, _) = invited("Kasia")
    for script in [update_by_join, update_by_list] {
      _ = expect_stock_asked_for(kasia, script, refused: ["batches"], saved: ["batches", "stock"])
    }
  })
}

const quoted_names: List<Text> = [
  `'Children\'s syrup'`,
  "$$Children's syrup$$",
  "$n$Children's syrup$n$",
  `'C:\'`,
]

fn rename_and_empty(name: Str) -> Text {
  "UPDATE products SET name = {name} WHERE id = 7; UPDATE stock SET qty = 0 WHERE product_id = 7;"
}

test "the form reads on past an apostrophe in a name" with scenarios, test_tabs {
  set_time_limit(120s)
  play(() => {
    tab = invited("Kasia").0.open_tab("/new")
    for name in quoted_names {
      expect paste(tab, rename_and_empty(name)) == (["products", "stock"], [])
      expect paste(tab, "UPDATE prices SET note = {name} WHERE id = 7;\nDELETE FROM batches;")
        == (["prices", "batches"], ["No WHERE on line 2, so every row of the table may change."])
    }
  })
}

const in_do_block: Text = "DO $$ BEGIN UPDATE stock SET qty = 0 WHERE qty < 0; END $$;"

test "saving asks for a table that follows an apostrophe, or is in a DO block" with scenarios {
  play(() => {
    (kasia, _) = invited("Kasia")
    for script in [in_do_block] + quoted_names.map(name => rename_and_empty(name)) {
      _ = expect_stock_asked_for(kasia, script, refused: ["products"], saved: ["products", "stock"])
    }
  })
}

const beside_keywords = "UPDATE[stock]SET qty = 0 WHERE qty < 0"
const in_spaced_schema = "UPDATE [main shop].dbo.stock SET qty = 0 WHERE qty < 0"

test "saving asks for a table that touches a keyword, or whose schema has a space" with scenarios {
  play(() => {
    (kasia, _) = invited("Kasia")
    for script in [beside_keywords, in_spaced_schema] {
      _ = expect_stock_asked_for(kasia, script, refused: ["products"], saved: ["stock"])
    }
  })
}

const on_linked_server = `UPDATE [SRV\PROD].shop.dbo.stock SET qty = 0 WHERE qty < 0`

test "saving asks for a table on a linked server" with scenarios {
  play(() => {
    (kasia, _) = invited("Kasia")
    _ = expect_stock_asked_for(kasia, on_linked_server, refused: ["products"], saved: ["stock"])
  })
}

test "a script in any of those forms waits for a hold on its table, and no longer" with scenarios {
  play(() => {
    (kasia, piotr, marta) = bad_run()
    scripts: List<Text> = [
      update_by_alias, delete_by_alias, update_by_join, update_by_list, in_do_block,
      beside_keywords, in_spaced_schema, on_linked_server,
    ]

    listed: [(Str, Rows)] = [("batches", 3), ("products", 3), ("stock", 3)]
    numbers = (scripts + quoted_names.map(name => rename_and_empty(name))).map(
      script => tried(piotr, kasia, expecting(listed, script: script))
    )
    for number in numbers {
      expect approve_by(marta, number) fails e and e.message.starts_with("stock is on hold")
    }

    agree_on(kasia, marta, 1, "stock", :correct)
    for number in numbers {
      approve_by(marta, number)
      expect stage(piotr, number) is :approved
    }
  })
}

test "a name that's asked for but isn't a table can be listed with 0 rows" with scenarios {
  play(() => {
    (kasia, _) = invited("Kasia")
    refreshing = expecting([("stock", 1)], script: "DELETE FROM stock; UPDATE STATISTICS stock")
    expect kasia.send(Server.write_ups.add(refreshing)) fails e
      and e.message == "The script changes statistics, so list it, even if it's with 0 rows."

    listed = WriteUp { ..refreshing, lines: lines([("stock", 1), ("statistics", 0)]) }
    expect kasia.send(Server.write_ups.add(listed)) == 1
  })
}
