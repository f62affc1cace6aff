import test_tabs { css }
import server/scenarios { TestClient, becomes_true }
import ./main { play }
import ./write_ups
import ./testing/accounts { invited }
import ./testing/pages { count_cells }
import ./testing/samples { recall }
import ./testing/steps { edit_script, stage, try_out }

test "a colleague's trial is compared table by table, and the latest one counts"
    with scenarios, test_tabs {
  play(() => {
    ((kasia, _), (piotr, _)) = (invited("Kasia"), invited("Piotr"))
    _ = kasia.send(Server.write_ups.add(recall()))
    tab = piotr.open_tab("/repairs/1")
    expect count_cells(tab) == ["stock", "12", "–", "–", "batches", "3", "–", "–"]

    // These add up to 15, as the expected counts do.
    tab.type("stock", "10")
    tab.type("batches", "3")
    tab.click("Another table changed too")
    tab.type("Other table 1", "Audit")
    tab.type("Rows in other table 1", "2")
    tab.type("Where you tried it", "Staging")
    tab.click("Record the trial")
    expect tab.texts(css(".stage")) == ["Trial differs"]
    expect count_cells(tab) == [
      "stock", "12", "10 (−2)", "–", "batches", "3", "3", "–", "audit", "not listed", "2 (+2)", "–",
    ]

    try_out(piotr, 1, [("batches", 3), ("STOCK", 12)])
    expect becomes_true(15s, () => tab.texts(css(".stage")) == ["Needs approval"])
    expect count_cells(tab) == ["stock", "12", "12", "–", "batches", "3", "3", "–"]
    expect tab.texts(css(".deed")) == [
      "Kasia wrote it up",
      "Piotr tried it, and got other counts",
      "Piotr tried it, and got the expected counts",
    ]
  })
}

test "an author can't try their own repair, even if they're a lead" with scenarios, test_tabs {
  play(() => {
    (kasia, _) = invited("Kasia", :lead)
    _ = kasia.send(Server.write_ups.add(recall()))
    expect try_out(kasia, 1, [("stock", 12), ("batches", 3)]) fails e
      and e.message == "Someone other than its author has to try a repair."
    expect not kasia.open_tab("/repairs/1").is_visible("Record the trial")
  })
}

test "a trial needs a count for every listed table" with scenarios {
  play(() => {
    _ = invited("Kasia").0.send(Server.write_ups.add(recall()))
    expect try_out(invited("Piotr").0, 1, [("stock", 12)]) fails e
      and e.message == "Enter the count for batches too."
  })
}

test "an edit cancels the trial, and changing it back doesn't restore that" with scenarios {
  play(() => {
    ((kasia, _), (piotr, _)) = (invited("Kasia"), invited("Piotr"))
    _ = kasia.send(Server.write_ups.add(recall()))
    try_out(piotr, 1, [("stock", 12), ("batches", 3)])
    edit_script(kasia, 1, "{recall().script} ")
    expect stage(kasia, 1) is :needs_trial
    edit_script(kasia, 1, recall().script)
    expect stage(kasia, 1) is :needs_trial
  })
}

test "counts from one version aren't recorded for the next" with scenarios, test_tabs {
  play(() => {
    ((kasia, _), (piotr, _)) = (invited("Kasia"), invited("Piotr"))
    _ = kasia.send(Server.write_ups.add(recall()))
    tab = piotr.open_tab("/repairs/1")
    tab.type("stock", "12")
    tab.type("batches", "3")
    tab.type("Where you tried it", "Staging")

    // Kasia's edit overtakes Piotr's trial on its way to the server.
    tab.set_network(:late_request(2s))
    tab.click("Record the trial")
    edit_script(kasia, 1, "DELETE FROM stock")
    expect becomes_true(15s, () => tab.has_text(css("body"), "The author has edited this repair."))
    expect stage(kasia, 1) is :needs_trial
    expect becomes_true(15s, () => tab.is_visible("Script, version 2"))
    tab.click("Go on with version 2")
    expect tab.value("stock") == ""
  })
}

test "a double click on Remove takes one of a trial's other tables" with scenarios, test_tabs {
  play(() => {
    _ = invited("Kasia").0.send(Server.write_ups.add(recall()))
    tab = invited("Piotr").0.open_tab("/repairs/1")
    for _ in 1..=3 { tab.click("Another table changed too") }
    tab.double_click("Remove other table {each(1, 2, 3)}")
    expect tab.count(css(".result.extra")) == 2
  })
}
