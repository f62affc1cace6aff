import test_tabs { css }
import server/scenarios { TestClient, wait }
import ../share/counts { Rows }
import ./approvals
import ./main { play }
import ./write_ups { WriteUp }
import ./testing/accounts { team }
import ./testing/pages { count_cells }
import ./testing/samples { recall }
import ./testing/steps { approve_by, edit_script, latest, record_by, stage, start_by, tried }

test "the author runs an approved repair, and records the expected counts"
    with scenarios, test_tabs {
  play(() => {
    (kasia, piotr, marta) = team()
    approve_by(marta, tried(kasia, piotr))
    tab = kasia.open_tab("/repairs/1")
    tab.click("Start the run")
    expect not tab.is_visible("Edit")
    tab.type("stock", "12")
    tab.type("batches", "3")
    tab.set_network(each(:ok, :lost_reply(1)))
    tab.click("Record the run")
    wait(45s)
    expect tab.texts(css(".stage")) == ["Done"]
    expect tab.texts(css(".signer")) == ["Kasia", "Piotr", "Marta", "Kasia"]
    expect tab.texts(css(".deed"))[3..]
      == ["Kasia started the run", "Kasia recorded the run, with the expected counts"]
  })
}

test "counts that differ get a second look before they're recorded" with scenarios, test_tabs {
  play(() => {
    (kasia, piotr, marta) = team()
    approve_by(marta, tried(kasia, piotr))
    start_by(kasia, 1)
    tab = kasia.open_tab("/repairs/1")
    tab.type("stock", "122")
    tab.type("batches", "3")
    tab.click("Record the run")
    expect tab.has_text(css("dialog"), "stock changed 122, not 12. These counts")
    tab.click("Check again")
    expect stage(kasia, 1) is :running

    tab.type("stock", "14")
    tab.click("Record the run")
    tab.click("Record the mismatch")
    expect tab.texts(css(".stage")) == ["Mismatch"]
    expect count_cells(tab) == ["stock", "12", "12", "14 (+2)", "batches", "3", "3", "3"]
  })
}

test "a run needs an approval and a start, and is recorded once" with scenarios {
  play(() => {
    (kasia, piotr, marta) = team()
    got: [(Str, Rows)] = [("stock", 12), ("batches", 3)]
    expect start_by(kasia, tried(kasia, piotr)) fails e and e.message == "It isn't approved."
    approve_by(marta, 1)
    expect record_by(kasia, 1, got) fails e and e.message == "Its run hasn't been started."
    expect start_by(marta, 1) fails e and e.message == "Only its author can start a repair's run."

    start_by(kasia, 1)
    expect edit_script(kasia, 1, "SELECT 1") fails e and e.message == "Its run has already started."
    expect marta.send(Server.approvals.take_back(latest(marta, 1), "No")) fails e
      and e.message == "Its run has already started."
    expect record_by(piotr, 1, got) fails e
      and e.message == "Only its author or a lead can do that."
    expect record_by(kasia, 1, [("stock", 12)]) fails e
      and e.message == "Enter the count for batches too."

    record_by(marta, 1, got)
    expect record_by(kasia, 1, got) fails e and e.message == "It has already been run."
    expect kasia.send(Server.runs.call_off(latest(kasia, 1), "Oops")) fails e
      and e.message == "It has already been run."
  })
}

test "a run that's called off stays approved" with scenarios, test_tabs {
  play(() => {
    (kasia, piotr, marta) = team()
    approve_by(marta, tried(kasia, piotr))
    start_by(kasia, 1)
    expect piotr.send(Server.runs.call_off(latest(piotr, 1), "Mine now")) fails e
      and e.kind is :forbidden
    tab = kasia.open_tab("/repairs/1")
    tab.click("Call off the run")
    tab.type("Reason", "The VPN was down.")
    tab.click("Call it off")
    expect tab.is_visible("Start the run") and tab.is_visible("The VPN was down.")
  })
}

test "the longest list and the largest count can be recorded, and are shown in full"
    with scenarios, test_tabs {
  play(() => {
    (kasia, piotr, marta) = team()
    listed = List.filled_by(50, i => CountLine { table: "table_{i}", rows: 1 })
    approve_by(marta, tried(kasia, piotr, WriteUp {
      ..recall(),
      script: "SELECT 1",
      lines: listed,
    }))

    start_by(kasia, 1)
    got = listed + [CountLine { table: "audit", rows: Int.max_value() }]
    kasia.send(Server.runs.record(latest(kasia, 1), got))

    cells = count_cells(kasia.open_tab("/repairs/1"))
    expect cells.size == 51 * 4
    expect cells.last() == "9,223,372,036,854,775,807 (+9,223,372,036,854,775,807)"
  })
}
