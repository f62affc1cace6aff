import test_tabs { css }
import server/scenarios { wait }
import ./main { play }
import ./testing/accounts { team }
import ./testing/samples { expecting }
import ./testing/situations { busy_week }
import ./testing/steps { agree_on, approve_by, record_by, start_by, tried }

test "each table's figures are right, and it leads to its repairs" with scenarios, test_tabs {
  play(() => {
    tab = busy_week().0.open_tab("/tables")
    cells = tab.texts(css("tbody td"))
    rows = cells.chunks(6).map(row => row.join(" | "))
    expect rows == [
      "stock | On hold Awaits an explanation of #3 | 2 | 1 | 1 | Mar 1, 2027, 12:00 PM",
      "batches | Clear | 1 | 1 | 0 | Mar 1, 2027, 12:00 PM",
      "prices | Clear | 1 | 1 | 0 | Mar 1, 2027, 9:00 AM",
      "products | Clear | 3 | 0 | 0 | Never",
      "stock_audit | Clear | 0 | 1 | 1 | Mar 1, 2027, 12:00 PM",
    ]

    tab.click("prices")
    expect tab.texts(css(".row-link")) == ["Merge duplicate EANs", "Set VAT on supplements to 8%"]
  })
}

test "a table with two mismatches is one table on hold, with its latest run"
    with scenarios, test_tabs {
  play(() => {
    (kasia, piotr, marta) = team()
    for _ in 1..=2 {
      approve_by(marta, tried(kasia, piotr, expecting([("stock", 1)])))
    }

    for number in 1..=2 { start_by(kasia, number) }
    record_by(kasia, 2, [("stock", 2)])
    wait(1h)
    record_by(kasia, 1, [("stock", 0)])

    tab = piotr.open_tab("/tables")
    expect tab.texts(css("tbody td"))
      == ["stock", "On hold Awaits an explanation of #1 #2", "0", "2", "2", "Mar 1, 2027, 10:00 AM"]
    tab.visit("/")
    expect tab.texts(css(".stats dd")) == ["0", "0", "0", "1"] and tab.count(css(".hold")) == 2

    agree_on(kasia, marta, 1, "stock", :needs_correcting)
    tab.visit("/tables")
    expect tab.texts(css("tbody td"))[1]
      == "On hold Awaits an explanation of #2 Awaits a correction of #1"
    tab.click("Repair #1")
    expect tab.address() == "/repairs/1"
  })
}
