import test_tabs { css }
import server/scenarios
import ./main { play }
import ./sample { busy_week }

test "each table's figures are right, and it leads to its repairs" with scenarios, test_tabs {
  play(() => {
    tab = busy_week().0.open_tab("/tables")
    cells = tab.texts(css("tbody td"))
    rows = cells.chunks(6).map(row => row.join(" | "))
    expect rows == [
      "stock | On hold #3 | 2 | 1 | 1 | Mar 1, 2027, 12:00 PM",
      "batches | Clear | 1 | 1 | 0 | Mar 1, 2027, 12:00 PM",
      "prices | Clear | 1 | 1 | 0 | Mar 1, 2027, 9:00 AM",
      "products | Clear | 3 | 0 | 0 | Never",
      "stock_audit | Clear | 0 | 1 | 1 | Mar 1, 2027, 12:00 PM",
    ]

    tab.click("prices")
    expect tab.texts(css(".row-link")) == ["Merge duplicate EANs", "Set VAT on supplements to 8%"]
  })
}
