import test_tabs { BrowserTab, css }
import server/scenarios { TestClient, anonymous }
import ./main { play }
import ./people { invited }
import ./write_ups { WriteUp, recall }

// The cells of the table of counts, row by row.
pub fn count_cells(tab: BrowserTab) -> List<Text> { tab.texts(css(".counts tbody td")) }

test "a developer writes up a repair, and its page shows what they wrote"
    with scenarios, test_tabs {
  play(() => {
    tab = invited("ann").0.open_tab("/")
    tab.click("Write up a repair")
    tab.type("Title", "Zero negative stock")
    tab.type("What's wrong, and why does it need a hand repair?", "A double import.")
    tab.type("Script", "abc")
    tab.click("Add a table")
    tab.type("Table 1", "public.Stock")
    tab.type("Rows in table 1", "-1")
    tab.click("Send for a trial")
    expect tab.is_visible("Enter a number of rows, which may be 0.")

    tab.type("Rows in table 1", "1200")
    tab.click("Send for a trial")
    expect tab.address() == "/repairs/1" and tab.is_visible("A double import.")
    expect count_cells(tab) == ["stock", "1,200", "–", "–"]

    // This is the SHA-256 of "abc" in FIPS 180.
    expect tab.is_visible("ba7816bf8f01cfea414140de5dae2223b00361a396177a9cb410ff61f20015ad")
  })
}

test "the team can read a repair, and a visitor can't" with scenarios {
  play(() => {
    ((ann, _), (bo, _)) = (invited("ann"), invited("bo"))
    _ = ann.send(Server.write_ups.add(recall()))
    expect bo.send(Server.repairs.one(1)).script == recall().script
    expect bo.send(Server.repairs.one(2)) fails e and e.message == "There's no repair #2."
    expect anonymous().send(Server.repairs.one(1)) fails e and e.kind is :signed_out
  })
}

// Saves a script, and opens its repair's page as a colleague.
fn page_with(script: Str) -> (TestClient, BrowserTab) {
  ((ann, _), (lena, _)) = (invited("ann"), invited("lena", :lead))
  _ = ann.send(Server.write_ups.add(WriteUp { ..recall(), script }))
  (copy lena, lena.open_tab("/repairs/1"))
}

// The browser's Find searches just what's drawn.
test "a long script's only DELETE is on its page without scrolling, and its copies are exact"
    with scenarios, test_tabs {
  set_time_limit(120s)
  (size, number) = each((400, 201), (3_700, 3_700))
  play(() => {
    deletion = "DELETE FROM stock WHERE id = 7;"
    script = List
      .filled_by(size, i => {
        if i + 1 == number { "{deletion}\n" } else { "UPDATE stock SET qty = 0 WHERE id = {i};\n" }
      })
      .join("")

    (lena, tab) = page_with(script)
    expect tab.count(css("[data-line]", showing: "DELETE")) == 1
    expect tab.texts(css("[data-line='{number}']")) == [deletion]
    tab.click("Copy code")
    expect tab.copied() == script and lena.get("/downloads/scripts/1").body == script.bytes
  })
}
