import test_tabs { BrowserTab, css }
import server/scenarios { TestClient, anonymous, becomes_true }
import ./main { play }
import ./write_ups { WriteUp }
import ./testing/accounts { invited }
import ./testing/pages { count_cells }
import ./testing/samples { recall }
import ./testing/steps { edit_script }

test "a developer writes up a repair, and its page shows what they wrote"
    with scenarios, test_tabs {
  play(() => {
    tab = invited("Kasia").0.open_tab("/")
    tab.click("Write up a repair")
    tab.type("Title", "Zero negative stock")
    tab.type("What's wrong, and why does it need a hand repair?", "A double import.")
    tab.type("Script", "abc")
    tab.click("Add a table")
    tab.type("Table 1", "public.Stock")
    tab.type("Rows in table 1", "-1")
    tab.click("Send for a trial")
    expect tab.is_visible("Enter a number of rows, which may be 0.")

    tab.type("Rows in table 1", "1200")
    tab.click("Send for a trial")
    expect tab.address() == "/repairs/1" and tab.is_visible("A double import.")
    expect count_cells(tab) == ["stock", "1,200", "–", "–"]

    // This is the SHA-256 of "abc" in FIPS 180.
    expect tab.is_visible("ba7816bf8f01cfea414140de5dae2223b00361a396177a9cb410ff61f20015ad")
  })
}

test "the team can read a repair, and a visitor can't" with scenarios {
  play(() => {
    ((kasia, _), (piotr, _)) = (invited("Kasia"), invited("Piotr"))
    _ = kasia.send(Server.write_ups.add(recall()))
    expect piotr.send(Server.repairs.one(1)).script == recall().script
    expect piotr.send(Server.repairs.one(2)) fails e and e.message == "There's no repair #2."
    expect anonymous().send(Server.repairs.one(1)) fails e and e.kind is :signed_out
  })
}

// Saves a script, and opens its repair's page as a colleague.
fn page_with(script: Str) -> (TestClient, BrowserTab) {
  ((kasia, _), (marta, _)) = (invited("Kasia"), invited("Marta", :lead))
  _ = kasia.send(Server.write_ups.add(WriteUp { ..recall(), script }))
  (copy marta, marta.open_tab("/repairs/1"))
}

// The browser's Find searches just what's drawn.
test "a long script's only DELETE is on its page without scrolling, and its copies are exact"
    with scenarios, test_tabs {
  set_time_limit(120s)
  (size, number) = each((400, 201), (3_700, 3_700))
  play(() => {
    deletion = "DELETE FROM stock WHERE id = 7;"
    script = List
      .filled_by(size, i => {
        if i + 1 == number { "{deletion}\n" } else { "UPDATE stock SET qty = 0 WHERE id = {i};\n" }
      })
      .join("")

    (marta, tab) = page_with(script)
    expect tab.count(css("[data-line]", showing: "DELETE")) == 1
    expect tab.texts(css("[data-line='{number}']")) == [deletion]
    tab.click("Copy code")
    expect tab.copied() == script and marta.get("/downloads/scripts/1").body == script.bytes
  })
}

type Line = statement | wide | blank | disguised
type LineCount = Int where 1 <= it <= 1_500

// The line as it's written, and as it should be shown.
fn line_of(kind: Line, number: Int) -> (Text, Text) {
  text = match kind {
    :statement => "CALL mend({number});"
    :wide => "CALL mend({number}{", 0".repeat(30)});"
    :blank => ""
    :disguised => return ("-- a\u{202e}b", "-- aU+202Eb")
  }

  (copy text, text)
}

fn expect_whole_script(size: Int, pattern: [Line], ending: Str) {
  lines = List.filled_by(size, i => {
    line_of(if i + 1 == size { :statement } else { pattern[i % pattern.size] }, i + 1)
  })

  (_, tab) = page_with(lines.map(line => line.0).join(ending))
  expect tab.texts(css("[data-line]")) == lines.map(line => line.1)
  expect tab.texts(css("[data-line='{size}']")) == ["CALL mend({size});"]
  tab.resize(390, 800)
  expect tab.count(css("[data-line]")) == size and not tab.overflows_horizontally(css("html"))
}

test "every line of a script is on its page, with its hidden characters named" (
  size: LineCount,
  pattern: [Line; 4],
  is_from_windows: Bool,
) with scenarios, test_tabs {
  set_time_limit(3m)
  play(() => expect_whole_script(size, pattern, if is_from_windows { "\r\n" } else { "\n" }))
}

test "no line is left out on either side of the longest script that the code view draws whole"
    with scenarios, test_tabs {
  set_time_limit(120s)
  play(() => expect_whole_script(each(300, 301), Line.all, "\n"))
}

test "a script of as many lines as can be saved is drawn to its end, beside the right numbers"
    with scenarios, test_tabs {
  set_time_limit(3m)
  play(() => {
    deletion = "DELETE FROM stock WHERE id = 7;"
    script = "{"\n".repeat(199_963)}{deletion}\nx\ny\nz"
    (_, tab) = page_with(script)
    expect script.size == 200_000 and tab.texts(css("[data-line]")) == ["", deletion, "x y z"]
    expect tab.attribute(css("[data-line]", text: deletion), "data-line") == "199964"
    expect tab.attribute(css("[data-line]", text: "x y z"), "data-line") == "199965\n199966\n199967"
    expect tab.bounding_boxes(css("[data-line]")).map(box => box.height / 20.0)
      == [199_963.0, 1.0, 3.0]
  })
}

test "an open page shows and copies a long script's new version" with scenarios, test_tabs {
  play(() => {
    (kasia, _) = invited("Kasia")
    _ = kasia.send(Server.write_ups.add(WriteUp {
      ..recall(),
      script: "CALL one();\n".repeat(400),
    }))

    tab = kasia.open_tab("/repairs/1")
    edited = "CALL two();\r\n".repeat(350)
    edit_script(kasia, 1, edited)
    expect becomes_true(
      15s,
      () => tab.texts(css("[data-line]")) == List.filled(350, Text("CALL two();")),
    )
    tab.click("Copy code")
    expect tab.copied() == edited
  })
}
