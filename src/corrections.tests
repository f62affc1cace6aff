// Repairs that put another's bad run right.
import test_tabs { css }
import server/scenarios { TestClient, kill, start, wait }
import ../share/counts { Rows }
import ./approvals { approve_by, latest, tried }
import ./desk { tasks_of }
import ./explanations { accept_by, agree_on, bad_run, before_bad_run, expecting, explain_by }
import ./main { play }
import ./repairs
import ./runs { record_by, start_by }
import ./trials { stage, try_out }
import ./write_ups { edit_script }

// Writes up a correction, has a colleague get the expected counts, and returns its number.
pub fn tried_correction(
  author: TestClient,
  colleague: TestClient,
  original: Int,
  counts: [(Str, Rows)],
) -> Int {
  number = author.send(Server.write_ups.correct(original, expecting(counts)))
  try_out(colleague, number, counts)
  number
}

// As `bad_run`, once Marta has accepted that stock needs correcting.
fn needing_correction() -> (TestClient, TestClient, TestClient) {
  (kasia, piotr, marta) = bad_run()
  agree_on(kasia, marta, 1, "stock", :needs_correcting)
  (kasia, piotr, marta)
}

const awaits_first = "stock is on hold, and awaits a correction of repair #1."

test "a correction is run while its table is held for other repairs" with scenarios, test_tabs {
  play(() => {
    (kasia, piotr, marta) = needing_correction()
    expect tasks_of(kasia) == [(1, :correct)] and tasks_of(marta).is_empty()
    tab = piotr.open_tab("/repairs/1")
    tab.click("Write up a correction")
    expect tab.has_text(css("hgroup"), "Repair #1 awaits one in stock.")
    tab.type("Title", "Restore stock")
    tab.type("What's wrong, and why does it need a hand repair?", "The WHERE was missing.")
    tab.type("Script", "UPDATE stock SET sellable = on_hand WHERE lot <> 'L77'")
    tab.type("Rows in table 1", "39988")
    tab.click("Send for a trial")
    expect tab.address() == "/repairs/3" and tab.texts(css(".linked h2")) == ["Corrects"]
    tab.click("#1 Pull recalled syrup")
    expect tab.texts(css(".linked li")) == ["#3 Restore stock Needs a trial"]
    expect tasks_of(kasia) == [(3, :record_trial)]

    edit_script(piotr, 3, "UPDATE stock SET sellable = counted WHERE lot <> 'L77'")
    try_out(kasia, 3, [("stock", 39_988)])
    approve_by(marta, 3)
    kill()
    start([])
    start_by(piotr, 3)
    expect start_by(piotr, 2) fails e and e.message == awaits_first
    expect piotr.send(Server.repairs.one(3)).holds.is_empty()
  })
}

test "only a repair with a table that awaits a correction can be given one"
    with scenarios, test_tabs {
  play(() => {
    (kasia, piotr, marta) = bad_run()
    refusal = "None of its tables awaits a correction."
    explain_by(kasia, 1, "stock", :needs_correcting)
    if each(true, false) { agree_on(kasia, marta, 1, "stock", :correct) }
    for number in 1..=2 {
      expect tried_correction(piotr, kasia, number, [("stock", 1)]) fails e and e.message == refusal
      tab = piotr.open_tab("/repairs/{number}")
      expect not tab.is_visible("Write up a correction")
      tab.visit("/repairs/{number}/correct")
      expect tab.is_visible(refusal)
    }

    expect tried_correction(piotr, kasia, 3, [("stock", 1)]) fails e and e.kind is :not_found
  })
}

test "what's typed for a correction is kept apart from an ordinary write-up"
    with scenarios, test_tabs {
  play(() => {
    tab = needing_correction().1.open_tab("/repairs/1/correct")
    tab.type("Title", "Restore stock")
    wait(5s)
    tab.visit("/new")
    expect tab.value("Title") == ""
    tab.visit("/repairs/1/correct")
    expect tab.value("Title") == "Restore stock"
  })
}

test "a correction is held on a table that only another repair's correction may touch"
    with scenarios {
  play(() => {
    (kasia, piotr, marta) = needing_correction()
    approve_by(marta, tried(piotr, kasia, expecting([("prices", 1)])))
    start_by(piotr, 3)
    record_by(piotr, 3, [("prices", 2)])
    correction = tried_correction(piotr, kasia, 1, [("stock", 39_988), ("prices", 0)])
    expect approve_by(marta, correction) fails e and e.message.ends_with("#3 is explained.")
    agree_on(piotr, marta, 3, "prices", :needs_correcting)
    expect approve_by(marta, correction) fails e
      and e.message == "prices is on hold, and awaits a correction of repair #3."
  })
}
