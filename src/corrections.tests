// Repairs that put another's bad run right.
import calls { Edit }
import tasks
import test_tabs { BrowserTab, css }
import server/scenarios { TestClient, kill, start, wait }
import ../share/counts { Rows }
import ./desk
import ./history
import ./main { play }
import ./repair { Hold }
import ./repairs
import ./runs
import ./write_ups
import ./testing/accounts { invited, team }
import ./testing/samples { expecting, lines }
import ./testing/situations { bad_run }
import ./testing/steps {
  accept_by, agree_on, approve_by, edit_script, explain_by, hand, latest, record_by, run_by, stage,
  start_by, tasks_of, tried, tried_correction, try_out,
}

// The correction that closed each of a repair's mismatches.
fn correctors(member: TestClient, number: Int) -> List<Int?> {
  member.send(Server.repairs.one(number)).mismatches.map(it => it.corrected_by)
}

fn holds(member: TestClient) -> List<Hold> { member.send(Server.desk.show()).holds }

const awaits_first = "stock is on hold, and awaits a correction of repair #1."

test "a correction is run while its table is held for other repairs, and lifts the hold"
    with scenarios, test_tabs {
  play(() => {
    (kasia, piotr, marta) = bad_run(finding: :needs_correcting, has_second: true)
    expect tasks_of(kasia) == [(1, :correct)] and tasks_of(marta).is_empty()
    tab = piotr.open_tab("/repairs/1")
    tab.click("Write up a correction")
    expect tab.has_text(css("hgroup"), "Repair #1 awaits one in stock.")
    tab.type("Title", "Restore stock")
    tab.type("What's wrong, and why does it need a hand repair?", "The WHERE was missing.")
    tab.type("Script", "UPDATE stock SET sellable = on_hand WHERE lot <> 'L77'")
    tab.type("Rows in table 1", "2")
    tab.click("Send for a trial")
    expect tab.address() == "/repairs/3" and tab.texts(css(".linked h2")) == ["Corrects"]
    tab.click("#1 Pull recalled syrup")
    expect tab.texts(css(".linked li")) == ["#3 Restore stock Needs a trial"]
    expect tasks_of(kasia) == [(3, :record_trial)]

    edit_script(piotr, 3, "UPDATE stock SET sellable = counted WHERE lot <> 'L77'")
    try_out(kasia, 3, [("stock", 2)])
    approve_by(marta, 3)
    kill()
    start([])
    start_by(piotr, 3)
    expect start_by(piotr, 2) fails e and e.message == awaits_first
    expect piotr.send(Server.repairs.one(3)).holds.is_empty()

    record_by(piotr, 3, [("stock", 2)])
    tab.reload()
    expect stage(piotr, 3) is :done and tab.texts(css(".stage")) == ["Corrected"]
    expect tab.is_visible("Corrected by repair #3") and not tab.is_visible("Write up a correction")
    expect tab.texts(css(".deed")).last() == "Piotr closed the mismatch in stock, by correction #3"
    start_by(piotr, 2)
  })
}

test "only a repair with a table that awaits a correction can be given one"
    with scenarios, test_tabs {
  play(() => {
    (kasia, piotr, marta) = bad_run(has_second: true)
    refusal = "None of its tables awaits a correction."
    explain_by(kasia, 1, "stock", :needs_correcting)
    if each(true, false) { agree_on(kasia, marta, 1, "stock", :correct) }
    for number in 1..=2 {
      expect tried_correction(piotr, kasia, number, [("stock", 1)]) fails e and e.message == refusal
      tab = piotr.open_tab("/repairs/{number}")
      expect not tab.is_visible("Write up a correction")
      tab.visit("/repairs/{number}/correct")
      expect tab.is_visible(refusal)
    }

    expect tried_correction(piotr, kasia, 3, [("stock", 1)]) fails e and e.kind is :not_found
  })
}

test "what's typed for a correction is kept apart from an ordinary write-up"
    with scenarios, test_tabs {
  play(() => {
    tab = bad_run(finding: :needs_correcting).1.open_tab("/repairs/1/correct")
    tab.type("Title", "Restore stock")
    wait(5s)
    tab.visit("/new")
    expect tab.value("Title") == ""
    tab.visit("/repairs/1/correct")
    expect tab.value("Title") == "Restore stock"
  })
}

test "a correction is held on a table that only another repair's correction may touch"
    with scenarios {
  play(() => {
    (kasia, piotr, marta) = bad_run(finding: :needs_correcting, has_second: true)
    approve_by(marta, tried(piotr, kasia, expecting([("prices", 1)])))
    start_by(piotr, 3)
    record_by(piotr, 3, [("prices", 2)])
    correction = tried_correction(piotr, kasia, 1, [("stock", 2), ("prices", 0)])
    expect approve_by(marta, correction) fails e and e.message.ends_with("#3 is explained.")
    agree_on(piotr, marta, 3, "prices", :needs_correcting)
    expect approve_by(marta, correction) fails e
      and e.message == "prices is on hold, and awaits a correction of repair #3."
  })
}

test "a correction's own mismatch holds even corrections, and closing it closes the original's"
    with scenarios {
  play(() => {
    (kasia, piotr, marta) = bad_run(finding: :needs_correcting, has_second: true)
    approve_by(marta, tried_correction(piotr, kasia, 1, [("stock", 2)]))
    run_by(piotr, 3, [("stock", 1)])
    expect stage(piotr, 3) is :mismatch and stage(piotr, 1) is :needs_correcting
    expect tasks_of(kasia).is_empty()
    second = tried_correction(kasia, piotr, 1, [("stock", 1)])
    expect approve_by(marta, second) fails e
      and e.message == "stock is on hold until the mismatch in repair #3 is explained."

    agree_on(piotr, marta, 3, "stock", :correct)
    expect stage(piotr, 3) is :explained and stage(piotr, 1) is :corrected
    expect correctors(piotr, 1) == [some(3)]
    start_by(piotr, 2)
  })
}

test "correcting a correction closes both" with scenarios {
  play(() => {
    (kasia, piotr, marta) = bad_run(finding: :needs_correcting, has_second: true)
    approve_by(marta, tried_correction(piotr, kasia, 1, [("stock", 2)]))
    run_by(piotr, 3, [("stock", 1)])
    agree_on(piotr, marta, 3, "stock", :needs_correcting)
    expect stage(piotr, 1) is :needs_correcting
    expect tasks_of(kasia).is_empty() and tasks_of(piotr) == [(3, :correct)]

    approve_by(marta, tried_correction(kasia, piotr, 3, [("stock", 1)]))
    run_by(kasia, 4, [("stock", 1)])
    expect stage(piotr, 3) is :corrected and correctors(piotr, 3) == [some(4)]
    expect stage(piotr, 1) is :corrected and correctors(piotr, 1) == [some(3)]
    start_by(piotr, 2)
  })
}

test "a correction doesn't close a table where it expected no rows" with scenarios {
  play(() => {
    (kasia, piotr, marta) = bad_run(batches: 5, has_second: true)
    agree_on(kasia, marta, 1, "stock", :needs_correcting)
    expect stage(kasia, 1) is :mismatch
    counts: [(Str, Rows)] = [("stock", 2), ("batches", 0)]
    expect stage(kasia, tried_correction(piotr, kasia, 1, counts)) is :needs_approval
    expect approve_by(marta, 3) fails e and e.message.starts_with("batches is on hold until")

    agree_on(kasia, marta, 1, "batches", :needs_correcting)
    approve_by(marta, 3)
    run_by(piotr, 3, counts)
    start_by(piotr, 2)
    expect stage(kasia, 1) is :needs_correcting and tasks_of(kasia) == [(1, :correct)]
    expect explain_by(kasia, 1, "stock", :correct) fails e
      and e.message == "stock has no mismatch left to explain."

    explain_by(kasia, 1, "batches", :correct, text: "We restored the backup.")
    ordinary = tried(piotr, kasia, expecting([("batches", 1)]))
    expect approve_by(marta, ordinary) fails e
      and e.message == "batches is on hold, and awaits a correction of repair #1."
    accept_by(marta, 1, "batches")
    approve_by(marta, ordinary)
    expect stage(kasia, 1) is :corrected and correctors(kasia, 1) == [some(3), none]
  })
}

test "of two repairs that await correction on a table, each needs its own" with scenarios {
  play(() => {
    (kasia, piotr, marta) = team()
    approve_by(marta, tried(kasia, piotr))
    approve_by(marta, tried(piotr, kasia, expecting([("stock", 37)])))
    start_by(piotr, 2)
    run_by(kasia, 1, [("stock", 14), ("batches", 3)])
    record_by(piotr, 2, [("stock", 38)])
    agree_on(kasia, marta, 1, "stock", :needs_correcting)
    agree_on(piotr, marta, 2, "stock", :needs_correcting)

    counts: [(Str, Rows)] = [("stock", 2)]
    withdrawn = tried_correction(kasia, piotr, 1, counts)
    kasia.send(Server.write_ups.withdraw(latest(kasia, withdrawn), "The wrong lot."))
    expect stage(kasia, 1) is :needs_correcting and tasks_of(kasia) == [(1, :correct)]

    for _ in 4..=5 { approve_by(marta, tried_correction(kasia, piotr, 1, counts)) }
    run_by(kasia, 4, counts)
    expect stage(kasia, 1) is :corrected and stage(kasia, 2) is :needs_correcting
    refusal = "stock is on hold, and awaits a correction of repair #2."
    expect start_by(kasia, 5) fails e and e.message == refusal
    expect approve_by(marta, tried(piotr, kasia, expecting(counts))) fails e
      and e.message == refusal
  })
}

test "a correction leaves no explanation waiting" with scenarios {
  play(() => {
    (kasia, piotr, marta) = bad_run(finding: :needs_correcting, has_second: true)
    approve_by(marta, tried_correction(piotr, kasia, 1, [("stock", 2)]))
    explain_by(kasia, 1, "stock", :correct)
    run_by(piotr, 3, [("stock", 2)])
    expect tasks_of(marta).is_empty()
    expect marta.send(Server.repairs.one(1)).mismatches[0].waiting is none
    expect accept_by(marta, 1, "stock") fails e and e.kind is :forbidden
  })
}

test "a correction's run and an acceptance at once close a mismatch once, and let no other start"
    with scenarios {
  play(() => {
    (kasia, piotr, marta) = bad_run(finding: :needs_correcting, has_second: true)
    counts: [(Str, Rows)] = [("stock", 2)]
    for _ in 3..=4 { approve_by(marta, tried_correction(piotr, kasia, 1, counts)) }
    start_by(piotr, 3)
    explain_by(kasia, 1, "stock", :correct)
    seen = [latest(marta, 1), latest(piotr, 3), latest(piotr, 4)]
    simulate(only: [], () => {
      are_saved = tasks.map_index(3, i => {
        reply = match i {
          0 => marta.post_call(Server.runs.accept(seen[i], "stock"))
          1 => piotr.post_call(Server.runs.record(seen[i], lines(counts)))
          else => piotr.post_call(Server.runs.start(seen[i]))
        }

        reply.status() == 200
      })

      closings = kasia.send(Server.history.list(1)).count(it => it.deed.starts_with("closed"))
      expect are_saved[1] and not are_saved[2] and closings == if are_saved[0] { 0 } else { 1 }
      expect stage(kasia, 1) == if are_saved[0] { :explained } else { :corrected }
    })
  })
}

const unawaited = "Repair #1 awaits no correction in any table that this one lists."

fn warnings(tab: BrowserTab) -> List<Text> { tab.texts(css(".correction-notice")) }

test "of several corrections of the same rows, just one is run" with scenarios, test_tabs {
  set_time_limit(120s)
  play(() => {
    (kasia, piotr, marta) = bad_run(finding: :needs_correcting)
    for _ in 2..=4 { _ = tried_correction(kasia, piotr, 1, [("stock", 2)]) }
    for number in 2..=3 { approve_by(marta, number) }
    start_by(kasia, 2)
    is_running = "Repair #2, another correction of the same repair, is running."
    expect start_by(kasia, 3) fails e and e.message == is_running
    expect tasks_of(kasia) == [(2, :record_run)] and tasks_of(marta) == [(4, :approve)]
    tab = kasia.open_tab("/repairs/3")
    expect warnings(tab) == [is_running] and tab.is_visible("Don't run it yet")
    tab.click("Repair #2")
    expect tab.is_visible("Record the run") and warnings(tab).is_empty()

    kasia.send(Server.runs.call_off(latest(kasia, 2), "The VPN was down."))
    run_by(kasia, 3, [("stock", 2)])
    expect stage(kasia, 1) is :corrected
    expect start_by(kasia, 2) fails e and e.message == unawaited
    expect approve_by(marta, 4) fails e and e.message == unawaited
    review = marta.open_tab("/repairs/4")
    expect warnings(review) == [unawaited] and not review.is_visible("Approve version 1")
    expect tasks_of(marta).is_empty() and tasks_of(kasia) == [(2, :withdraw), (4, :withdraw)]

    tab.visit("/")
    expect tab.texts(css(".prompt")) == ["Withdraw it", "Withdraw it"]
    for number in [2, 4] {
      tab.visit("/repairs/{number}")
      expect warnings(tab) == [unawaited] and tab.texts(css("aside h2")) == ["Nothing to correct"]
      tab.click("Withdraw")
      tab.type("Reason", "#3 did this.")
      tab.click("Withdraw it")
      expect tab.texts(css(".stage")) == ["Withdrawn"] and warnings(tab).is_empty()
    }

    expect tasks_of(kasia).is_empty()
  })
}

test "a correction isn't run on a table that's been put right, though another still awaits one"
    with scenarios {
  play(() => {
    (kasia, piotr, marta) = bad_run(batches: 5, finding: :needs_correcting)
    for table in ["stock", "stock", "batches"] {
      approve_by(marta, tried_correction(kasia, piotr, 1, [(table, 2)]))
    }

    run_by(kasia, 2, [("stock", 2)])
    expect start_by(kasia, 3) fails e and e.message == unawaited
    expect stage(kasia, 1) is :needs_correcting
    run_by(kasia, 4, [("batches", 2)])
    expect stage(kasia, 1) is :corrected
  })
}

test "a correction that's no longer awaited can be recorded if it was started, and is nobody's to try"
    with scenarios, test_tabs {
  play(() => {
    (kasia, piotr, marta) = bad_run(finding: :needs_correcting)
    approve_by(marta, tried_correction(kasia, piotr, 1, [("stock", 2)]))
    start_by(kasia, 2)
    _ = piotr.send(Server.write_ups.correct(1, expecting([("stock", 2)])))
    expect tasks_of(marta) == [(3, :record_trial)]

    agree_on(kasia, marta, 1, "stock", :correct)
    expect tasks_of(kasia) == [(2, :record_run)] and tasks_of(marta).is_empty()
    expect tasks_of(piotr) == [(3, :withdraw)]
    tab = kasia.open_tab("/repairs/2")
    expect warnings(tab) == ["{unawaited} If the script hasn't been run yet, call off the run."]
    tab.type("stock", "2")
    tab.click("Record the run")
    expect stage(kasia, 2) is :done and warnings(tab).is_empty()
  })
}

test "of two corrections that are started at once, just one runs" with scenarios {
  play(() => {
    (kasia, piotr, marta) = bad_run(finding: :needs_correcting)
    for _ in 2..=3 {
      approve_by(marta, tried_correction(kasia, piotr, 1, [("stock", 2)]))
    }

    starts = [Server.runs.start(latest(kasia, 2)), Server.runs.start(latest(kasia, 3))]
    simulate(only: [], () => {
      statuses = tasks.map_index(2, i => kasia.post_call(starts[i]).status())
      expect statuses.sorted() == [200, 403]
      for i, status in statuses {
        expect stage(kasia, i + 2) == if status == 200 { :running } else { :approved }
      }
    })
  })
}

// README.md gives these two as a limit: the app can't tell which rows two corrections share.
test "a correction of two tables is run after another has put one of them right" with scenarios {
  play(() => {
    (kasia, piotr, marta) = bad_run(batches: 5, finding: :needs_correcting)
    approve_by(marta, tried_correction(kasia, piotr, 1, [("stock", 2)]))
    approve_by(marta, tried_correction(kasia, piotr, 1, [("stock", 2), ("batches", 2)]))
    run_by(kasia, 2, [("stock", 2)])
    run_by(kasia, 3, [("stock", 2), ("batches", 2)])
    expect stage(kasia, 1) is :corrected and correctors(kasia, 1) == [some(2), some(3)]
    expect holds(kasia).is_empty()
  })
}

test "a second correction is run in full after the first has done part of the job" with scenarios {
  play(() => {
    (kasia, piotr, marta) = bad_run(finding: :needs_correcting)
    for _ in 2..=3 {
      approve_by(marta, tried_correction(kasia, piotr, 1, [("stock", 2)]))
    }

    run_by(kasia, 2, [("stock", 1)])
    expect start_by(kasia, 3) fails e
      and e.message == "stock is on hold until the mismatch in repair #2 is explained."

    agree_on(kasia, marta, 2, "stock", :needs_correcting)
    run_by(kasia, 3, [("stock", 2)])
    expect stage(kasia, 1) is :corrected and correctors(kasia, 1) == [some(3)]
    expect stage(kasia, 2) is :needs_correcting
    expect holds(kasia) == [Hold { table: "stock", number: 2, awaits: :correction }]
  })
}

test "a correction of nothing that's awaited is its author's to withdraw, until an edit mends it"
    with scenarios, test_tabs {
  play(() => {
    ((kasia, piotr, marta), (olek, _)) = (bad_run(finding: :needs_correcting), invited("Olek"))
    astray = expecting([("prices", 1)], script: "CALL mend();")
    _ = kasia.send(Server.write_ups.correct(1, astray))
    expect tasks_of(kasia) == [(2, :withdraw)] and tasks_of(piotr).is_empty()

    hand(marta, 2, "Olek")
    expect tasks_of(olek) == [(2, :withdraw)] and tasks_of(kasia).is_empty()
    tab = olek.open_tab("/repairs/2")
    expect tab.is_visible("Nothing to correct")

    counts: [(Str, Rows)] = [("prices", 1), ("stock", 2)]
    _ = olek.send(
      Server.write_ups.revise(2, Edit.of(astray, expecting(counts, script: astray.script)))
    )
    tab.reload()
    expect tab.texts(css("aside h2")) == ["Waiting for a trial"] and warnings(tab).is_empty()
    expect tasks_of(olek).is_empty() and tasks_of(piotr) == [(2, :record_trial)]
    try_out(piotr, 2, counts)
    approve_by(marta, 2)
    expect stage(olek, 2) is :approved
  })
}

test "a correction that's called off and withdrawn leaves its original awaiting another"
    with scenarios, test_tabs {
  play(() => {
    (kasia, piotr, marta) = bad_run(finding: :needs_correcting)
    approve_by(marta, tried_correction(kasia, piotr, 1, [("stock", 2)]))
    start_by(kasia, 2)
    kasia.send(Server.runs.call_off(latest(kasia, 2), "The VPN was down."))
    expect tasks_of(kasia) == [(2, :start_run)]

    marta.send(Server.write_ups.withdraw(latest(marta, 2), "The wrong lot."))
    expect tasks_of(kasia) == [(1, :correct)]
    expect kasia.open_tab("/repairs/1").texts(css(".linked li")) == ["#2 Another repair Withdrawn"]
    expect holds(kasia) == [Hold { table: "stock", number: 1, awaits: :correction }]
  })
}
