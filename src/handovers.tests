import calls { Edit }
import csv
import tasks
import test_tabs { css }
import server/scenarios { TestClient, becomes_true, kill, start, wait }
import ./approvals
import ./desk
import ./history
import ./main { play }
import ./people
import ./repairs
import ./runs
import ./write_ups { WriteUp }
import ./testing/accounts { id_of, invited, signed_in, team }
import ./testing/pages { card, replaced }
import ./testing/samples { expecting }
import ./testing/steps {
  agree_on, approve_by, edit_script, explain_by, hand, latest, record_by, stage, start_by, tasks_of,
  tried, tried_correction, try_out,
}

// Kasia's #1 expects 12 rows of stock. Piotr has tried it, and Marta has approved it. Returns them,
// and then Olek.
fn approved_repair() -> (TestClient, TestClient, TestClient, TestClient) {
  (kasia, piotr, marta) = team()
  approve_by(marta, tried(kasia, piotr, expecting([("stock", 12)])))
  (kasia, piotr, marta, invited("Olek").0)
}

// Agata's name here is "admin".
fn id(name: Str) -> Text { id_of(signed_in("admin"), name) }

fn author_of(member: TestClient, number: Int) -> Text {
  member.send(Server.repairs.one(number)).author
}

fn handovers_of(member: TestClient, number: Int) -> List<Text> {
  member.send(Server.history.list(number))
    .filter(it => it.kind is :handed_over)
    .map(it => "{it.name} {it.deed}: {it.remark}")
}

test "a repair that's handed over carries on from where it was, with its new author"
    with scenarios {
  play(() => {
    (kasia, _, marta, olek) = approved_repair()
    was = olek.send(Server.repairs.one(1))
    hand(marta, 1, "Olek")
    now = olek.send(Server.repairs.one(1))
    expect (now.stage, now.version, now.fingerprint) == (:approved, 1, was.fingerprint)
    expect (now.trial, now.approval) == (was.trial, was.approval)
    expect now.written_up == was.written_up and now.expected == was.expected
    expect tasks_of(olek) == [(1, :start_run)] and tasks_of(kasia).is_empty()
    expect olek.send(Server.desk.show()).yours[0].repair.author == "Olek"

    expect edit_script(kasia, 1, "SELECT 1") fails e and e.kind is :forbidden
    expect kasia.send(Server.write_ups.withdraw(latest(kasia, 1), "No")) fails e
      and e.kind is :forbidden
    expect start_by(kasia, 1) fails e and e.kind is :forbidden

    kill()
    start([])
    start_by(olek, 1)
    record_by(olek, 1, [("stock", 12)])
    done = olek.send(Server.repairs.one(1))
    expect (done.stage, done.author, done.written_up.name) == (:done, "Olek", "Kasia")
    expect csv.rows(olek.get("/downloads/log.csv").body, ';')[1][5..8] == ["Olek", "Piotr", "Marta"]
    expect handovers_of(olek, 1) == ["Marta handed it over from Kasia to Olek: Kasia is off sick"]
    expect olek.send(Server.history.list(1))[0].name == "Kasia"
  })
}

test "only a lead hands a repair over, and only to someone else who is here" with scenarios {
  play(() => {
    (kasia, _, marta, olek) = approved_repair()
    history = marta.send(Server.history.list(1))
    for developer in [kasia, olek] {
      expect hand(developer, 1, "Olek") fails e
        and e.message == "Only a lead can hand a repair over."
    }

    expect hand(marta, 1, "Kasia") fails e and e.message == "They already have this repair."
    signed_in("admin").send(Server.people.invite("Ewa", "Ewa@example.com", :developer))
    marta.send(Server.people.set_disabled(id("Olek"), true))
    for absent in [id("Ewa"), id("Olek"), "nobody", ""] {
      expect marta.send(Server.handovers.hand_over(latest(marta, 1), absent, "Why")) fails e
        and e.message == "Pick someone who has joined and isn't disabled."
    }

    expect author_of(marta, 1) == "Kasia" and marta.send(Server.history.list(1)) == history
  })
}

test "a repair isn't handed over once it's started, run or withdrawn" with scenarios {
  play(() => {
    (kasia, _, marta, olek) = approved_repair()
    start_by(kasia, 1)
    expect hand(marta, 1, "Olek") fails e and e.message == "Its run has already started."
    marta.send(Server.runs.call_off(latest(marta, 1), "It never ran."))
    hand(marta, 1, "Olek")
    start_by(olek, 1)
    record_by(olek, 1, [("stock", 14)])
    expect explain_by(kasia, 1, "stock", :correct) fails e and e.kind is :forbidden
    explain_by(olek, 1, "stock", :correct)
    expect hand(marta, 1, "Kasia") fails e and e.message == "It has already been run."

    second = kasia.send(Server.write_ups.add(expecting([("prices", 5)])))
    kasia.send(Server.write_ups.withdraw(latest(kasia, second), "Not needed."))
    expect hand(marta, second, "Olek") fails e and e.message == "It has been withdrawn."
  })
}

test "the new author mends a repair whose trial differs" with scenarios {
  play(() => {
    (kasia, piotr, marta, olek) = approved_repair()
    _ = kasia.send(Server.write_ups.add(expecting([("prices", 5)])))
    try_out(piotr, 2, [("prices", 6)])
    marta.send(Server.people.set_disabled(id("Kasia"), true))
    hand(marta, 2, "Olek")
    expect stage(olek, 2) is :trial_differs and tasks_of(olek) == [(2, :revise)]

    recount = Edit.of(expecting([("prices", 5)]), expecting([("prices", 6)]))
    _ = olek.send(Server.write_ups.revise(2, recount))
    shown = olek.send(Server.repairs.one(2))
    expect shown.version == 2 and shown.trial is none
    try_out(piotr, 2, [("prices", 6)])
    approve_by(marta, 2)
    start_by(olek, 2)
  })
}

test "a repair is handed on and back, but not from a screen that's out of date" with scenarios {
  play(() => {
    ((kasia, _, marta, _), agata) = (approved_repair(), signed_in("admin"))
    taking = Server.handovers.hand_over(latest(agata, 1), id("admin"), "I'll do it")
    hand(marta, 1, "Olek")
    expect agata.send(taking) fails e and e.code == "changed_elsewhere"
    hand(agata, 1, "admin", reason: "I'll do it")
    expect tasks_of(agata) == [(1, :start_run)]
    hand(agata, 1, "Kasia", reason: "She's back")
    start_by(kasia, 1)
    expect handovers_of(kasia, 1) == [
      "Marta handed it over from Kasia to Olek: Kasia is off sick",
      "Agata handed it over from Olek to Agata: I'll do it",
      "Agata handed it over from Agata to Kasia: She's back",
    ]
  })
}

test "a handover keeps a repair's hold, and a correction's link" with scenarios {
  play(() => {
    (kasia, piotr, marta, olek) = approved_repair()
    approve_by(marta, tried(piotr, kasia, expecting([("stock", 37)])))
    start_by(piotr, 2)
    record_by(piotr, 2, [("stock", 40)])
    agree_on(piotr, marta, 2, "stock", :needs_correcting)
    approve_by(marta, tried_correction(kasia, piotr, 2, [("stock", 3)]))

    for number in [1, 3] { hand(marta, number, "Olek") }
    expect start_by(olek, 1) fails e
      and e.message == "stock is on hold, and awaits a correction of repair #2."
    start_by(olek, 3)
    record_by(olek, 3, [("stock", 3)])
    original = olek.send(Server.repairs.one(2))
    expect original.stage is :corrected and original.mismatches[0].corrected_by == 3
    start_by(olek, 1)
  })
}

test "an approved repair doesn't go to whoever tried or approved it" with scenarios {
  play(() => {
    (_, _, marta, _) = approved_repair()
    (name, deed) = each(("Piotr", "tried"), ("Marta", "approved"))
    expect hand(marta, 1, name) fails e
      and e.message
        == "They {deed} it, so it can't be theirs. Pick someone else, or take back the approval."
    expect author_of(marta, 1) == "Kasia"

    marta.send(Server.approvals.take_back(latest(marta, 1), "To hand it over."))
    hand(marta, 1, name)
    expect approve_by(marta, 1) fails e and e.kind is :forbidden
  })
}

test "a lead who wrote a version can't vouch for the repair after handing it on" with scenarios {
  play(() => {
    ((kasia, piotr, marta, olek), agata) = (approved_repair(), signed_in("admin"))
    is_first = each(true, false)
    writer = if is_first { marta } else { kasia }
    _ = writer.send(Server.write_ups.add(expecting([("prices", 5)])))
    if not is_first {
      hand(marta, 2, "Marta")
      edit_script(marta, 2, "CALL mend_more()")
    }

    // Agata only has it for a while, and Olek's edit doesn't make the script any less Marta's.
    for name in ["admin", "Olek"] { hand(marta, 2, name) }
    edit_script(olek, 2, "CALL mend_more() ")
    refusal = "You wrote a version of this repair, so someone else has to do that."
    expect try_out(marta, 2, [("prices", 5)]) fails e and e.message == refusal
    expect tasks_of(marta).is_empty()
    try_out(piotr, 2, [("prices", 5)])
    expect approve_by(marta, 2) fails e and e.message == refusal
    approve_by(agata, 2)

    start_by(olek, 2)
    record_by(olek, 2, [("prices", 6)])
    expect agree_on(olek, marta, 2, "prices", :correct) fails e and e.message == refusal
    expect tasks_of(marta).is_empty() and tasks_of(agata) == [(2, :decide)]
    agree_on(marta, agata, 2, "prices", :correct)
  })
}

test "of two handovers and a start that race, just one is saved" with scenarios {
  set_time_limit(120s)
  play(() => {
    ((kasia, _, marta, _), agata) = (approved_repair(), signed_in("admin"))
    seen = latest(marta, 1)
    to_olek = Server.handovers.hand_over(seen, id("Olek"), "Why")
    to_agata = Server.handovers.hand_over(seen, id("admin"), "Why")
    simulate(only: [], () => {
      statuses = tasks.map_index(3, i => match i {
        0 => kasia.post_call(Server.runs.start(seen)).status()
        1 => marta.post_call(to_olek).status()
        else => agata.post_call(to_agata).status()
      })

      shown = marta.send(Server.repairs.one(1))
      expect shown.revision.history_size == 4
      match statuses {
        [200, 403, 403] => expect (shown.author, shown.stage) == ("Kasia", :running)
        [403, 200, 400] => expect (shown.author, shown.stage) == ("Olek", :approved)
        else =>
          expect statuses == [403, 400, 200] and (shown.author, shown.stage) == ("Agata", :approved)
      }
    })
  })
}

test "a lead hands a repair over from its page, which then names both authors"
    with scenarios, test_tabs {
  set_time_limit(120s)
  play(() => {
    (kasia, _, marta, olek) = approved_repair()
    for developer in [kasia, olek] {
      expect not developer.open_tab("/repairs/1").is_visible("Hand over")
      expect developer.send(Server.handovers.candidates(1)) fails e and e.kind is :forbidden
    }

    tab = marta.open_tab("/repairs/1")
    tab.click("Hand over")
    expect tab.texts(css("option")) == ["Pick someone", "Agata", "Olek"]
    tab.type("New author", "Olek")
    tab.type("Reason", " ")
    tab.click("Hand it over")
    expect tab.is_visible("Hand it over") and author_of(marta, 1) == "Kasia"

    tab.type("Reason", "Kasia is off sick")
    tab.set_network(each(:ok, :lost_reply(1)))
    tab.click("Hand it over")
    wait(45s)
    expect tab.has_text(css("hgroup"), "Repair #1, by Olek") and not tab.is_visible("Hand it over")
    expect tab.texts(css(".signer")) == ["Kasia", "Piotr", "Marta", "Not yet"]
    expect tab.texts(css(".deed"))[3..] == ["Marta handed it over from Kasia to Olek"]
    expect tab.texts(css(".happening-handed_over .remark")) == ["Kasia is off sick"]
    expect tab.is_visible("Olek can now run version 1 on the real database.")

    olek.open_tab("/repairs/1").click("Start the run")
    expect becomes_true(15s, () => not tab.is_visible("Hand over"))
    tab.click("Log")
    expect tab.has_text(css("tbody"), "Olek") and not tab.has_text(css("tbody"), "Kasia")
  })
}

test "nobody who is only invited or is disabled is offered" with scenarios, test_tabs {
  play(() => {
    (_, _, marta, _) = approved_repair()
    signed_in("admin").send(Server.people.invite("Ewa", "Ewa@example.com", :developer))
    marta.send(Server.people.set_disabled(id("Olek"), true))
    tab = marta.open_tab("/repairs/1")
    tab.click("Hand over")
    expect tab.texts(css("option")) == ["Pick someone", "Agata"]
  })
}

test "each dialog starts at its first field, and Cancel takes no step" with scenarios, test_tabs {
  (button, field) = each(("Hand over", "New author"), ("Withdraw", "Reason"))
  play(() => {
    (_, _, marta, _) = approved_repair()
    (seen, tab) = (latest(marta, 1).value, marta.open_tab("/repairs/1"))
    tab.click(button)
    expect tab.is_focused(field)
    tab.type("Reason", "On second thought")
    tab.click("Cancel")
    expect not tab.is_visible("Cancel") and latest(marta, 1).value == seen
  })
}

test "two accounts of one name are told apart by their addresses" with scenarios {
  play(() => {
    (_, _, marta, _) = approved_repair()
    wait(1m)
    start(["ADMIN_NAME=Olek", "ADMIN_EMAIL=boss@example.com"])
    expect marta.send(Server.handovers.candidates(1)).map(it => copy it.name)
      == ["Agata", "Olek (boss@example.com)", "Olek (Olek@example.com)"]
  })
}

test "a handover made while the dialog is open stops one press" with scenarios, test_tabs {
  play(() => {
    (_, _, marta, _) = approved_repair()
    tab = signed_in("admin").open_tab("/repairs/1")
    tab.click("Hand over")
    tab.type("New author", "Agata")
    tab.type("Reason", "I'll do it")
    hand(marta, 1, "Olek")
    expect becomes_true(15s, () => tab.has_text(css("dialog"), "Olek has it now."))
    tab.click("Hand it over")
    expect tab.has_text(css("body"), "has changed since") and author_of(marta, 1) == "Olek"
    tab.click("Hand it over")
    expect author_of(marta, 1) == "Agata" and tab.is_visible("Start the run")
  })
}

test "a repair that goes to the person who tried it needs someone else's trial"
    with scenarios, test_tabs {
  set_time_limit(120s)
  play(() => {
    (kasia, piotr, marta, olek) = approved_repair()
    tab = marta.open_tab("/repairs/{tried(kasia, piotr, expecting([("prices", 5)]))}")
    tab.click("Hand over")
    expect tab.texts(css("option")) == ["Pick someone", "Agata", "Marta", "Olek", "Piotr"]
    expect tab.is_visible("If it goes to Piotr, who tried it, someone else has to try it again.")
    tab.type("New author", "Piotr")
    tab.type("Reason", "He knows it best")
    tab.click("Hand it over")
    expect tab.texts(css(".stage")) == ["Needs a trial"]
    expect tab.texts(css(".signer")) == ["Kasia", "Not yet", "Not yet", "Not yet"]
    expect tab.is_visible("Piotr tried it before becoming its author, so that trial doesn't count.")
    expect approve_by(marta, 2) fails e
      and e.message == "Its latest trial is by its author, so someone else has to try it."
    expect try_out(each(piotr, kasia), 2, [("prices", 5)]) fails e and e.kind is :forbidden

    // His trial was kept, so it counts again if he gives the repair up without an edit.
    if each(true, false) { try_out(olek, 2, [("prices", 5)]) } else { hand(marta, 2, "Olek") }
    approve_by(marta, 2)
  })
}

test "a trial that differs is still to be looked into when its own tester takes the repair"
    with scenarios {
  play(() => {
    (kasia, piotr, marta, _) = approved_repair()
    _ = kasia.send(Server.write_ups.add(expecting([("prices", 5)])))
    try_out(piotr, 2, [("prices", 6)])
    hand(marta, 2, "Piotr")
    expect stage(piotr, 2) is :trial_differs and tasks_of(piotr) == [(2, :revise)]
  })
}

test "someone who read a repair while it was theirs is told of an edit after they gave it back"
    with scenarios, test_tabs {
  play(() => {
    (kasia, _, marta, olek) = approved_repair()
    hand(marta, 1, "Olek")
    olek.open_tab("/repairs/1").close()
    hand(marta, 1, "Kasia")
    edit_script(kasia, 1, "CALL mend_more()")
    expect try_out(olek, 1, [("stock", 12)]) fails e and e.kind is :forbidden
    olek.open_tab("/repairs/1").click("Go on with version 2")
    try_out(olek, 1, [("stock", 12)])
  })
}

const is_edited = "It has been edited since you last read it. Read the new version first."

test "an author who gets a repair back is told of an edit before they can start it"
    with scenarios, test_tabs {
  set_time_limit(120s)
  play(() => {
    (kasia, piotr, marta, olek) = approved_repair()
    hand(marta, 1, "Olek")
    edit_script(olek, 1, "CALL mend_more()")
    try_out(piotr, 1, [("stock", 12)])
    approve_by(marta, 1)

    // A look at it while it's Olek's shows no card, so that doesn't count as being told.
    if each(false, true) { kasia.open_tab("/repairs/1").close() }
    hand(marta, 1, "Kasia")
    kill()
    start([])

    tab = kasia.open_tab("/repairs/1")
    for _ in 0..2 {
      expect card(tab) == replaced(1, 2) and not tab.is_visible("Start the run")
      expect start_by(kasia, 1) fails e and e.message == is_edited
      tab.reload()
    }

    tab.click("Go on with version 2")
    tab.click("Start the run")
    expect stage(kasia, 1) is :running
  })
}

test "a new author is told of an edit only if they had opened an earlier version"
    with scenarios, test_tabs {
  set_time_limit(120s)
  play(() => {
    (kasia, piotr, marta, olek) = approved_repair()
    for _ in 2..=3 {
      _ = kasia.send(Server.write_ups.add(expecting([("stock", 12)])))
    }

    olek.open_tab("/repairs/3").close()
    for number in 1..=3 {
      kasia.open_tab("/repairs/{number}").close()
      edit_script(kasia, number, "CALL mend_more()")
      try_out(piotr, number, [("stock", 12)])
      approve_by(marta, number)
    }

    for number in 2..=3 { hand(marta, number, "Olek") }
    kasia.open_tab("/repairs/1").click("Start the run")
    tab = olek.open_tab("/repairs/2")
    tab.click("Start the run")

    tab.visit("/repairs/3")
    expect card(tab) == replaced(1, 2)
    expect start_by(olek, 3) fails e and e.message == is_edited
    tab.click("Go on with version 2")
    tab.click("Start the run")
    for number in 1..=3 { expect stage(olek, number) is :running }
  })
}

test "an author who gets a repair back before its trial is told of the edit at once"
    with scenarios, test_tabs {
  play(() => {
    (kasia, _, marta, olek) = approved_repair()
    hand(marta, 1, "Olek")
    edit_script(olek, 1, "CALL mend_more()")
    hand(marta, 1, "Kasia")
    tab = kasia.open_tab("/repairs/1")
    expect card(tab) == replaced(1, 2)
    tab.click("Go on with version 2")
    expect tab.is_visible("Waiting for a trial")
  })
}

test "an author who gets a repair back knows it by saving a version, and not by retitling it"
    with scenarios, test_tabs {
  set_time_limit(120s)
  play(() => {
    (kasia, piotr, marta, olek) = approved_repair()
    hand(marta, 1, "Olek")
    edit_script(olek, 1, "CALL mend_more()")
    try_out(piotr, 1, [("stock", 12)])
    approve_by(marta, 1)
    hand(marta, 1, "Kasia")

    saved = kasia.send(Server.write_ups.one(1))
    retitled = WriteUp { ..saved, title: "A better title" }
    _ = kasia.send(Server.write_ups.revise(1, Edit.of(saved, retitled)))
    tab = kasia.open_tab("/repairs/1")
    expect stage(kasia, 1) is :approved and card(tab) == replaced(1, 2)
    expect start_by(kasia, 1) fails e and e.message == is_edited

    tab.click("Edit")
    tab.type("Rows in table 1", "13")
    tab.click("Save")
    expect tab.is_visible("Script, version 3") and card(tab) is none
    try_out(piotr, 1, [("stock", 13)])
    approve_by(marta, 1)
    tab.reload()
    tab.click("Start the run")
    expect stage(kasia, 1) is :running
  })
}
