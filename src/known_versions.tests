// Someone who leaves a repair's page, as to try its script, may come back to another version.
import calls { Edit }
import tasks
import test_server { NetworkMode }
import test_tabs { BrowserTab, css, open_tab }
import server/scenarios { TestClient, kill, start, wait }
import ./history
import ./known_versions
import ./main { play }
import ./repairs
import ./write_ups { WriteUp }
import ./testing/accounts { sign_in_by_form, signed_in, team }
import ./testing/pages { card, replaced }
import ./testing/samples { lines, recall }
import ./testing/steps { approve_by, edit_script, stage, tried, try_out }

fn type_counts(tab: BrowserTab) {
  tab.type("stock", "12")
  tab.type("batches", "3")
  tab.type("Where you tried it", "Staging")
}

fn has_empty_trial_form(tab: BrowserTab) -> Bool {
  tab.is_visible("Record the trial")
    and ["stock", "batches", "Where you tried it"].all(field => tab.value(field) == "")
}

fn deeds(member: TestClient, number: Int) -> List<Text> {
  member.send(Server.history.list(number)).map(it => "{it.name} {it.deed}")
}

test "an edit is told of after a restart and in another browser, until its reader goes on"
    with scenarios, test_tabs {
  play(() => {
    (kasia, piotr, _) = team()
    _ = kasia.send(Server.write_ups.add(recall()))
    piotr.open_tab("/repairs/1").close()
    edit_script(kasia, 1, "DELETE FROM stock")
    kill()
    start([])

    tab = open_tab("/repairs/1", browser: "laptop")
    sign_in_by_form(tab, "Piotr", "a-password")
    expect card(tab) == replaced(1, 2) and not tab.is_visible("Record the trial")
    tab.reload()
    expect card(tab) == replaced(1, 2) and not tab.is_visible("Record the trial")
    tab.click("Go on with version 2")
    expect has_empty_trial_form(tab)
    tab.reload()
    expect has_empty_trial_form(tab)
    expect deeds(kasia, 1) == ["Kasia wrote it up", "Kasia saved version 2"]
  })
}

test "a lead who comes back is told of two edits, and a newcomer and the author aren't"
    with scenarios, test_tabs {
  play(() => {
    (kasia, piotr, marta) = team()
    _ = kasia.send(Server.write_ups.add(recall()))
    for member in [kasia, marta] { member.open_tab("/repairs/1").close() }
    for id in [2, 3] { edit_script(kasia, 1, "DELETE FROM stock WHERE id = {id}") }
    newcomer = piotr.open_tab("/repairs/1")
    expect card(newcomer) is none
    type_counts(newcomer)
    newcomer.click("Record the trial")

    lead = marta.open_tab("/repairs/1")
    expect card(lead) == replaced(1, 3) and not lead.is_visible("Approve version 3")
    lead.click("Go on with version 3")
    lead.click("Approve version 3")

    author = kasia.open_tab("/repairs/1")
    expect card(author) is none
    author.click("Start the run")
    expect stage(kasia, 1) is :running
  })
}

test "a new count brings the card, and a new title doesn't" with scenarios, test_tabs {
  play(() => {
    (kasia, piotr, _) = team()
    _ = kasia.send(Server.write_ups.add(recall()))
    tab = piotr.open_tab("/repairs/1")
    tab.click("Tables")
    retitled = WriteUp { ..recall(), title: "Recall" }
    _ = kasia.send(Server.write_ups.revise(1, Edit.of(recall(), retitled)))
    tab.visit("/repairs/1")
    expect card(tab) is none and has_empty_trial_form(tab)

    // What he types now mustn't come back in the next version's form.
    type_counts(tab)
    tab.click("Tables")
    recounted = WriteUp { ..retitled, lines: lines([("stock", 12), ("batches", 4)]) }
    _ = kasia.send(Server.write_ups.revise(1, Edit.of(retitled, recounted)))
    if each(true, false) { tab.visit("/repairs/1") } else { tab.back() }
    expect card(tab) == replaced(1, 2)
    tab.click("Go on with version 2")
    expect has_empty_trial_form(tab)
  })
}

test "opening a repair puts nobody's screen out of date" with scenarios, test_tabs {
  play(() => {
    (kasia, piotr, marta) = team()
    tab = marta.open_tab("/repairs/{tried(kasia, piotr)}")
    _ = signed_in("admin").open_tab("/repairs/1")
    wait(20s)
    tab.click("Approve version 1")
    expect stage(kasia, 1) is :approved
  })
}

// Marta, a lead, reads Kasia's repair on two devices, while Kasia edits it and Piotr tries it.
type Device = desktop | phone
type Move = edit_script | confirm | restart | open(Device) | close(Device) | go_on(Device)

// A tab, and the version that it was opened at or last went on with.
data Reading { tab: BrowserTab, version: Int }

test "however a reader comes and goes, they're offered a sign-off only of a version that they know" (
  moves: [Move; 10],
) with scenarios, test_tabs {
  set_time_limit(3m)
  play(() => {
    (kasia, piotr, marta) = team()
    _ = kasia.send(Server.write_ups.add(recall()))
    var version = 1, known: Int? = none, readings = Map<Device, Reading>()

    // Whatever is drawn, it ends with an edit and a return.
    for move in moves[..] + [Move.edit_script, :open(:phone)] {
      match move {
        :edit_script => {
          version += 1
          edit_script(kasia, 1, "DELETE FROM stock WHERE id = {version}")
        }
        :confirm => try_out(piotr, 1, [("stock", 12), ("batches", 3)])
        :restart => {
          kill()
          start([])
        }
        :open(device) => {
          if readings.get(device) is some(earlier) { earlier.tab.close() }
          tab = marta.open_tab("/repairs/1", browser: device.name)
          readings[device] = Reading { tab, version }
          known = known else version
        }
        :close(device) => if readings.swap_remove(device) is some(it) { it.tab.close() }
        :go_on(device) => if edit readings.get(device) is some(it) and card(it.tab) is not none {
          it.tab.click("Go on with version {version}")
          it.version = version
          known = version
        }
      }

      wait(40s)
      for _, it in readings {
        // Going on in one tab doesn't lift the card in another that was open during the edit.
        last_read = if known == version { it.version } else { known else panic("she opened it") }
        offers = it.tab.count(css("button", showing: "Record the trial"))
          + it.tab.count(css("button", showing: "Approve version"))
        if last_read < version {
          expect card(it.tab) == replaced(last_read, version) and offers == 0
        } else {
          expect card(it.tab) is none and offers > 0
        }
      }
    }
  })
}

test "the server refuses a sign-off from a reader who hasn't gone on" with scenarios, test_tabs {
  play(() => {
    (kasia, piotr, marta) = team()
    marta.open_tab("/repairs/{tried(kasia, piotr)}").close()
    edit_script(kasia, 1, "DELETE FROM stock")
    expect try_out(marta, 1, [("stock", 12), ("batches", 3)]) fails e and e.kind is :forbidden
    try_out(piotr, 1, [("stock", 12), ("batches", 3)])
    expect approve_by(marta, 1) fails e and e.kind is :forbidden
    expect deeds(kasia, 1).all(deed => not deed.starts_with("Marta"))
  })
}

test "an opening is saved for the version that was shown, however late it arrives"
    with scenarios, test_tabs {
  play(() => {
    (kasia, piotr, _) = team()
    _ = kasia.send(Server.write_ups.add(recall()))
    tab = piotr.open_tab("/")
    fault: NetworkMode = each(:late_request(10s), :lost_request(2), :lost_request(1_000))
    tab.set_network(fault, only: "known_versions/open")
    tab.click(recall().title)
    edit_script(kasia, 1, "DELETE FROM stock")
    wait(2m)
    tab.set_network(:ok)
    wait(1m)
    tab.close()
    expect card(piotr.open_tab("/repairs/1", browser: "phone")) == replaced(1, 2)
  })
}

test "an opening is saved even if its reader moves on before it has arrived"
    with scenarios, test_tabs {
  play(() => {
    (kasia, piotr, _) = team()
    _ = kasia.send(Server.write_ups.add(recall()))
    tab = piotr.open_tab("/")
    tab.set_network(:lost_request(3), only: "known_versions/open")
    tab.click(recall().title)
    tab.back()
    wait(1m)
    edit_script(kasia, 1, "DELETE FROM stock")
    expect card(piotr.open_tab("/repairs/1", browser: "phone")) == replaced(1, 2)
  })
}

test "going on with one version doesn't cover an edit that overtakes the press"
    with scenarios, test_tabs {
  play(() => {
    (kasia, piotr, _) = team()
    _ = kasia.send(Server.write_ups.add(recall()))
    tab = piotr.open_tab("/repairs/1")
    edit_script(kasia, 1, "DELETE FROM stock WHERE id = 2")
    wait(20s)
    tab.set_network(:late_request(3s))
    tab.click("Go on with version 2")
    edit_script(kasia, 1, "DELETE FROM stock WHERE id = 3")
    wait(20s)
    expect card(tab) == replaced(2, 3)
    tab.reload()
    expect card(tab) == replaced(2, 3)
  })
}

test "an author's open page still tells of an edit that they made elsewhere"
    with scenarios, test_tabs {
  play(() => {
    (kasia, piotr, marta) = team()
    tab = kasia.open_tab("/repairs/{tried(kasia, piotr)}")
    edit_script(kasia, 1, "DELETE FROM stock")
    try_out(piotr, 1, [("stock", 12), ("batches", 3)])
    approve_by(marta, 1)
    wait(20s)
    expect card(tab) == replaced(1, 2)
    tab.click("Go on with version 2")
    tab.click("Start the run")
    expect stage(kasia, 1) is :running
  })
}

test "a known version is kept for each person and repair, and only moves on to one that exists"
    with scenarios {
  play(() => {
    (kasia, piotr, marta) = team()
    for _ in 1..=2 { _ = kasia.send(Server.write_ups.add(recall())) }
    edit_script(kasia, 1, "DELETE FROM stock")
    for (number, version) in [(1, 0), (1, 3), (2, 2), (3, 1)] {
      expect piotr.send(Server.known_versions.open(number, version)) fails e
        and e.kind is :not_found
      expect piotr.send(Server.known_versions.go_on(number, version)) fails e
        and e.kind is :not_found
    }

    simulate(only: [], () => {
      tasks.map_index(3, i => match i {
        0 => piotr.send(Server.known_versions.open(1, 1))
        else => piotr.send(Server.known_versions.go_on(1, i))
      })

      expect piotr.send(Server.repairs.one(1)).known_version == 2
      expect piotr.send(Server.repairs.one(2)).known_version is none
      expect marta.send(Server.repairs.one(1)).known_version is none
    })
  })
}
