// The browser's half of as_shown.stet. An open page follows the team's changes, so its reader may
// not know that the script on it isn't the one that they read.
import test_tabs { BrowserTab, css }
import server/scenarios { TestClient, wait }
import ./history
import ./main { play }
import ./repairs
import ./write_ups
import ./testing/accounts { signed_in, team }
import ./testing/samples { recall }
import ./testing/steps { approve_by, edit_script, latest, stage, tried, try_out }

// Presses Approve if it's offered, and otherwise enters the expected counts if they're asked for.
fn sign_off(tab: BrowserTab) {
  approve = css("button", showing: "Approve version")
  if tab.count(approve) > 0 {
    tab.click(approve)
  } else if tab.is_visible("Record the trial") {
    tab.type("stock", "12")
    tab.type("batches", "3")
    tab.type("Where you tried it", "Staging")
    tab.click("Record the trial")
  }
}

fn confirm_counts(member: TestClient, number: Int) {
  try_out(member, number, [("stock", 12), ("batches", 3)])
}

test "one press doesn't approve a script that was swapped and tried under an open page"
    with scenarios, test_tabs {
  play(() => {
    (kasia, piotr, marta) = team()
    tab = marta.open_tab("/repairs/{tried(kasia, piotr)}")
    edit_script(kasia, 1, "DELETE FROM stock")
    wait(20s)
    confirm_counts(piotr, 1)
    wait(20s)
    sign_off(tab)
    expect stage(kasia, 1) is :needs_approval
  })
}

test "counts from one version aren't saved for the next, even if another trial came between"
    with scenarios, test_tabs {
  play(() => {
    (kasia, piotr, marta) = team()
    _ = kasia.send(Server.write_ups.add(recall()))
    tab = piotr.open_tab("/repairs/1")
    confirm_counts(marta, 1)
    wait(20s)
    edit_script(kasia, 1, "DELETE FROM stock")
    wait(20s)
    sign_off(tab)
    expect stage(kasia, 1) is :needs_trial
  })
}

type Deed = edit_script | confirm | differ | approve | take_back

// Does nothing if the repair isn't at a stage for it.
fn carry_out(deed: Deed, number: Int, author: TestClient, lead: TestClient) {
  shown = lead.send(Server.repairs.one(number))
  match deed {
    :edit_script => edit_script(author, number, "{shown.script} --")
    :confirm if shown.allowed.has(:record_trial) => confirm_counts(lead, number)
    :differ if shown.allowed.has(:record_trial) =>
      try_out(lead, number, [("stock", 0), ("batches", 3)])
    :approve if shown.allowed.has(:approve) => approve_by(lead, number)
    :take_back if shown.allowed.has(:take_back_approval) =>
      lead.send(Server.approvals.take_back(latest(lead, number), "Not yet."))
    else => {}
  }
}

fn has_signed(marta: TestClient, number: Int) -> Bool {
  marta.send(Server.history.list(number)).any(it => it.name == "Marta")
}

test "whatever two steps are taken under an open page, only the version it opened at is signed off"
    with scenarios, test_tabs {
  set_time_limit(3m)
  openings: List<List<Deed>> = [[], [:differ], [:confirm], [:confirm, :approve]]
  opening = openings[each(0..4)]
  play(() => {
    ((kasia, _, marta), admin) = (team(), signed_in("admin"))
    for first in Deed.all {
      for second in Deed.all {
        number = kasia.send(Server.write_ups.add(recall()))
        for deed in opening { carry_out(deed, number, kasia, admin) }
        tab = marta.open_tab("/repairs/{number}")
        for deed in [first, second] {
          carry_out(deed, number, kasia, admin)
          wait(20s)
        }

        // Someone else's trial may stop her first press, but not her second.
        is_edited = first is :edit_script or second is :edit_script
        is_signable = not is_edited and stage(kasia, number) is not :approved
        sign_off(tab)
        if is_signable and not has_signed(marta, number) { sign_off(tab) }
        expect has_signed(marta, number) == is_signable
        tab.close()
      }
    }
  })
}
