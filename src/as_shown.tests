// The browser's half of as_shown.stet. An open page follows the team's changes, so its reader may
// not know that the script on it isn't the one that they read.
import test_tabs { BrowserTab, css }
import server/scenarios { TestClient, wait }
import ./approvals { team, tried }
import ./main { play }
import ./trials { stage, try_out }
import ./write_ups { edit_script, recall }

// Presses Approve if it's offered, and otherwise enters the expected counts if they're asked for.
fn sign_off(tab: BrowserTab) {
  approve = css("button", showing: "Approve version")
  if tab.count(approve) > 0 {
    tab.click(approve)
  } else if tab.is_visible("Record the trial") {
    tab.type("stock", "12")
    tab.type("batches", "3")
    tab.type("Where you tried it", "Staging")
    tab.click("Record the trial")
  }
}

fn confirm_counts(member: TestClient) { try_out(member, 1, [("stock", 12), ("batches", 3)]) }

test "one press doesn't approve a script that was swapped and tried under an open page"
    with scenarios, test_tabs {
  play(() => {
    (ann, bo, lena) = team()
    tab = lena.open_tab("/repairs/{tried(ann, bo)}")
    edit_script(ann, 1, "DELETE FROM stock")
    wait(20s)
    confirm_counts(bo)
    wait(20s)
    sign_off(tab)
    expect stage(ann, 1) is :needs_approval
  })
}

test "counts from one version aren't saved for the next, even if another trial came between"
    with scenarios, test_tabs {
  play(() => {
    (ann, bo, lena) = team()
    _ = ann.send(Server.write_ups.add(recall()))
    tab = bo.open_tab("/repairs/1")
    confirm_counts(lena)
    wait(20s)
    edit_script(ann, 1, "DELETE FROM stock")
    wait(20s)
    sign_off(tab)
    expect stage(ann, 1) is :needs_trial
  })
}
