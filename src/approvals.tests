import calls { Edit }
import tasks
import test_tabs { css }
import server/scenarios { TestClient, becomes_true }
import ./comments
import ./history
import ./main { play }
import ./people
import ./repairs
import ./write_ups { WriteUp }
import ./testing/accounts { invited, signed_in, team }
import ./testing/samples { lines, recall }
import ./testing/steps { approve_by, edit_script, latest, stage, tried, try_out }

test "a lead approves a repair whose trial agrees, and can take that back"
    with scenarios, test_tabs {
  play(() => {
    (kasia, piotr, marta) = team()
    tab = marta.open_tab("/repairs/{tried(kasia, piotr)}")
    expect tab.texts(css(".signer")) == ["Kasia", "Piotr", "Not yet", "Not yet"]
    expect not piotr.open_tab("/repairs/1").is_visible("Approve version 1")
    tab.click("Approve version 1")
    expect tab.texts(css(".signer")) == ["Kasia", "Piotr", "Marta", "Not yet"]
    expect try_out(piotr, 1, [("stock", 1), ("batches", 3)]) fails e
      and e.message == "It has already been approved."
    expect piotr.send(Server.approvals.take_back(latest(piotr, 1), "No")) fails e
      and e.kind is :forbidden

    tab.click("Take back the approval")
    tab.type("Reason", "Wait for the stocktake.")
    tab.click("Take it back")
    expect tab.texts(css(".stage")) == ["Needs approval"]
      and tab.is_visible("Wait for the stocktake.")
  })
}

test "approval needs a trial that agrees, and a lead who isn't the author" with scenarios {
  play(() => {
    (kasia, piotr, marta) = team()
    _ = kasia.send(Server.write_ups.add(recall()))
    expect approve_by(marta, 1) fails e and e.message == "This version hasn't been tried yet."
    try_out(piotr, 1, [("stock", 3), ("batches", 12)])
    expect approve_by(marta, 1) fails e
      and e.message == "The trial's counts aren't the expected ones."

    // The lead may be the one who tries it.
    try_out(marta, 1, [("stock", 12), ("batches", 3)])
    expect approve_by(piotr, 1) fails e and e.message == "Only a lead can approve a repair."
    approve_by(marta, 1)
    expect approve_by(marta, tried(marta, piotr)) fails e
      and e.message == "Another lead has to approve your own repair."
  })
}

test "changing the script or a count cancels the trial and the approval, and a new title doesn't"
    with scenarios {
  play(() => {
    (kasia, piotr, marta) = team()
    approve_by(marta, tried(kasia, piotr))
    retitled = WriteUp { ..recall(), title: "Recall" }
    _ = kasia.send(Server.write_ups.revise(1, Edit.of(recall(), retitled)))
    expect stage(kasia, 1) is :approved

    edited = if each(true, false) {
      WriteUp { ..retitled, script: "{retitled.script} -- a comment" }
    } else {
      WriteUp { ..retitled, lines: lines([("stock", 12), ("batches", 4)]) }
    }

    _ = kasia.send(Server.write_ups.revise(1, Edit.of(retitled, edited)))
    shown = kasia.send(Server.repairs.one(1))
    expect shown.trial is none and shown.approval is none and shown.stage is :needs_trial
  })
}

test "the editor warns the author before an edit cancels anything" with scenarios, test_tabs {
  play(() => {
    (kasia, piotr, marta) = team()
    approve_by(marta, tried(kasia, piotr))
    tab = kasia.open_tab("/repairs/1/edit")
    expect tab.is_visible(
      "Changing the script or its counts cancels Piotr's trial and Marta's approval."
    )
  })
}

test "a lead can't approve a script that they haven't seen" with scenarios, test_tabs {
  play(() => {
    (kasia, piotr, marta) = team()
    tab = marta.open_tab("/repairs/{tried(kasia, piotr)}")
    as_it_was = latest(marta, 1)
    tab.hide()
    edit_script(kasia, 1, "DELETE FROM stock")
    try_out(piotr, 1, [("stock", 12), ("batches", 3)])
    expect marta.send(Server.approvals.approve(as_it_was)) fails e and e.code == "changed_elsewhere"

    // The page has caught up, but Marta may not have noticed.
    tab.show()
    expect becomes_true(15s, () => tab.is_visible("Go on with version 2"))
    expect not tab.is_visible("Approve version 2")
    tab.click("Go on with version 2")

    // A lesser change stops one press.
    piotr.send(Server.comments.add(1, "That was all of staging's stock."))
    expect becomes_true(15s, () => tab.is_visible("That was all of staging's stock."))
    tab.click("Approve version 2")
    expect tab.has_text(css("body"), "has changed since") and stage(kasia, 1) is :needs_approval
    tab.click("Approve version 2")
    expect stage(kasia, 1) is :approved
  })
}

test "two approvals that race an edit approve the old script at most once, and never the new one"
    with scenarios {
  set_time_limit(120s)
  play(() => {
    ((kasia, _), (marta, _), admin) =
      (invited("Kasia"), invited("Marta", :lead), signed_in("admin"))
    approving = Server.approvals.approve(latest(marta, tried(kasia, marta)))
    editing =
      Server.write_ups.revise(1, Edit.of(recall(), WriteUp { ..recall(), script: "SELECT 1" }))
    simulate(only: [], () => {
      statuses = tasks.map_index(3, i => match i {
        0 => kasia.post_call(editing).status()
        1 => marta.post_call(approving).status()
        else => admin.post_call(approving).status()
      })

      deeds = kasia.send(Server.history.list(1))[2..].map(it => copy it.deed)
      match statuses {
        [200, 403, 403] => expect deeds == ["saved version 2"]
        else => expect statuses is [200, 200, 403] | [200, 403, 200]
          and deeds == ["approved version 1", "saved version 2"]
      }

      expect stage(kasia, 1) is :needs_trial
    })
  })
}

test "a lead who has been demoted or has left can't approve from the page that they had open"
    with scenarios {
  play(() => {
    ((kasia, _), (marta, marta_id), admin) =
      (invited("Kasia"), invited("Marta", :lead), signed_in("admin"))
    approving = Server.approvals.approve(latest(marta, tried(kasia, marta)))
    admin.send(Server.people.set_role(marta_id, :developer))
    expect marta.send(approving) fails e and e.message == "Only a lead can approve a repair."
    admin.send(Server.people.set_role(marta_id, :lead))
    admin.send(Server.people.set_disabled(marta_id, true))
    expect marta.send(approving) fails e and e.kind is :signed_out
    expect stage(kasia, 1) is :needs_approval
  })
}

test "the lead is told of this version's earlier trials that differed" with scenarios, test_tabs {
  play(() => {
    (kasia, piotr, marta) = team()
    _ = kasia.send(Server.write_ups.add(recall()))
    try_out(piotr, 1, [("stock", 1), ("batches", 3)])
    edit_script(kasia, 1, "DELETE FROM stock")
    try_out(piotr, 1, [("stock", 2), ("batches", 3)])
    try_out(piotr, 1, [("stock", 12), ("batches", 3)])
    expect marta.open_tab("/repairs/1")
      .is_visible("1 earlier trial of this version got other counts. See the history.")
  })
}
