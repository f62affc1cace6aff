import calls { Edit }
import tasks
import test_tabs { css }
import server/scenarios { TestClient, becomes_true }
import ./comments
import ./history
import ./main { play }
import ./people
import ./repairs
import ./write_ups { WriteUp }
import ./testing/accounts { invited, signed_in, team }
import ./testing/samples { lines, recall }
import ./testing/steps { approve_by, edit_script, latest, stage, tried, try_out }

test "a lead approves a repair whose trial agrees, and can take that back"
    with scenarios, test_tabs {
  play(() => {
    (ann, bo, lena) = team()
    tab = lena.open_tab("/repairs/{tried(ann, bo)}")
    expect tab.texts(css(".signer")) == ["ann", "bo", "Not yet", "Not yet"]
    expect not bo.open_tab("/repairs/1").is_visible("Approve version 1")
    tab.click("Approve version 1")
    expect tab.texts(css(".signer")) == ["ann", "bo", "lena", "Not yet"]
    expect try_out(bo, 1, [("stock", 1), ("batches", 3)]) fails e
      and e.message == "It has already been approved."
    expect bo.send(Server.approvals.take_back(latest(bo, 1), "No")) fails e and e.kind is :forbidden

    tab.click("Take back the approval")
    tab.type("Reason", "Wait for the stocktake.")
    tab.click("Take it back")
    expect tab.texts(css(".stage")) == ["Needs approval"]
      and tab.is_visible("Wait for the stocktake.")
  })
}

test "approval needs a trial that agrees, and a lead who isn't the author" with scenarios {
  play(() => {
    (ann, bo, lena) = team()
    _ = ann.send(Server.write_ups.add(recall()))
    expect approve_by(lena, 1) fails e and e.message == "This version hasn't been tried yet."
    try_out(bo, 1, [("stock", 3), ("batches", 12)])
    expect approve_by(lena, 1) fails e
      and e.message == "The trial's counts aren't the expected ones."

    // The lead may be the one who tries it.
    try_out(lena, 1, [("stock", 12), ("batches", 3)])
    expect approve_by(bo, 1) fails e and e.message == "Only a lead can approve a repair."
    approve_by(lena, 1)
    expect approve_by(lena, tried(lena, bo)) fails e
      and e.message == "Another lead has to approve your own repair."
  })
}

test "changing the script or a count cancels the trial and the approval, and a new title doesn't"
    with scenarios {
  play(() => {
    (ann, bo, lena) = team()
    approve_by(lena, tried(ann, bo))
    retitled = WriteUp { ..recall(), title: "Recall" }
    _ = ann.send(Server.write_ups.revise(1, Edit.of(recall(), retitled)))
    expect stage(ann, 1) is :approved

    edited = if each(true, false) {
      WriteUp { ..retitled, script: "{retitled.script} -- a comment" }
    } else {
      WriteUp { ..retitled, lines: lines([("stock", 12), ("batches", 4)]) }
    }

    _ = ann.send(Server.write_ups.revise(1, Edit.of(retitled, edited)))
    shown = ann.send(Server.repairs.one(1))
    expect shown.trial is none and shown.approval is none and shown.stage is :needs_trial
  })
}

test "the editor warns the author before an edit cancels anything" with scenarios, test_tabs {
  play(() => {
    (ann, bo, lena) = team()
    approve_by(lena, tried(ann, bo))
    tab = ann.open_tab("/repairs/1/edit")
    expect tab.is_visible(
      "Changing the script or its counts cancels bo's trial and lena's approval."
    )
  })
}

test "a lead can't approve a script that they haven't seen" with scenarios, test_tabs {
  play(() => {
    (ann, bo, lena) = team()
    tab = lena.open_tab("/repairs/{tried(ann, bo)}")
    as_it_was = latest(lena, 1)
    tab.hide()
    edit_script(ann, 1, "DELETE FROM stock")
    try_out(bo, 1, [("stock", 12), ("batches", 3)])
    expect lena.send(Server.approvals.approve(as_it_was)) fails e and e.code == "changed_elsewhere"

    // The page has caught up, but Lena may not have noticed.
    tab.show()
    expect becomes_true(15s, () => tab.is_visible("Go on with version 2"))
    expect not tab.is_visible("Approve version 2")
    tab.click("Go on with version 2")

    // A lesser change stops one press.
    bo.send(Server.comments.add(1, "That was all of staging's stock."))
    expect becomes_true(15s, () => tab.is_visible("That was all of staging's stock."))
    tab.click("Approve version 2")
    expect tab.has_text(css("body"), "has changed since") and stage(ann, 1) is :needs_approval
    tab.click("Approve version 2")
    expect stage(ann, 1) is :approved
  })
}

test "two approvals that race an edit approve the old script at most once, and never the new one"
    with scenarios {
  set_time_limit(120s)
  play(() => {
    ((ann, _), (lena, _), admin) = (invited("ann"), invited("lena", :lead), signed_in("admin"))
    approving = Server.approvals.approve(latest(lena, tried(ann, lena)))
    editing =
      Server.write_ups.revise(1, Edit.of(recall(), WriteUp { ..recall(), script: "SELECT 1" }))
    simulate(only: [], () => {
      statuses = tasks.map_index(3, i => match i {
        0 => ann.post_call(editing).status()
        1 => lena.post_call(approving).status()
        else => admin.post_call(approving).status()
      })

      deeds = ann.send(Server.history.list(1))[2..].map(it => copy it.deed)
      match statuses {
        [200, 403, 403] => expect deeds == ["saved version 2"]
        else => expect statuses is [200, 200, 403] | [200, 403, 200]
          and deeds == ["approved version 1", "saved version 2"]
      }

      expect stage(ann, 1) is :needs_trial
    })
  })
}

test "a lead who has been demoted or has left can't approve from the page that they had open"
    with scenarios {
  play(() => {
    ((ann, _), (lena, lena_id), admin) =
      (invited("ann"), invited("lena", :lead), signed_in("admin"))
    approving = Server.approvals.approve(latest(lena, tried(ann, lena)))
    admin.send(Server.people.set_role(lena_id, :developer))
    expect lena.send(approving) fails e and e.message == "Only a lead can approve a repair."
    admin.send(Server.people.set_role(lena_id, :lead))
    admin.send(Server.people.set_disabled(lena_id, true))
    expect lena.send(approving) fails e and e.kind is :signed_out
    expect stage(ann, 1) is :needs_approval
  })
}

test "the lead is told of this version's earlier trials that differed" with scenarios, test_tabs {
  play(() => {
    (ann, bo, lena) = team()
    _ = ann.send(Server.write_ups.add(recall()))
    try_out(bo, 1, [("stock", 1), ("batches", 3)])
    edit_script(ann, 1, "DELETE FROM stock")
    try_out(bo, 1, [("stock", 2), ("batches", 3)])
    try_out(bo, 1, [("stock", 12), ("batches", 3)])
    expect lena.open_tab("/repairs/1")
      .is_visible("1 earlier trial of this version got other counts. See the history.")
  })
}
