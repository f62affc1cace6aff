// Someone who leaves a repair's page, as to try its script, may come back to another version.
import calls { Edit }
import test_tabs { BrowserTab, css, open_tab }
import server/scenarios { TestClient, kill, start, wait }
import ./account { sign_in_by_form, signed_in }
import ./approvals { team, tried }
import ./history
import ./main { play }
import ./repairs
import ./trials { stage }
import ./write_ups { WriteUp, edit_script, lines, recall }

// What the "It has been edited" card says, or none if it isn't there.
fn card(tab: BrowserTab) -> Text? {
  if not tab.is_visible("It has been edited") { return none }
  tab.texts(css(".next-step .alert")).join(" ")
}

fn replaced(known: Int, by: Int) -> Text {
  "Version {by} has replaced version {known} since you last read it. Read its script and its counts before you go on."
}

fn type_counts(tab: BrowserTab) {
  tab.type("stock", "12")
  tab.type("batches", "3")
  tab.type("Where you tried it", "Staging")
}

fn has_empty_trial_form(tab: BrowserTab) -> Bool {
  tab.is_visible("Record the trial")
    and ["stock", "batches", "Where you tried it"].all(field => tab.value(field) == "")
}

fn deeds(member: TestClient, number: Int) -> List<Text> {
  member.send(Server.history.list(number)).map(it => "{it.name} {it.deed}")
}

test "an edit is told of after a restart and in another browser, until its reader goes on"
    with scenarios, test_tabs {
  play(() => {
    (ann, bo, _) = team()
    _ = ann.send(Server.write_ups.add(recall()))
    bo.open_tab("/repairs/1").close()
    edit_script(ann, 1, "DELETE FROM stock")
    kill()
    start([])

    tab = open_tab("/repairs/1", browser: "laptop")
    sign_in_by_form(tab, "bo", "a-password")
    expect card(tab) == replaced(1, 2) and not tab.is_visible("Record the trial")
    tab.reload()
    expect card(tab) == replaced(1, 2) and not tab.is_visible("Record the trial")
    tab.click("Go on with version 2")
    expect has_empty_trial_form(tab)
    tab.reload()
    expect has_empty_trial_form(tab)
    expect deeds(ann, 1) == ["ann wrote it up", "ann saved version 2"]
  })
}

test "a lead who comes back is told of two edits, and a newcomer and the author aren't"
    with scenarios, test_tabs {
  play(() => {
    (ann, bo, lena) = team()
    _ = ann.send(Server.write_ups.add(recall()))
    for member in [ann, lena] { member.open_tab("/repairs/1").close() }
    for id in [2, 3] { edit_script(ann, 1, "DELETE FROM stock WHERE id = {id}") }
    newcomer = bo.open_tab("/repairs/1")
    expect card(newcomer) is none
    type_counts(newcomer)
    newcomer.click("Record the trial")

    lead = lena.open_tab("/repairs/1")
    expect card(lead) == replaced(1, 3) and not lead.is_visible("Approve version 3")
    lead.click("Go on with version 3")
    lead.click("Approve version 3")

    author = ann.open_tab("/repairs/1")
    expect card(author) is none
    author.click("Start the run")
    expect stage(ann, 1) is :running
  })
}

test "a new count brings the card, and a new title doesn't" with scenarios, test_tabs {
  play(() => {
    (ann, bo, _) = team()
    _ = ann.send(Server.write_ups.add(recall()))
    tab = bo.open_tab("/repairs/1")
    tab.click("Tables")
    retitled = WriteUp { ..recall(), title: "Recall" }
    _ = ann.send(Server.write_ups.revise(1, Edit.of(recall(), retitled)))
    tab.visit("/repairs/1")
    expect card(tab) is none and has_empty_trial_form(tab)

    // What he types now mustn't come back in the next version's form.
    type_counts(tab)
    tab.click("Tables")
    recounted = WriteUp { ..retitled, lines: lines([("stock", 12), ("batches", 4)]) }
    _ = ann.send(Server.write_ups.revise(1, Edit.of(retitled, recounted)))
    if each(true, false) { tab.visit("/repairs/1") } else { tab.back() }
    expect card(tab) == replaced(1, 2)
    tab.click("Go on with version 2")
    expect has_empty_trial_form(tab)
  })
}

test "opening a repair puts nobody's screen out of date" with scenarios, test_tabs {
  play(() => {
    (ann, bo, lena) = team()
    tab = lena.open_tab("/repairs/{tried(ann, bo)}")
    _ = signed_in("admin").open_tab("/repairs/1")
    wait(20s)
    tab.click("Approve version 1")
    expect stage(ann, 1) is :approved
  })
}
