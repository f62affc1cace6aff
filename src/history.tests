import calls { Edit }
import test_tabs { css }
import server/scenarios { becomes_true, kill, start }
import ./main { play }
import ./write_ups { WriteUp }
import ./testing/accounts { invited }
import ./testing/samples { recall }
import ./testing/situations { busy_week }
import ./testing/steps { edit_script }

test "the history keeps each version and wording, through a restart" with scenarios, test_tabs {
  play(() => {
    (kasia, _) = invited("Kasia")
    _ = kasia.send(Server.write_ups.add(recall()))
    _ = kasia.send(Server.write_ups.revise(1, Edit.of(recall(), WriteUp {
      ..recall(),
      title: "Recall",
    })))

    edit_script(kasia, 1, "UPDATE stock SET sellable = 0 WHERE lot = 'L78';")
    edit_script(kasia, 1, "UPDATE stock SET sellable = 0 WHERE lot = 'L79';")
    kill()
    start([])

    tab = invited("Piotr").0.open_tab("/repairs/1")
    expect tab.texts(css(".deed")) == [
      "Kasia wrote it up",
      "Kasia reworded it",
      "Kasia saved version 2",
      "Kasia saved version 3",
    ]
    expect tab.has_text(css(".remark"), "Before, it read: Pull recalled syrup")
    tab.click("Compare with version 2")
    expect becomes_true(5s, () => tab.has_text(css(".history"), "L78"))
    expect tab.has_text(css(".history"), "L79") and not tab.has_text(css(".history"), "L77")
    expect kasia.send(Server.history.script_change(1, each(1, 4))) fails e and e.kind is :not_found
  })
}

test "the history shows the counts of each version, trial and run" with scenarios, test_tabs {
  play(() => {
    tab = busy_week().2.open_tab("/repairs/7")
    expect tab.texts(css(".tallies > span")) == ["batches 52", "batches 52", "batches 49"]
    tab.visit("/repairs/3")
    expect tab.texts(css(".happening-differed .tallies > span"))
      == ["batches 3", "stock 14", "stock_audit 14"]
    expect tab.texts(css(".sign-offs .differs strong")) == ["Run"]
    expect tab.texts(css(".mismatch.open .summary")) == ["stock changed 14, not 12"]
  })
}
