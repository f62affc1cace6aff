import test_tabs { css }
import server/scenarios
import ./approvals
import ./main { play }
import ./testing/accounts { team }
import ./testing/steps { latest, tried }

test "a comment goes in the history, and stops an approval from a lead who hasn't seen it"
    with scenarios, test_tabs {
  play(() => {
    (kasia, piotr, marta) = team()
    before_comment = latest(marta, tried(kasia, piotr))
    tab = piotr.open_tab("/repairs/1")
    tab.type("Comment", "Wait, my copy was a week old.")
    tab.click("Add the comment")
    expect tab.texts(css(".deed")).last() == "Piotr commented" and tab.value("Comment") == ""
    expect tab.texts(css(".remark")).last() == "Wait, my copy was a week old."

    expect marta.send(Server.approvals.approve(before_comment)) fails e
      and e.code == "changed_elsewhere"
    expect piotr.send(Server.comments.add(2, "Hello?")) fails e and e.kind is :not_found
  })
}
