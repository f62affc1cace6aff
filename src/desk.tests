import test_tabs { css }
import server/scenarios { TestClient, becomes_true }
import ./main { play }
import ./testing/accounts { invited }
import ./testing/situations { busy_week }
import ./testing/steps { agree_on, approve_by, tasks_of }

test "each person's desk has just what they can move forward" with scenarios {
  play(() => {
    (kasia, piotr, marta) = busy_week()
    expect tasks_of(kasia) == [(3, :explain), (6, :record_trial), (7, :revise)]
    expect tasks_of(piotr) == [(9, :record_run)]
    expect tasks_of(marta) == [(3, :explain), (5, :approve), (6, :record_trial)]
    expect piotr.send(Server.desk.show()).others.map(it => it.number) == [3, 2, 4, 5, 6, 7]
  })
}

test "the desk shows the figures and the holds, and follows the team's work"
    with scenarios, test_tabs {
  play(() => {
    (kasia, piotr, marta) = busy_week()
    tab = piotr.open_tab("/")
    expect tab.texts(css(".stats dd")) == ["2", "2", "2", "1"]
    expect tab.texts(css(".hold")) == ["On hold: stock awaits an explanation of repair #3."]
    expect tab.texts(css("li:has(.held) .title"))
      == ["Release orphaned reservations", "Zero negative stock in Łódź"]
    expect tab.texts(css(".waiting")) == ["1"]

    agree_on(kasia, marta, 3, "stock", :correct)
    expect becomes_true(15s, () => tab.texts(css(".prompt")) == ["Run it", "Record counts"])
    expect tab.texts(css(".stats dd")) == ["2", "2", "2", "0"] and tab.count(css(".held")) == 0
    expect tab.texts(css(".waiting")) == ["2"]

    // No two figures are the same after this, so none can stand in for another.
    approve_by(marta, 4)
    expect becomes_true(15s, () => tab.texts(css(".stats dd")) == ["2", "1", "3", "0"])
  })
}

test "an empty desk says so" with scenarios, test_tabs {
  play(() => {
    tab = invited("Kasia").0.open_tab("/")
    expect tab.is_visible("Nothing is waiting for you.") and tab.count(css(".waiting")) == 0
  })
}
