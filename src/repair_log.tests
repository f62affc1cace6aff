import test_tabs { css }
import server/scenarios { becomes_true }
import ./main { play }
import ./testing/situations { busy_week }

test "the log is searched, filtered, sorted and paged" with scenarios {
  play(() => {
    (kasia, _, _) = busy_week()
    all = Query {}
    cases: List<(Query, List<Int>)> = [
      (all, [9, 8, 7, 6, 5, 4, 3, 2, 1]),
      (all.with_search("lodz"), [4]),
      (all.with_search("a2612 kasia"), [3]),
      (all.with_search("#7"), [7]),
      (Query { filter: "stage:needs_approval,stage:done" }, [5, 4, 1]),
      (Query { filter: "tables:stock" }, [4, 3, 2]),
      (Query { filter: "tables:stock_audit" }, [3]),
      (Query { sort: "title" }, [8, 7, 5, 6, 3, 2, 9, 1, 4]),
      (Query { page: 2, page_size: 4 }, [5, 4, 3, 2]),
    ]

    for (query, numbers) in cases {
      expect kasia.send(Server.repair_log.search(query)).rows.map(line => line.number) == numbers
    }
  })
}

test "a line of the log says where a repair stands, and leads to it" with scenarios, test_tabs {
  play(() => {
    tab = busy_week().0.open_tab("/")
    tab.click("Log")
    tab.type(css("input[type=search]"), "negative")
    expect becomes_true(5s, () => tab.count(css("tbody tr")) == 1)
    expect tab.texts(css("tbody .badge")) == ["Needs approval", "On hold"]
    expect tab.texts(css("tbody td"))[3..] == ["stock", "Piotr", "Mar 1, 2027"]
    tab.click("Zero negative stock in Łódź")
    expect tab.address() == "/repairs/4"
  })
}
