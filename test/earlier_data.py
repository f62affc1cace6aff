#!/usr/bin/env python3
"""Starts the built server on data from earlier builds.

The build at commit 72a1703 saved the first fixture. Agata is the admin, and Kasia wrote every repair:
#1 has a mismatch in prices that she explained, and #2 has one in stock that nobody has.
#3 lists stock and #4 lists prices, and both are approved.

The build at commit 5379d74 added these to make the second:
#5 is approved and lists only prices, but changes stock after a PROMPT line.
#6 is approved, and was handed back to Kasia once Olek had saved version 2.
#7 awaits a correction in batches. Of its corrections, #8 and #9 are running, and #10 is approved.
"""
from built_server import Member, refusal, serving


def refusal_to_start(author, number):
    return refusal(author.decide, "runs/start", number)


def check_earlier_data(kasia, agata):
    assert [kasia.repair(number)["stage"] for number in (1, 2)] == ["explained", "mismatch"]
    assert kasia.repair(1)["allowed"] == agata.repair(1)["allowed"] == ["comment"]
    assert kasia.call("history/list", number=1)[-1]["remark"] == "One more was added."
    rows = kasia.download("log.csv").decode().splitlines()
    assert rows[1].endswith(";prices;5;5;6;One more was added.;;;;"), rows[1]
    assert refusal_to_start(kasia, 4) is None

    held = "stock is on hold until the mismatch in repair #2 is explained."
    assert refusal_to_start(kasia, 3) == held
    kasia.call("runs/explain", number=2, table="stock", finding="correct", text="I checked.")
    assert refusal_to_start(kasia, 3) == held
    agata.decide("runs/accept", 2, table="stock")
    assert refusal_to_start(kasia, 3) is None


def check_earlier_writer(kasia, agata):
    agata.decide("runs/call_off", 4, reason="It never ran.")
    agata.decide("approvals/take_back", 4, reason="To hand it over.")
    agata.hand_over(4, "Agata")
    shown = kasia.repair(4)
    assert (shown["author"], shown["written_up"]["name"]) == ("Agata", "Kasia")
    assert shown["allowed"] == ["comment"]


def check_named_hold(kasia, agata):
    assert refusal_to_start(kasia, 5) == "stock is on hold until the mismatch in repair #2 is explained."
    assert kasia.repair(5)["stage"] == "approved"

    # The largest script, with the name in every word but standing alone only at its very end.
    script = "-- ż " + "restock " * 24_998 + "STOCK"
    write_up = {"title": "Large", "reason": "A test.", "lines": [{"table": "prices", "rows": 1}]}
    for text, held in [(script, ["stock"]), (script + "2", [])]:
        number = kasia.call("write_ups/add", write_up=write_up | {"script": text})
        assert [hold["table"] for hold in agata.repair(number)["holds"]] == held


def check_handed_back(kasia):
    assert kasia.repair(6)["known_version"] == 1
    assert refusal_to_start(kasia, 6).startswith("It has been edited")
    kasia.call("known_versions/go_on", number=6, version=2)
    assert refusal_to_start(kasia, 6) is None


def check_two_running_corrections(kasia):
    assert refusal_to_start(kasia, 10) == "Repair #8, another correction of the same repair, is running."
    for number in (8, 9):
        kasia.decide("runs/record", number, lines=[{"table": "batches", "rows": 2}])
    assert [kasia.repair(number)["stage"] for number in (7, 8, 9)] == ["corrected", "done", "done"]
    assert kasia.repair(7)["mismatches"][0]["corrected_by"] == 8
    assert refusal_to_start(kasia, 10).startswith("Repair #7 awaits no correction")


with serving("before_findings"):
    kasia, agata = Member("kasia"), Member("agata")
    check_earlier_data(kasia, agata)
    check_earlier_writer(kasia, agata)

with serving("before_named_holds"):
    kasia, agata = Member("kasia"), Member("agata")
    check_named_hold(kasia, agata)
    check_handed_back(kasia)
    check_two_running_corrections(kasia)
