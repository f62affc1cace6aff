#!/usr/bin/env python3
"""Starts the built server on data from earlier builds, and then runs the largest corrections.
Some of those repairs are handed over, with the longest reason.

The build at commit 72a1703 saved the first fixture. Agata is the admin, and Kasia wrote every repair:
#1 has a mismatch in prices that she explained, and #2 has one in stock that nobody has.
#3 lists stock and #4 lists prices, and both are approved.

The build at commit 5379d74 added these to make the second:
#5 is approved and lists only prices, but changes stock after a PROMPT line.
#6 is approved, and was handed back to Kasia once Olek had saved version 2.
#7 awaits a correction in batches. Of its corrections, #8 and #9 are running, and #10 is approved.
"""
import json
import os
import pathlib
import subprocess
import urllib.error
import urllib.request

URL = os.environ["URL"]


class Member:
    def __init__(self, name):
        self.browser = urllib.request.build_opener(
            urllib.request.ProxyHandler({}), urllib.request.HTTPCookieProcessor()
        )
        self.call("account/sign_in", email=f"{name}@example.com", password="a-long-password")

    def call(self, route, **arguments):
        body, headers = json.dumps(arguments).encode(), {"content-type": "application/json"}
        request = urllib.request.Request(f"{URL}/_calls/{route}", body, headers)
        return json.load(self.browser.open(request, timeout=60))

    def repair(self, number):
        return self.call("repairs/one", number=number)

    def decide(self, route, number, **arguments):
        self.call(route, seen=self.repair(number)["revision"], **arguments)

    def hand_over(self, number, name):
        offered = self.call("handovers/candidates", number=number)
        [to] = [person["id"] for person in offered if person["name"] == name]
        self.decide("handovers/hand_over", number, to=to, reason="ż" * 4_000)

    def refusal_to_start(self, number):
        try:
            self.decide("runs/start", number)
        except urllib.error.HTTPError as refusal:
            return json.load(refusal)["message"]


def check_earlier_data(kasia, agata):
    assert [kasia.repair(number)["stage"] for number in (1, 2)] == ["explained", "mismatch"]
    assert kasia.repair(1)["allowed"] == agata.repair(1)["allowed"] == ["comment"]
    assert kasia.call("history/list", number=1)[-1]["remark"] == "One more was added."
    rows = kasia.browser.open(f"{URL}/downloads/log.csv").read().decode().splitlines()
    assert rows[1].endswith(";prices;5;5;6;One more was added.;;;;"), rows[1]
    assert kasia.refusal_to_start(4) is None

    held = "stock is on hold until the mismatch in repair #2 is explained."
    assert kasia.refusal_to_start(3) == held
    kasia.call("runs/explain", number=2, table="stock", finding="correct", text="I checked.")
    assert kasia.refusal_to_start(3) == held
    agata.decide("runs/accept", 2, table="stock")
    assert kasia.refusal_to_start(3) is None


def check_earlier_writer(kasia, agata):
    agata.decide("runs/call_off", 4, reason="It never ran.")
    agata.decide("approvals/take_back", 4, reason="To hand it over.")
    agata.hand_over(4, "Agata")
    shown = kasia.repair(4)
    assert (shown["author"], shown["written_up"]["name"]) == ("Agata", "Kasia")
    assert shown["allowed"] == ["comment"]


def check_largest_corrections(kasia, agata):
    tables = [f"table_{i}".ljust(256, "x") for i in range(50)]

    def lines(rows):
        return [{"table": table, "rows": rows} for table in tables]

    def run(number, rows):
        for name in ("Agata", "Kasia"):
            agata.hand_over(number, name)
        seen = {"number": number, "version": 1}
        agata.call("trials/record", seen=seen, lines=lines(1), place="Staging")
        agata.decide("approvals/approve", number)
        kasia.decide("runs/start", number)
        kasia.decide("runs/record", number, lines=lines(rows))

    script = "CALL mend()".ljust(200_000)
    write_up = {"title": "Large", "reason": "A test.", "script": script, "lines": lines(1)}
    explanation = {"finding": "needs_correcting", "text": "ż" * 4_000}
    number = kasia.call("write_ups/add", write_up=write_up)
    for _ in range(2):
        run(number, 2)
        for table in tables:
            kasia.call("runs/explain", number=number, table=table, **explanation)
            agata.decide("runs/accept", number, table=table)
        number = kasia.call("write_ups/correct", original=number, write_up=write_up)

    run(number, 1)
    for original in (number - 2, number - 1):
        mismatches = kasia.repair(original)["mismatches"]
        assert [mismatch["corrected_by"] for mismatch in mismatches] == [original + 1] * 50
    assert kasia.call("desk/show")["holds"] == []


def check_named_hold(kasia, agata):
    assert kasia.refusal_to_start(5) == "stock is on hold until the mismatch in repair #2 is explained."
    assert kasia.repair(5)["stage"] == "approved"

    # The largest script, with the name in every word but standing alone only at its very end.
    script = "-- ż " + "restock " * 24_998 + "STOCK"
    write_up = {"title": "Large", "reason": "A test.", "lines": [{"table": "prices", "rows": 1}]}
    for text, held in [(script, ["stock"]), (script + "2", [])]:
        number = kasia.call("write_ups/add", write_up=write_up | {"script": text})
        assert [hold["table"] for hold in agata.repair(number)["holds"]] == held


def check_handed_back(kasia, agata):
    assert kasia.repair(6)["known_version"] == 1
    assert kasia.refusal_to_start(6).startswith("It has been edited")
    kasia.call("known_versions/go_on", number=6, version=2)
    assert kasia.refusal_to_start(6) is None


def check_two_running_corrections(kasia, agata):
    assert kasia.refusal_to_start(10) == "Repair #8, another correction of the same repair, is running."
    for number in (8, 9):
        kasia.decide("runs/record", number, lines=[{"table": "batches", "rows": 2}])
    assert [kasia.repair(number)["stage"] for number in (7, 8, 9)] == ["corrected", "done", "done"]
    assert kasia.repair(7)["mismatches"][0]["corrected_by"] == 8
    assert kasia.refusal_to_start(10).startswith("Repair #7 awaits no correction")


def run_on(fixture, checks):
    os.mkdir(fixture, 0o700)
    archive = pathlib.Path(__file__).parent / f"fixtures/{fixture}.tar.gz"
    subprocess.run(["tar", "-xzf", archive, "-C", fixture], check=True)
    settings = {"DATA": fixture, "DATA_THERE": "1"}
    with subprocess.Popen(os.environ["PROGRAM"], env=os.environ | settings, stdout=subprocess.PIPE) as server:
        try:
            assert server.stdout.readline().startswith(b"ready")
            team = Member("kasia"), Member("agata")
            for check in checks:
                check(*team)
        finally:
            server.terminate()


run_on("before_findings", [check_earlier_data, check_earlier_writer, check_largest_corrections])
run_on("before_named_holds", [check_named_hold, check_handed_back, check_two_running_corrections])
