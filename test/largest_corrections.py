#!/usr/bin/env python3
"""Runs a chain of the largest corrections on the built server, handing each over and back first."""
from built_server import Member, serving


def check_largest_corrections(kasia, agata):
    tables = [f"table_{i}".ljust(256, "x") for i in range(50)]

    def lines(rows):
        return [{"table": table, "rows": rows} for table in tables]

    def run(number, rows):
        for name in ("Agata", "Kasia"):
            agata.hand_over(number, name)
        seen = {"number": number, "version": 1}
        agata.call("trials/record", seen=seen, lines=lines(1), place="Staging")
        agata.decide("approvals/approve", number)
        kasia.decide("runs/start", number)
        kasia.decide("runs/record", number, lines=lines(rows))

    earlier_holds = kasia.call("desk/show")["holds"]
    script = "CALL mend()".ljust(200_000)
    write_up = {"title": "Large", "reason": "A test.", "script": script, "lines": lines(1)}
    explanation = {"finding": "needs_correcting", "text": "ż" * 4_000}
    number = kasia.call("write_ups/add", write_up=write_up)
    for _ in range(2):
        run(number, 2)
        for table in tables:
            kasia.call("runs/explain", number=number, table=table, **explanation)
            agata.decide("runs/accept", number, table=table)
        number = kasia.call("write_ups/correct", original=number, write_up=write_up)

    run(number, 1)
    for original in (number - 2, number - 1):
        mismatches = kasia.repair(original)["mismatches"]
        assert [mismatch["corrected_by"] for mismatch in mismatches] == [original + 1] * 50
    assert kasia.call("desk/show")["holds"] == earlier_holds


# This fixture already has two accounts, and none of these tables.
with serving("before_findings"):
    check_largest_corrections(Member("kasia"), Member("agata"))
