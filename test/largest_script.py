#!/usr/bin/env python3
"""Saves and edits the largest script on the built server, and checks the copy that it hands back."""
import hashlib

from built_server import Member, refusal, serving

LIMIT = 200_000


def write_up(size, quantity):
    line = f"UPDATE stock SET qty = {quantity} WHERE city = 'Łódź';\n".encode()
    script = (line * (size // len(line))).ljust(size).decode()
    lines = [{"table": "stock", "rows": 1}]
    return {"title": "Large", "reason": "A test.", "script": script, "lines": lines}


def check_largest_script(agata):
    def refusal_of(write_up):
        return refusal(agata.call, "write_ups/add", write_up=write_up)

    first, second = write_up(LIMIT, 1), write_up(LIMIT, 2)
    number = agata.call("write_ups/add", write_up=first)
    agata.call("write_ups/revise", number=number, change={"was": first, "now": second})

    downloaded = agata.download(f"scripts/{number}")
    assert downloaded == second["script"].encode()
    assert agata.repair(number)["fingerprint"] == hashlib.sha256(downloaded).hexdigest()

    assert refusal_of(write_up(LIMIT + 1, 1)) == "Paste a script of up to 200 KB."

    # Each of these is read to its end, where there's a table that isn't listed.
    last = "; DELETE b FROM batches b"
    for piece in [r"UPDATE s SET a = 'it\'s', b = $$it's$$ FROM stock s;", "DELETE *,", "(", "$$"]:
        script = piece * ((LIMIT - len(last)) // len(piece)) + last
        assert refusal_of(first | {"script": script}).startswith("The script changes batches,")


with serving():
    check_largest_script(Member("agata"))
