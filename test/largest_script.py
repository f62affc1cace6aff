#!/usr/bin/env python3
"""Saves and edits the largest script on the built server, and checks the copy that it hands back."""
import hashlib
import json
import os
import subprocess
import urllib.error
import urllib.request

LIMIT = 200_000
ADMIN = {"email": "admin@example.com", "password": "a-long-password"}
browser = urllib.request.build_opener(
    urllib.request.ProxyHandler({}), urllib.request.HTTPCookieProcessor()
)


def call(name, **arguments):
    request = urllib.request.Request(
        f"{os.environ['URL']}/_calls/{name}",
        json.dumps(arguments).encode(),
        {"content-type": "application/json"},
    )
    return json.load(browser.open(request, timeout=60))


def write_up(size, quantity):
    line = f"UPDATE stock SET qty = {quantity} WHERE city = 'Łódź';\n".encode()
    script = (line * (size // len(line))).ljust(size).decode()
    lines = [{"table": "stock", "rows": 1}]
    return {"title": "Large", "reason": "A test.", "script": script, "lines": lines}


def refusal_of(write_up):
    try:
        call("write_ups/add", write_up=write_up)
    except urllib.error.HTTPError as refusal:
        return json.load(refusal)["message"]
    raise AssertionError("a write-up that should have been refused was saved")


def check():
    call("account/sign_in", **ADMIN)
    first, second = write_up(LIMIT, 1), write_up(LIMIT, 2)
    number = call("write_ups/add", write_up=first)
    call("write_ups/revise", number=number, change={"was": first, "now": second})

    downloaded = browser.open(f"{os.environ['URL']}/downloads/scripts/{number}").read()
    assert downloaded == second["script"].encode()
    assert call("repairs/one", number=number)["fingerprint"] == hashlib.sha256(downloaded).hexdigest()

    assert refusal_of(write_up(LIMIT + 1, 1)) == "Paste a script of up to 200 KB."

    # Each of these is read to its end, where there's a table that isn't listed.
    last = "; DELETE b FROM batches b"
    for piece in [r"UPDATE s SET a = 'it\'s', b = $$it's$$ FROM stock s;", "DELETE *,", "(", "$$"]:
        script = piece * ((LIMIT - len(last)) // len(piece)) + last
        assert refusal_of(first | {"script": script}).startswith("The script changes batches,")


settings = {"ADMIN_EMAIL": ADMIN["email"], "ADMIN_PASSWORD": ADMIN["password"]}
with subprocess.Popen(os.environ["PROGRAM"], env=os.environ | settings, stdout=subprocess.PIPE) as server:
    try:
        assert server.stdout.readline().startswith(b"ready")
        check()
    finally:
        server.terminate()
