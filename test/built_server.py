"""What the scripts in this folder share: starting the built server, and calling it as someone.

This has no #! line, so it isn't run as a script itself.
"""
import contextlib
import json
import os
import pathlib
import subprocess
import urllib.error
import urllib.request

URL = os.environ["URL"]
PASSWORD = "a-long-password"


@contextlib.contextmanager
def serving(fixture=None):
    """Runs the server on a copy of the fixture's data, or else empty, with Agata as its admin."""
    if fixture:
        os.mkdir(fixture, 0o700)
        archive = pathlib.Path(__file__).parent / f"fixtures/{fixture}.tar.gz"
        subprocess.run(["tar", "-xzf", archive, "-C", fixture], check=True)
        settings = {"DATA": fixture, "DATA_THERE": "1"}
    else:
        settings = {"ADMIN_EMAIL": "agata@example.com", "ADMIN_PASSWORD": PASSWORD}

    with subprocess.Popen(os.environ["PROGRAM"], env=os.environ | settings, stdout=subprocess.PIPE) as server:
        try:
            assert server.stdout.readline().startswith(b"ready")
            yield
        finally:
            server.terminate()


def refusal(call, *arguments, **named):
    """Makes the call, and returns why it was refused, or None if it wasn't."""
    try:
        call(*arguments, **named)
    except urllib.error.HTTPError as error:
        return json.load(error)["message"]


class Member:
    """Someone who is signed in."""

    def __init__(self, name):
        self.browser = urllib.request.build_opener(
            urllib.request.ProxyHandler({}), urllib.request.HTTPCookieProcessor()
        )
        self.call("account/sign_in", email=f"{name}@example.com", password=PASSWORD)

    def call(self, route, **arguments):
        body, headers = json.dumps(arguments).encode(), {"content-type": "application/json"}
        request = urllib.request.Request(f"{URL}/_calls/{route}", body, headers)
        return json.load(self.browser.open(request, timeout=60))

    def download(self, path):
        return self.browser.open(f"{URL}/downloads/{path}", timeout=60).read()

    def repair(self, number):
        return self.call("repairs/one", number=number)

    def decide(self, route, number, **arguments):
        self.call(route, seen=self.repair(number)["revision"], **arguments)

    def hand_over(self, number, name):
        """Hands the repair over, with the longest reason."""
        offered = self.call("handovers/candidates", number=number)
        [to] = [person["id"] for person in offered if person["name"] == name]
        self.decide("handovers/hand_over", number, to=to, reason="ż" * 4_000)
