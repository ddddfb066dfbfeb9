"""What the scripts share: starting the built server, waiting for it and calling it.

This file has no #! line, so it isn't run as a script itself. Several copies of the server can run
on one database. They're numbered from 0, and each has its own port and log.
"""
import contextlib
import glob
import json
import os
import subprocess
import time
import urllib.parse
import urllib.request

TOKEN = "the-admin-token-for-the-scripts"
SETTINGS = {"ADMIN_TOKEN": TOKEN, "TIME_ZONE": "UTC", "SMTP": "log", "MAIL_FROM": "records@example.gov"}


def port_of(copy):
    return int(os.environ["PORT"]) + copy


def call(path, body=None, method=None, copy=0, **query):
    """Sends a GET as the admin, or a POST if there's a body. A refusal raises an HTTPError."""
    if query:
        path += f"?{urllib.parse.urlencode(query)}"
    request = urllib.request.Request(
        f"http://127.0.0.1:{port_of(copy)}{path}",
        method=method,
        data=None if body is None else json.dumps(body).encode(),
        headers={"authorization": f"Bearer {TOKEN}", "content-type": "application/json"},
    )
    with urllib.request.urlopen(request, timeout=60) as reply:
        return json.loads(reply.read() or "null")


def every_item(path, **query):
    """Returns the items on all of a list's pages."""
    items = []
    while True:
        page = call(path, **query)
        items += page["items"]
        if not page.get("next"):
            return items
        query["after"] = page["next"]


def printed():
    """Returns all that the servers have printed since the script began."""
    return "".join(open(log).read() for log in sorted(glob.glob("server*.log")))


def wait_for(find, seconds=120):
    """Returns the first result of `find` that's true."""
    deadline = time.monotonic() + seconds
    while not (found := find()):
        assert time.monotonic() < deadline, f"timed out\n{printed()[-2000:]}"
        time.sleep(0.5)
    return found


def start(copy=0, **settings):
    """Returns the server's process, without waiting for it."""
    environment = os.environ | SETTINGS | settings | {"PORT": str(port_of(copy))}
    with open(f"server{copy}.log", "a") as log:
        return subprocess.Popen([os.environ["PROGRAM"]], env=environment, stdout=log, stderr=log)


def is_up(copy):
    try:
        return call("/me", copy=copy)
    except OSError:
        return False


@contextlib.contextmanager
def running(copies=1, **settings):
    """Starts the copies together, waits until they all answer, and stops them at the end."""
    servers = [start(copy, **settings) for copy in range(copies)]
    try:
        wait_for(lambda: all(is_up(copy) for copy in range(copies)), seconds=180)
        yield
    finally:
        for server in servers:
            server.terminate()
        for server in servers:
            server.wait()
