#!/usr/bin/env python3
"""Gives the longest sentence as many credits as it may have, through the built server."""
import datetime
import json
import os
import subprocess
import time
import urllib.error
import urllib.request

TOKEN = "the-admin-token-for-this-script"


def call(path, body=None):
    request = urllib.request.Request(
        f"http://127.0.0.1:{os.environ['PORT']}{path}",
        data=None if body is None else json.dumps(body).encode(),
        headers={"authorization": f"Bearer {TOKEN}", "content-type": "application/json"},
    )
    with urllib.request.urlopen(request, timeout=60) as reply:
        return json.loads(reply.read())


def wait_until_up():
    deadline = time.monotonic() + 120
    while True:
        try:
            return call("/me")
        except OSError:
            assert time.monotonic() < deadline, open("server.log").read()[-2000:]
            time.sleep(0.2)


def day(count):
    return str(datetime.date(2027, 3, 1) + datetime.timedelta(days=count))


def refusal_of_undated_loss(path):
    try:
        call(f"{path}/credits", {"days": -13, "reason": "a mistake"})
    except urllib.error.HTTPError as refusal:
        return json.load(refusal)["code"]


# Each credit has a day of its own, and they're entered latest first. The date needs them all.
def check():
    inmate = {
        "booking_number": "B-1",
        "name": "Lee",
        "unit": "C",
        "sentence_start": day(0),
        "sentence_days": 365_000,
    }
    path = f"/inmates/{call('/inmates', inmate)['id']}"
    for n in range(5_000, 0, -1):
        if n == 1:
            assert refusal_of_undated_loss(path) == "date_needed"
        call(f"{path}/credits", {"days": 13, "reason": "work", "effective_on": day(60 * n)})
    assert call(path)["release_date"] == day(300_000)
    assert refusal_of_undated_loss(path) == "quota"


settings = {"ADMIN_TOKEN": TOKEN, "TIME_ZONE": "UTC", "SMTP": "log", "MAIL_FROM": "records@example.gov"}
with open("server.log", "w") as log:
    server = subprocess.Popen([os.environ["PROGRAM"]], env=os.environ | settings, stdout=log, stderr=log)
try:
    wait_until_up()
    check()
finally:
    server.terminate()
    server.wait()
