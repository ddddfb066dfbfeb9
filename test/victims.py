#!/usr/bin/env python3
"""Works through the built server's due list, with the most victims that a person may have, and a long log."""
import concurrent.futures
import datetime
import json
import os
import subprocess
import time
import urllib.request

TOKEN = "the-admin-token-for-this-script"
VICTIMS = 1_000
LONGEST = "\U00020000" * 200


def call(path, body=None, method=None):
    request = urllib.request.Request(
        f"http://127.0.0.1:{os.environ['PORT']}{path}",
        method=method,
        data=None if body is None else json.dumps(body).encode(),
        headers={"authorization": f"Bearer {TOKEN}", "content-type": "application/json"},
    )
    with urllib.request.urlopen(request, timeout=60) as reply:
        return json.loads(reply.read() or "null")


def wait_until_up():
    deadline = time.monotonic() + 120
    while True:
        try:
            return call("/me")
        except OSError:
            assert time.monotonic() < deadline, open("server.log").read()[-2000:]
            time.sleep(0.2)


def victims_on(path):
    page = call(f"{path}?limit=200")
    items = page["items"]
    while page.get("next"):
        page = call(f"{path}?limit=200&after={page['next']}")
        items += page["items"]
    return [item["victim_id"] for item in items]


def enter(booking_number):
    inmate = {
        "booking_number": booking_number,
        "name": LONGEST,
        "unit": "C",
        "sentence_start": str(datetime.datetime.now(datetime.timezone.utc).date()),
        "sentence_days": 35,
    }
    return f"/inmates/{call('/inmates', inmate)['id']}"


def contact_about(path):
    return {"method": "phone", "release_date": call(path)["release_date"], "reached": True, "note": LONGEST}


# Two clerks give an email to victims who are owed a notice, while the mailer writes to the ones before.
def check_corrections(path, ids):
    def correct(id):
        longest = "\U00020001" * 200
        details = {"name": longest, "email": f"{id:064}@example.org", "phone": longest, "address": longest}
        call(f"{path}/victims/{id}", details, "PATCH")

    with concurrent.futures.ThreadPoolExecutor(2) as pool:
        list(pool.map(correct, ids[::50]))
    deadline = time.monotonic() + 120
    while victims_on("/notices/due") != sorted(set(ids) - set(ids[::50])):
        assert time.monotonic() < deadline, open("server.log").read()[-2000:]
        time.sleep(0.5)
    mailed = [notice["email"] for notice in call("/notices?limit=200")["items"] if notice["email"]]
    assert sorted(mailed) == [f"{id:064}@example.org" for id in ids[::50]]


def check_most_victims():
    path = enter(LONGEST)
    victim = {"name": LONGEST, "phone": LONGEST, "address": LONGEST}
    ids = [call(f"{path}/victims", victim)["id"] for _ in range(VICTIMS)]
    assert victims_on("/notices/due") == ids

    # Two clerks share the calls, so each has to wait for the other's change to the case.
    contact = contact_about(path)
    with concurrent.futures.ThreadPoolExecutor(2) as pool:
        list(pool.map(lambda id: call(f"{path}/victims/{id}/notices", contact), ids[::5]))
    assert sorted(victims_on("/notices")) == ids[::5]
    assert victims_on("/notices/due") == sorted(set(ids) - set(ids[::5]))
    call(f"{path}/victims/{ids[0]}/notices", contact | {"release_date": "9999-12-31", "other_date": True})
    assert victims_on("/notices/due") == sorted(set(ids) - set(ids[5::5]))

    call(f"{path}/credits", {"days": 1, "reason": "work"})
    assert victims_on("/notices/due") == ids
    check_corrections(path, ids)
    call(f"{path}/holds", {"agency": "Pine County", "reason": "warrant"})
    assert victims_on("/notices/due") == []


# A victim's log has no limit, so a change mustn't compare each of its notices with every other.
def check_long_log():
    path = enter("B-2")
    victim = call(f"{path}/victims", {"name": "Pat", "phone": "555-0100"})["id"]
    contact = contact_about(path)
    for _ in range(1_000):
        call(f"{path}/victims/{victim}/notices", contact)

    call(f"{path}/credits", {"days": 1, "reason": "work"})
    assert victims_on("/notices/due") == [victim]
    call(f"{path}/victims/{victim}/notices", contact_about(path))
    call(f"{path}/victims/{victim}", {"name": LONGEST}, "PATCH")
    assert victims_on("/notices/due") == []
    call(f"{path}/credits", {"days": -1, "reason": "a mistake"})
    assert victims_on("/notices/due") == [victim]


settings = {"ADMIN_TOKEN": TOKEN, "TIME_ZONE": "UTC", "SMTP": "log", "MAIL_FROM": "records@example.gov"}
with open("server.log", "w") as log:
    server = subprocess.Popen([os.environ["PROGRAM"]], env=os.environ | settings, stdout=log, stderr=log)
try:
    wait_until_up()
    check_most_victims()
    check_long_log()
finally:
    server.terminate()
    server.wait()
