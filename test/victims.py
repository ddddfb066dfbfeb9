#!/usr/bin/env python3
"""Works through the built server's due list, with the most victims that a person may have, and a long log."""
import concurrent.futures
import datetime

from service import call, every_item, running, wait_for

VICTIMS = 1_000
LONGEST = "\U00020000" * 200


def victims_on(path):
    return [item["victim_id"] for item in every_item(path, limit=200)]


def enter(booking_number):
    inmate = {
        "booking_number": booking_number,
        "name": LONGEST,
        "unit": "C",
        "sentence_start": str(datetime.datetime.now(datetime.timezone.utc).date()),
        "sentence_days": 35,
    }
    return f"/inmates/{call('/inmates', inmate)['id']}"


def contact_about(path):
    return {"method": "phone", "release_date": call(path)["release_date"], "reached": True, "note": LONGEST}


# Two clerks give an email to victims who are owed a notice, while the mailer writes to the ones before.
def check_corrections(path, ids):
    def correct(id):
        longest = "\U00020001" * 200
        details = {"name": longest, "email": f"{id:064}@example.org", "phone": longest, "address": longest}
        call(f"{path}/victims/{id}", details, "PATCH")

    with concurrent.futures.ThreadPoolExecutor(2) as pool:
        list(pool.map(correct, ids[::50]))
    wait_for(lambda: victims_on("/notices/due") == sorted(set(ids) - set(ids[::50])))
    mailed = [notice["email"] for notice in call("/notices", limit=200)["items"] if notice["email"]]
    assert sorted(mailed) == [f"{id:064}@example.org" for id in ids[::50]]


def check_most_victims():
    path = enter(LONGEST)
    victim = {"name": LONGEST, "phone": LONGEST, "address": LONGEST}
    ids = [call(f"{path}/victims", victim)["id"] for _ in range(VICTIMS)]
    assert victims_on("/notices/due") == ids

    # Two clerks share the calls, so each has to wait for the other's change to the case.
    contact = contact_about(path)
    with concurrent.futures.ThreadPoolExecutor(2) as pool:
        list(pool.map(lambda id: call(f"{path}/victims/{id}/notices", contact), ids[::5]))
    assert sorted(victims_on("/notices")) == ids[::5]
    assert victims_on("/notices/due") == sorted(set(ids) - set(ids[::5]))
    call(f"{path}/victims/{ids[0]}/notices", contact | {"release_date": "9999-12-31", "other_date": True})
    assert victims_on("/notices/due") == sorted(set(ids) - set(ids[5::5]))

    call(f"{path}/credits", {"days": 1, "reason": "work"})
    assert victims_on("/notices/due") == ids
    check_corrections(path, ids)
    call(f"{path}/holds", {"agency": "Pine County", "reason": "warrant"})
    assert victims_on("/notices/due") == []


# A victim's log has no limit, so a change mustn't compare each of its notices with every other.
def check_long_log():
    path = enter("B-2")
    victim = call(f"{path}/victims", {"name": "Pat", "phone": "555-0100"})["id"]
    contact = contact_about(path)
    for _ in range(1_000):
        call(f"{path}/victims/{victim}/notices", contact)

    call(f"{path}/credits", {"days": 1, "reason": "work"})
    assert victims_on("/notices/due") == [victim]
    call(f"{path}/victims/{victim}/notices", contact_about(path))
    call(f"{path}/victims/{victim}", {"name": LONGEST}, "PATCH")
    assert victims_on("/notices/due") == []
    call(f"{path}/credits", {"days": -1, "reason": "a mistake"})
    assert victims_on("/notices/due") == [victim]


with running():
    check_most_victims()
    check_long_log()
