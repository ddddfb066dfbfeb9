#!/usr/bin/env python3
"""Gives the longest sentence as many credits as it may have, through the built server."""
import datetime
import json
import urllib.error

from service import call, running


def day(count):
    return str(datetime.date(2027, 3, 1) + datetime.timedelta(days=count))


def refusal_of_undated_loss(path):
    try:
        call(f"{path}/credits", {"days": -13, "reason": "a mistake"})
    except urllib.error.HTTPError as refusal:
        return json.load(refusal)["code"]


# Each credit has a day of its own, and they're entered latest first. The date needs them all.
def check():
    inmate = {
        "booking_number": "B-1",
        "name": "Lee",
        "unit": "C",
        "sentence_start": day(0),
        "sentence_days": 365_000,
    }
    path = f"/inmates/{call('/inmates', inmate)['id']}"
    for n in range(5_000, 0, -1):
        if n == 1:
            assert refusal_of_undated_loss(path) == "date_needed"
        call(f"{path}/credits", {"days": 13, "reason": "work", "effective_on": day(60 * n)})
    assert call(path)["release_date"] == day(300_000)
    assert refusal_of_undated_loss(path) == "quota"


with running():
    check()
