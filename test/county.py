#!/usr/bin/env python3
"""Runs two copies of the built server on one database, with a large county's records.

SMTP=log makes each copy print its mail, so the test can count what was sent.
"""
import concurrent.futures
import datetime
import os
import time
import urllib.error

from service import call, every_item, printed, running, wait_for

INMATES = int(os.environ.get("INMATES", 1500))
TODAY = datetime.datetime.now(datetime.timezone.utc).date()


# Every fifth person is held, and every third has a victim. All are close enough to be owed a notice.
def enter(n):
    copy = n % 2
    inmate = {
        "booking_number": f"B{n}",
        "name": f"Person {n}",
        "unit": "ABCD"[n % 4],
        "sentence_start": str(TODAY),
        "sentence_days": 35,
    }
    path = f"/inmates/{call('/inmates', inmate, copy=copy)['id']}"
    if n % 5 == 0:
        call(f"{path}/holds", {"agency": "Pine County", "reason": "warrant"}, copy=copy)
    if n % 3 == 0:
        call(f"{path}/victims", {"name": f"V{n}", "email": f"v{n}@example.org"}, copy=copy)


# A list holds one of the few connections that clerks and the mailer need too. This takes the best
# of three tries, since the machine may be busy.
def is_quick(path, **query):
    for _ in range(3):
        began = time.monotonic()
        call(path, **query)
        if time.monotonic() - began < 2:
            return True
    return False


# Returns a filter that names the field as often as a filter may, each time with another value.
def widest_on(field):
    for term in [
        lambda n: f"{field}={n}",
        lambda n: f"{field}='{n}'",
        lambda n: f"{field}={2000 + n}-01-01",
        lambda n: f"{'not ' * (n % 2)}{field} and id={n}",
    ]:
        try:
            call("/inmates", filter=term(1))
        except urllib.error.HTTPError as refusal:
            assert refusal.code == 400  # The field is of another kind.
            continue
        terms = [term(n) for n in range(499 // (1 + term(1).count(" and ")))]
        return " or ".join(terms)[:8000].rpartition(" or ")[0]
    raise AssertionError(f"no filter fits {field}")


# The fields come from a reply, so this covers any that's added later.
def check_every_field_is_quick():
    slow = [
        (path, field)
        for field in call("/inmates", limit=1)["items"][0]
        for path in ["/inmates", "/releases", "/transfers"]
        if not is_quick(path, filter=widest_on(field), sort=field)
    ]
    assert slow == [], slow


# Each of these is as wide as a filter may be. Everyone who is held passes all of its tests, or none.
def check_agency_filters_are_quick():
    for term in [
        "held_for!='{}'",
        "held_for='Pine County'",
        "held_for in('Pine County','{}')",
        "held_for starts_with '{}'",
        "held_for starts_with 'p'",
    ]:
        for joiner in [" or ", " and "]:
            widest = joiner.join(term.format(n) for n in range(499))[:8000].rpartition(joiner)[0]
            assert is_quick("/transfers", filter=widest, sort="name"), (term, joiner)
    names = ",".join(f"'{n}'" for n in range(1299))
    assert is_quick("/transfers", filter=f"held_for in({names})", sort="name")


def check():
    with concurrent.futures.ThreadPoolExecutor(4) as pool:
        list(pool.map(enter, range(INMATES)))

    def numbers(people):
        return sorted(int(person["booking_number"][1:]) for person in people)

    # This has as many comparisons as a filter may, once the sort key is counted.
    widest = " or ".join(["is_held"] + [f"id != {n}" for n in range(498)])
    view = call("/views", {"name": "Widest", "filter": widest})["id"]
    assert numbers(every_item(f"/views/{view}/releases")) == [n for n in range(INMATES) if n % 5]
    assert numbers(every_item(f"/views/{view}/transfers")) == list(range(0, INMATES, 5))

    assert is_quick("/inmates", filter=" or ".join(f"held_for = '{n}'" for n in range(380)))
    check_agency_filters_are_quick()
    check_every_field_is_quick()

    owed = [n for n in range(0, INMATES, 3) if n % 5]
    wait_for(lambda: sum(1 for notice in every_item("/notices") if notice["sent_at"]) >= len(owed), seconds=180)
    logged = sorted(notice["email"] for notice in every_item("/notices"))
    assert logged == sorted(f"v{n}@example.org" for n in owed)
    assert every_item("/releases", filter="notice_late") == []

    assert printed().count("Dear V") == len(owed), printed()[-2000:]


with running(copies=2):
    check()
