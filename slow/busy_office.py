#!/usr/bin/env python3
"""Enacts, raises and bills in a large diocese, first alone and then while other clerks edit or pay.

It takes a few minutes, so `stet test --scripts` doesn't run it. After `stet build`:

    DATA=$(mktemp -d) PORT=8090 PROGRAM=tmp/main sh kit/bin/with-database slow/busy_office.py
"""
import collections
import itertools
import pathlib
import sys
import threading
import time
from concurrent.futures import ThreadPoolExecutor

sys.path.insert(0, str(pathlib.Path(__file__).resolve().parent.parent / "test"))
import service

PARISHES = 1000
SHARED_POSTS = 100
TIMEOUT = 300  # Any write may wait behind a long one.
office = service.Client(timeout=TIMEOUT)
call, add = office.call, office.add


def new_clerk():
    return call("POST", f"/accounts/{add('/accounts', name='Clerk', role='office')}/token")["token"]


# Each parish, its church and its vicar's post have the same id.
def set_up():
    for _ in range(PARISHES):
        parish = add("/parishes", name="Old")
        add("/churches", parish_id=parish, name="St Mary", weight=1)
        add("/posts", title="Vicar", holder="Ann Lee", parish_id=parish, stipend=30_000,
            contributions=[{"parish_id": parish, "amount": 30_000}])
    shares = [{"parish_id": parish, "amount": 50} for parish in range(1, PARISHES + 1)]
    for _ in range(SHARED_POSTS):
        add("/posts", title="Chaplain", stipend=50 * PARISHES, contributions=shares)


# Each of these returns a request to time, and the status that it should get.
def enactment(parishes=itertools.count(1)):
    parish = next(parishes)
    successor = {"parish_id": add("/parishes", name="New"), "churches": [parish]}
    scheme = add("/schemes", title="Rename", predecessors=[parish], successors=[successor])
    fingerprint = call("GET", f"/schemes/{scheme}/plan")["fingerprint"]
    return f"/schemes/{scheme}/enact", {"fingerprint": fingerprint}, 200


def rise():
    return "/rises", {"percent": 1}, 200


def billing(months=itertools.count(1)):
    return "/billings", {"month": f"2027-{next(months):02}", "confirm": True}, 201


# Each of these is one clerk's work, outside any scheme. It returns the statuses that were wrong.
def edit(number, clerk, done):
    wrong = []
    for turn in itertools.count():
        status, _ = clerk.send("PATCH", f"/posts/{PARISHES - number}", {"holder": f"Priest {turn}"})
        wrong += [status] * (status != 200)
        if done.wait(1):
            return wrong


def pay(number, clerk, done):
    wrong = []
    while not done.is_set():
        body = {"amount": 1, "reference": "Cheque"}
        status, _ = clerk.send("POST", f"/parishes/{PARISHES - number}/payments", body)
        wrong += [status] * (status != 201)
    return wrong


# Returns how long the request took, and whatever was refused.
def time_among(request, work, tokens):
    path, body, expected = request()
    done = threading.Event()
    with ThreadPoolExecutor(max(len(tokens), 1)) as pool:
        clerks = [pool.submit(work, number, service.Client(token, TIMEOUT), done)
                  for number, token in enumerate(tokens)]
        try:
            time.sleep(0.5)
            started = time.monotonic()
            status, _ = office.send("POST", path, body)
            took = time.monotonic() - started
        finally:
            done.set()
    refused = collections.Counter(("a clerk", each) for clerk in clerks for each in clerk.result())
    if status != expected:
        refused[path, status] += 1
    return took, dict(refused)


def run():
    set_up()
    tokens = [new_clerk() for _ in range(8)]
    failures = 0
    for request in [enactment, rise, billing]:
        alone, refused = time_among(request, None, [])
        assert not refused, refused
        for work, clerks in [(edit, tokens[:1]), (pay, tokens)]:
            took, refused = time_among(request, work, clerks)
            print(f"{request.__name__}: {alone:.1f} s alone, {took:.1f} s while others",
                  work.__name__, refused or "", flush=True)
            failures += bool(refused) or took > 1.5 * alone + 1
    assert failures == 0


with service.running():
    run()
