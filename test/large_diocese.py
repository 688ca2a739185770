#!/usr/bin/env python3
"""Runs the built program on a diocese larger than any real one, reorganizes and bills it, and raises its stipends."""
from decimal import ROUND_HALF_UP, Decimal

import service

PARISHES = 1000
CENT = Decimal("0.01")
office = service.Client()
call, add = office.call, office.add


def add_post(parish, funders, house=None):
    shares = [{"parish_id": funder, "amount": 5003} for funder in funders]
    return add("/posts", title="⛪" * 200, holder="Ann Lee", parish_id=parish, house_id=house,
               stipend=5003 * len(shares), contributions=shares)


def every(path):
    page = call("GET", path)
    yield from page["items"]
    while page.get("next"):
        page = call("GET", f"{path}?after={page['next']}")
        yield from page["items"]


def enact(predecessors, successors):
    scheme = add("/schemes", title="Review", predecessors=predecessors, successors=successors)
    plan = call("GET", f"/schemes/{scheme}/plan")
    assert call("POST", f"/schemes/{scheme}/enact", {"fingerprint": plan["fingerprint"]}) == plan
    assert call("GET", f"/schemes/{scheme}/plan") == plan

    for post in every("/posts"):
        funders = {each["parish_id"] for each in post["contributions"]}
        assert sum(each["amount"] for each in post["contributions"]) == post["stipend"]
        assert len(funders) == len(post["contributions"])
        assert funders.isdisjoint(predecessors) and post["parish_id"] not in predecessors


def bill(month):
    call("POST", "/billings", {"month": month, "confirm": True})


def raise_by(percent):
    factor = 1 + Decimal(str(percent)) / 100
    before = list(every("/posts"))
    totals = call("POST", "/rises", {"percent": percent})
    after = list(every("/posts"))
    assert totals == {"before": sum(post["stipend"] for post in before),
                      "after": sum(post["stipend"] for post in after)}

    for old, new in zip(before, after, strict=True):
        assert new["stipend"] == (old["stipend"] * factor).quantize(CENT, ROUND_HALF_UP)
        assert new["stipend"] == sum(each["amount"] for each in new["contributions"])
        for was, now in zip(old["contributions"], new["contributions"], strict=True):
            assert now["parish_id"] == was["parish_id"]
            assert abs(now["amount"] - was["amount"] * factor) < CENT


def check_balances(paid):
    billed = sum(each["total"] for each in every("/billings"))
    assert sum(each["balance"] for each in every("/balances")) == billed - paid


def reorganize():
    old = [add("/parishes", name="Old") for _ in range(PARISHES)]
    new = [add("/parishes", name="New") for _ in range(PARISHES // 2)]
    successors = [{"parish_id": each, "churches": [], "houses": [], "posts": []} for each in new]
    for i, parish in enumerate(old):
        for j in range(2):
            church = add("/churches", parish_id=parish, name="St Mary", weight=1 + (i + j) % 7)
            successors[(i + j) % len(new)]["churches"].append(church)
        house = add("/houses", parish_id=parish, address="The Vicarage")
        post = add_post(parish, [old[(i + j) % len(old)] for j in range(5)], house)
        successors[i % len(new)]["houses"].append(house)
        successors[i % len(new)]["posts"].append(post)
    successors[0]["posts"].append(add_post(old[0], old))

    # Every parish is divided in two, and then all of their successors are united.
    bill("2027-01")
    for parish in old[::10]:
        call("POST", f"/parishes/{parish}/payments", {"amount": 9000, "reference": "Cheque"})
    paid = 9000 * len(old[::10])
    enact(old, successors)
    check_balances(paid)
    bill("2027-02")
    whole = add("/parishes", name="Whole")
    churches = [church["id"] for church in every("/churches")]
    enact(new, [{"parish_id": whole, "churches": churches}])
    assert call("GET", f"/parishes/{whole}/obligations")["total"] == 5003 * 6 * PARISHES

    # Dividing that again gives every post a funder for each successor.
    parts = [add("/parishes", name="Part") for _ in range(20)]
    successors = [{"parish_id": part, "churches": churches[i::len(parts)]}
                  for i, part in enumerate(parts)]
    successors[0]["houses"] = [house["id"] for house in every("/houses")]
    successors[0]["posts"] = [post["id"] for post in every("/posts")]
    enact([whole], successors)
    assert call("GET", f"/parishes/{whole}/statement")["balance"] == 0

    raise_by(2.37)

    # This month has more charges than are recorded in one batch.
    bill("2027-03")
    check_balances(paid)
    transfer, *charges = every(f"/parishes/{parts[-1]}/statement")
    assert transfer["kind"] == "transfer"
    assert [each["post_id"] for each in charges] == successors[0]["posts"]


with service.running():
    reorganize()
