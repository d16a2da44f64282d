#!/usr/bin/env python3
"""Sends the built server the longest parts list, with the highest quantities and prices.

Four buyers record LINE_COUNT purchase lines at once. slow/most-lines.sh runs it with the most allowed.
"""
import os
import time
from concurrent.futures import ThreadPoolExecutor

from service import account, call, running_server

MAX_ITEMS, MAX_LINES, UNITS, PRICE = 10_000, 10_000, 100_000, 10_000_000
LINES = int(os.environ.get("LINE_COUNT", 400))
PARTS = int(os.environ.get("PARTS", 100))


def timed(token, method, path, body=None, status=200, key=None):
    start = time.monotonic()
    reply = call(token, method, path, body, status, key)
    print(f"{time.monotonic() - start:6.2f} s  {method} {path}", flush=True)
    return reply


def part(number):
    return f"part {number % PARTS}".ljust(100, "x")


def parts_list(station, size):
    return [
        {"station": f"{station} {n}".ljust(100, "x"), "part": part(n), "quantity": UNITS}
        for n in range(size)
    ]


def run():
    (_, lead), (_, engineer), (_, buyer) = map(account, ["lead", "engineer", "buyer"])
    supplier_id, supplier = account("supplier")
    cell = f"/projects/{call(lead, 'POST', '/projects', {'name': 'cell'}, 201)['id']}"

    def revise(based_on, items, status=201):
        body = {"based_on": based_on, "items": items}
        return timed(engineer, "POST", f"{cell}/revisions", body, status, f"{based_on}-{len(items)}")

    def deliver(line, quantity, status=201):
        body = {"status": "received", "quantity": quantity, "reference": "x" * 100}
        return timed(buyer, "POST", f"{cell}/lines/{line}/deliveries", body, status)

    def undo(delivery, status=200):
        return timed(buyer, "POST", f"{cell}/deliveries/{delivery['id']}/undo", status=status)

    def order(number, status=201, send=call):
        line = {"part": part(number), "supplier_id": supplier_id, "status": "shipped"}
        line |= {"quantity": UNITS, "unit_price": PRICE}
        line |= {"confirmed_fee": 0, "shipped_fee": PRICE, "received_fee": PRICE}
        return send(buyer, "POST", f"{cell}/lines", line, status)

    revise(0, parts_list("old", MAX_ITEMS + 1), 400)
    revise(0, parts_list("old", MAX_ITEMS))
    with ThreadPoolExecutor(4) as buyers:
        list(buyers.map(order, range(LINES - 1)))
    last = order(LINES - 1, send=timed)["id"]
    if LINES == MAX_LINES:
        assert order(0, 409)["code"] == "too_many_lines"

    pasted = [
        item | {"part": f"{n}\u200b".rjust(100, "x")}
        for n, item in enumerate(parts_list("new", MAX_ITEMS))
    ]
    assert revise(1, pasted, 400)["field"] == "items[0].part"

    moved = revise(1, parts_list("new", MAX_ITEMS))
    assert moved["changes"] == []
    # That reply is too large to be kept, so a retry is only told that it was done.
    assert revise(1, parts_list("new", MAX_ITEMS), 409)["code"] == "already_done"
    assert sum(len(each["moves"]) for each in moved["differences"]) == MAX_ITEMS
    assert len(timed(lead, "GET", f"{cell}/revisions/2")["items"]) == MAX_ITEMS

    changes = revise(2, [])["changes"]
    assert len(changes) == LINES
    timed(buyer, "POST", f"{cell}/changes/{changes[0]['id']}/approve")
    assert len(timed(supplier, "GET", "/supplier/changes")["items"]) == 1
    timed(supplier, "POST", f"/supplier/changes/{changes[0]['id']}/accept")

    for listing in ["lines", "changes"]:
        assert len(timed(lead, "GET", f"{cell}/{listing}")["items"]) == min(LINES, 500)
    coverage = timed(lead, "GET", f"{cell}/coverage")["parts"]
    assert sum(each["surplus"] for each in coverage) == (LINES - 1) * UNITS
    waste = timed(lead, "GET", f"{cell}/waste")["revisions"][2]
    assert waste["wasted"] == UNITS * PRICE
    assert waste["fees_pending"] == (LINES - 1) * UNITS * PRICE

    pasted = {"status": "received", "quantity": 1, "reference": "\u200b".rjust(60_000, "x")}
    assert "U+200B" in timed(buyer, "POST", f"{cell}/lines/{last}/deliveries", pasted, 400)["error"]

    if LINES == MAX_LINES:
        assert deliver(last, 1, 409)["code"] == "too_many_lines"
        whole = deliver(last, UNITS)
        assert whole["line_id"] == last and undo(whole, 409)["code"] == "too_many_lines"
    else:
        assert undo(deliver(last, UNITS - 1))["line_id"] == last
        last = undo(deliver(last, UNITS))["line_id"]
        assert deliver(last, UNITS - 1)["line_id"] > last
    assert len(timed(lead, "GET", f"{cell}/deliveries")["items"]) == 1
    assert timed(lead, "GET", f"{cell}/waste")["revisions"][2] == waste

    assert revise(3, parts_list("old", MAX_ITEMS))["changes"] == []


with running_server():
    run()
