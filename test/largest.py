#!/usr/bin/env python3
"""Sends the built server the longest parts list, with the highest quantities and prices.

Four buyers record LINE_COUNT purchase lines at once. slow/run.sh runs it with the most allowed.
"""
import os
from concurrent.futures import ThreadPoolExecutor
from functools import partial

from cell import Cell
from service import call, running_server, timed

MAX_ITEMS, MAX_LINES, UNITS, PRICE = 10_000, 10_000, 100_000, 10_000_000
LINES = int(os.environ.get("LINE_COUNT", 400))
PARTS = int(os.environ.get("PARTS", 100))


def refused(status):
    """Returns a function like `timed`, which expects this status in place of the usual one."""

    def send(token, method, path, body=None, _usual=None, key=None):
        return timed(token, method, path, body, status, key)

    return send


def part(number):
    return f"part {number % PARTS}".ljust(100, "x")


def parts_list(station, size):
    return [
        {"station": f"{station} {n}".ljust(100, "x"), "part": part(n), "quantity": UNITS}
        for n in range(size)
    ]


def run():
    terms = {"unit_price": PRICE, "confirmed_fee": 0, "shipped_fee": PRICE, "received_fee": PRICE}
    cell = Cell("cell", terms=terms)

    def revise(based_on, items, send=timed):
        return cell.send_list(based_on, items, partial(send, key=f"{based_on}-{len(items)}"))

    def order(number, send=call):
        return cell.order(part(number), "shipped", UNITS, send)

    def receive(line, quantity, send=timed):
        return cell.deliver(line, "received", quantity, "x" * 100, send)

    revise(0, parts_list("old", MAX_ITEMS + 1), refused(400))
    revise(0, parts_list("old", MAX_ITEMS))
    with ThreadPoolExecutor(4) as buyers:
        list(buyers.map(order, range(LINES - 1)))
    last = order(LINES - 1, send=timed)["id"]
    if LINES == MAX_LINES:
        assert order(0, refused(409))["code"] == "too_many_lines"

    pasted = [
        item | {"part": f"{n}\u200b".rjust(100, "x")}
        for n, item in enumerate(parts_list("new", MAX_ITEMS))
    ]
    assert revise(1, pasted, refused(400))["field"] == "items[0].part"

    moved = revise(1, parts_list("new", MAX_ITEMS))
    assert moved["changes"] == []
    # That reply is too large to be kept, so a retry is only told that it was done.
    assert revise(1, parts_list("new", MAX_ITEMS), refused(409))["code"] == "already_done"
    assert sum(len(each["moves"]) for each in moved["differences"]) == MAX_ITEMS
    assert len(cell.get("revisions/2", timed)["items"]) == MAX_ITEMS

    changes = revise(2, [])["changes"]
    assert len(changes) == LINES
    cell.approve(changes[0], timed)
    assert len(timed(cell.supplier, "GET", "/supplier/changes")["items"]) == 1
    cell.answer(changes[0], "accept", timed)

    for listing in ["lines", "changes"]:
        assert len(cell.get(listing, timed)["items"]) == min(LINES, 500)
    coverage = cell.get("coverage", timed)["parts"]
    assert sum(each["surplus"] for each in coverage) == (LINES - 1) * UNITS
    waste = cell.get("waste", timed)["revisions"][2]
    assert waste["wasted"] == UNITS * PRICE
    assert waste["fees_pending"] == (LINES - 1) * UNITS * PRICE

    reference = "\u200b".rjust(60_000, "x")
    assert "U+200B" in cell.deliver(last, "received", 1, reference, refused(400))["error"]

    if LINES == MAX_LINES:
        assert receive(last, 1, refused(409))["code"] == "too_many_lines"
        whole = receive(last, UNITS)
        assert whole["line_id"] == last and cell.undo(whole, refused(409))["code"] == "too_many_lines"
    else:
        assert cell.undo(receive(last, UNITS - 1), timed)["line_id"] == last
        last = cell.undo(receive(last, UNITS), timed)["line_id"]
        assert receive(last, UNITS - 1)["line_id"] > last
    assert len(cell.get("deliveries", timed)["items"]) == 1
    assert cell.get("waste", timed)["revisions"][2] == waste

    assert revise(3, parts_list("old", MAX_ITEMS))["changes"] == []


with running_server():
    run()
