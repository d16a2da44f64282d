#!/usr/bin/env python3
"""Checks that a large project can be revised again and again, on a database with no statistics.

Each part has one line of 100, and each revision needs one fewer of every part. Only the last is sent
unless SEND_ALL is set, since that takes minutes. slow/no-statistics.sh does send them all.
"""
import os
import time

from row_counts import Cell, needs_psql, stop_gathering_statistics
from service import call, expect_no_stall, running_server

PARTS, REVISIONS = int(os.environ.get("PARTS", 10_000)), int(os.environ.get("REVISIONS", 30))
SEND_ALL = "SEND_ALL" in os.environ
SURPLUS = REVISIONS - 1


def summary(changes):
    return [(each["status"], each["kind"], each["quantity"]) for each in changes]


def waste():
    """What's wasted and what's pending, for each revision."""
    report = call(cell.lead, "GET", f"{cell.path}/waste")
    return [(each["wasted"], each["fees_pending"]) for each in report["revisions"]]


needs_psql()
with running_server():
    stop_gathering_statistics()
    cell = Cell("cell", PARTS, quantity=100, is_ordered=SEND_ALL)
    if not SEND_ALL:
        cell.save_lines(100)
        cell.save_history(REVISIONS - 1)

    seconds = {}
    for number in range(cell.revisions + 1, REVISIONS + 1):
        start = time.monotonic()
        changes = cell.changes_for(101 - number)
        seconds[number] = time.monotonic() - start
        print(f"{seconds[number]:6.2f} s  revision {number}", flush=True)
    expect_no_stall(seconds)
    assert summary(changes) == [("draft", "cancellation", SURPLUS)] * PARTS
    assert waste() == [(0, 0)] + [(0, 10 * PARTS)] * SURPLUS

    assert call(cell.lead, "GET", f"{cell.path}/changes?status=draft")["items"] == changes[:500]
    coverage = call(cell.lead, "GET", f"{cell.path}/coverage")["parts"]
    assert [each["surplus"] for each in coverage] == [SURPLUS] * PARTS

    cut = changes[0]
    cell.approve(cut["id"])
    sent = call(cell.supplier, "GET", "/supplier/changes?status=sent")["items"]
    assert sent == [cut | {"status": "sent"}]
    cell.answer(cut["id"], "accept")
    assert waste() == [(0, 0)] + [(10, 10 * PARTS - 10)] * SURPLUS

    changes = cell.changes_for(100)
    assert summary(changes) == [("draft", "increase", SURPLUS)]
    assert changes[0]["line_id"] == cut["line_id"]
    assert waste() == [(0, 0)] + [(10, 0)] * SURPLUS + [(0, 0)]
