#!/usr/bin/env python3
"""Checks that a large project can be revised again and again, on a database with no statistics.

Each part has one line of 100, and each revision needs one fewer of every part. Only the last is sent
unless SEND_ALL is set, since that takes minutes. slow/run.sh does send them all.
"""
import os

from cell import Cell
from database import needs_psql, stop_gathering_statistics
from service import call, running_server

PARTS, REVISIONS = int(os.environ.get("PARTS", 10_000)), int(os.environ.get("REVISIONS", 30))
SEND_ALL = "SEND_ALL" in os.environ
SURPLUS = REVISIONS - 1


def summary(changes):
    return [(each["status"], each["kind"], each["quantity"]) for each in changes]


needs_psql()
with running_server():
    stop_gathering_statistics()
    cell = Cell("cell", PARTS)
    cell.revise(100)
    if SEND_ALL:
        cell.order_each_part(100)
    else:
        cell.save_lines(100)
        cell.save_history(REVISIONS - 1)

    changes = cell.send_history(REVISIONS, ordered=100)
    assert summary(changes) == [("draft", "cancellation", SURPLUS)] * PARTS
    assert cell.waste() == [(0, 0)] * 2 + [(0, 10 * PARTS)] * SURPLUS

    assert cell.get("changes?status=draft")["items"] == changes[:500]
    coverage = cell.get("coverage")["parts"]
    assert [each["surplus"] for each in coverage] == [SURPLUS] * PARTS

    cut = changes[0]
    cell.approve(cut)
    sent = call(cell.supplier, "GET", "/supplier/changes?status=sent")["items"]
    assert sent == [cut | {"status": "sent"}]
    cell.answer(cut, "accept")
    assert cell.waste() == [(0, 0)] * 2 + [(10, 10 * PARTS - 10)] * SURPLUS

    changes = cell.revise(100)
    assert summary(changes) == [("draft", "increase", SURPLUS)]
    assert changes[0]["line_id"] == cut["line_id"]
    assert cell.waste() == [(0, 0)] * 2 + [(10, 0)] * SURPLUS + [(0, 0)]
