#!/usr/bin/env python3
"""Checks that a project of the largest size still works after a long history.

Each part has one line, and each revision needs one fewer of every part. That's saved without the
server, since sending it takes minutes. slow/many-revisions.py does send one.

The history is more than a request has the memory to hold, and no two lines have the same terms.
"""
from cell import USUAL_TERMS, Cell
from database import needs_psql, sql
from service import running_server

PARTS, REVISIONS, UNITS = 10_000, 110, 125

# The fee of part n is n, so it's cheaper to keep the surplus of those above this.
PRICE = 9_000
WASTED, PENDING = PRICE * (PARTS - 1 - PRICE), sum(range(PRICE + 1))


def expect_waste(cell, last_blamed):
    unblamed = cell.revisions - last_blamed
    assert cell.waste() == [(0, 0)] * 2 + [(WASTED, PENDING)] * (last_blamed - 1) + [(0, 0)] * unblamed


needs_psql()
with running_server():
    # Postgres has no statistics at first.
    for table in ["line", "surplus"]:
        sql(f"alter table {table} set (autovacuum_enabled = false)")
    cell = Cell("long", PARTS, USUAL_TERMS | {"unit_price": PRICE, "confirmed_fee": "n"})
    cell.revise(UNITS)
    cell.save_lines(UNITS)
    cell.save_history(REVISIONS, is_complete=False)
    expect_waste(cell, REVISIONS)
    changes = cell.revise(UNITS - REVISIONS)
    expect_waste(cell, REVISIONS + 1)

    sql("analyze line, surplus")
    for listing in ["coverage", "lines", "changes", "revisions", f"revisions/{cell.revisions}"]:
        cell.get(listing)
    cell.approve(changes[0])

    # The latest surplus is needed again, and then all but the earliest.
    for last_blamed in [REVISIONS - 2, 2]:
        cell.revise(UNITS + 1 - last_blamed)
        expect_waste(cell, last_blamed)
