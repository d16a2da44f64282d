#!/usr/bin/env python3
"""Checks that a project of the largest size still works after a long history.

Each part has one line, and each revision needs one fewer of every part. That's saved without the
server, since sending it takes minutes. slow/long-history.sh does send one.

The history is more than a request has the memory to hold, and no two lines have the same terms.
"""
from row_counts import Cell, needs_psql, sql
from service import call, running_server

PARTS, REVISIONS, UNITS = 10_000, 110, 125

# The fee of part n is n, so it's cheaper to keep the surplus of those above this.
PRICE = 9_000
WASTED, PENDING = PRICE * (PARTS - 1 - PRICE), sum(range(PRICE + 1))


def cell_with_history():
    cell = Cell("long", 0)
    cell.parts, cell.revisions = [f"part {n}" for n in range(PARTS)], REVISIONS
    sql(f"""
        insert into revision (project_id, number, note, author_id)
          select 1, number, '', 1 from generate_series(2, {REVISIONS}) number;
        insert into revision_item
          select 1, {REVISIONS}, 'part ' || n, 'A', {UNITS + 1 - REVISIONS}
          from generate_series(0, {PARTS - 1}) n;
        insert into line (project_id, part, supplier_id, status, first_quantity, quantity,
            unit_price, confirmed_fee, shipped_fee, received_fee)
          select 1, 'part ' || n, {cell.supplier_id}, 'confirmed', {UNITS}, {UNITS},
            {PRICE}, n, 60, 90
          from generate_series(0, {PARTS - 1}) n;
        insert into surplus (project_id, line_id, revision, units, place, latest_line)
          select 1, id, number, 1, number - 2, id
          from line, generate_series(2, {REVISIONS}) number order by id, number""")
    return cell


def waste(cell):
    """What's wasted and what's pending, for overordering and then for each revision."""
    report = call(cell.lead, "GET", f"{cell.path}/waste")
    return [(each["wasted"], each["fees_pending"]) for each in [report["overordered"], *report["revisions"]]]


def expect_waste(cell, last_blamed):
    unblamed = cell.revisions - last_blamed
    assert waste(cell) == [(0, 0)] * 2 + [(WASTED, PENDING)] * (last_blamed - 1) + [(0, 0)] * unblamed


needs_psql()
with running_server():
    # Postgres has no statistics at first.
    for table in ["line", "surplus"]:
        sql(f"alter table {table} set (autovacuum_enabled = false)")
    cell = cell_with_history()
    expect_waste(cell, REVISIONS)
    changes = cell.revise(UNITS - REVISIONS)
    expect_waste(cell, REVISIONS + 1)

    sql("analyze line, surplus")
    for listing in ["coverage", "lines", "changes", "revisions", f"revisions/{cell.revisions}"]:
        call(cell.lead, "GET", f"{cell.path}/{listing}")
    cell.approve(changes[0])

    # The latest surplus is needed again, and then all but the earliest.
    for last_blamed in [REVISIONS - 2, 2]:
        cell.revise(UNITS + 1 - last_blamed)
        expect_waste(cell, last_blamed)
