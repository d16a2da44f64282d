#!/usr/bin/env python3
"""Checks that a project of the largest size still works after a long history.

Each part has one line, and each revision needs one fewer of every part. That's saved without the
server, since sending it takes minutes. slow/long-history.sh does send one.
"""
from row_counts import Cell, needs_psql, sql
from service import call, running_server

PARTS, REVISIONS, UNITS = 10_000, 85, 100


def cell_with_history():
    cell = Cell("long", 0)
    cell.parts, cell.revisions = [f"part {n}" for n in range(PARTS)], REVISIONS
    sql(f"""
        insert into revision (project_id, number, note, author_id)
          select 1, number, '', 1 from generate_series(2, {REVISIONS}) number;
        insert into revision_item
          select 1, {REVISIONS}, 'part ' || n, 'A', {UNITS + 1 - REVISIONS}
          from generate_series(0, {PARTS - 1}) n;
        insert into line (project_id, part, supplier_id, status, first_quantity, quantity,
            unit_price, confirmed_fee, shipped_fee, received_fee)
          select 1, 'part ' || n, {cell.supplier_id}, 'confirmed', {UNITS}, {UNITS}, 300, 10, 60, 90
          from generate_series(0, {PARTS - 1}) n;
        insert into surplus (project_id, line_id, revision, units, place, latest_line)
          select 1, id, number, 1, number - 2, id
          from line, generate_series(2, {REVISIONS}) number order by id, number""")
    return cell


def waste(cell):
    """What's wasted and what's pending, for overordering and then for each revision."""
    report = call(cell.lead, "GET", f"{cell.path}/waste")
    return [(each["wasted"], each["fees_pending"]) for each in [report["overordered"], *report["revisions"]]]


needs_psql()
with running_server():
    cell = cell_with_history()
    sql("analyze surplus, line")
    assert waste(cell) == [(0, 0)] * 2 + [(0, 10 * PARTS)] * (REVISIONS - 1)
