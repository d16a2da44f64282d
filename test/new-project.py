#!/usr/bin/env python3
"""Checks that each route's work grows with a project's size, and not with the square of it.

Postgres plans by statistics that may be older than the project, and then expects it to have one row
in each table. So this keeps them old.
"""
from old_statistics import new_project
from row_counts import LINES, counted, expect_none_too_costly
from service import running_server

cell = new_project()
changes = cell.revise(2, counted)
assert len(changes) == LINES
with running_server():
    for change in changes[1:]:
        cell.approve(change)
cell.approve(changes[0], counted)

assert cell.get("waste", counted)["revisions"][1]["fees_pending"] == 30 * LINES
assert len(counted(cell.supplier, "GET", "/supplier/changes?status=sent")["items"]) == 500
cell.read_everything(counted)

cell.answer(changes[0], "refuse", counted)
cell.answer(changes[1], "accept", counted)
extra, mistake = (cell.order(cell.parts[0], "unsent", send=counted)["id"] for _ in range(2))
counted(cell.buyer, "PUT", f"{cell.path}/lines/{extra}/status", {"status": "shipped"})
counted(cell.buyer, "DELETE", f"{cell.path}/lines/{extra}/refusals")
counted(cell.buyer, "POST", f"{cell.path}/lines/{mistake}/discard")
with running_server():
    for change in changes[2:]:
        cell.answer(change, "accept")

# Now each line gets a charge, a withdrawn change and a draft.
cell.revise(1, counted)
cell.revise(9, counted)
cell.read_everything(counted)

expect_none_too_costly()
