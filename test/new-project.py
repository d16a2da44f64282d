#!/usr/bin/env python3
"""Checks that each route's work grows with a project's size, and not with the square of it.

Postgres plans by statistics that may be older than the project, and then expects it to have one row
in each table. So this keeps them old. It counts the rows that are read, since times vary.
"""
from row_counts import LINES, expect_none_too_costly, measured, new_project
from service import running_server

cell = new_project()


def read_everything():
    by_status = ["", "?status=draft", "?status=sent", "?status=accepted", "?status=withdrawn"]
    listings = ["coverage", "waste", "lines", "revisions", f"revisions/{cell.revisions}"]
    for listing in listings + [f"changes{query}" for query in by_status]:
        measured(cell.lead, "GET", f"{cell.path}/{listing}")
    for listing in ["lines"] + [f"changes{query}" for query in by_status]:
        measured(cell.supplier, "GET", f"/supplier/{listing}")


changes = cell.revise(2, measured)
assert len(changes) == LINES
with running_server():
    for change in changes[1:]:
        cell.approve(change)
cell.approve(changes[0], measured)

assert measured(cell.lead, "GET", f"{cell.path}/waste")["revisions"][1]["fees_pending"] == 30 * LINES
assert len(measured(cell.supplier, "GET", "/supplier/changes?status=sent")["items"]) == 500
read_everything()

cell.answer(changes[0], "refuse", measured)
cell.answer(changes[1], "accept", measured)
extra, mistake = (cell.order(cell.parts[0], "unsent", measured) for _ in range(2))
measured(cell.buyer, "PUT", f"{cell.path}/lines/{extra}/status", {"status": "shipped"})
measured(cell.buyer, "DELETE", f"{cell.path}/lines/{extra}/refusals")
measured(cell.buyer, "POST", f"{cell.path}/lines/{mistake}/discard")
with running_server():
    for change in changes[2:]:
        cell.answer(change, "accept")

# Now each line gets a charge, a withdrawn change and a draft.
cell.revise(1, measured)
cell.revise(9, measured)
read_everything()

expect_none_too_costly()
