#!/usr/bin/env python3
"""Checks that work grows with the number of deliveries, and not with the square of it.

Each line has a delivery, and the statistics have none.
"""
from old_statistics import shipped_project
from row_counts import LINES, counted, expect_none_too_costly

cell, whole = shipped_project()
shipped = cell.deliver(cell.lines[0], "shipped", 1, "DN-1", counted)
cell.deliver(shipped["line_id"], "received", 1, "DN-1", counted)
assert len(cell.revise(1, counted)) == LINES

for query, count in [("", 500), (f"?order_id={cell.lines[0]}", 2)]:
    assert len(cell.get(f"deliveries{query}", counted)["items"]) == count

assert cell.undo(whole[0], counted)["line_id"] not in cell.lines

expect_none_too_costly()
