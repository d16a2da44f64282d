#!/usr/bin/env python3
"""Checks that an undo's work grows with the lines that its units are on, and not with the square of them.

A shipment is received a unit at a time, and undoing that leaves each unit on a line of its own.
"""
from cell import ordered_cell
from old_statistics import bulk_order
from row_counts import LINES, counted, expect_none_too_costly
from service import running_server

bulk_order()  # for its statistics
with running_server():
    cell = ordered_cell("scattered", 1)
    line = cell.order(cell.parts[0], "confirmed", LINES)["id"]
    shipment = cell.deliver(line, "shipped", LINES // 2)
    receipts = [cell.deliver(shipment["line_id"], "received", 1) for _ in range(LINES // 2)]
    for receipt in receipts:
        cell.undo(receipt)
assert cell.undo(shipment, counted)["line_id"] == line

expect_none_too_costly()
