#!/usr/bin/env python3
"""Checks that work grows with one line's deliveries and undos, and not with the square of them.

By the statistics, any line might have many deliveries, and none has an undo.
"""
from old_statistics import bulk_order
from row_counts import LINES, counted, expect_none_too_costly
from service import running_server

cell, line, installments = bulk_order()
cell.deliver(line, "shipped", 1, send=counted)
assert len(cell.revise(1, counted)) > LINES

with running_server():
    cell.revise(2 * LINES)
    for delivery in installments[1 : LINES // 3]:
        cell.undo(delivery)
assert len(cell.revise(1, counted)) > LINES // 2
assert cell.undo(installments[0], counted)["line_id"] == line

expect_none_too_costly()
