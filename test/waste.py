#!/usr/bin/env python3
"""Checks that the waste report doesn't read another project's surplus again for each line.

The statistics have all of the surplus on one line, so any line might seem to have it.
"""
from cell import ordered_cell
from database import sql
from old_statistics import new_project
from row_counts import LINES, counted, expect_none_too_costly
from service import running_server

cell = new_project()
with running_server():
    # Its lines have had surplus, and have none now.
    cell.revise(1)
    cell.revise(5)

    shrinking = ordered_cell("shrinking", 1)
    shrinking.order(shrinking.parts[0], "confirmed", LINES)
    for quantity in range(100, 0, -1):
        shrinking.revise(quantity)
sql("analyze surplus")

cell.get("waste", counted)
expect_none_too_costly()
