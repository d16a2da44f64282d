#!/usr/bin/env python3
"""Checks that work grows with the number of deliveries and undos, and not with the square of it.

Like new-project.py, it counts the rows that are read while Postgres's statistics mislead it.
"""
from cell import ordered_cell
from database import sql
from row_counts import LINES, counted, expect_none_too_costly, new_project
from service import running_server

# The statistics have no deliveries, and each line has one. Most are of the whole line, so that the
# project keeps its size.
cell = new_project()
with running_server():
    whole = [cell.deliver(line, "shipped", 5, "DN-1") for line in cell.lines[1:]]
shipped = cell.deliver(cell.lines[0], "shipped", 1, "DN-1", counted)
cell.deliver(shipped["line_id"], "received", 1, "DN-1", counted)
assert len(cell.revise(1, counted)) == LINES

for query, count in [("", 500), (f"?order_id={cell.lines[0]}", 2)]:
    assert len(counted(cell.lead, "GET", f"{cell.path}/deliveries{query}")["items"]) == count

assert cell.undo(whole[0], counted)["line_id"] not in cell.lines

# Half of the deliveries in the statistics are from one line, so any line might seem to have many.
with running_server():
    bulk = ordered_cell("bulk", 1)
    line = bulk.order(bulk.parts[0], "confirmed", 2 * LINES)["id"]
    bulk.revise(2 * LINES + 5)
    installments = [bulk.deliver(line, "shipped", 1, f"DN-{number}") for number in range(LINES)]
    sql("analyze delivery")
bulk.deliver(line, "shipped", 1, send=counted)
assert len(bulk.revise(1, counted)) > LINES

# The statistics have no undos either, and a third of that line's deliveries get one.
with running_server():
    bulk.revise(2 * LINES)
    for delivery in installments[1 : LINES // 3]:
        bulk.undo(delivery)
assert len(bulk.revise(1, counted)) > LINES // 2
assert bulk.undo(installments[0], counted)["line_id"] == line

# A shipment is received a unit at a time, and undoing that leaves each unit on a line of its own.
with running_server():
    scattered = ordered_cell("scattered", 1)
    line = scattered.order(scattered.parts[0], "confirmed", LINES)["id"]
    shipment = scattered.deliver(line, "shipped", LINES // 2)
    receipts = [scattered.deliver(shipment["line_id"], "received", 1) for _ in range(LINES // 2)]
    for receipt in receipts:
        scattered.undo(receipt)
assert scattered.undo(shipment, counted)["line_id"] == line

# The statistics have all of the surplus on one line, so any line might seem to have it.
with running_server():
    cell.revise(5)
    bulk.revise(2 * LINES + 5)
    shrinking = ordered_cell("shrinking", 1)
    shrinking.order(shrinking.parts[0], "confirmed", quantity=LINES)
    scattered.revise(LINES + 5)
    for quantity in range(100, 0, -1):
        shrinking.revise(quantity)
    sql("analyze surplus")
counted(cell.lead, "GET", f"{cell.path}/waste")

expect_none_too_costly()
