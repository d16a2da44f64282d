#!/usr/bin/env python3
"""Checks that work grows with the number of deliveries and undos, and not with the square of it.

Each scene starts the database again, and leaves Postgres with statistics that mislead it.
"""
from cell import ordered_cell
from database import sql
from row_counts import LINES, counted, expect_none_too_costly, new_project
from service import running_server


def shipped_project():
    """Returns a project whose lines but the first have each been shipped whole, and those deliveries."""
    cell = new_project()
    with running_server():
        return cell, [cell.deliver(line, "shipped", 5, "DN-1") for line in cell.lines[1:]]


def bulk_order():
    """Returns a project, its line that has half of the statistics' deliveries, and those deliveries."""
    shipped_project()
    with running_server():
        cell = ordered_cell("bulk", 1)
        line = cell.order(cell.parts[0], "confirmed", 2 * LINES)["id"]
        cell.revise(2 * LINES + 5)
        installments = [cell.deliver(line, "shipped", 1, f"DN-{number}") for number in range(LINES)]
    sql("analyze delivery")
    return cell, line, installments


def each_line_has_a_delivery():
    """The statistics have none."""
    cell, whole = shipped_project()
    shipped = cell.deliver(cell.lines[0], "shipped", 1, "DN-1", counted)
    cell.deliver(shipped["line_id"], "received", 1, "DN-1", counted)
    assert len(cell.revise(1, counted)) == LINES

    for query, count in [("", 500), (f"?order_id={cell.lines[0]}", 2)]:
        assert len(cell.get(f"deliveries{query}", counted)["items"]) == count

    assert cell.undo(whole[0], counted)["line_id"] not in cell.lines


def one_line_has_many_deliveries_and_undos():
    """By the statistics, any line might have many deliveries, and none has an undo."""
    cell, line, installments = bulk_order()
    cell.deliver(line, "shipped", 1, send=counted)
    assert len(cell.revise(1, counted)) > LINES

    with running_server():
        cell.revise(2 * LINES)
        for delivery in installments[1 : LINES // 3]:
            cell.undo(delivery)
    assert len(cell.revise(1, counted)) > LINES // 2
    assert cell.undo(installments[0], counted)["line_id"] == line


def a_shipment_is_scattered():
    """It's received a unit at a time, and undoing that leaves each unit on a line of its own."""
    bulk_order()  # for its statistics
    with running_server():
        cell = ordered_cell("scattered", 1)
        line = cell.order(cell.parts[0], "confirmed", LINES)["id"]
        shipment = cell.deliver(line, "shipped", LINES // 2)
        receipts = [cell.deliver(shipment["line_id"], "received", 1) for _ in range(LINES // 2)]
        for receipt in receipts:
            cell.undo(receipt)
    assert cell.undo(shipment, counted)["line_id"] == line


each_line_has_a_delivery()
one_line_has_many_deliveries_and_undos()
a_shipment_is_scattered()
expect_none_too_costly()
