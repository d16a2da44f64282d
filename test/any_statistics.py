"""Checks that each route's work is in proportion to its project, whatever Postgres knows of it.

Postgres plans a statement by its statistics and by how large the tables are, and a connection may
keep that plan as they grow. So this takes one connection from an empty database to a long history.
Each of the scripts named statistics-….py runs it, for one point at which those were last gathered.
"""
import os
import subprocess
from enum import Enum
from functools import partial

from cell import Cell, ordered_cell
from database import needs_psql, skip, sql, stop_gathering_statistics
from row_counts import LINES, counter_for_running_server, expect_none_too_costly
from service import call, running_server


class Gathered(Enum):
    NEVER = "never"
    WHEN_EMPTY = "when empty"
    AFTER_SMALL_PROJECT = "after a small project"
    BEFORE_LONG_HISTORY = "before a long history"


def use_every_route(cell, send):
    """Fills each table with rows for the project. The last request of each kind goes by `send`."""

    def for_each(items, request):
        return [request(item, call) for item in items[:-1]] + [request(items[-1], send)]

    third = len(cell.lines) // 3
    changes = cell.revise(4, send)
    for_each(changes[: 2 * third], cell.approve)
    for_each(changes[:third], lambda change, by: cell.answer(change, "accept", by))
    cell.answer(changes[third], "refuse", send)
    send(cell.buyer, "DELETE", f"{cell.path}/lines/{cell.lines[third]}/refusals")
    for_each(cell.lines[:third], lambda line, by: cell.deliver(line, "shipped", 1, "DN-1", by))

    # Undoing its receipts leaves each of a shipment's units on a line of its own.
    bulk = cell.order(cell.parts[0], "confirmed", third + 1, send)["id"]
    shipment = cell.deliver(bulk, "shipped", third)
    for_each([cell.deliver(shipment["line_id"], "received", 1) for _ in range(third)], cell.undo)
    cell.undo(shipment, send)

    extra, mistake = (cell.order(cell.parts[0], "unsent")["id"] for _ in range(2))
    send(cell.buyer, "PUT", f"{cell.path}/lines/{extra}/status", {"status": "shipped"})
    send(cell.buyer, "POST", f"{cell.path}/lines/{mistake}/discard")
    cell.read_everything(send)
    for quantity in [1, 9]:
        cell.revise(quantity, send)


def grow_database(psql, gathered):
    tables = stop_gathering_statistics()
    counted = counter_for_running_server(psql, f", with statistics gathered {gathered.value}")

    def reach(point):
        if point == gathered:
            sql(f"analyze {', '.join(tables)}")

    reach(Gathered.WHEN_EMPTY)
    use_every_route(ordered_cell("first", 3), call)
    reach(Gathered.AFTER_SMALL_PROJECT)

    # Postgres only keeps a statement's plan from its sixth run on.
    for number in range(6):
        use_every_route(ordered_cell(f"small {number}", 3), call)
    use_every_route(ordered_cell("large", LINES), counted)

    long = Cell("long", LINES)
    long.revise(100)
    long.save_lines(100)
    long.save_history(2)
    reach(Gathered.BEFORE_LONG_HISTORY)
    for revisions in [15, 60]:
        send = partial(counted, revisions=revisions)
        long.save_history(revisions)
        changes = long.revise(100 - revisions, send)
        long.read_everything(send)
    long.approve(changes[0], send)
    long.answer(changes[0], "accept", send)


def check_every_route(gathered):
    needs_psql()
    if int(sql("show server_version_num")) < 150_000:
        skip("it needs Postgres 15")

    os.environ["SQL_POOL"] = "1"
    command = ["psql", os.environ["DATABASE_URL"], "-XAt", "-vON_ERROR_STOP=1"]
    with subprocess.Popen(command, stdin=subprocess.PIPE, stdout=subprocess.PIPE, text=True) as psql:
        with running_server():
            grow_database(psql, gathered)

    expect_none_too_costly()
