#!/usr/bin/env python3
"""Checks that each route's work is in proportion to its project, whatever Postgres knows of it.

Postgres plans a statement by its statistics and by how large the tables are, and a connection may
keep that plan as they grow. So this takes one connection from an empty database to a long history,
once for each point at which the statistics might have last been gathered.
"""
import os
import subprocess
from functools import partial

from row_counts import LINES, MAX_ROWS_READ, ROWS_READ, Cell, needs_psql, skip, sql, stop_gathering_statistics
from service import ADMIN, account, call, running_server

too_costly = []


def read_everything(cell, send):
    by_status = ["", "?status=draft", "?status=sent", "?status=accepted", "?status=withdrawn"]
    changes = [f"changes{query}" for query in by_status]
    for listing in ["coverage", "waste", "lines", "deliveries", f"revisions/{cell.revisions}", *changes]:
        send(cell.lead, "GET", f"{cell.path}/{listing}")
    for listing in ["lines", *changes]:
        send(cell.supplier, "GET", f"/supplier/{listing}")


def use_every_route(cell, send):
    """Fills each table with rows for the project. The last request of each kind goes by `send`."""

    def for_each(items, request):
        return [request(item, call) for item in items[:-1]] + [request(items[-1], send)]

    third = len(cell.lines) // 3
    changes = cell.revise(4, send)
    for_each(changes[: 2 * third], cell.approve)
    for_each(changes[:third], lambda change, by: cell.answer(change, "accept", by))
    cell.answer(changes[third], "refuse", send)
    send(cell.buyer, "DELETE", f"{cell.path}/lines/{cell.lines[third]}/refusals")
    for_each(cell.lines[:third], lambda line, by: cell.deliver(line, "shipped", 1, "DN-1", by))

    # Undoing its receipts leaves each of a shipment's units on a line of its own.
    bulk = cell.order(cell.parts[0], "confirmed", send, quantity=third + 1)
    shipment = cell.deliver(bulk, "shipped", third)
    for_each([cell.deliver(shipment["line_id"], "received", 1) for _ in range(third)], cell.undo)
    cell.undo(shipment, send)

    extra, mistake = (cell.order(cell.parts[0], "unsent") for _ in range(2))
    send(cell.buyer, "PUT", f"{cell.path}/lines/{extra}/status", {"status": "shipped"})
    send(cell.buyer, "POST", f"{cell.path}/lines/{mistake}/discard")
    read_everything(cell, send)
    for quantity in [1, 9]:
        cell.revise(quantity, send)


def counter(psql, gathered):
    """Returns a function like `call`, which counts the rows that its request reads."""
    # An open connection reports its counts late, unless it's told not to. This has a new token do that.
    sql("""
        create function report() returns trigger language plpgsql
          as 'begin perform pg_stat_force_next_flush(); return null; end';
        create trigger report after update on account execute function report()""")
    spare, _ = account("lead")

    def rows_read():
        call(ADMIN, "POST", f"/accounts/{spare}/token", status=201)
        print(f"{ROWS_READ};", file=psql.stdin, flush=True)
        return int(psql.stdout.readline())

    def counted(token, method, path, body=None, status=200, revisions=0):
        before = rows_read()
        reply = call(token, method, path, body, status)
        rows = rows_read() - before
        report = f"{rows:9} rows  {method} {path}, with statistics gathered {gathered}"
        print(report, flush=True)

        # A request may go through its project's history a few times, but not once for each line.
        if rows > MAX_ROWS_READ + 5 * LINES * revisions:
            too_costly.append(report)
        return reply

    return counted


def grow_database(psql, gathered):
    tables = stop_gathering_statistics()
    counted = counter(psql, gathered)

    def reach(point):
        if point == gathered:
            sql(f"analyze {', '.join(tables)}")

    reach("when empty")
    use_every_route(Cell("first", 3), call)
    reach("after a small project")

    # Postgres only keeps a statement's plan from its sixth run on.
    for number in range(6):
        use_every_route(Cell(f"small {number}", 3), call)
    use_every_route(Cell("large", LINES), counted)

    long = Cell("long", LINES, quantity=100, is_ordered=False)
    long.save_lines(100)
    long.save_history(2)
    reach("before a long history")
    for revisions in [15, 60]:
        send = partial(counted, revisions=revisions)
        long.save_history(revisions)
        changes = long.revise(100 - revisions, send)
        read_everything(long, send)
    long.approve(changes[0], send)
    long.answer(changes[0], "accept", send)


needs_psql()
if int(sql("show server_version_num")) < 150_000:
    skip("it needs Postgres 15")

os.environ["SQL_POOL"] = "1"
command = ["psql", os.environ["DATABASE_URL"], "-XAt", "-vON_ERROR_STOP=1"]
with subprocess.Popen(command, stdin=subprocess.PIPE, stdout=subprocess.PIPE, text=True) as psql:
    for gathered in ["never", "when empty", "after a small project", "before a long history"]:
        with running_server():
            grow_database(psql, gathered)
        sql("set client_min_messages = warning; drop schema public cascade; create schema public")

assert not too_costly, "these read too many rows:\n" + "\n".join(too_costly)
