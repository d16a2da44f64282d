#!/usr/bin/env python3
"""Checks that each route's work grows with a project's size, and not with the square of it.

Postgres plans by statistics that may be older than the project, and then expects it to have one row
in each table. So this keeps them old. It counts the rows that are read, since times vary.
"""
import os
import shutil
import subprocess
import sys
import time

from service import account, call, running_server

LINES = 600
MAX_ROWS_READ = 50 * LINES


def sql(statement):
    command = ["psql", os.environ["DATABASE_URL"], "-XAtc", statement]
    return subprocess.run(command, check=True, stdout=subprocess.PIPE, text=True).stdout.strip()


def rows_read():
    # A connection reports its counts as it closes.
    others = "datname = current_database() and usename = user and pid <> pg_backend_pid()"
    deadline = time.monotonic() + 60
    while sql(f"select count(*) from pg_stat_activity where {others}") != "0":
        assert time.monotonic() < deadline, "a connection stayed open"
        time.sleep(0.05)
    return int(sql("""
        select (select sum(seq_tup_read) from pg_stat_user_tables)
          + (select sum(idx_tup_read) from pg_stat_user_indexes)"""))


too_costly = []


def measured(token, method, path, body=None, status=200):
    before = rows_read()
    with running_server():
        reply = call(token, method, path, body, status)
    rows = rows_read() - before
    print(f"{rows:8} rows  {method} {path}", flush=True)
    if rows > MAX_ROWS_READ:
        too_costly.append(f"{method} {path}")
    return reply


class Cell:
    """A project with a supplier of its own, and a confirmed line for each of its parts."""

    def __init__(self, name, size):
        self.lead, self.engineer, self.buyer = (account(r)[1] for r in ["lead", "engineer", "buyer"])
        self.supplier_id, self.supplier = account("supplier")
        self.path = f"/projects/{call(self.lead, 'POST', '/projects', {'name': name}, 201)['id']}"
        self.parts, self.revisions = [f"part {n}" for n in range(size)], 0
        self.revise(5)
        for part in self.parts:
            self.order(part, "confirmed")

    def revise(self, quantity, send=call):
        items = [{"station": "A", "part": part, "quantity": quantity} for part in self.parts]
        body = {"based_on": self.revisions, "items": items}
        self.revisions += 1
        reply = send(self.engineer, "POST", f"{self.path}/revisions", body, 201)
        return [change["id"] for change in reply["changes"]]

    def order(self, part, status, send=call):
        line = {"part": part, "supplier_id": self.supplier_id, "status": status, "quantity": 5}
        line |= {"unit_price": 100, "confirmed_fee": 10, "shipped_fee": 20, "received_fee": 30}
        return send(self.buyer, "POST", f"{self.path}/lines", line, 201)["id"]

    def approve(self, change, send=call):
        send(self.buyer, "POST", f"{self.path}/changes/{change}/approve")

    def answer(self, change, answer, send=call):
        send(self.supplier, "POST", f"/supplier/changes/{change}/{answer}")


if not shutil.which("psql"):
    with open(os.environ["SKIP_FILE"], "w") as reason:
        reason.write("it needs psql")
    sys.exit()

with running_server():
    tables = sql("select relname from pg_stat_user_tables").split()
    for table in tables:
        sql(f"alter table {table} set (autovacuum_enabled = false)")
    finished = Cell("finished", LINES // 2)
    for change in finished.revise(2):
        finished.approve(change)
        finished.answer(change, "accept")
    sql(f"analyze {', '.join(tables)}")
    cell = Cell("new", LINES)


def read_everything():
    by_status = ["", "?status=draft", "?status=sent", "?status=accepted", "?status=withdrawn"]
    listings = ["coverage", "waste", "lines", "revisions", f"revisions/{cell.revisions}"]
    for listing in listings + [f"changes{query}" for query in by_status]:
        measured(cell.lead, "GET", f"{cell.path}/{listing}")
    for listing in ["lines"] + [f"changes{query}" for query in by_status]:
        measured(cell.supplier, "GET", f"/supplier/{listing}")


changes = cell.revise(2, measured)
assert len(changes) == LINES
with running_server():
    for change in changes[1:]:
        cell.approve(change)
cell.approve(changes[0], measured)

assert measured(cell.lead, "GET", f"{cell.path}/waste")["revisions"][1]["fees_pending"] == 30 * LINES
assert len(measured(cell.supplier, "GET", "/supplier/changes?status=sent")["items"]) == 500
read_everything()

cell.answer(changes[0], "refuse", measured)
cell.answer(changes[1], "accept", measured)
extra, mistake = (cell.order(cell.parts[0], "unsent", measured) for _ in range(2))
measured(cell.buyer, "PUT", f"{cell.path}/lines/{extra}/status", {"status": "shipped"})
measured(cell.buyer, "DELETE", f"{cell.path}/lines/{extra}/refusals")
measured(cell.buyer, "POST", f"{cell.path}/lines/{mistake}/discard")
with running_server():
    for change in changes[2:]:
        cell.answer(change, "accept")

# Now each line gets a charge, a withdrawn change and a draft.
cell.revise(1, measured)
cell.revise(9, measured)
read_everything()

assert not too_costly, f"these read over {MAX_ROWS_READ} rows: {too_costly}"
