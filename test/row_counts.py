"""Counts the rows that Postgres reads for a request, for the scripts in this folder."""
import os
import shutil
import subprocess
import sys
import time

from service import account, call, running_server

LINES = 600
MAX_ROWS_READ = 50 * LINES
ROWS_READ = """
    select (select sum(seq_tup_read) from pg_stat_user_tables)
      + (select sum(idx_tup_read) from pg_stat_user_indexes)"""


def sql(statement):
    command = ["psql", os.environ["DATABASE_URL"], "-XAtc", statement]
    return subprocess.run(command, check=True, stdout=subprocess.PIPE, text=True).stdout.strip()


def rows_read():
    # A connection reports its counts as it closes.
    others = "datname = current_database() and usename = user and pid <> pg_backend_pid()"
    deadline = time.monotonic() + 60
    while sql(f"select count(*) from pg_stat_activity where {others}") != "0":
        assert time.monotonic() < deadline, "a connection stayed open"
        time.sleep(0.05)
    return int(sql(ROWS_READ))


too_costly = []


def measured(token, method, path, body=None, status=200):
    before = rows_read()
    with running_server():
        reply = call(token, method, path, body, status)
    rows = rows_read() - before
    print(f"{rows:8} rows  {method} {path}", flush=True)
    if rows > MAX_ROWS_READ:
        too_costly.append(f"{method} {path}")
    return reply


class Cell:
    """A project with a supplier of its own, and a confirmed line for each of its parts."""

    def __init__(self, name, size, quantity=5, is_ordered=True):
        self.lead, self.engineer, self.buyer = (account(r)[1] for r in ["lead", "engineer", "buyer"])
        self.supplier_id, self.supplier = account("supplier")
        self.id = call(self.lead, "POST", "/projects", {"name": name}, 201)["id"]
        self.path = f"/projects/{self.id}"
        self.parts, self.revisions = [f"part {n}" for n in range(size)], 0
        self.revise(quantity)
        if is_ordered:
            self.lines = [self.order(part, "confirmed", quantity=quantity) for part in self.parts]

    def revise(self, quantity, send=call):
        return [change["id"] for change in self.changes_for(quantity, send)]

    def changes_for(self, quantity, send=call):
        """Sends a revision that needs this many of each part."""
        items = [{"station": "A", "part": part, "quantity": quantity} for part in self.parts]
        body = {"based_on": self.revisions, "items": items}
        self.revisions += 1
        return send(self.engineer, "POST", f"{self.path}/revisions", body, 201)["changes"]

    def save_lines(self, quantity):
        """Gives each part a confirmed line, without the server."""
        sql(f"""
            insert into line (project_id, part, supplier_id, status, first_quantity, quantity,
                unit_price, confirmed_fee, shipped_fee, received_fee)
              select {self.id}, 'part ' || n, {self.supplier_id}, 'confirmed', {quantity}, {quantity},
                300, 10, 60, 90
              from generate_series(0, {len(self.parts) - 1}) n""")

    def save_history(self, last):
        """Saves the revisions up to `last` without the server. Each needs one fewer of every part."""
        numbers = f"generate_series({self.revisions + 1}, {last}) number"
        each_line = f"from {numbers}, line where project_id = {self.id} order by number, id"
        self.revisions = last
        sql(f"""
            insert into revision (project_id, number, note, author_id)
              select {self.id}, number, '', 1 from {numbers};
            insert into revision_item select project_id, number, part, 'A', quantity + 1 - number {each_line};
            insert into surplus (project_id, line_id, revision, units, place, latest_line)
              select project_id, id, number, 1, number - 2, id {each_line};
            alter table line_change disable trigger user;
            update line_change set status = 'withdrawn' where project_id = {self.id} and status = 'draft';
            insert into line_change (project_id, line_id, kind, quantity, fee_per_unit, status)
              select project_id, id, 'cancellation', number - 1, confirmed_fee,
                case when number = {last} then 'draft' else 'withdrawn' end {each_line};
            alter table line_change enable trigger user""")

    def order(self, part, status, send=call, quantity=5):
        line = {"part": part, "supplier_id": self.supplier_id, "status": status, "quantity": quantity}
        line |= {"unit_price": 300, "confirmed_fee": 10, "shipped_fee": 60, "received_fee": 90}
        return send(self.buyer, "POST", f"{self.path}/lines", line, 201)["id"]

    def deliver(self, line, status, quantity, reference=None, send=call):
        body = {"status": status, "quantity": quantity, "reference": reference}
        return send(self.buyer, "POST", f"{self.path}/lines/{line}/deliveries", body, 201)

    def undo(self, delivery, send=call):
        return send(self.buyer, "POST", f"{self.path}/deliveries/{delivery['id']}/undo")["line_id"]

    def approve(self, change, send=call):
        send(self.buyer, "POST", f"{self.path}/changes/{change}/approve")

    def answer(self, change, answer, send=call):
        send(self.supplier, "POST", f"/supplier/changes/{change}/{answer}")


def skip(reason):
    with open(os.environ["SKIP_FILE"], "w") as file:
        file.write(reason)
    sys.exit()


def needs_psql():
    if not shutil.which("psql"):
        skip("it needs psql")


def stop_gathering_statistics():
    """Returns the names of the tables."""
    tables = sql("select relname from pg_stat_user_tables").split()
    sql(";".join(f"alter table {table} set (autovacuum_enabled = false)" for table in tables))
    return tables


def new_project():
    """Returns a project of LINES lines that Postgres's statistics don't know of."""
    needs_psql()
    with running_server():
        tables = stop_gathering_statistics()
        finished = Cell("finished", LINES // 2)
        for change in finished.revise(2):
            finished.approve(change)
            finished.answer(change, "accept")
        sql(f"analyze {', '.join(tables)}")
        return Cell("new", LINES)


def expect_none_too_costly():
    assert not too_costly, f"these read over {MAX_ROWS_READ} rows: {too_costly}"
