"""Counts the rows that Postgres reads for a request, for the scripts in this folder.

They count rows because times vary. A request to a project of LINES lines may read a few dozen for
each line, but not all of the lines for each.
"""
import json
import time
from collections import Counter

from database import sql
from service import ADMIN, account, call, running_server

LINES = 600
ROWS_READ = """
    select jsonb_object_agg(relname, seq_tup_read) from (
      select relname, seq_tup_read from pg_stat_user_tables
      union all select indexrelname, idx_tup_read from pg_stat_user_indexes) counts"""

too_costly = []


def counter(send, rows_read, note=""):
    """Returns a function like `send`, which notes a request that adds too much to `rows_read()`."""

    def counted(token, method, path, body=None, status=200, revisions=0):
        before = rows_read()
        reply = send(token, method, path, body, status)
        by_source = rows_read() - before
        rows = sum(by_source.values())
        report = f"{rows:9} rows  {method} {path}{note}"
        print(report, flush=True)

        # A request may also go through a history of that many revisions a few times.
        if rows > 50 * LINES + 5 * LINES * revisions:
            too_costly.append(f"{report}: {by_source.most_common()}")
        return reply

    return counted


def expect_none_too_costly():
    assert not too_costly, "these read too many rows:\n" + "\n".join(too_costly)


def call_new_server(*request):
    with running_server():
        return call(*request)


def rows_read_so_far(ask=sql, staying_open=0):
    """Returns the rows that have been read, for each table that was scanned and each index.

    It waits for the other connections to close, since one may not report its counts until then.
    psql exits before its connection has closed, so a setup's rows could count against a request.
    """
    others = "datname = current_database() and usename = user and pid <> pg_backend_pid()"
    deadline = time.monotonic() + 60
    while int(ask(f"select count(*) from pg_stat_activity where {others}")) > staying_open:
        assert time.monotonic() < deadline, "a connection stayed open"
        time.sleep(0.05)
    return Counter(json.loads(ask(ROWS_READ)))


# Starts a server for the one request, so each statement is planned afresh. No other may be running.
counted = counter(call_new_server, rows_read_so_far)


def counter_for_running_server(psql, note):
    """Counts on a server that has one connection, which keeps its plans. It needs Postgres 15."""
    # An open connection reports its counts late, unless it's told not to. This has a new token do that.
    sql("""
        create function report() returns trigger language plpgsql
          as 'begin perform pg_stat_force_next_flush(); return null; end';
        create trigger report after update on account execute function report()""")
    spare, _ = account("lead")

    def ask(query):
        print(f"{query};", file=psql.stdin, flush=True)
        return psql.stdout.readline()

    def rows_read():
        call(ADMIN, "POST", f"/accounts/{spare}/token", status=201)
        return rows_read_so_far(ask, staying_open=1)

    return counter(call, rows_read, note)
