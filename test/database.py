"""Reaches the server's database through psql, for the scripts in this folder."""
import os
import shutil
import subprocess
import sys


def sql(statement):
    command = ["psql", os.environ["DATABASE_URL"], "-XAtc", statement]
    return subprocess.run(command, check=True, stdout=subprocess.PIPE, text=True).stdout.strip()


def skip(reason):
    with open(os.environ["SKIP_FILE"], "w") as file:
        file.write(reason)
    sys.exit()


def needs_psql():
    if not shutil.which("psql"):
        skip("it needs psql")


def stop_gathering_statistics():
    """Returns the names of the tables."""
    tables = sql("select relname from pg_stat_user_tables").split()
    sql(";".join(f"alter table {table} set (autovacuum_enabled = false)" for table in tables))
    return tables
