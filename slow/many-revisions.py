"""Sends 10,000 parts through 85 revisions that each need one fewer, and checks the waste report.

The database is new, and has its usual settings.
"""
from cell import Cell
from service import running_server, timed

PARTS, REVISIONS = 10_000, 85

with running_server():
    cell = Cell("cell", PARTS)
    cell.send_history(1, ordered=100)
    cell.order_each_part(100, buyers=4)
    cell.send_history(REVISIONS, ordered=100)
    report = cell.get("waste", timed)

nothing = {"wasted": 0, "fees_paid": 0, "stranded_cost": 0, "fees_pending": 0}
assert report["overordered"] == nothing
assert report["revisions"] == [
    nothing | {"revision": number, "fees_pending": 0 if number == 1 else 100_000}
    for number in range(1, REVISIONS + 1)
]
