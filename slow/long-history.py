"""Sends 10,000 parts through 85 revisions that each need one fewer, and checks the waste report.

The database is new, and has its usual settings.
"""
import time
from concurrent.futures import ThreadPoolExecutor

from service import account, call, expect_no_stall, running_server

PARTS, REVISIONS = [f"part {n}" for n in range(10_000)], 85
seconds = {}

with running_server():
    (_, lead), (_, engineer), (_, buyer) = map(account, ["lead", "engineer", "buyer"])
    supplier_id, _ = account("supplier")
    cell = f"/projects/{call(lead, 'POST', '/projects', {'name': 'cell'}, 201)['id']}"

    def revise(number):
        start = time.monotonic()
        items = [{"station": "A", "part": part, "quantity": 101 - number} for part in PARTS]
        call(engineer, "POST", f"{cell}/revisions", {"based_on": number - 1, "items": items}, 201)
        seconds[number] = time.monotonic() - start
        print(f"{seconds[number]:6.2f} s  revision {number}")

    def order(part):
        line = {"part": part, "supplier_id": supplier_id, "status": "confirmed", "quantity": 100}
        line |= {"unit_price": 300, "confirmed_fee": 10, "shipped_fee": 60, "received_fee": 90}
        call(buyer, "POST", f"{cell}/lines", line, 201)

    revise(1)
    with ThreadPoolExecutor(4) as buyers:
        list(buyers.map(order, PARTS))
    for number in range(2, REVISIONS + 1):
        revise(number)

    start = time.monotonic()
    report = call(lead, "GET", f"{cell}/waste")
    print(f"{time.monotonic() - start:6.2f} s  the waste report")

nothing = {"wasted": 0, "fees_paid": 0, "stranded_cost": 0, "fees_pending": 0}
assert report["overordered"] == nothing
assert report["revisions"] == [
    nothing | {"revision": number, "fees_pending": 0 if number == 1 else 100_000}
    for number in range(1, REVISIONS + 1)
]
expect_no_stall(seconds)
