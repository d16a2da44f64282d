"""A project and its people, for the scripts in this folder and in slow/."""
import statistics
import time
from concurrent.futures import ThreadPoolExecutor

from database import sql
from service import account, call

USUAL_TERMS = {"unit_price": 300, "confirmed_fee": 10, "shipped_fee": 60, "received_fee": 90}


class Cell:
    """A project with a supplier of its own, and `size` parts that it has yet to list or order.

    A method that makes one request returns its reply. It goes by `send`, which is called like `call`.
    """

    def __init__(self, name, size=0, terms=USUAL_TERMS):
        self.lead, self.engineer, self.buyer = (account(r)[1] for r in ["lead", "engineer", "buyer"])
        self.supplier_id, self.supplier = account("supplier")
        self.id = call(self.lead, "POST", "/projects", {"name": name}, 201)["id"]
        self.path = f"/projects/{self.id}"
        self.parts, self.terms = [f"part {n}" for n in range(size)], terms
        self.revisions, self.seconds = 0, {}

    def get(self, listing, send=call):
        return send(self.lead, "GET", f"{self.path}/{listing}")

    def send_list(self, based_on, items, send=call):
        body = {"based_on": based_on, "items": items}
        return send(self.engineer, "POST", f"{self.path}/revisions", body, 201)

    def order(self, part, status, quantity=5, send=call):
        line = {"part": part, "supplier_id": self.supplier_id, "status": status, "quantity": quantity}
        return send(self.buyer, "POST", f"{self.path}/lines", line | self.terms, 201)

    def deliver(self, line, status, quantity, reference=None, send=call):
        body = {"status": status, "quantity": quantity, "reference": reference}
        return send(self.buyer, "POST", f"{self.path}/lines/{line}/deliveries", body, 201)

    def undo(self, delivery, send=call):
        return send(self.buyer, "POST", f"{self.path}/deliveries/{delivery['id']}/undo")

    def approve(self, change, send=call):
        return send(self.buyer, "POST", f"{self.path}/changes/{change['id']}/approve")

    def answer(self, change, answer, send=call):
        return send(self.supplier, "POST", f"/supplier/changes/{change['id']}/{answer}")

    # These act on every part.

    def revise(self, quantity, send=call):
        """Sends a revision that needs this many of each part, and returns the open changes."""
        items = [{"station": "A", "part": part, "quantity": quantity} for part in self.parts]
        reply = self.send_list(self.revisions, items, send)
        self.revisions += 1
        return reply["changes"]

    def order_each_part(self, quantity, buyers=1):
        """Gives each part a confirmed line, and keeps their ids in `lines`."""
        with ThreadPoolExecutor(buyers) as pool:
            added = pool.map(lambda part: self.order(part, "confirmed", quantity), self.parts)
            self.lines = [line["id"] for line in added]

    def save_lines(self, quantity):
        """Gives each part a confirmed line, without the server. A term may be SQL about part `n`."""
        sql(f"""
            insert into line (project_id, part, supplier_id, status, first_quantity, quantity,
                {", ".join(self.terms)})
              select {self.id}, 'part ' || n, {self.supplier_id}, 'confirmed', {quantity}, {quantity},
                {", ".join(map(str, self.terms.values()))}
              from generate_series(0, {len(self.parts) - 1}) n""")

    def waste(self):
        """What's wasted and what's pending, for overordering and then for each revision."""
        report = self.get("waste")
        causes = [report["overordered"], *report["revisions"]]
        return [(each["wasted"], each["fees_pending"]) for each in causes]

    def read_everything(self, send):
        by_status = ["", "?status=draft", "?status=sent", "?status=accepted", "?status=withdrawn"]
        changes = [f"changes{query}" for query in by_status]
        revisions = ["revisions", f"revisions/{self.revisions}"]
        for listing in ["coverage", "waste", "lines", "deliveries", *revisions, *changes]:
            self.get(listing, send)
        for listing in ["lines", *changes]:
            send(self.supplier, "GET", f"/supplier/{listing}")

    # In a history, revision 1 needs all that's ordered, and each one after needs one fewer of every part.

    def send_history(self, last, ordered):
        """Sends the revisions up to `last`, and returns the open changes. None of them may stall."""
        for number in range(self.revisions + 1, last + 1):
            start = time.monotonic()
            changes = self.revise(ordered + 1 - number)
            self.seconds[number] = time.monotonic() - start
            print(f"{self.seconds[number]:6.2f} s  revision {number}", flush=True)

        for number, taken in self.seconds.items():
            usual = statistics.median(s for near, s in self.seconds.items() if abs(near - number) <= 4)
            assert taken < 2 * usual + 2, f"revision {number} took {taken:.1f} s, and others {usual:.1f} s"
        return changes

    def save_history(self, last, is_complete=True):
        """Saves the revisions up to `last` without the server, which would take minutes.

        If it isn't complete, it has all of the surplus, but only the last list and no changes.
        """
        first, self.revisions = self.revisions + 1, last

        def each_line(since):
            numbers = f"generate_series({since}, {last}) number"
            return f"from {numbers}, line where project_id = {self.id} order by number, id"

        sql(f"""
            insert into revision (project_id, number, note, author_id)
              select {self.id}, number, '', 1 from generate_series({first}, {last}) number;
            insert into revision_item
              select project_id, number, part, 'A', quantity + 1 - number
              {each_line(first if is_complete else last)};
            insert into surplus (project_id, line_id, revision, units, place, latest_line)
              select project_id, id, number, 1, number - 2, id {each_line(first)}""")
        if is_complete:
            sql(f"""
                alter table line_change disable trigger user;
                update line_change set status = 'withdrawn' where project_id = {self.id} and status = 'draft';
                insert into line_change (project_id, line_id, kind, quantity, fee_per_unit, status)
                  select project_id, id, 'cancellation', number - 1, confirmed_fee,
                    case when number = {last} then 'draft' else 'withdrawn' end {each_line(first)};
                alter table line_change enable trigger user""")


def ordered_cell(name, size):
    """A cell whose first revision needs 5 of each part, which are all confirmed."""
    cell = Cell(name, size)
    cell.revise(5)
    cell.order_each_part(5)
    return cell
