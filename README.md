# Redesign After Ordering

An HTTP service on Postgres that compares a robot cell's revised parts list with the purchases already under way, and drafts the amendments, cancellations and returns that are needed.

An engineer sends the new list. Units that one station frees are reused at the others, and changes are drafted for the rest. A buyer approves each draft, its supplier accepts or refuses it, and the project lead sees what's still uncovered and what each revision wasted.

## Running it
Build it with `stet build`. It needs Postgres 14 or later, and creates its own tables. A new database needs no tending, even if it never gathers statistics.

    export ADMIN_TOKEN=$(openssl rand -hex 16)
    kit/bin/with-database tmp/main &

That uses the database in `DATABASE_URL`, or starts one for development if that isn't set. It listens on `HOST` and `PORT`, which are 127.0.0.1 and 8080 by default.

Don't go back to a version that has no undo once a delivery has been undone. It would list that delivery again, and refuse its reference.

## An example
Once it says that it's ready, add one account in each role:

    api() { curl -s -w '\n' -H "Authorization: Bearer $1" -X "$2" "127.0.0.1:8080$3" ${4:+--json} ${4:+"$4"}; }
    account() {
      id=$(api $ADMIN_TOKEN POST /accounts "{\"name\": \"$1\", \"role\": \"$2\"}" | tr -dc 0-9)
      api $ADMIN_TOKEN POST /accounts/$id/token | cut -d '"' -f 4
    }
    acme=$(account Acme supplier) lead=$(account Lena lead)
    engineer=$(account Emil engineer) buyer=$(account Bo buyer)

Five cameras are on order for the welding station:

    api $lead POST /projects '{"name": "Cell 7"}'
    api $engineer POST /projects/1/revisions '{"based_on": 0, "items": [
      {"station": "weld", "part": "CAM-2", "quantity": 5}]}'
    api $buyer POST /projects/1/lines '{"part": "CAM-2", "supplier_id": 2, "status": "confirmed",
      "quantity": 5, "unit_price": 400, "confirmed_fee": 20, "shipped_fee": 60, "received_fee": 100}'

The next revision moves two to inspection, and drops two. Only those two are canceled, which wastes 40.00:

    api $engineer POST /projects/1/revisions '{"based_on": 1, "items": [
      {"station": "weld", "part": "CAM-2", "quantity": 1},
      {"station": "inspect", "part": "CAM-2", "quantity": 2}]}'
    api $buyer POST /projects/1/changes/1/approve
    api $acme POST /supplier/changes/1/accept
    api $lead GET /projects/1/coverage
    api $lead GET /projects/1/waste

## Routes
An employee is anyone but a supplier. `…` stands for `/projects/:project`.

| Route | Who | What it does |
|-|-|-|
| `POST /accounts` | admin | Adds a `name` with a `role`: supplier, engineer, buyer, lead or admin |
| `POST /accounts/:id/token` | admin | Issues a token, and ends the last one, though never `ADMIN_TOKEN` |
| `GET /suppliers`, `GET /projects` | employee | Lists them |
| `POST /projects` | lead | Starts a project with a `name` |
| `POST …/revisions` | engineer | Saves the whole list of `items`, with an optional `note`. `based_on` has to be the latest revision, or 0. Replies with the differences, moves, coverage and open changes |
| `GET …/revisions`, `GET …/revisions/:number` | employee | Lists them, or shows one's items and differences |
| `POST …/lines` | buyer | Records a purchase line. Its fees are per unit, for backing out at each status |
| `GET …/lines?part=` | employee | Lists them |
| `PUT …/lines/:id/status` | buyer | Moves its `status` forward: unsent, confirmed, shipped, received. It records no delivery |
| `POST …/lines/:id/deliveries` | buyer | Records that a `quantity` of its units has reached a `status`, shipped or received, with an optional `reference` |
| `GET …/deliveries?order_id=` | employee | Lists them, oldest first |
| `POST …/deliveries/:id/undo` | buyer | Takes back a delivery that was a mistake |
| `POST …/lines/:id/discard` | buyer | Empties an unsent line |
| `DELETE …/lines/:id/refusals` | buyer | Lets its supplier be asked again |
| `GET …/changes?status=` | employee | Lists changes, which are draft, sent, accepted, refused, applied or withdrawn |
| `POST …/changes/:id/approve` | buyer | Sends a draft to its supplier, or applies it if the line is unsent |
| `GET /supplier/lines`, `GET /supplier/changes?status=` | supplier | Lists what they've been sent |
| `POST /supplier/changes/:id/accept`, `POST /supplier/changes/:id/refuse` | supplier | Answers the whole of a change |
| `GET …/coverage?only_uncovered=true` | employee | Each part's required, committed, uncovered and surplus units. `to_buy` needs a new line, and `stranded` can't be backed out of. `shipped` and `received` are the committed units that are now at each status |
| `GET …/waste` | employee | Each revision's `wasted`, which is `fees_paid` plus `stranded_cost`, and its `fees_pending` |

A change's `kind` is an `increase` or a `decrease` (the amendments), a `cancellation` or a `return`. A list has up to 500 `items`, and its `next` is the `after` for the following page. Send an `Idempotency-Key` header to retry a write safely: the retry gets the first reply, or 409 `already_done` if that was over 1 MiB.

A body with an unknown field gets 400 `unknown_name`. Issuing a token, undoing, discarding, clearing refusals, approving, accepting and refusing have no fields, so each takes no body, an empty one or `{}`. Any other gets 400, and saves nothing.

Delivered units leave their line for a new one at that status, with the same part, supplier, price and fees. If they're all that it has, the line itself moves forward instead. An order is a line that a buyer added, with all the lines that came from it, and each shows that first line's id as its `order_id`. A delivery has its `id`, `order_id`, `from_line_id`, `line_id` (where the units went), `status`, `quantity` and `reference`, which is 1 to 100 characters, with no space at either end. One note that covers two lines of an order needs a different reference for each. A delivery gets 409 for the first of these that applies:
1. `already_recorded`: the order has a delivery with that reference and status. One with no reference is never a repeat.
2. `not_confirmed`: the line is unsent.
3. `goes_backward`: the line is already at that status, or beyond it.
4. `too_many_units`: the line has fewer units than that.
5. `too_many_lines`: it needs a new line, and the project is full.

Undoing a delivery puts its units back at the status that they had. They rejoin the line that they left, if it's still at that status and has room. Otherwise they start a new line of the order, as they always do if the whole line was delivered, since a line's status never goes back. A line that they rejoin keeps its refusals as they are, and a new one has those that their line had just before the delivery. A delivery that was saved by a version that didn't keep refusals brings none back. The reply has `line_id` (where the units are now), `status` and `quantity`. From then on it isn't a delivery: it leaves the list, its reference may be used again, and undoing it again gets 404. An undo gets 409 for the first of these that applies:
1. `too_old`: the delivery was saved by a version that had no undo, so the status that its units had isn't known. Such a delivery can never be undone.
2. `units_moved_on`: its own units are no longer all at the delivery's status. Units that undoing a receipt puts on a new line still belong to the shipment that brought them, though the list shows its `line_id` as it was recorded. Another shipment's units never stand in.
3. `too_many_lines`: it needs a new line, and the project is full.

A part name in a revision or a new line gets 400 if it has a hidden character: an invisible one (Unicode's default ignorable code points), a control character, or any space but U+0020. The `field` points at the name, and the `error` gives the first one's code, such as `U+200B`. A name that's already on one of the project's lines, or in its latest list, is still accepted there. Names are never cleaned, and are otherwise compared exactly, so a difference of case, of dash, of alphabet, in the number of spaces or in how an accent is encoded makes another part.

A new delivery's `reference` gets the same 400, before any 409, even if a saved delivery has it. Saved deliveries keep their references. References are otherwise compared exactly too, so `DN-1` and `dn-1`, or two that differ in any of those other ways, are two deliveries.

A revision can have 10,000 items in 4 MiB, and a project 10,000 lines. A quantity is at most 100,000, and a price or a fee at most 10,000,000.00.

A request has 30 s, which limits a very long history. A line keeps a record for each revision that added to its surplus, until those units are cut or needed again. The waste report reads all of a project's records, and a revision those of the parts that it changes. On four cores, 10 million of them (1,000 revisions that each need fewer of 10,000 parts) took 8 to 12 s for the report, and up to 22 s for a revision of every part. Expect such a revision to fail beyond about that many, and the report beyond about twice as many.

## What's checked
The numbers are those of the rules in NOTES.md.

**Proved of the calculations for one part:**
- Committed plus uncovered units equal required units plus surplus, and a part is never both short and in surplus (4). `to_buy` is just the shortage that no line can be increased for, and `stranded` just the surplus that can't be backed out of. `shipped` and `received` are just the units at each status.
- Nothing is added while the part's total is covered, whichever stations need it (1). Nothing that's needed is cut (5). If any line can take the whole shortage, just that much is added, to one such line with the lowest price.
- As much of the surplus is cut as can be backed out of. The line with the lowest fee at its own status is used up first, with ties as NOTES.md says (2). A line isn't cut if its supplier has refused, or if its fee is more than its price.
- After redrafting, a line's open changes add up to just that cut or increase. Each cut has the kind and the fee of its line's status.
- Each surplus unit is blamed on one revision, or on overordering. Whatever adds to the surplus is blamed for just the units that it adds. No other blame grows, and none shrinks unless the surplus does. A line keeps the blame that it has held longest, and taking out a cut's units leaves the blame for the rest as it was (6).

**Proved of the steps that a request takes:**
- A revision is compared with the list that it's based on. That finds every part whose total differs, with the right totals. It asks for those parts to be redrafted, with itself as the cause, and saves no items after that.
- Every request that changes a line then asks for its part to be redrafted. That's adding, advancing, delivering or discarding a line, clearing its refusals, undoing a delivery, and approving, accepting or refusing a change.
- A revision's items, or a buyer's new line, are saved only after their part names are checked. A name in which a hidden character is found passes only if it's also found among the project's parts (9).
- A delivery is saved only if no hidden character is found in its reference (9).
- A delivery changes lines only if no repeat was found (13), and its line is confirmed or shipped, would move forward and has the units. The check of the line refuses nothing else.
- An undo changes lines only if the delivery's earlier status was saved, and the lines that were found to hold its units are all at the delivery's status, with just its quantity between them. That check refuses nothing else. Finding those lines is only tested.
- Neither a delivery nor an undo writes to the record of fees paid (12).
- No route, including a new one, writes an account, a project or a project's rows before it has read its body (14). The proof knows a body by its parameter's name. That reading one refuses an unknown field is only tested.
- A new route that writes lines, deliveries or a list's items is refused until it's listed in src/main.stet. One that only adds a revision isn't, though that would empty the list.

The proofs don't join those two lists. That redrafting uses the calculations, gives them the right total, lines and cause, and saves their answers is only tested. So is what each SQL statement reads and writes, apart from the database's own checks.

**Checked by the database on every write:**
- A line's quantity changes only by its changes, its deliveries and their undos. Once it's been sent, the only changes that count are those that its own supplier accepted (3).
- The units that a delivery takes from a line are just those that a new line of its order starts with, on the same terms (11).
- The units that an undo takes from its order's lines are just those that the line they left gets back, or that a new line of the order starts with, on the same terms and at the status that was saved for them (11). A line joins an order only by one delivery or one undo.
- No order has two deliveries with the same reference and status (13). A delivery is never deleted, and its only edit is to be undone, once (11).
- A line's status never goes back. Its project, part, supplier, order, first quantity, price and fees never change (8), and nor do a change's line, kind, quantity and fee.
- Each unit of an accepted cancellation or return is charged once (6). A charge is never edited, and no line, change or charge is deleted.

**Checked on every call:** a drafted cut that's accepted or applied takes only units that are recorded as surplus, or the request fails and saves nothing (5). A discard isn't checked, and may leave units uncovered.

**Only tested:**
- Totaling the stations, reading and saving rows, and that a project's writes take turns. The tests include races and crashes.
- Which characters are hidden (every code point is compared with a separate list), that a refusal names the first, and that other names and references are accepted, including the names that a project has saved (9, 10).
- The moves that are shown, which of two lines at one price is increased, and which open changes are kept.
- Which of a line's surplus units a cut is charged for, which line gets the blame that leaves another, whose blame is forgiven when some also moves or a line is discarded, and each revision's amounts of waste.
- That a delivery or an undo leaves each revision answering for as many surplus units as before (12), which code a refused one gets, and that the supplier's refusals stay on their line.
- That undoing deliveries, newest first, always works and puts each unit back at its status, with its refusals (15), and which units belong to a shipment.
- That a delivery saves the status and the refusals that its units had, that an undo puts them back on their line just when it's at that status and has room, and that it then leaves the list and frees its reference.
- That a request to a new project reads a number of rows in proportion to its lines, even while Postgres's statistics are old. test/new-project.py, test/deliveries.py and test/waste.py count them, and need `psql`.
- That no request stalls on a new database (16). test/any-statistics.py counts the rows that are read as one grows, with statistics that were never gathered or are from long before, and needs Postgres 15. test/no-statistics.py revises 10,000 parts with none.
- That a project of 10,000 parts still gets its reports and revisions after a history that's too long to hold in memory. test/long-history.py needs `psql` too.
- Who may see and do what (7). Some tests play a scene twice, to see that a supplier's replies don't give away an unsent line, a draft, or a rival's price or answer. In those, no line or change of theirs comes after a hidden one, since its id would show a gap (see NOTES.md).

Random runs over two projects, two parts and two suppliers are compared with a plain model after every step: each part's coverage, each line's open changes, each revision's waste, and what each supplier sees. After a delivery or an undo, so are the project's deliveries and which changes are still sent. `slow/run.sh tmp/main most-lines` tries a project of the largest size, and `many-revisions` sends one through 85 revisions. `no-statistics` sends long histories to a database that never gathers statistics. Those two fail if a revision takes much longer than its neighbors.
