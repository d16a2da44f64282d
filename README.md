# Redesign After Ordering

An HTTP service on Postgres that compares a robot cell's revised parts list with the purchases already under way, and drafts the amendments, cancellations and returns that are needed.

An engineer sends the new list. Units that one station frees are reused at the others, and changes are drafted for the rest. A buyer approves each draft, its supplier accepts or refuses it, and the project lead sees what's still uncovered and what each revision wasted.

## Running it
Build it with `stet build`. It needs Postgres 14 or later, and creates its own tables.

    export ADMIN_TOKEN=$(openssl rand -hex 16)
    kit/bin/with-database tmp/main &

That uses the database in `DATABASE_URL`, or starts one for development if that isn't set. It listens on `HOST` and `PORT`, which are 127.0.0.1 and 8080 by default.

Don't go back to a version that has no undo once a delivery has been undone. It would list that delivery again, and refuse its reference.

## An example
Once it says that it's ready, add one account in each role:

    api() { curl -s -w '\n' -H "Authorization: Bearer $1" -X "$2" "127.0.0.1:8080$3" ${4:+--json} ${4:+"$4"}; }
    account() {
      id=$(api $ADMIN_TOKEN POST /accounts "{\"name\": \"$1\", \"role\": \"$2\"}" | tr -dc 0-9)
      api $ADMIN_TOKEN POST /accounts/$id/token | cut -d '"' -f 4
    }
    acme=$(account Acme supplier) lead=$(account Lena lead)
    engineer=$(account Emil engineer) buyer=$(account Bo buyer)

Five cameras are on order for the welding station:

    api $lead POST /projects '{"name": "Cell 7"}'
    api $engineer POST /projects/1/revisions '{"based_on": 0, "items": [
      {"station": "weld", "part": "CAM-2", "quantity": 5}]}'
    api $buyer POST /projects/1/lines '{"part": "CAM-2", "supplier_id": 2, "status": "confirmed",
      "quantity": 5, "unit_price": 400, "confirmed_fee": 20, "shipped_fee": 60, "received_fee": 100}'

The next revision moves two to inspection, and drops two. Only those two are canceled, which wastes 40.00:

    api $engineer POST /projects/1/revisions '{"based_on": 1, "items": [
      {"station": "weld", "part": "CAM-2", "quantity": 1},
      {"station": "inspect", "part": "CAM-2", "quantity": 2}]}'
    api $buyer POST /projects/1/changes/1/approve
    api $acme POST /supplier/changes/1/accept
    api $lead GET /projects/1/coverage
    api $lead GET /projects/1/waste

## Routes
An employee is anyone but a supplier. `…` stands for `/projects/:project`.

| Route | Who | What it does |
|-|-|-|
| `POST /accounts` | admin | Adds a `name` with a `role`: supplier, engineer, buyer, lead or admin |
| `POST /accounts/:id/token` | admin | Issues a token, and ends the last one, though never `ADMIN_TOKEN` |
| `GET /suppliers`, `GET /projects` | employee | Lists them |
| `POST /projects` | lead | Starts a project with a `name` |
| `POST …/revisions` | engineer | Saves the whole list of `items`, with an optional `note`. `based_on` has to be the latest revision, or 0. Replies with the differences, moves, coverage and open changes |
| `GET …/revisions`, `GET …/revisions/:number` | employee | Lists them, or shows one's items and differences |
| `POST …/lines` | buyer | Records a purchase line. Its fees are per unit, for backing out at each status |
| `GET …/lines?part=` | employee | Lists them |
| `PUT …/lines/:id/status` | buyer | Moves its `status` forward: unsent, confirmed, shipped, received. It records no delivery |
| `POST …/lines/:id/deliveries` | buyer | Records that a `quantity` of its units has reached a `status`, shipped or received, with an optional `reference` |
| `GET …/deliveries?order_id=` | employee | Lists them, oldest first |
| `POST …/deliveries/:id/undo` | buyer | Takes back a delivery that was a mistake. It has no body |
| `POST …/lines/:id/discard` | buyer | Empties an unsent line |
| `DELETE …/lines/:id/refusals` | buyer | Lets its supplier be asked again |
| `GET …/changes?status=` | employee | Lists changes, which are draft, sent, accepted, refused, applied or withdrawn |
| `POST …/changes/:id/approve` | buyer | Sends a draft to its supplier, or applies it if the line is unsent |
| `GET /supplier/lines`, `GET /supplier/changes?status=` | supplier | Lists what they've been sent |
| `POST /supplier/changes/:id/accept`, `POST /supplier/changes/:id/refuse` | supplier | Answers a change |
| `GET …/coverage?only_uncovered=true` | employee | Each part's required, committed, uncovered and surplus units. `to_buy` needs a new line, and `stranded` can't be backed out of. `shipped` and `received` are the committed units that are now at each status |
| `GET …/waste` | employee | Each revision's `wasted`, which is `fees_paid` plus `stranded_cost`, and its `fees_pending` |

A change's `kind` is an `increase` or a `decrease` (the amendments), a `cancellation` or a `return`. A list has up to 500 `items`, and its `next` is the `after` for the following page. Send an `Idempotency-Key` header to retry a write safely: the retry gets the first reply, or 409 `already_done` if that was over 1 MiB.

Delivered units leave their line for a new one at that status, with the same part, supplier, price and fees. If they're all that it has, the line itself moves forward instead. An order is a line that a buyer added, with all the lines that came from it, and each shows that first line's id as its `order_id`. A delivery has its `id`, `order_id`, `from_line_id`, `line_id` (where the units went), `status`, `quantity` and `reference`, which follows the rules for a station's name. One note that covers two lines of an order needs a different reference for each. A delivery gets 409 for the first of these that applies:
1. `already_recorded`: the order has a delivery with that reference and status. One with no reference is never a repeat.
2. `not_confirmed`: the line is unsent.
3. `goes_backward`: the line is already at that status, or beyond it.
4. `too_many_units`: the line has fewer units than that.
5. `too_many_lines`: it needs a new line, and the project is full.

Undoing a delivery puts its units back at the status that they had. They rejoin the line that they left, if it's still at that status and has room. Otherwise they start a new line of the order, as they always do if the whole line was delivered, since a line's status never goes back. The reply has `line_id` (where the units are now), `status` and `quantity`. From then on it isn't a delivery: it leaves the list, its reference may be used again, and undoing it again gets 404. An undo gets 409 for the first of these that applies:
1. `too_old`: the delivery was saved by a version that had no undo, so the status that its units had isn't known. Such a delivery can never be undone.
2. `units_moved_on`: the delivery's `line_id` no longer has all of its units at the delivery's status.
3. `too_many_lines`: it needs a new line, and the project is full.

A part name in a revision or a new line gets 400 if it has a hidden character: an invisible one (Unicode's default ignorable code points), a control character, or any space but U+0020. The `field` points at the name, and the `error` gives the first one's code, such as `U+200B`. A name that's already on one of the project's lines, or in its latest list, is still accepted there. Names are never cleaned, and are otherwise compared exactly, so a difference of case, of dash, of alphabet, in the number of spaces or in how an accent is encoded makes another part.

A revision can have 10,000 items in 4 MiB, and a project 10,000 lines. A quantity is at most 100,000, and a price or a fee at most 10,000,000.00.

## What's checked
The numbers are those of the rules in NOTES.md.

**Proved of one part,** given its required total, its lines, their open changes and their shares of blame:
- Committed plus uncovered units equal required units plus surplus, and a part is never both short and in surplus (4). `to_buy` is just the shortage that no line can be amended for, and `stranded` just the surplus that no line can be cut for. `shipped` and `received` are just the units on its lines at each status.
- A plan adds nothing while the total is covered, whichever stations need it (1). It cuts nothing that's needed (5). If any line can take a shortage, the plan adds exactly that, to one such line with the lowest price.
- A plan places all of the surplus, and cuts as much of it as can be backed out of. It puts none on a line until each one that can be backed out of for a lower fee, at its own status, is used up, with ties as NOTES.md says (2). It cuts no line whose supplier has refused, or whose fee is more than its price.
- Redrafting keeps or withdraws each open change. Those that are then open add up to just what the plan says, and each cut has the kind and the fee of its line's status.
- When blame is worked out again, the shares on each line add up to its surplus. Whatever changed the surplus is blamed for just what it grew by. Nobody else's blame grows, and nobody's shrinks unless the surplus did. A line keeps the units that it has held longest, and taking a cut's units out leaves the others as they were (6).

**Proved of the routes:**
- Comparing two lists finds every part whose total differs, with the right totals. A revision that succeeds has compared its list with the one that it's based on, and called for those parts to be redrafted, with itself as the cause. It never takes the lists for writing after that.
- Adding, advancing, delivering or discarding a line, clearing its refusals, undoing a delivery, and approving, accepting or refusing a change each call for its part to be redrafted after it takes the lines for writing.
- A revision takes the lists for writing, and a line that a buyer adds the lines, only after its part names have been checked. That check passes a name in which it found a hidden character only if looking up the project's parts returned that very name (9).
- A delivery takes the lines for writing only after the search for a repeat has found none (13), and only if its line is confirmed or shipped, would move forward and has the units. That check refuses nothing else. It never takes the fees that have been paid for writing (12).
- An undo takes the lines for writing only if the delivery's earlier status was saved, and its `line_id` was found at the delivery's status with enough units. That check refuses nothing else. The test of whether units may rejoin a line passes just when it's at their earlier status and wouldn't pass 100,000. An undo never takes the fees that have been paid for writing (15).
- No other route can take the lines or the lists for writing, so a new one is refused until it's listed in src/main.stet.

The proofs stop at SQL. They don't know what a statement reads or writes, and so don't show that the right rows go into those functions, or that the answers are saved.

**Checked by the database on every write:**
- A line's quantity changes only by its changes, its deliveries and their undos. Once it's been sent, the only changes that count are those that its own supplier accepted (3).
- The units that a delivery takes from a line are just those that a new line of its order starts with, on the same terms (11).
- The units that an undo takes from a line are just those that the line they left gets back, or that a new line of the order starts with, on the same terms and at the status that was saved for them (14). A line joins an order only by one delivery or one undo.
- No order has two deliveries with the same reference and status (13). A delivery is never deleted, and its only edit is to be undone, once (14).
- A line's status never goes back. Its project, part, supplier, order, first quantity, price and fees never change (8), and nor do a change's line, kind, quantity and fee.
- Each unit of an accepted cancellation or return is charged once (6). A charge is never edited, and no line, change or charge is deleted.

**Checked on every call:** a drafted cut that's accepted or applied takes only units that are recorded as surplus, or the request fails and saves nothing (5). A discard isn't checked, and may leave units uncovered.

**Only tested:**
- Totaling the stations, reading and saving rows, and that a project's writes take turns. The tests include races and crashes.
- Which characters are hidden (every code point is compared with a separate list), that a refusal names the first, and that other names are accepted, including those that a project has saved (9, 10).
- The moves that are shown, which of two lines at one price is increased, and which open changes are kept.
- Which of a line's surplus units a cut is charged for, which line gets the blame that leaves another, whose blame is forgiven when some also moves or a line is discarded, and each revision's amounts of waste.
- That a delivery or an undo leaves each revision answering for as many surplus units as before (12, 15), which code a refused one gets, and that the supplier's refusals stay on their line.
- That a delivery saves the status that its units had, that an undo puts them on the right line, and that it then leaves the list and frees its reference.
- That a request to a new project reads a number of rows in proportion to its lines, even while Postgres's statistics are old. test/new-project.py and test/deliveries.py count them, and need `psql`.
- Who may see and do what (7). Some tests play a scene twice, to see that a supplier's replies don't give away an unsent line, a draft, or a rival's price or answer. In those, no line or change of theirs comes after a hidden one, since its id would show a gap (see NOTES.md).

Random runs over two projects, two parts and two suppliers are compared with a plain model after every step: each part's coverage, each line's open changes, each revision's waste, and what each supplier sees. After a delivery or an undo, so are the project's deliveries and which changes are still sent. `slow/most-lines.sh tmp/main` tries a project of the largest size.
