# Redesign After Ordering

Engineers keep revising a robot cell after buyers have begun to order its parts. This HTTP service compares each revised parts list with the purchases already under way, and drafts the amendments, cancellations and returns that are needed.

An engineer sends the new list. The service reuses the units that one station frees at the others, and cuts any surplus where the fee is lowest. A buyer approves each draft, and its supplier accepts or refuses it. The project lead sees what's still uncovered, and what each revision wasted.

## Running it
The service needs Postgres 14 or later, and creates its own tables. `ADMIN_TOKEN` signs the admin in as account 1, and has to be at least 16 bytes long. Run this from the project's folder:

    stet build
    export ADMIN_TOKEN=$(openssl rand -hex 16)
    kit/bin/with-database tmp/main 2> server.log &
    curl -s --retry 30 --retry-delay 1 --retry-connrefused 127.0.0.1:8080/healthz

The last command prints `ok` once the service is ready, and server.log says why if it isn't. The service uses the database in `DATABASE_URL`, or starts one for development if that isn't set. To listen somewhere else, set `HOST` and `PORT`.

## Revising a list after ordering
This example goes on in the same shell, and needs a new database. To repeat it, start the service with `DATA` set to a new folder. First add an account in each role:

    api() { curl -s -w '\n' -H "Authorization: Bearer $1" -H 'Content-Type: application/json' \
      -X "$2" "127.0.0.1:8080$3" -d "$4"; }
    account() {
      id=$(api $ADMIN_TOKEN POST /accounts "{\"name\": \"$1\", \"role\": \"$2\"}" | tr -dc 0-9)
      api $ADMIN_TOKEN POST /accounts/$id/token | cut -d '"' -f 4
    }
    acme=$(account Acme supplier) lead=$(account Lena lead)
    engineer=$(account Emil engineer) buyer=$(account Bo buyer)

The welding station needs five cameras, and Acme has confirmed a purchase line for them. Each fee is what it costs to back out of one unit at that status.

    api $lead POST /projects '{"name": "Cell 7"}'
    api $engineer POST /projects/1/revisions '{"based_on": 0, "items": [
      {"station": "weld", "part": "CAM-2", "quantity": 5}]}'
    api $buyer POST /projects/1/lines '{"part": "CAM-2", "supplier_id": 2, "status": "confirmed",
      "quantity": 5, "unit_price": 400, "confirmed_fee": 20, "shipped_fee": 60, "received_fee": 100}'

The next revision moves two cameras to inspection, and drops two. Its reply has one draft, which cancels just the two that were dropped. The buyer approves it, and Acme accepts it.

    api $engineer POST /projects/1/revisions '{"based_on": 1, "items": [
      {"station": "weld", "part": "CAM-2", "quantity": 1},
      {"station": "inspect", "part": "CAM-2", "quantity": 2}]}'
    api $buyer POST /projects/1/changes/1/approve
    api $acme POST /supplier/changes/1/accept

The lead now sees that three cameras are required and three are committed, and that revision 2 wasted 40.00. The last command stops the service.

    api $lead GET /projects/1/coverage
    api $lead GET /projects/1/waste
    kill $!

## Routes
An employee is anyone but a supplier, and `…` stands for `/projects/:project`. NOTES.md has the finer rules, and the reasons for a 409.

| Route | Who | What it does |
|-|-|-|
| `POST /accounts` | admin | Adds a `name` with a `role`: supplier, engineer, buyer, lead or admin. |
| `POST /accounts/:id/token` | admin | Issues a token, and ends the last one, though never `ADMIN_TOKEN`. |
| `POST /projects` | lead | Starts a project with a `name`. |
| `POST …/revisions` | engineer | Saves the whole list of `items`, with an optional `note`. `based_on` is the latest revision, or 0 at first. |
| `POST …/lines` | buyer | Records a purchase line. |
| `PUT …/lines/:id/status` | buyer | Moves its `status` forward: unsent, confirmed, shipped, received. |
| `POST …/lines/:id/deliveries` | buyer | Records that a `quantity` of it has reached a `status`, shipped or received, with an optional `reference`. |
| `POST …/deliveries/:id/undo` | buyer | Takes back a delivery that was a mistake. |
| `POST …/lines/:id/discard` | buyer | Empties an unsent line. |
| `DELETE …/lines/:id/refusals` | buyer | Lets the line's supplier be asked again. |
| `POST …/changes/:id/approve` | buyer | Sends a draft to its supplier, or applies it if the line is unsent. |
| `POST /supplier/changes/:id/accept` or `refuse` | supplier | Answers the whole of a change. |
| `GET /supplier/lines`, `/supplier/changes?status=` | supplier | Lists what they've been sent. |
| `GET /suppliers`, `/projects`, `…/revisions`, `…/lines?part=`, `…/deliveries?order_id=` | employee | Lists them, oldest first. |
| `GET …/revisions/:number` | employee | Shows a revision's items, and how they differ from the last. |
| `GET …/changes?status=` | employee | Lists changes, which are draft, sent, accepted, refused, applied or withdrawn. |
| `GET …/coverage?only_uncovered=true` | employee | Counts each part's units. Those `to_buy` need a new line, and those `stranded` can't be backed out of. |
| `GET …/waste` | employee | Shows what each revision `wasted`, which is `fees_paid` plus `stranded_cost`, and its `fees_pending`. |

A list has up to 500 `items`. To get the next page, send its `next` as `after`. To retry a write safely, give it an `Idempotency-Key` header.

## Limits
- An `Idempotency-Key` lasts a day. A retry gets the first reply, even once that delivery has been undone.
- A line that's entered as confirmed can't be corrected or taken back without its supplier, and `PUT …/status` can't be undone.
- An order that's entered after the revision that dropped it counts as `overordered`, and not against that revision.
- Refusing even a small cut strands all of that line's later surplus, until the refusal is cleared or the line moves on.
- A token that's issued for account 1 outlasts a change of `ADMIN_TOKEN`. No route lists all accounts.
- A new part name can't have a hidden character, but a blank that isn't defined as hidden, such as U+2800, makes another part.
- Once a delivery has been undone, don't go back to a version that has no undo. It would list that delivery again.
- A revision can have 10,000 items in 4 MiB, and a project 10,000 lines. A quantity is at most 100,000, and a price or a fee at most 10,000,000.00.
- A request has 30 s, which limits a very long history. A line keeps a record for each revision that added to its surplus, until those units are cut or needed again. Ten million records is the edge, so stay below it. That's 1,000 revisions that each need fewer of 10,000 parts. With that many saved by SQL, in order of revision, the waste report took 17 to 18 s and a revision 18 to 24 s. Straight after they were saved, a revision took 30 s in two runs of two, and one got 503. With 5 million, the slowest request took 17 s.

## What's proved, and what's only tested
The numbers are those of the rules in NOTES.md.

**These are proved of the calculations for one part:**
- Committed plus uncovered units equal required units plus surplus (4), and the other counts in its coverage are exact.
- Nothing is added while the part's total is covered, whichever stations need it (1), and nothing that's needed is cut (5). If a line can take a whole shortage, just that much is added, at the lowest price among such lines.
- As much surplus is cut as can be backed out of, starting with the lowest fee (2). A line's open changes add up to just its cut or increase, and a cut has the fee of its line's status.
- Each surplus unit is blamed on one revision or on overordering. Whatever adds to the surplus is blamed for just the units that it adds (6).

**These are proved of the steps that a request takes:**
- A revision asks for each part whose total differs to be redrafted, and a request that changes a line asks that for its part.
- A delivery is saved only if no hidden character was found in its reference. The same goes for a part name, unless it was found among the project's parts (9).
- A delivery goes ahead only if no repeat was found (13), and its line has the units to deliver. An undo goes ahead only if the lines that were found to hold its units still have them all at its status. Finding repeats and those lines is only tested.
- Neither a delivery nor an undo writes to the record of fees paid (12).
- No route writes to an account or a project before it has read its body (14). That it refuses an unknown field is only tested.

The proofs don't join those two lists. That redrafting gives the calculations the right rows, and saves their answers, is only tested.

**The database checks these on every write:**
- A line's quantity changes only by its changes, deliveries and undos. Once it's been sent, only the changes that its supplier accepted count (3).
- A delivery or an undo keeps its units in their order, on the same terms, and no delivery is undone twice (11). No order has two deliveries with the same reference and status (13).
- A line's status never goes back, and its terms never change (8).
- Each unit of an accepted cancellation or return is charged once (6).

The service also checks on every call that a drafted cut takes only units that are recorded as surplus (5). A discard isn't checked, and may leave units uncovered.

**Everything else is only tested,** which includes these:
- Each SQL statement reads and writes the right rows, and a project's writes take turns through races and crashes.
- People see and do only what their role allows (7).
- The moves that are shown and each revision's amounts of waste are right, and a delivery or an undo shifts no blame (12).
- The right characters count as hidden (9), and names that are already saved still work (10).
- Undoing deliveries, newest first, puts each unit back as it was (15).
- No request stalls when Postgres's statistics are missing or old (16).

Random runs also compare the service with a plain model after every step.

To check all of this, run `stet prove --thorough` and `stet test --thorough --scripts`. Most of the scripts need `psql`, and four need Postgres 15. `slow/run.sh tmp/main` tries the largest project and long histories, which takes much longer.
