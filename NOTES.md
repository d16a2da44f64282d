# Notes

## Open questions
None.

## Rules that must always hold
1. A part that merely moves between stations causes no new purchase.
2. Surplus is canceled where the fee per unit is lowest, among the lines that can be backed out of.
3. Units that a supplier has confirmed stay on order until that supplier agrees to the change.
4. For every part, committed units plus uncovered units equal required units plus surplus.
5. Nothing that the current parts list needs is canceled or returned, and no amendment buys more than it needs. Only a buyer's discard of an unsent line can give up needed units.
6. Each fee is counted once, against the revision that made those units surplus.
7. A supplier sees and answers only what was sent to them.
8. A line's status never goes back, and its supplier, price and fees never change.
9. No project gains a part name, and no delivery gains a reference, that has an invisible character or an unusual space.
10. Every project that's already saved can still be revised and bought for, under the names that it has.
11. Neither a delivery nor an undo makes or loses a unit, and no delivery is undone twice. An order's lines always add up to what was first ordered, as altered by the changes that were accepted or applied to them.
12. Neither a delivery nor an undo alters a fee that's been paid, and both leave each revision answering for just as many surplus units as before.
13. No order has two deliveries with the same reference and status. One that's been undone is no longer a delivery.
14. No write succeeds while ignoring a field of its body.
15. If nothing else has happened to a project, and it has room for the lines, undoing its new deliveries, newest first, always works. Each order then has as many units at each status as before them, with the same refusals.
16. Within README.md's limits, no request runs out of time because the database is new, or has no statistics yet.

## Other rules

### Requests
- Every employee can read every project. Each write is for one role alone, so an admin can't revise, buy or answer.
- A body that doesn't fit gets 400, after a 401 or a 403 and before any row is looked for. An unknown field's code is `unknown_name`. A write that has no fields takes no body, an empty one or `{}`, and one that's only spaces isn't empty.
- A retry gets 409 `already_done` if the first reply was over 1 MiB.
- A supplier may see gaps in ids, which show how many other lines and changes were made, though nothing about them.
- All amounts are in one currency, with two decimal places.

### Names and lists
- A name or a reference is 1 to 100 characters, with no space at either end, and a note is at most 2,000. A station can't list a part twice.
- Names and references are never cleaned, and are compared exactly. So another case, dash, alphabet, number of spaces or encoding of an accent makes another one.
- A hidden character is one of Unicode's default ignorable code points, a control character, or any space but U+0020. The 400 points at the field, and gives the first one's code. A reference is looked at before any 404 or 409, even if a saved delivery has it. A part name is looked at once its project is found, and before `based_on` is compared.
- A saved part name with a hidden character is accepted while it's in the project's latest list or on one of its lines, even an empty one.
- A revision's moves pair the stations that need fewer of a part with those that need more, in order of name, whether or not those units have been ordered yet.

### Lines and changes
- A project's units of a part are one pool, and a line belongs to no station. It's committed at every status, including unsent. Nothing is reused across projects.
- `PUT …/status` records no delivery, and can't move a line that has no units left.
- A change is an `increase`, a `cancellation`, a `return`, or the `decrease` of an unsent line, which has no fee. An accepted return leaves the committed units at once.
- A line whose fee is more than its price is kept, and the next lowest fee is taken.
- A shortage is drafted as one increase, on the unsent or confirmed line with the lowest price, unless that line is empty or would pass 100,000. The units stay uncovered until the increase is applied or accepted.
- At equal fees or prices, the line that's least far along is cut or increased first, and then the oldest. A line that a delivery or an undo started is as old as that, and not as its order.
- Changes are redrafted whenever a part's list or lines change. One that no longer fits is withdrawn for good, even if it was sent. A sent change that still fits stays on its own line, and the rest is a new draft.
- After a supplier refuses an increase, that line isn't asked for another until the refusal is cleared or the line moves on, just as with a cut.

### Deliveries and undos
- An order is a line that a buyer added, with all the lines that came from it, and its `order_id` is that first line's id. No other id lists any deliveries.
- Delivered units leave for a new line on the same terms, unless they're all that their line has, which then moves forward itself. They start with no refusals, and those that are left behind keep theirs.
- Neither a delivery nor an undo needs the supplier's answer, or costs anything itself. Lines are never merged, and an empty one still counts toward the project's 10,000.
- A delivery gets 409 for the first of these that applies: `already_recorded` (rule 13, and never without a reference), `not_confirmed` (the line is unsent), `goes_backward` (it's already that far along), `too_many_units`, and `too_many_lines`.
- An undo puts the units back at the status that they had. They rejoin the line that they left, even an empty one, if it's still at that status and wouldn't pass 100,000. That line's refusals stay as they are. Otherwise they start a new line, with the refusals that theirs had just before the delivery, if those were saved.
- An undo gets 409 for the first of these that applies: `too_old` (a version that had no undo saved the delivery), `units_moved_on` (its own units are no longer all at its status), and `too_many_lines`. A second undo gets 404.
- Units that undoing a receipt puts on a new line still belong to the shipment that brought them, though its `line_id` stays as it was recorded. Another shipment's units never stand in.

### Waste
- A fee that's been paid always counts. Surplus that has to be kept counts at its price, on the lowest-priced of the lines that can't be backed out of.
- Units that a buyer orders beyond the list, or before there is one, are surplus too, and their cost is `overordered`.
- When surplus moves to other lines, its blame goes with it. Both the lines that lose it and those that gain it are taken in the order that they'd be cut.
- A later revision reuses the surplus that would lose the most, whoever caused it, and that stops counting as waste: first what's stranded, then what has the highest fee, and on one line, what became surplus there last.
- Discarding a line forgives as many surplus units as it had, starting with the first that became surplus once it was ordered, on any of the part's lines.
- A line's open cuts stand for its surplus units in the order that those became surplus there. Each is charged for its own units, in whatever order they're answered.
