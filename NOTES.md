# Notes

## Open questions
None.

## Rules that must always hold
1. A part that merely moves between stations causes no new purchase.
2. Surplus is canceled where the fee per unit is lowest, among the lines that can be backed out of.
3. Units that a supplier has confirmed stay on order until that supplier agrees to the change.
4. For every part, committed units plus uncovered units equal required units plus surplus.
5. Nothing that the current parts list needs is canceled or returned, and no amendment buys more than it needs. Only a buyer's discard of an unsent line can give up needed units.
6. Each fee is counted once, against the revision that made those units surplus.
7. A supplier sees and answers only what was sent to them.
8. A line's status never goes back, and its supplier, price and fees never change.
9. No project gains a part name, and no delivery gains a reference, that has an invisible character or an unusual space.
10. Every project that's already saved can still be revised and bought for, under the names that it has.
11. Neither a delivery nor an undo makes or loses a unit, and no delivery is undone twice. An order's lines always add up to what was first ordered, as altered by the changes that were accepted or applied to them.
12. Neither a delivery nor an undo alters a fee that's been paid, and both leave each revision answering for just as many surplus units as before.
13. No order has two deliveries with the same reference and status. One that's been undone is no longer a delivery.
14. No write succeeds while ignoring a field of its body.
15. If nothing else has happened to a project, and it has room for the lines, undoing its new deliveries, newest first, always works. Each order then has as many units at each status as before them, with the same refusals.
16. Within README.md's limits, no request runs out of time because the database is new, or has no statistics yet.

## Other rules
- A body that doesn't fit gets its 400 after a 401 or a 403, and before any row is looked for. One that's only spaces isn't empty.
- A project's units of a part are one pool. A line belongs to no station, so coverage is by part. Nothing is reused across projects.
- A revision's moves pair the stations that need fewer of a part with those that need more, in order of name, whether or not those units have been ordered yet.
- Part and station names are compared exactly, including case. A name with a space at either end is refused, and so is a list in which a station has a part twice.
- A part name's hidden characters are looked for once the project is found, and before `based_on` is compared. So an unknown project gets 404 first, and a stale revision gets the 400.
- A saved name with a hidden character stays a different part from the one that it looks like. It's refused like any other once it's left the latest list, unless it has a line, even an empty one.
- A line is committed at every status, including unsent. It has one status, so delivering some of its units moves those to a new line. Lines are never merged.
- A line that a delivery made is like any other, and may itself be delivered in part. Where lines tie, it's as old as its delivery, and not as its order.
- A delivery needs no answer from the supplier, and costs nothing itself. Its part is redrafted at once, with each line at its own status and fee.
- A line has room for an undo's units if it wouldn't pass 100,000. They rejoin it even if it's empty. A line that an undo starts is the newest where lines tie, and gets its refusals even if a buyer has since cleared them on the line that its units left.
- An undo needs no answer from the supplier, and costs nothing. Its part is redrafted at once, as after a delivery, and a change that was withdrawn stays withdrawn. The lines that the units were on stay, empty, and still count toward the project's 10,000.
- A retry of a delivery that's since been undone gets its first reply, and records nothing.
- A reference's hidden characters are looked for before the project or the line is, so the 400 comes before a 404. Another order may use the same reference.
- An `order_id` that isn't the id of one of the project's orders has no deliveries, even if it's the id of a later line of one.
- A line with no units left keeps its status.
- All amounts are in one currency, with two decimal places.
- An unsent line is changed without its supplier's answer. A buyer's approval changes it at once, for no fee.
- A line whose fee is more than its price is kept, and the next lowest fee is taken. Given a fee of 5.00 on a price of 4.00, and a fee of 50.00 on a price of 100.00, the second is canceled.
- At equal fees, the line that's least far along is cut first, and then the oldest.
- A shortage is drafted as one increase, on the unsent or confirmed line with the lowest price, at that price. At equal prices it's the line that's least far along, and then the oldest. A line with no units left isn't increased, and nor is one that would pass 100,000. The units stay uncovered until the increase is applied or accepted.
- Changes are redrafted whenever a part's list or lines change. One that no longer fits is withdrawn, even if it was sent, as when its units are needed again or its line ships. If the surplus only grows, a sent change stays and the rest is a new draft. After a delivery, a sent change stays on its line while it still fits, and never passes to the new line.
- After a supplier refuses a cut or an increase, that line isn't asked for another of those until its status changes or a buyer clears the refusal. Delivered units start with no refusals, and those that are left behind keep theirs.
- An accepted return leaves the committed units at once. Shipping it back isn't tracked.
- A revision's waste is the fees paid to back out of its surplus, plus the price of any of that surplus that's stranded. Fees that no supplier has agreed to yet are shown apart.
- Surplus that has to be kept is valued on the lowest-priced of the lines that can't be backed out of.
- When surplus moves to other lines, as after a refusal, a delivery or an undo, its blame goes with it. Both the lines that lose it and those that gain it are taken in the order that they'd be cut.
- A later revision reuses the surplus that would lose the most, whoever caused it, and that stops counting as waste: first what's stranded, then what has the highest fee, and on one line, what became surplus there last. A fee that's been paid always counts.
- Discarding a line forgives as many surplus units as it had, starting with the first that became surplus once it was ordered, on any of the part's lines. Those wouldn't have been surplus without it.
- A line's open cuts stand for its surplus units in the order that those became surplus there. Each is charged for its own units, in whatever order they're answered.
- Units that a buyer orders beyond the list, or before there is one, are surplus too. Their cost is shown as `overordered`, and not against a revision.
- `ADMIN_TOKEN` signs in as account 1. A token that's issued for that account works as well, and outlasts a change of the setting.
- A supplier may see gaps in ids. Those count up across all suppliers, so the gaps show how many other lines and changes were made, though nothing about them.
- Every employee can read every project. Each write is for one role alone, so an admin can't revise, buy or answer.
