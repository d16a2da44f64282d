# Reviews

## 2027-01-09, at cb30506
**No bug found.**

Tried on the built server, with Postgres:
- 200 random projects of 70 steps, with every kind of write. After each step the units, the fees and the cheapest cuts agreed with a separate sum. A partial delivery and its undo, or a new line and its discard, always left each revision's waste as it was. Pending fees became just those paid, in any order of answers.
- Ten callers on two servers for 45 s, with one server killed every 4 s and retries under their keys. There was no 5xx, and no delivery was lost or doubled.
- Callers with no token or the wrong role, reused keys, bad ids and amounts, names such as `NULL` and `{a,b}`, paging through 620 deliveries with some undone, and an upgrade from the build before undos.
- 10,000 parts through 81 revisions (see 6), and a refusal that moves the surplus to 9,000 lines, which took 1 s.

### For the owner to decide
Each was seen. All but the last follow a written rule, but could hurt a user. Unless it says otherwise, the project needs 10, and line A has 10 confirmed at 300.00, with fees of 10.00, 60.00 and 90.00.

1. **A mistaken shipment can never be undone once all of it has been marked received.** Revise to 2, ship 9 with `DN-1`, and receive those 9. Undoing the receipt gets 200, but puts the units on a new line, so undoing the shipment gets 409 `units_moved_on`. The draft return of 7 and the 430.00 pending stay, where 80.00 is right, and `DN-1` stays used. This is NOTES.md's open question, and the harm that undos were meant to end.
2. **Undoing a whole line's delivery forgets the supplier's refusal.** Revise to 7, have the cancellation of 3 refused, ship all 10 and undo that. The revision goes from 900.00 wasted to 0.00, with 30.00 pending, and the refused cancellation is drafted again. After shipping only some and undoing that, the refusal stays.
3. **The same mistake made by `PUT …/status` can't be taken back.** Revise to 2, and set A to shipped. There's a draft return of 8 and 480.00 pending, and no delivery to undo.
4. **Text that looks the same counts as different.** Shipping 4 with `DN-1`, and again with `DN-1` and U+200B, records 8 shipped. And moving 5 confirmed units to a part name that ends in U+2800, a blank that isn't refused, drafts a cancellation of 5 and says to buy 5.
5. **Entering an undone delivery again under its old `Idempotency-Key` gets 201, and records nothing.** A client that makes its keys from the note's number would think that it was saved.
6. **The waste report has a limit that README.md doesn't give.** With 10,000 parts, a line of 100 for each, and 80 revisions that each need one fewer of every part, with no cut approved, `GET …/waste` gets 507 each time. It worked after 79, and revisions took about 20 s by then. That's far beyond a real cell, so it isn't counted as a bug.
