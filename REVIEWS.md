# Reviews

## 2027-01-09, at cb30506
**No bug found.**

Tried on the built server, with Postgres:
- 200 random projects of 70 steps, with every kind of write. After each step the units, the fees and the cheapest cuts agreed with a separate sum. A partial delivery and its undo, or a new line and its discard, always left each revision's waste as it was. Pending fees became just those paid, in any order of answers.
- Ten callers on two servers for 45 s, with one server killed every 4 s and retries under their keys. There was no 5xx, and no delivery was lost or doubled.
- Callers with no token or the wrong role, reused keys, bad ids and amounts, names such as `NULL` and `{a,b}`, paging through 620 deliveries with some undone, and an upgrade from the build before undos.
- 10,000 parts through 81 revisions (see 6), and a refusal that moves the surplus to 9,000 lines, which took 1 s.

### For the owner to decide
Each was seen. All but the last follow a written rule, but could hurt a user. Unless it says otherwise, the project needs 10, and line A has 10 confirmed at 300.00, with fees of 10.00, 60.00 and 90.00.

1. **A mistaken shipment can never be undone once all of it has been marked received.** Revise to 2, ship 9 with `DN-1`, and receive those 9. Undoing the receipt gets 200, but puts the units on a new line, so undoing the shipment gets 409 `units_moved_on`. The draft return of 7 and the 430.00 pending stay, where 80.00 is right, and `DN-1` stays used. This is NOTES.md's open question, and the harm that undos were meant to end.
2. **Undoing a whole line's delivery forgets the supplier's refusal.** Revise to 7, have the cancellation of 3 refused, ship all 10 and undo that. The revision goes from 900.00 wasted to 0.00, with 30.00 pending, and the refused cancellation is drafted again. After shipping only some and undoing that, the refusal stays.
3. **The same mistake made by `PUT …/status` can't be taken back.** Revise to 2, and set A to shipped. There's a draft return of 8 and 480.00 pending, and no delivery to undo.
4. **Text that looks the same counts as different.** Shipping 4 with `DN-1`, and again with `DN-1` and U+200B, records 8 shipped. And moving 5 confirmed units to a part name that ends in U+2800, a blank that isn't refused, drafts a cancellation of 5 and says to buy 5.
5. **Entering an undone delivery again under its old `Idempotency-Key` gets 201, and records nothing.** A client that makes its keys from the note's number would think that it was saved.
6. **The waste report has a limit that README.md doesn't give.** With 10,000 parts, a line of 100 for each, and 80 revisions that each need one fewer of every part, with no cut approved, `GET …/waste` gets 507 each time. It worked after 79, and revisions took about 20 s by then. That's far beyond a real cell, so it isn't counted as a bug.

## 2027-01-09, second review, at a5a116d
**No bug found.**

Tried on the built server, with Postgres, where the first review hadn't looked:
- Odd bodies and queries: repeated or unknown fields, U+0000, broken UTF-8, fractions of a cent, bodies cut short, and one list's `next` given to another. The bad ones were refused. README.md's example runs as written.
- 23 scenes by hand in which two rules meet, such as a refusal, an overorder or an undo under several revisions. Each followed NOTES.md.
- Four writers and three readers for 25 s, with the server's database connections ended about once a second. Retries lost and doubled no delivery, and every waste report added up. A write that waited 30 s for its project's lock got 503, and saved nothing.
- A dump and a restore, after which the replies were the same, and the database still refused a wrong quantity.
- An upgrade of 100 random projects from the first finished build (6d2c169), with that build still serving for a while. Paid and pending fees went on agreeing with the changes.
- 400 revisions of about 2,500 items (0.12 s at worst), one part at 10,000 stations, and a refusal that moves the blame for 3,000 orders (0.4 s). With 10,000 lines and long Cyrillic names, a revision took at most 3.3 s, and 24 readers at once all got their reports.

### For the owner to decide
Each was seen, and could hurt a user, though an owner could have wanted it. They start from the same project and line A as above.

1. **A line that's entered by mistake as confirmed can't be taken back, and the real order may be canceled in its place.** Enter A a second time. The service drafts a cancellation of all 10 on the real A, since it's the older, and keeps the copy, which no supplier is making. Discarding a confirmed line gets 409 `already_sent`, and no route corrects a quantity, a price or a fee.
2. **A supplier who accepts only part of a change is recorded as accepting all of it.** Revise to 4, approve the cancellation of 6, and accept it with `{"quantity": 2, "fee_per_unit": 99}`. That gets 200, and 6 are canceled for 60.00. Approve, discard and undo also ignore a `quantity`, and act on all of the units. The reply shows it, but the routes that take a body refuse an unknown field with 400.
3. **An `Idempotency-Key` lasts a day, which README.md doesn't say.** Ship 4 of A under a key, with no reference, and retry once the key is 25 hours old (its row was aged by hand). That gets 201, and 8 are shipped.
4. **An order that's entered late clears the revision that dropped it.** Revise to 4, and only then enter A, which was placed under revision 1. The 60.00 for canceling 6 goes to `overordered`, and revision 2 shows no waste. A line can't say when it was ordered.
5. **One small refusal strands a whole line, without its supplier being asked.** Revise to 9, have the cancellation of 1 refused, go back to 10, and then drop the part. Nothing is drafted, and 3,000.00 shows as wasted until a buyer clears the refusal, where canceling would cost 100.00.
6. **Changing a leaked `ADMIN_TOKEN` doesn't shut out whoever had it.** A token that was issued for account 1 went on issuing other accounts' tokens after the change, until it was itself replaced. No route lists the accounts, so an admin that they added wouldn't be seen either.
