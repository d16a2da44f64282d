# Notes

## Open questions about the spec
- **Must a supplier agree to change an unsent line?** We assume not, since they haven't seen it. A buyer's approval changes it at once, for no fee.
- **Is surplus canceled even if the fee is more than the price?** We assume not, since keeping it costs less. Such a line is passed over, as if its supplier had refused.
- **What counts as wasted?** We take it to be the fees paid to back out of a revision's surplus, plus the price of any of that surplus that can't be backed out of. Fees that no supplier has agreed to yet are shown apart.

## Rules that must always hold
1. A part that merely moves between stations causes no new purchase.
2. Surplus is canceled where the fee per unit is lowest.
3. Units that a supplier has confirmed stay on order until that supplier agrees to the change.
4. For every part, committed units plus uncovered units equal required units plus surplus.
5. Nothing that the current parts list needs is canceled or returned, and no amendment buys more than it needs.
6. Each fee is counted once, against the revision that made those units surplus.
7. A supplier sees and answers only what was sent to them.
