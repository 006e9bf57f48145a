# Notes
## Open questions
- **Should `stack_to_height` widen a gap to make rows fit?** It doesn't. Where a row's peak rises above an earlier row that hangs lower, the tightest baselines aren't the shortest page. A box that hangs by 30, followed by one that stands 20 high beside it, packs to 50 and is refused at 40, though it would fit in 30 with the baselines 20 apart. The alternative is to treat the top of the page as one more limit on a row, which would widen gaps whatever their weight, and with no contact to name.

## Rules that must always hold
1. Shapes and marks of different rows keep their clearance, even when the rows aren't neighbors.
2. Rows stay in order, and each baseline is at least its minimum distance below the one before.
3. A mark is settled outside its row on the side that was asked for, and outside every mark of higher priority that's in its way, and no further out than that takes.
4. With no stretching, no row could move up without breaking a clearance or its minimum distance, and the limit named for its gap is one that it would break.
5. Stretching never brings two rows closer, shares the spare height by weight, and never overruns the height that was asked for. A gap of weight 0 never widens.
6. A layout's height has no padding, and `stack_to_height` only refuses rows that are too tall when they're packed.
7. A shape has exactly the corners that the caller gave.
8. Nothing overflows. Rows that are too large are stopped by one plain panic, which no input of an ordinary size reaches.

## Other rules
- Boxes that only touch don't sit side by side, even with a clearance of 0. So labels from 0 to 10, 10 to 20 and 20 to 30 form a staircase.
- In `stack`, the first row is the anchor. The others pack up against it, and the finished stack is moved as a whole until its highest point is at y = 0.
- A row can't pass through another, even to reach empty space behind it. Wherever two rows are in each other's way, all of the later one is below all of the earlier one.
- In the same way, a mark never slips between its row and a mark that was settled before it, or into a gap between two of the row's shapes that lie one above the other.
- Priority holds across the two sides too. Where a mark above and a mark below would meet or be the wrong way up, as they can past the end of a row, the lower priority gives way.
- A baseline isn't solid, so a mark or another row may cross it. It does count toward the layout's height.
- Two baselines may be at the same y, if the rows never meet and the minimum distance is 0.
- If a contact and the minimum distance both limit a gap, the contact is named. If several contacts do, one of them is.
- The gaps may gain more than the height that was to spare, since the highest and lowest points needn't be in the first and last rows. So asking for 1 more can move a row by much more than 1.
- Spare height isn't used to even out the baselines. A minimum distance does that.
- Rows that pack past the limit of 2^60 panic in `stack_to_height` too, and don't fail with `TooTall`.
