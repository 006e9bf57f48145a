# Notes
## Rules that must always hold
1. In every layout, rows stay in order, each baseline is at least its minimum distance below the one before, and shapes and marks of different rows keep their clearance, even when the rows aren't neighbors.
2. A mark is settled outside its row on the side that was asked for, and outside every mark of higher priority that's in its way, and no further out than that takes, or than its distance if it has one. It's never nearer than its distance, which runs outward from the baseline to the edge that faces the row, with no clearance added. It has the same place in its row's drawing whether the rows are packed, fitted or paged.
3. After `stack`, no row but the first could move up without breaking a clearance or its minimum distance, and the limit named for its gap is one that it would break.
4. Stretching starts from the packed rows if they fit, and from the shortest layout if they don't. It never brings two rows closer than they are there, shares the spare height by weight, and never overruns the height that was asked for. A gap of weight 0 is always exactly as wide as in `stack`.
5. A layout's height has no padding. Rows are refused only if no layout fits that keeps their order, minimum distances, clearance and gaps of weight 0. `needed` is the least height that would be accepted, and every greater height is accepted too.
6. Every row is on exactly one page, in order, with every forced break made and no forbidden one. A page is laid out as if there were no other rows, so the rules above hold of it, and it never overruns its height. A closing page that's left short isn't stretched.
7. Rows are refused pages only if no way of breaking them fits, and never take more pages than they have to. Of the ways with that many, the one with the least sum of squared spares is taken, and then the one with the most rows on the earliest pages.
8. A shape has exactly the corners that the caller gave.
9. Nothing overflows. Rows that are too large are stopped by one plain panic, which no input of an ordinary size reaches.
10. Large inputs don't take quadratic time, whatever the order of their rows and marks, and whatever the clearance. Only very many rows to a page may be slow.

## Other rules
- Priority holds across the two sides too. Where a mark above and a mark below would meet or be the wrong way up, as they can past the end of a row, the lower priority gives way, even if it has a distance.
- `distance` is a field of `Mark` like the others. So a printed mark shows it, and a pattern that takes a mark apart has to name it or end with `..`.
- A baseline isn't solid, so a mark or another row may cross it. Two baselines may even be at the same y, if the rows never meet and the minimum distance is 0.
- The gaps may gain more than the height that was to spare, since the highest and lowest points needn't be in the first and last rows. So asking for 1 more can move a row by much more than 1. Rows can also jump, up or down, on reaching the packed height, where stretching changes its starting point.
- Spare height isn't used to even out the baselines. A minimum distance does that.
- Rows that pack past the limit of 2^60 panic in `stack_to_height` too, and don't fail with `TooTall`.
- A page may fit where its last few rows alone wouldn't, since a gap of weight 0 is as wide as that page's own rows pack it. So a page is sometimes ended early to let the next one fit.
- A page that has one row, or no gap with any weight, still counts its spare, though it can't fill it.
