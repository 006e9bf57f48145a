# Notes
## Open questions
- **Is a clearance only vertical?** SPEC.md doesn't say. A purely vertical one would let a peak slide into a valley with nothing to spare at its sides, so a clearance has a horizontal part too, which the caller may set to 0.
- **What holds the first row?** Nothing lies above it, so "no row could move upward" is read as being about the others. The first row is the anchor, and the finished stack is moved as a whole until its highest point is at y = 0.
- **How is spare height shared?** It's added to the tightest gaps in proportion to their weights. It isn't used to even out the baselines, which a minimum distance does.

## Rules that must always hold
1. Shapes and marks of different rows keep their clearance, even when the rows aren't neighbors.
2. Rows stay in order, and each baseline is at least its minimum distance below the one before.
3. A mark is settled outside its row, and outside every mark of higher priority that's in its way, and no further out than that takes.
4. With no stretching, no row could move up without breaking a clearance or its minimum distance, and the limit named for its gap is one that it would break.
5. Stretching never brings two rows closer, shares the spare height by weight, and never overruns the height that was asked for.
