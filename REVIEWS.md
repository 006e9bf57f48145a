# Reviews
## 2027-01-09, at e358a3b
One bug, in speed. No wrong answer was found.

### Bugs
**1. `stack` takes minutes on a bar chart that's sorted longest first, with a clearance far narrower than the bars.**

```stet
rows = List.filled_by(500_000, i => Row { shapes: [Shape.box(0, 0, 1_000_000 - i, 10)] })
spacing = Spacing { between_rows: Clearance { vertical: 2, horizontal: 10_000 } }
layout = strips.stack(rows, spacing)
```

- **The right answer** is a height of 5,999,998, in about a second. README.md says that a million boxes take about a second, "whether they're in 2 rows or 500,000", and that the slow case is a horizontal clearance "far wider than they are". That's also the only slow case that the owner allowed, in the ticket "Fit rows that have room on the page". Here the clearance is 1% of the chart's width, and every shape is at least 50 times as wide as it.
- **What it did:** it gave that height after 150 s, and after 176 s in another run, in an optimized build. The same rows in the opposite order take 0.2 s, and with no horizontal clearance they take 0.5 s.
- The time is quadratic. Over the same range of lengths, 125,000 bars take 8 s and 250,000 take 38 s. `stack_to_height` takes as long on the 125,000, while `stack_on_pages` takes 0.3 s at 50 to a page. Charts of a few thousand rows won't notice.

These are slow too, though the clearance is far narrower than the rows or marks. The vertical clearance is 2 in each.

| Input | Horizontal clearance | Time |
|-|-|-|
| The 500,000 bars above | 500 | 10 s |
| A timeline sorted by start: 500,000 rows, where row i is `Shape.box(2 * i, 0, 2 * i + 100_000, 10)` | 5,000 | 45 s |
| A ridge of 100,000 slopes from x = 0 to 1,000,000, and then 100,000 rows of `Shape.box(250_000, 0, 750_000, 10)` | 10,000 | 6 s |
| That ridge, with a pile of 100,000 marks from 250,000 to 750,000. README.md gives such a pile less than a second | 10,000, around marks | 6 s |

### For the owner to decide
README.md or NOTES.md gives each of these, so they aren't counted as bugs. In the first four, a mark misses its distance, and nothing in the answer says so but the mark's place. The staff is the box (0, 0)-(100, 32), the marks are below it and 10 high, and the clearances are 0, unless a case says otherwise.

1. **Verses can come out in the wrong order** (open question 2). Of two marks from 10 to 25, the first has a distance of 60 and the second has 40. Their tops are at 60 and 70, though 40 to 50 is empty. A third, from 50 to 65 at 40, stays at 40, so that verse is split across both sides of the other.
2. **Syllables that touch form a staircase.** Five marks from 10i to 10i + 10, all at 40, have tops of 40, 50, 60, 70 and 80. A hyphen that's drawn right up to its two syllables does it too, and so do gaps of 2 with a clearance of 2. The step is carried on for as long as the marks touch.
3. **Lyrics can't go between two staves of one row.** Add the box (0, 100)-(100, 132) to the row. A mark from 10 to 25 at 50 goes to 132, under the second staff, though 32 to 100 is empty. The staves have to be separate rows.
4. **A distance that's too small bends the line** (open question 1). With a note at (10, 20)-(20, 50), marks from 10 to 25 and from 50 to 65, both at 45, have tops of 50 and 45.
5. **One unit of height can change the whole picture.** Rows with the boxes (0, 0)-(10, 30) and (50, -20)-(60, 0) are fitted as [0, 49] at 49, [20, 20] at 50, and [0, 51] at 51. A chart in a window that's being resized would jump.
6. **Paging rows that all fit on one page is slow.** 100,000 one-box rows took 191 s, where README.md says a minute. The paging benchmark also ran two or three times slower here than README.md says.

### What was tried
- 30,000 random scenes went through all three calls, from a separate project that added the package. They were compared with a model in exact fractions, written for this review, which checked the marks' places, baselines, contacts, shares of spare height, page breaks and both failures. The scenes had up to 7 rows, with many ties, empty rows, shapes with no width, marks on both sides with and without distances, all three break settings, the extremes of coordinates, priorities and weights, and heights within 1 of what's needed. All agreed.
- Distances of -1 and 2,000,000,001 panic, whether they're given as the mark is built or assigned later. So do heights, clearances, coordinates and minimum distances that are out of range, and a `left` past its `right`.
- Large inputs were timed in both orders, and with and without clearances and distances. Marks with distances took about as long as those without. A million identical points, 500,000 crossing slopes and 200,000 nested marks on alternate sides each took under a second.
- The demo prints well-formed SVG.
