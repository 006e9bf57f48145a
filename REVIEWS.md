# Reviews
## 2027-01-09, at e358a3b
One bug, in speed. No wrong answer was found.

### Bugs
**1. `stack` takes minutes on a bar chart that's sorted longest first, with a clearance far narrower than the bars.**

```stet
rows = List.filled_by(500_000, i => Row { shapes: [Shape.box(0, 0, 1_000_000 - i, 10)] })
spacing = Spacing { between_rows: Clearance { vertical: 2, horizontal: 10_000 } }
layout = strips.stack(rows, spacing)
```

- **The right answer** is a height of 5,999,998, in about a second. README.md says that a million boxes take about a second, "whether they're in 2 rows or 500,000", and that the slow case is a horizontal clearance "far wider than they are". That's also the only slow case that the owner allowed, in the ticket "Fit rows that have room on the page". Here the clearance is 1% of the chart's width, and every shape is at least 50 times as wide as it.
- **What it did:** it gave that height after 150 s, and after 176 s in another run, in an optimized build. The same rows in the opposite order take 0.2 s, and with no horizontal clearance they take 0.5 s.
- The time is quadratic. Over the same range of lengths, 125,000 bars take 8 s and 250,000 take 38 s. `stack_to_height` takes as long on the 125,000, while `stack_on_pages` takes 0.3 s at 50 to a page. Charts of a few thousand rows won't notice.

These are slow too, though the clearance is far narrower than the rows or marks. The vertical clearance is 2 in each.

| Input | Horizontal clearance | Time |
|-|-|-|
| The 500,000 bars above | 500 | 10 s |
| A timeline sorted by start: 500,000 rows, where row i is `Shape.box(2 * i, 0, 2 * i + 100_000, 10)` | 5,000 | 45 s |
| A ridge of 100,000 slopes from x = 0 to 1,000,000, and then 100,000 rows of `Shape.box(250_000, 0, 750_000, 10)` | 10,000 | 6 s |
| That ridge, with a pile of 100,000 marks from 250,000 to 750,000. README.md gives such a pile less than a second | 10,000, around marks | 6 s |

### For the owner to decide
README.md or NOTES.md gives each of these, so they aren't counted as bugs. In the first four, a mark misses its distance, and nothing in the answer says so but the mark's place. The staff is the box (0, 0)-(100, 32), the marks are below it and 10 high, and the clearances are 0, unless a case says otherwise.

1. **Verses can come out in the wrong order** (open question 2). Of two marks from 10 to 25, the first has a distance of 60 and the second has 40. Their tops are at 60 and 70, though 40 to 50 is empty. A third, from 50 to 65 at 40, stays at 40, so that verse is split across both sides of the other.
2. **Syllables that touch form a staircase.** Five marks from 10i to 10i + 10, all at 40, have tops of 40, 50, 60, 70 and 80. A hyphen that's drawn right up to its two syllables does it too, and so do gaps of 2 with a clearance of 2. The step is carried on for as long as the marks touch.
3. **Lyrics can't go between two staves of one row.** Add the box (0, 100)-(100, 132) to the row. A mark from 10 to 25 at 50 goes to 132, under the second staff, though 32 to 100 is empty. The staves have to be separate rows.
4. **A distance that's too small bends the line** (open question 1). With a note at (10, 20)-(20, 50), marks from 10 to 25 and from 50 to 65, both at 45, have tops of 50 and 45.
5. **One unit of height can change the whole picture.** Rows with the boxes (0, 0)-(10, 30) and (50, -20)-(60, 0) are fitted as [0, 49] at 49, [20, 20] at 50, and [0, 51] at 51. A chart in a window that's being resized would jump.
6. **Paging rows that all fit on one page is slow.** 100,000 one-box rows took 191 s, where README.md says a minute. The paging benchmark also ran two or three times slower here than README.md says.

### What was tried
- 30,000 random scenes went through all three calls, from a separate project that added the package. They were compared with a model in exact fractions, written for this review, which checked the marks' places, baselines, contacts, shares of spare height, page breaks and both failures. The scenes had up to 7 rows, with many ties, empty rows, shapes with no width, marks on both sides with and without distances, all three break settings, the extremes of coordinates, priorities and weights, and heights within 1 of what's needed. All agreed.
- Distances of -1 and 2,000,000,001 panic, whether they're given as the mark is built or assigned later. So do heights, clearances, coordinates and minimum distances that are out of range, and a `left` past its `right`.
- Large inputs were timed in both orders, and with and without clearances and distances. Marks with distances took about as long as those without. A million identical points, 500,000 crossing slopes and 200,000 nested marks on alternate sides each took under a second.
- The demo prints well-formed SVG.

## 2027-01-09, second review, at 25fedf3
No new bug was found. The code hasn't changed since the review above, and its bug is still open: 62,500 sorted bars take 2 s, and 125,000 take 8 s.

### For the owner to decide
README.md or NOTES.md gives each of these, so they aren't counted as bugs, and the list above has none of them. S is a row with the box (0, 0)-(10, 10). Clearances are 0, unless a case says otherwise.

1. **Removing a row can make a chart too tall.** Take four rows with the boxes (50, 0)-(60, 5), (0, 0)-(10, 30), (50, -20)-(60, 0) and (0, 0)-(10, 5), the last with a `stretch` of 0. They fit in 35, as [0, 0, 25, 30]. Without the first row they're refused, and need 55. So hiding one track of a chart that fits can fail with `TooTall`.
2. **A mark with no distance can land outside the lyrics.** Under the staff (0, 0)-(100, 32), list a syllable from 10 to 25, 10 high, at a distance of 60, and then a dot from 15 to 18, 3 high, with no distance. The dot's top is at 70, though 32 to 60 is empty. With a priority of 1 it's at 32. README.md's advice on order only speaks of verses.
3. **Adding `distance` stopped some programs from compiling.** `Mark { left, right, height, side, priority } = mark` compiles at cfa3142, and is now the error `fields-left`. NOTES.md says so, but its rule 13 and the ticket say that programs with no distances work unchanged. Ending the pattern with `..` mends it.
4. **An empty row takes no room, and a later row can be drawn above an earlier one.** With a clearance of 5, S, a row with no shapes, and S get [0, 0, 15], so a series with no data shares the baseline of the one before. Rows with the boxes (0, 0)-(10, 10) and (40, -30)-(50, -20) share a baseline too, with the second wholly above the first. The cure is a `min_distance`, which is 0 by default, and which none of README.md's examples sets.
5. **After fitting, a gap's limit may not be what holds it.** Rows with the boxes (0, 0)-(10, 30), (50, -20)-(60, 0) and (0, 0)-(10, 5) are fitted to 40 as [0, 22, 35]. The first gap's limit is `:min_distance`, which is 0, though it's the top of the page that keeps that gap from closing.
6. **Rows that are kept together on a page are still pulled apart.** Two S with a forbidden break between them, like a piano's staves, get [0, 90] on a page of 100. A `stretch` of 0 alone doesn't keep them together either: three such pairs, on pages of 40, are broken inside the second pair. A caller has to set both.

### What was tried
All of it ran from separate projects that added the package.

- **Larger scenes.** The proofs assume Stet's sort and SortedMap, which small scenes barely use. So 1,000 random scenes, with up to 120 rows, or up to 3,000 shapes and 1,500 marks in a row, were compared with a new model that tries every pair of shapes exactly. Each was packed, fitted to seven heights and paged on three papers. The marks, baselines, named parts, shares, breaks and failures all agreed.
- **Other builds.** A development build gave the same output as the optimized one on 600 of those scenes, and JavaScript did on 100.
- **Programs with no distances.** 300 of the scenes had none, and cfa3142 gave the same output for them. bench/main.stet is no slower now than it was there. Marks that were saved there as bytes read back the same, and their JSON is unchanged. A JSON mark with a distance of -1, or with its `left` past its `right`, is refused as it's read.
- **Time.** Twelve kinds of input, such as nested boxes and marks, staircases in both directions and slopes that are nearly all on the outline, went through all three calls with a clearance of 2. Time grew about in line with size, up to a million rows, or a million shapes in a row. It did in the development and JavaScript builds too, up to 16,000 and 32,000.
- **Past 2^56.** 13 million rows, each 4,000,000,000 tall, were packed in 5 s. Fitting and paging refused them with the right `needed`, and 12 million were fitted to 2^56. That run took 4 GB.
- **As a dependency.** `stet prove deps` passes, though `stet add` leaves out proofs/. A program whose own claims rest on those of `stack` releases. Eight tasks that stacked the same rows got the same layout.
