# strips
This Stet package stacks rows with uneven outlines, such as ridge lines, staves or annotated tracks, as closely as their shapes allow, where treating each as a rectangle would waste height. It settles each row's marks outside it, lets peaks fit into the valleys above them, and returns the baselines, along with what limits each gap. It can also fit the rows to a height, or break them into pages.

## Getting started
Add the package to your project with `stet add PATH/TO/THIS/FOLDER local/strips`. Then save this as src/main.stet, and run it with `stet run src/main.stet`. It stacks two hills, and prints what its comments say.

```stet
import local/strips { Clearance, Mark, Row, Shape, Spacing }

fn main() {
  // As in SVG, y grows downward, so a peak has a negative y.
  hill = [Shape.slope(0, 0, 50, -40), Shape.slope(50, -40, 100, 0)]
  rows = [
    Row { shapes: hill },
    Row { shapes: hill, marks: [Mark { left: 40, right: 60, height: 10 }] },
  ]

  spacing = Spacing { between_rows: Clearance(5), around_marks: Clearance(2) }
  layout = strips.stack(rows, spacing)
  Console.print("{layout.baselines} in {layout.height}")  // [40, 69] in 69
  if layout.limits[0] is :contact(contact) {
    Console.print("{contact.lower} meets {contact.upper}")  // mark(0) meets shape(0)
  }

  page = strips.stack_to_height(rows, spacing, 100)
  Console.print("{page.baselines} in {page.height}")  // [40, 100] in 100
}
```

To draw row `i`, move its shapes and `layout.marks[i]` down by `layout.baselines[i] - rows[i].baseline`. demo/main.stet does that for a labeled chart, and prints it as SVG. To see it, run `stet build demo/main.stet -o tmp/demo && tmp/demo > tmp/walks.svg` in this folder.

## What you pass in
| Name | What it is |
|-|-|
| `Shape.box(x1, y1, x2, y2)` | A box, by two opposite corners. It may have no width or no height. |
| `Shape.slope(x1, y1, x2, y2, thickness: 0)` | A straight line. Any thickness lies below it. |
| `Mark { left, right, height, side: :above, priority: 0, distance: none }` | A box, such as a label, that moves only up or down. Marks are settled from the highest priority down, and in the order given where they tie. Each rests against the shapes and its own side's marks that are in its way, or against the baseline if none is. A mark of the other side can only push it further out. A `distance` puts it that far from the baseline instead, as under [Lining marks up](#lining-marks-up). |
| `Row { shapes, marks: [], baseline: 0, min_distance: 0, stretch: 1, break_before: :allowed }` | `baseline` is a y in the row's own drawing. `min_distance` is the least distance from the baseline before, and `stretch` is that gap's weight when spare height is shared. `break_before` is only for `stack_on_pages`. The first row has no gap, so it uses none of the three. |
| `Clearance { vertical, horizontal }` | Points whose x differ by `horizontal` or less are kept `vertical` apart in y. `Clearance(n)` sets both, so nothing comes within `n` in any direction. |
| `Spacing { between_rows, around_marks }` | The clearance between rows, and the one that a mark keeps within its own row, which is 0 unless you set it. |

Two things are *in each other's way* where their x differ by the horizontal clearance or less, so things that touch always are.

All numbers are whole, and slopes are compared exactly, so choose a unit as fine as you need, such as a hundredth of a pixel. Positions are whole too, so a row or a mark that rests on a slope may be a fraction further from it than its clearance. A `Coordinate` is within ±1,000,000,000, and a `Length` is from 0 to 2,000,000,000. A `stretch` is a u32, and any height that you ask for is from 0 to 2^56. A number outside its range is a panic, and so is a mark whose `left` is past its `right`. Check outside data first, as with `Coordinate.of(n)`.

## What you get back
`stack(rows, spacing)` packs each row up against those before it, and then moves them all together until the highest point is at y = 0. That makes each gap as small as it can be, which doesn't always give the least height. A row never passes through another to reach empty space behind it: wherever two are in each other's way, all of the later one is below all of the earlier one.

`stack_to_height(rows, spacing, height)` packs the rows too, and then widens the gaps by weight until they fill the height. It leaves them packed if no gap has any weight. Each gap's share is rounded up or down to a whole number.

Where a row's peak rises above an earlier row, the tightest gaps needn't make the shortest page. So if the packed rows are too tall, `stack_to_height` starts from the *shortest layout* instead. There, each row is as high as it can be with nothing above y = 0, and keeps its order, its minimum distance and its clearance. A gap of weight 0 is exactly as wide as in `stack`, and any other may be wider or narrower. If even that's too tall, the call fails with `TooTall { needed, available }`, where `needed` is the least height that it would accept, unless that's more than you can ask for.

Both functions return a `Layout`:

| Field | What it is |
|-|-|
| `baselines[i]` | Where row `i`'s baseline is on the page. |
| `marks[i][k]` | The box of row `i`'s mark `k`, in the row's own drawing. |
| `limits[i]` | What stops row `i + 1` from packing any closer: `:min_distance`, or `:contact(Contact { upper_row, upper, lower, x })`. That names a shape or mark of each row, and the x on the upper one. The upper row needn't be the neighbor. A contact is named if it ties with the minimum distance, and any one of them is if several tie. The limits are always those of `stack`, even where the rows have since been moved. |
| `height` | The height of everything, including the baselines. |

## Lining marks up
Give marks the same `distance` to put them in one straight line, as for lyrics.

```stet
import local/strips { Clearance, Mark, Row, Shape, Spacing }

fn main() {
  // A staff with two notes that hang below it, and three syllables.
  shapes = [Shape.box(0, 0, 100, 32), Shape.box(10, 20, 20, 50), Shape.box(50, 10, 60, 40)]
  syllables = [
    Mark { left: 10, right: 25, height: 10, side: :below },
    Mark { left: 50, right: 65, height: 10, side: :below },
    Mark { left: 80, right: 95, height: 14, side: :below },
  ]

  spacing = Spacing { between_rows: Clearance(5), around_marks: Clearance(2) }
  ragged = strips.stack([Row { shapes, marks: syllables }], spacing)
  Console.print("{ragged.marks[0].map(box => box.top())}")  // [52, 42, 34]

  lyrics = syllables.map(syllable => Mark { ..syllable, distance: 60 })
  level = strips.stack([Row { shapes, marks: lyrics }], spacing)
  Console.print("{level.marks[0].map(box => box.top())} in {level.height}")  // [60, 60, 60] in 74

  // The first note leaves no room at 45, so its syllable goes further out.
  close = syllables.map(syllable => Mark { ..syllable, distance: 45 })
  bent = strips.stack([Row { shapes, marks: close }], spacing)
  Console.print("{bent.marks[0].map(box => box.top())}")  // [52, 45, 45]
}
```

A distance is a `Length`. It runs from the row's baseline, outward on the mark's side, to the edge that faces the row: the top of a mark below, and the bottom of a mark above. No clearance is added to it, and 0 means against the baseline, which isn't the same as `none`. The rows are spaced for where the marks end up, in all three calls.

A mark with a distance is still settled outside every shape and earlier mark that's in its way, with the clearance around marks. If that takes it past its distance, it goes just as far out as it has to, and the rest of the line stays. Like any mark, it never slips into empty space behind one of them, such as a gap between two of the row's shapes. Distances don't change the order in which marks are settled, so marks aren't always in the order of their distances.

## Pages
`stack_on_pages(rows, spacing, paper)` breaks the rows into pages, and lays each one out.

```stet
import local/strips { Clearance, PageTooTall, Paper, Row, Shape, Spacing }

fn main() {
  var rows = List.filled(10, Row { shapes: [Shape.box(0, 0, 10, 10)] })
  spacing = Spacing { between_rows: Clearance(0) }
  pages = strips.stack_on_pages(rows, spacing, Paper { height: 40 })
  Console.print("{pages.map(page => (page.start, page.end))}")  // [(0, 4), (4, 7), (7, 10)]
  Console.print("{pages[1].layout.baselines}")  // [0, 15, 30]

  // Row 5 starts a new movement, and the first page has a title.
  rows[5].break_before = :forced
  paper = Paper { height: 40, first_height: 20, short_closing_pages: true }
  score = strips.stack_on_pages(rows, spacing, paper)
  Console.print("{score.map(page => page.end - page.start)}")  // [2, 3, 4, 1]
  Console.print("{score.map(page => page.layout.height)}")  // [20, 30, 40, 10]

  for row in 1..=2 { rows[row].break_before = :forbidden }
  _ = strips.stack_on_pages(rows, spacing, paper) catch PageTooTall(refusal) {
    Console.print("{refusal}")  // rows 0 to 2 need a height of 30, but only 20 is available
  }
}
```

| Name | What it is |
|-|-|
| `Row.break_before` | Whether a page break just before the row is `:allowed`, `:forbidden` or `:forced`. A gap of weight 0 doesn't forbid one. |
| `Paper { height, first_height: none, short_closing_pages: false }` | The height of each page, and of the first if that's different. A *closing page* is the last one, or one that's followed by a forced break. |
| `Page { start, end, layout }` | The page has `rows[start..end]`, which leaves out row `end`. Its layout is of those rows alone, so `layout.baselines[0]` is row `start`'s, and its limits count rows from there too. |
| `PageTooTall { first_row, last_row, needed, available }` | The failure, if no way of breaking the rows fits. `first_row` is the latest row that may start a page with all the rows before it on pages that fit. Forbidden breaks tie it to the rows up to and including `last_row`. Those need a height of `needed`, and their page would have `available`. |

A page's layout is what `stack_to_height` gives for its rows at its height. So its first row's minimum distance and weight aren't used, and rows on other pages hold nothing back. A closing page that's left short isn't stretched: it has the packed layout if that fits, and otherwise the shortest one.

A page's *need* is the least height that `stack_to_height` accepts for its rows, and its *spare* is its height less that. Of the ways to break the rows that obey their settings and fit, the call takes those with the fewest pages. Of those, it takes the ones with the least sum of squared spares, where a closing page that's left short counts as 0. If several remain, it takes the one with the most rows on the first page, then on the second, and so on. No rows give no pages.

## What to watch for
**Lyrics only line up where each syllable has room.** A mark that has none goes further out, and only its box tells you so. To keep a line straight:
- Choose a distance that clears the row's lowest note.
- Keep its marks more than the horizontal clearance apart. Even with a clearance of 0, marks from 0 to 10, 10 to 20 and 20 to 30 touch, and so form a staircase.
- With several verses, list the nearest first, or give it the highest priority. Otherwise it's pushed outside the others.

**A mark with no distance can land outside the lyrics.** A dot does that if it's settled after a syllable that's in its way. To keep it next to the staff, list it before the syllables, or give it a higher priority.

**Removing a row can widen a gap of weight 0.** Such a gap is as wide as packing makes it, so a chart that fitted can become too tall. If rows come and go, give those gaps a weight of 1 and the others a far larger one, or catch `TooTall` and ask for its `needed`.

**Keeping two rows together takes two settings.** For a pair such as a piano's staves, give the second row both `break_before: :forbidden` and `stretch: 0`. With only the first setting they're still stretched apart, and with only the second a page may end between them.

## Speed
The time that a call takes grows about in line with the size of its input, whatever the order of the rows and marks, and however narrow or wide the horizontal clearance is.

**The one slow case is very many rows to a page.** `stack_on_pages` tries every row as the start of a page, so its time also grows with the number of rows that fit on one. If you don't want any breaks, use `stack` or `stack_to_height`.

These times are from one 4-core machine. `sh test/speed.sh` times such inputs on yours.

| Call | Input | Time |
|-|-|-|
| `stack` | A million slopes or boxes, in 2 rows or in 500,000 | 0.4 to 1.5 s |
| `stack` | A million scattered rows | About 2 s |
| `stack` | 100,000 marks on 100,000 slopes, even in one pile | Less than 1 s |
| `stack` | A line of 100,000 marks, with or without a distance | About 0.1 s |
| `stack` | A million scattered marks | About 6 s |
| `stack_to_height` | Rows that are too tall when they're packed, whether they're then fitted or refused | About twice as long as `stack`, and up to five times for millions of very tall rows of one box each |
| `stack_on_pages` | 1,000 staves of 100 shapes and 100 marks each, about ten to a page | About 0.5 s |
| `stack_on_pages` | 100,000 one-box rows, 1,000 to a page | 1 to 2 s |
| `stack_on_pages` | The same rows, if they all fit on one page | A minute or more |

## What's proved
These hold unless a call panics. The claims are on the public functions, and rules.stet and page_rules.stet define their terms.

**Every layout**
- `Shape.box` and `Shape.slope` make a shape with exactly the corners and thickness that you gave.
- Every shape and mark keeps its clearance from those of all the layout's other rows. This and the clearance around marks hold between whole values of x too (lemmas/between_columns.stet).
- Rows stay in order, and keep their minimum distances.
- Everything lies between y = 0 and the layout's height, and some baseline, shape or mark is at each of the two.

**Marks.** An *earlier* mark is one of the same row that has a higher priority, or has the same one and is listed first.
- Each mark keeps its x and its size. It's outside all of its row's shapes and earlier marks that are in its way, by at least the clearance around marks.
- Each mark is on its own side of the baseline, unless a shape or an earlier mark of its own side is in its way. No mark is ever on the wrong side of its whole row.
- No mark is nearer than its distance. It's exactly there unless a shape or an earlier mark pushes it further out, by the first rule. So the marks of one row, side and distance line up, apart from any that are pushed.
- No mark is further out than those rules take it. Each rests on a shape or an earlier mark, or is exactly at its distance. The only exception is a mark with no distance, and no shape or earlier mark of its own side in its way, which may rest against the baseline instead.
- A mark has the same place in its row's drawing whether the rows are packed, fitted or paged.

**Packing, with `stack`**
- No row but the first could move up by 1: it would break the very contact or minimum distance that's named for its gap. If both limit the gap, it's the contact that's named.

**Fitting, with `stack_to_height`**
- Rows are refused only if no layout fits that keeps their order, minimum distances, clearance and gaps of weight 0, with the marks where `stack` put them and no row passing through another. `needed` is the height of the shortest such layout. Every smaller height is refused, and no other is.
- Stretching starts from the packed rows if they fit. If they don't, it starts from the shortest layout, which has each row at least as high as any other that keeps those rules.
- Stretching brings no two rows closer together, and the marks and limits stay as `stack` gave them.
- The layout never overruns the height that you asked for. If any gap has weight, it has exactly that height.
- The gaps share what they gain by weight, and each gets its exact share, rounded up or down. A gap of weight 0 is exactly as wide as in `stack`. If no gap has weight, or there's no height to spare, nothing is stretched.

**Paging, with `stack_on_pages`**
- Every row is on exactly one page, in order, with every forced break made and no forbidden one.
- No page overruns its height. Each has exactly the layout that `stack_to_height` gives its rows, unless it's left short. Then it has the packed layout if that fits, and otherwise the shortest, with the same marks and limits.
- Rows are refused only if no way of breaking them fits, and no way that fits has fewer pages.
- Of the ways with that many pages, the one that's chosen has the least sum of squared spares. If another ties with it, the chosen one has more rows on the first page where they differ.
- All four numbers in `PageTooTall` are as described above.

Every call ends, and no index, sum or division in the package can fail. It has one panic of its own, for rows that are too large: a mark or a baseline more than 2^60 out, or weights that add up to 2^63. That never happens with up to 100 million rows and marks in all, and any number of shapes from `Shape.box` and `Shape.slope`.

### Where the proofs stop
- They assume that Stet's own libraries, such as its sort and its SortedMap, do as they claim. `stet add` counts two calls of `panic`: the one above, and SortedMap's at 2^48 entries. It also counts five loops that may not end, since it doesn't try the claims that prove they do.
- They say nothing of time, or of running out of memory or stack.
- They don't say which of several tied contacts is named, or which gaps get the odd units when shares don't divide evenly.

## What's checked at run time
- The numbers that you pass in are in their ranges, and a mark's `left` isn't past its `right`.
- Marks, baselines and weights stay within the limits above. Only more than 100 million rows and marks can break those, or far-out mark boxes that you pass back in as shapes.

## What's only tested
- Large inputs don't take quadratic time, unless very many rows fit on a page. bench/varied/orders.stet draws 200 charts, with rows and marks in many orders and clearances from narrow to very wide, and compares each one's time with that of a small one. It and the other suites that test/speed.sh runs only catch a gross slowdown.
- The three examples above print what they say, in a project of their own. The demo and the texts of `TooTall` and `PageTooTall` are only tested too.

As a check on the claims themselves, the tests compare thousands of random scenes with a plain version that tries every pair of shapes, including scenes that use the whole range of coordinates. It finds the shortest layout by moving rows down until none breaks a rule, and the best pages by trying every way of breaking the rows.

## What's in each folder
| Folder | What it holds |
|-|-|
| The top | The package's code, starting from strips.stet. rules.stet and page_rules.stet define the terms of its claims, and NOTES.md lists the rules that every change has to keep. |
| outline/ | The geometry underneath, such as edges and skylines, with its own tests. It knows nothing of marks or pages. |
| lemmas/ | The reasoning that the proofs need. None of it is compiled. |
| proofs/ | Proofs that took a long search, which `stet prove` saves and removes by itself. |
| tests/ | Tests in Stet of what callers see, and the plain version. `stet test` runs them, along with the .tests files that sit beside the code. |
| test/ | Two shell scripts, which `stet test --scripts` runs too. One runs the benchmarks under time limits, and the other runs this page's examples. |
| bench/ | Large scenes to time, in suites. bench/main.stet runs one, and says where a new scene belongs. |
| demo/ | The program that draws a chart as SVG. |

To check a change, run `stet prove --thorough`, and then `stet test --thorough --scripts`.
