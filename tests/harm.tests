// Looks for what a reader of the page would see as wrong, by measuring it in floats. The plain
// version only looks at whole values of x, so this looks between them too.

import strips { Clearance, Layout, Paper, Row, Shape, Spacing, stack_to_height }
import ./heights { least_height }
import ./scenes { Scene, ragged_scene, random_scene, with_distances }

data Dot { x: F64, y: F64 }

// Points along the top and bottom of each of a row's shapes and marks, as they're drawn on the
// page.
fn dots_of(rows: [Row], layout: Layout, row: Int) -> List<Dot> {
  shift = layout.baselines[row] - rows[row].baseline
  (rows[row].shapes + layout.marks[row]).flat_map(shape => dots_along(shape, shift))
}

fn dots_along(shape: Shape, shift: Int) -> List<Dot> {
  var dots = List<Dot>()
  for step in 0..=7 {
    along = F64(step) / 7.0
    x = F64(shape.left) + along * F64(shape.right - shape.left)
    y = F64(shape.top_left + shift) + along * F64(shape.top_right - shape.top_left)
    dots.extend([Dot { x, y }, Dot { x, y: y + F64(shape.thickness) }])
  }

  dots
}

const rounding = 1e-9

// Whether a dot keeps a clearance of 2 from all the others.
fn is_clear_of(others: [Dot], dot: Dot) -> Bool {
  others.all(other => (dot.x - other.x).hypot(dot.y - other.y) >= 2.0 - rounding)
}

// The rows have to have been given a clearance of 2.
fn check_page(rows: [Row], layout: Layout, height: Int) {
  var earlier = List<Dot>()
  for row in 0..rows.size {
    dots = dots_of(rows, layout, row)
    for dot in dots {
      expect -rounding <= dot.y <= F64(height) + rounding
      expect is_clear_of(earlier, dot)
    }

    earlier.append(dots)
  }
}

test "no two rows come closer than the clearance in any direction, or leave the page" {
  for seed in 0..300 {
    scene = random_scene(seed, 4, 10)
    spacing = Spacing { ..scene.spacing, between_rows: Clearance(2) }
    height = strips.stack(scene.rows, spacing).height + seed % 2 * 7
    check_page(scene.rows, stack_to_height(scene.rows, spacing, height), height)
  }
}

test "every height from the one that's needed is accepted, and gives a sound page" {
  for seed in 0..300 {
    scene = ragged_scene(seed, 6, 20)
    spacing = Spacing { ..scene.spacing, between_rows: Clearance(2) }
    needed = least_height(scene.rows, spacing)
    for height in 0..needed {
      expect least_height(scene.rows, spacing, from: height) == needed
    }

    for height in needed..=strips.stack(scene.rows, spacing).height + 1 {
      check_page(scene.rows, stack_to_height(scene.rows, spacing, height), height)
    }
  }
}

test "every row is drawn once, on a sound page, if each would fit on a page of its own" {
  for seed in 0..300 {
    scene = ragged_scene(seed, 12, 20)
    spacing = Spacing { ..scene.spacing, between_rows: Clearance(2) }
    tallest = scene.rows.map(row => strips.stack([row], spacing).height).max() else 0
    paper = Paper { height: tallest + seed % 20, short_closing_pages: seed % 3 == 0 }
    var on_pages = List<Row>()
    for page in strips.stack_on_pages(scene.rows, spacing, paper) {
      check_page(scene.rows[page.start..page.end], page.layout, paper.height)
      on_pages.extend(scene.rows[page.start..page.end])
    }

    expect on_pages == scene.rows
  }
}

test "whatever its distance, no mark is drawn over its row or another mark" {
  for seed in 0..300 {
    scene = with_distances(random_scene(seed, 5, 10), seed, 20)
    layout = strips.stack(scene.rows, Spacing { ..scene.spacing, around_marks: Clearance(2) })
    for index, row in scene.rows {
      var earlier = row.shapes.flat_map(shape => dots_along(shape, 0))
      for box in layout.marks[index] {
        dots = dots_along(box, 0)
        expect dots.all(dot => is_clear_of(earlier, dot))
        earlier.append(dots)
      }
    }
  }
}

test "a mark has the same place whether its rows are packed, fitted or paged" {
  for seed in 0..300 {
    Scene { rows, spacing } = with_distances(random_scene(seed, 6, 10), seed, 40)
    packed = strips.stack(rows, spacing)
    for height in [least_height(rows, spacing), packed.height + 50] {
      expect stack_to_height(rows, spacing, height).marks == packed.marks
    }

    tallest = rows.map(row => strips.stack([row], spacing).height).max() else 0
    paper = Paper { height: tallest + seed % 100, short_closing_pages: seed % 3 == 0 }
    pages = strips.stack_on_pages(rows, spacing, paper)
    expect pages.flat_map(page => page.layout.marks) == packed.marks
  }
}

test "drawing a row around another baseline doesn't move it on the page" {
  for seed in 0..300 {
    scene = random_scene(seed, 5, 10)
    redrawn = List.filled_by(scene.rows.size, i => lowered(scene.rows[i], 37 * i - 50))
    (before, after) =
      (strips.stack(scene.rows, scene.spacing), strips.stack(redrawn, scene.spacing))
    expect after.baselines == before.baselines and after.limits == before.limits
  }
}

fn lowered(row: Row, by: Int) -> Row {
  shapes = row.shapes.map(shape => {
    Shape.slope(shape.left, shape.top_left + by, shape.right, shape.top_right + by, shape.thickness)
  })

  Row { ..row, shapes, baseline: row.baseline + by }
}
