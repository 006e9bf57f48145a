// Looks for what a reader of the page would see as wrong, by measuring it in floats. The plain
// version only looks at whole values of x, so this looks between them too.

import strips { Clearance, Layout, Row, Shape, Spacing, stack_to_height }
import ./scenes { random_scene }

data Dot { x: F64, y: F64 }

// Points along the top and bottom of each of a row's shapes and marks, as they're drawn on the
// page.
fn dots_of(rows: [Row], layout: Layout, row: Int) -> List<Dot> {
  shift = layout.baselines[row] - rows[row].baseline
  var dots = List<Dot>()
  for shape in rows[row].shapes + layout.marks[row] {
    for step in 0..=7 {
      along = F64(step) / 7.0
      x = F64(shape.left) + along * F64(shape.right - shape.left)
      y = F64(shape.top_left + shift) + along * F64(shape.top_right - shape.top_left)
      dots.extend([Dot { x, y }, Dot { x, y: y + F64(shape.thickness) }])
    }
  }

  dots
}

const rounding = 1e-9

test "no two rows come closer than the clearance in any direction, or leave the page" {
  for seed in 0..300 {
    scene = random_scene(seed, 4, 10)
    spacing = Spacing { ..scene.spacing, between_rows: Clearance(2) }
    height = strips.stack(scene.rows, spacing).height + seed % 2 * 7
    layout = stack_to_height(scene.rows, spacing, height)
    var earlier = List<Dot>()
    for row in 0..scene.rows.size {
      dots = dots_of(scene.rows, layout, row)
      for dot in dots {
        expect -rounding <= dot.y <= F64(height) + rounding
        expect earlier.all(other => (dot.x - other.x).hypot(dot.y - other.y) >= 2.0 - rounding)
      }

      earlier.append(dots)
    }
  }
}

test "drawing a row around another baseline doesn't move it on the page" {
  for seed in 0..300 {
    scene = random_scene(seed, 5, 10)
    redrawn = List.filled_by(scene.rows.size, i => lowered(scene.rows[i], 37 * i - 50))
    (before, after) =
      (strips.stack(scene.rows, scene.spacing), strips.stack(redrawn, scene.spacing))
    expect after.baselines == before.baselines and after.limits == before.limits
  }
}

fn lowered(row: Row, by: Int) -> Row {
  shapes = row.shapes.map(shape => {
    Shape.slope(shape.left, shape.top_left + by, shape.right, shape.top_right + by, shape.thickness)
  })

  Row { ..row, shapes, baseline: row.baseline + by }
}
