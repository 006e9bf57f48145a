// Compares the package with a plain version, which has no skylines and tries every pair of shapes.

import strips { Clearance, Layout, Mark, Part, Row, Shape, Side, TooTall, stack, stack_to_height }
import ./scenes { Scene, ragged_scene, random_scene, with_distances }

// A shape's top runs from (left, y) to (right, y + rise).
data Solid { left: Int, right: Int, y: Int, rise: Int, thickness: Int }

fn solid_of(shape: Shape) -> Solid {
  rise = shape.top_right - shape.top_left
  Solid {
    left: shape.left,
    right: shape.right,
    y: shape.top_left,
    rise,
    thickness: shape.thickness,
  }
}

// The y of a solid's top, as a numerator and a denominator.
fn Solid.top_at(self, x: Int) -> (i128, i128) {
  width = i128(max(@right - @left, 1))
  (@y * width + i128(@rise) * (x - @left), width)
}

// How far `lower` has to move down to clear the point of `upper`'s bottom that's at x.
fn drop_at(upper: Solid, x: Int, lower: Solid, clearance: Clearance) -> Int? {
  first = max(lower.left, x - clearance.horizontal)
  last = min(lower.right, x + clearance.horizontal)
  if x < upper.left or x > upper.right or first > last { return none }
  [first, last]
    .map(lower_x => {
      (a, a_width) = upper.top_at(x)
      (b, b_width) = lower.top_at(lower_x)
      room = Int((b * a_width - a * b_width).floor_div(a_width * b_width))
      upper.thickness + clearance.vertical - room
    })
    .max()
}

// The worst x is an end of `upper`, or is where an end of `lower` comes within the clearance.
fn drop(upper: Solid, lower: Solid, clearance: Clearance) -> Int? {
  var corners: List<Int> = [upper.left, upper.right]
  for end in [lower.left, lower.right] {
    corners.extend([end - clearance.horizontal, end + clearance.horizontal])
  }

  corners.filter_map(x => drop_at(upper, x, lower, clearance)).max()
}

// How far outward from y = 0 a mark's box has to move to clear some obstacles.
fn push_from(obstacles: [Solid], box: Solid, side: Side, clearance: Clearance) -> Int? {
  obstacles
    .filter_map(each => if side is :below {
      drop(each, box, clearance)
    } else {
      drop(box, each, clearance)
    })
    .max()
}

// A mark rests on its row or its own side's marks. The other side's can only push it further out.
// One with a distance starts there, and anything that's in its way can only push it further out.
fn plain_marks(row: Row, clearance: Clearance) -> List<Solid> {
  shapes = row.shapes.map(solid_of)
  var settled = Map<Int, Solid>()
  for index in List.filled_by(row.marks.size, i => i).sorted_by(i => (-row.marks[i].priority, i)) {
    mark = row.marks[index]
    var same_side = List<Solid>(), other_side = List<Solid>()
    for earlier, box in settled {
      if row.marks[earlier].side == mark.side { same_side.push(box) } else { other_side.push(box) }
    }

    at_zero = Solid { left: mark.left, right: mark.right, y: 0, rise: 0, thickness: mark.height }
    to_baseline = if mark.side is :below { row.baseline } else { mark.height - row.baseline }
    (start, obstacles) = if mark.distance is some(distance) {
      (to_baseline + distance, shapes + same_side + other_side)
    } else {
      (push_from(shapes + same_side, at_zero, mark.side, clearance) else to_baseline, other_side)
    }

    push = max(start, push_from(obstacles, at_zero, mark.side, clearance) else start)
    settled[index] = Solid { ..at_zero, y: if mark.side is :below { push } else { -push } }
  }

  List.filled_by(row.marks.size, index => settled[index])
}

// A row's shapes and marks, with y measured from its baseline.
fn plain_parts(row: Row, clearance: Clearance) -> List<Solid> {
  parts = row.shapes.map(solid_of) + plain_marks(row, clearance)
  parts.map(each => Solid { ..each, y: each.y - row.baseline })
}

// The baselines on the page, and its height.
pub fn plain_stack(scene: Scene) -> (List<Int>, Int) {
  var baselines = List<Int>(), placed = List<Solid>()
  for row in scene.rows {
    parts = plain_parts(row, scene.spacing.around_marks)
    var baseline = if baselines.last() is some(previous) { previous + row.min_distance } else { 0 }
    for upper in placed {
      for lower in parts {
        baseline = max(baseline, drop(upper, lower, scene.spacing.between_rows) else baseline)
      }
    }

    baselines.push(baseline)
    for each in parts { placed.push(Solid { ..each, y: each.y + baseline }) }
  }

  ys = baselines + placed.flat_map(corner_ys)
  top = ys.min() else 0
  (baselines.map(baseline => baseline - top), (ys.max() else 0) - top)
}

// The shortest layout's baselines and height. Every row starts at y = 0, and whichever breaks a
// rule moves down until none does.
pub fn plain_shortest(scene: Scene) -> (List<Int>, Int) {
  (packed, _) = plain_stack(scene)
  parts = scene.rows.map(row => plain_parts(row, scene.spacing.around_marks))
  corners = parts.map(solids => solids.flat_map(corner_ys) + [0])

  // Each is (upper, lower, distance), and keeps one row at least that far below another.
  var rules = List<(Int, Int, Int)>()
  for row in 1..scene.rows.size {
    rules.push((row - 1, row, scene.rows[row].min_distance))
    if scene.rows[row].stretch == 0 {
      gap = packed[row] - packed[row - 1]
      rules.extend([(row - 1, row, gap), (row, row - 1, -gap)])
    }

    for earlier in 0..row {
      drops = parts[earlier].flat_map(upper => {
        parts[row].filter_map(lower => drop(upper, lower, scene.spacing.between_rows))
      })

      if drops.max() is some(distance) { rules.push((earlier, row, distance)) }
    }
  }

  var baselines = corners.map(ys => -(ys.min() else 0))
  loop {
    before = copy baselines
    for (upper, lower, distance) in rules {
      baselines[lower] = max(baselines[lower], baselines[upper] + distance)
    }

    if baselines == before { break }
  }

  bottoms = List.filled_by(baselines.size, row => baselines[row] + (corners[row].max() else 0))
  (baselines, bottoms.max() else 0)
}

fn corner_ys(solid: Solid) -> List<Int> {
  [solid.y, solid.y + solid.rise].flat_map(y => [y, y + solid.thickness])
}

fn on_page(scene: Scene, layout: Layout, row: Int, part: Part) -> Solid {
  solid = solid_of(match part {
    :shape(index) => scene.rows[row].shapes[index]
    :mark(index) => layout.marks[row][index]
  })

  Solid { ..solid, y: solid.y + layout.baselines[row] - scene.rows[row].baseline }
}

// Each limit has to be one that its row is right up against.
fn check_limits(scene: Scene, layout: Layout) {
  expect layout.limits.size == max(scene.rows.size - 1, 0)
  for gap, limit in layout.limits {
    match limit {
      :min_distance => {
        expect layout.baselines[gap + 1] - layout.baselines[gap] == scene.rows[gap + 1].min_distance
      }
      :contact(contact) => {
        expect contact.upper_row <= gap
        upper = on_page(scene, layout, contact.upper_row, contact.upper)
        lower = on_page(scene, layout, gap + 1, contact.lower)
        expect drop_at(upper, contact.x, lower, scene.spacing.between_rows) == 0
      }
    }
  }
}

fn check(scene: Scene) {
  layout = stack(scene.rows, scene.spacing)
  for index, row in scene.rows {
    expect layout.marks[index].map(solid_of) == plain_marks(row, scene.spacing.around_marks)
  }

  expect (layout.baselines, layout.height) == plain_stack(scene)
  check_limits(scene, layout)
}

test "small, crowded scenes match the plain version" {
  for seed in 0..3000 { check(random_scene(seed, 5, 8)) }
}

test "scenes that use the whole range match the plain version" {
  for seed in 0..500 { check(random_scene(seed, 6, 1_000_000_000)) }
}

test "larger scenes match the plain version" {
  for seed in 0..15 { check(random_scene(seed, 30, 300)) }
}

test "any scene matches the plain version" (seed: Int, reach: u16) {
  check(random_scene(seed, 6, Int(reach) + 4))
}

test "scenes with distances match the plain version" {
  for (reach, scenes) in [(8, 2000), (1_000_000_000, 500)] {
    for seed in 0..scenes {
      check(with_distances(random_scene(seed, 6, reach), seed, 2 * reach))
    }
  }
}

// Tries heights from just under the shortest layout's to just under the packed one's. Returns
// whether the shortest layout is any shorter.
fn check_fitting(scene: Scene) -> Bool {
  packed = stack(scene.rows, scene.spacing)
  (shortest, needed) = plain_shortest(scene)
  if needed > 0 {
    expect stack_to_height(scene.rows, scene.spacing, needed - 1) fails TooTall {
      needed,
      available: needed - 1,
    }
  }

  if needed == packed.height { return false }
  expect stack_to_height(scene.rows, scene.spacing, needed)
    == Layout { ..packed, baselines: shortest, height: needed }
  for height in [(needed + packed.height) / 2, packed.height - 1] {
    layout = stack_to_height(scene.rows, scene.spacing, height)
    expect layout == Layout { ..packed, baselines: layout.baselines, height }

    // The first row stays where it was, and each gap gains its share to within less than 1.
    moves = List.filled_by(shortest.size, row => i128(layout.baselines[row] - shortest[row]))
    total = scene.rows[1..].sum(row => Int(row.stretch))
    expect moves[0] == 0 and moves.is_sorted()
    for row in 1..moves.size {
      exact = moves[moves.size - 1] * scene.rows[row].stretch
      expect ((moves[row] - moves[row - 1]) * total - exact).abs() < total
    }
  }

  true
}

test "ragged rows are fitted as in the plain version" {
  for (count, reach, scenes) in [(6, 12, 2000), (6, 1_000_000_000, 500), (25, 300, 100)] {
    seeds = List.filled_by(scenes, seed => seed)
    expect seeds.count(seed => check_fitting(ragged_scene(seed, count, reach))) > scenes / 10
  }
}

test "any scene is fitted as in the plain version" (seed: Int, reach: u16) {
  _ = check_fitting(random_scene(seed, 6, Int(reach) + 4))
  _ = check_fitting(ragged_scene(seed, 8, Int(reach) + 4))
}

test "any scene with distances is packed and fitted as in the plain version" (seed: Int, far: u8) {
  for scene in [random_scene(seed, 6, 30), ragged_scene(seed, 8, 100)] {
    distant = with_distances(scene, seed, far)
    check(distant)
    _ = check_fitting(distant)
  }
}
