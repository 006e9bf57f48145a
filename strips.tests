import runtime
import sim
import tasks
import ./outline/samples { Sample, lowest, parts_per_unit }
import ./tests/heights { least_height }
import ./tests/helpers { touching }
import ./tests/scenes { Scene, ragged_scene, random_scene }

type Narrow = Int where 0 <= it <= 8

fn slopes_of(samples: [Sample]) -> List<Shape> {
  samples.map(each => Shape.slope(each.x1, each.y1, each.x2, each.y2, thickness: 2))
}

test "the lower skyline follows the bottoms" {
  outline =
    lower_skyline([Shape.box(0, 0, 4, 3), Shape.slope(2, 0, 8, 6, thickness: 1)], 0, Clearance(0))
  expect [0, 4, 5, 8].map(x => lowest(outline, x))
    == [3, 3, 4, 7].map(y => some(y * parts_per_unit))
  expect lowest(outline, 9) is none
}

test "the upper skyline has the highest top that's near" (
  samples: List<Sample>,
  horizontal: Narrow,
) {
  margin = horizontal.ceil_div(2)
  shapes = slopes_of(samples)
  exact = lower_skyline(shapes.map(shape => shape.flipped()), 0, Clearance(0))
  grown = upper_skyline(shapes, 0, Clearance { vertical: 3, horizontal })
  for x in -17..=17 {
    nearby = List.filled_by(2 * margin + 1, step => x - margin + step)
    highest = nearby.filter_map(column => lowest(exact, column)).max()
    expect lowest(grown, x) == highest.map(y => y + 3 * parts_per_unit)
  }
}

// Only a settled mark's box can be this far out. These tests make one directly, to save settling
// hundreds of millions of marks.
fn far_line(y: Int) -> Shape {
  Shape { left: 0, right: 9, top_left: y, top_right: y, thickness: 0 }
}

fn is_too_large(rows: [Row]) -> Bool {
  sim.allow_panics(1)
  _ = tasks.isolated(() => stack(rows, touching)) catch _ {
    return runtime.last_stop() is some(stop) and stop.message.contains("the rows are too large")
  }

  false
}

test "a baseline may be 2^60 from the first, and no further" {
  hanging = Row { shapes: [far_line(max_reach)] }
  expect stack([hanging, Row { shapes: [far_line(0)] }], touching).baselines == [0, max_reach]
  expect is_too_large([hanging, Row { shapes: [far_line(-1)] }])
}

test "a mark may reach 2^60 on either side, and no further" {
  for (side, outward) in [(Side.above, -1), (Side.below, 1)] {
    marks: List<Mark> = [Mark { left: 0, right: 9, height: 5, side }]
    expect stack([Row { shapes: [far_line(outward * (max_reach - 5))], marks }], touching).height
      == max_reach
    expect is_too_large([Row { shapes: [far_line(outward * (max_reach - 4))], marks }])
  }
}

test "rows that would be taller than an Int are stopped on purpose" {
  expect is_too_large(List.filled(5, Row { shapes: [far_line(-max_reach), far_line(max_reach)] }))
}

test "rows that reach 2^60 on both sides of the first are refused with their exact height" {
  peak = Shape { ..far_line(-max_reach), left: 20, right: 29 }
  rows = [
    Row { shapes: [far_line(max_reach)] },
    Row { shapes: [peak], baseline: 1_000_000_000, stretch: 0 },
    Row { shapes: [far_line(-1_000_000_000)], baseline: -1_000_000_000 },
    Row {
      shapes: [Shape { ..far_line(max_reach), left: 40, right: 49 }],
      baseline: -1_000_000_000,
    },
  ]

  (needed, available) = (3 * max_reach + 2_000_000_000, 1 << 56)
  expect stack_to_height(rows, touching, available) fails TooTall { needed, available }
}

test "rows that are nearly 2^57 tall when they're packed may fit in the largest height" {
  tall = (1 << 56) - 1
  rows = [
    Row { shapes: [far_line(tall)] },
    Row { shapes: [Shape { ..far_line(-tall), left: 20, right: 29 }], stretch: u32.max_value() },
  ]

  expect stack_to_height(rows, touching, 1 << 56).baselines == [0, 1 << 56]
}

fn profiles_in(scene: Scene) -> List<Profile> {
  profiles_of(scene.rows, stack(scene.rows, scene.spacing).marks, scene.spacing.between_rows)
}

fn check_holds(scene: Scene) {
  profiles = profiles_in(scene)
  for start in 0..profiles.size {
    var baselines = List<Int>()
    for index, profile in profiles[start..] {
      baselines.push(profile.baseline_under(baselines, index))
    }

    packed = stack(scene.rows[start..], scene.spacing).baselines
    expect baselines == packed.map(y => y - packed[0])
  }
}

test "holds pack the rows as `stack` does, from any first row" {
  for seed in 0..500 {
    check_holds(random_scene(seed, 6, 12))
    check_holds(random_scene(seed, 6, 1_000_000_000))
    check_holds(ragged_scene(seed, 8, 40))
  }
}

test "a wide clearance doesn't give a row a hold on every earlier one" {
  rows = List.filled_by(200, i => Row { shapes: [Shape.box(10 * i, 0, 10 * i + 5, 5)] })
  spacing = Spacing { between_rows: Clearance { vertical: 0, horizontal: 10_001 } }
  expect profiles_in(Scene { rows, spacing }).all(profile => profile.holds.size <= 3)
}

fn check_needs(scene: Scene) {
  profiles = profiles_in(scene)
  for start in 0..profiles.size {
    rows = scene.rows[start..]
    needs = List.filled_by(rows.size, last => least_height(rows[..last + 1], scene.spacing))
    for height in needs.flat_map(need => [max(need - 1, 0), need]) {
      expect fitting_needs(profiles[start..], height) == needs.filter(need => need <= height)
    }
  }
}

test "a page needs the least height that its rows can be fitted to" {
  for seed in 0..500 {
    check_needs(random_scene(seed, 5, 12))
    check_needs(ragged_scene(seed, 8, 40))
    check_needs(ragged_scene(seed, 6, 1_000_000_000))
  }
}
