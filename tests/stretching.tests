import strips { Clearance, Row, Shape, Spacing, TooTall, stack, stack_to_height }
import ./scenes { random_scene }

const spacing = Spacing { between_rows: Clearance(2) }

// Rows that are 8 high, and so 10 apart when they're packed.
fn bands(weights: [u32]) -> List<Row> {
  weights.map(stretch => Row { shapes: [Shape.box(0, -8, 100, 0)], stretch })
}

test "spare height is shared by weight" {
  layout = stack_to_height(bands([9, 1, 0, 3]), spacing, 78)
  expect layout.baselines == [8, 28, 38, 78] and layout.height == 78
}

test "a share that doesn't divide evenly loses nothing" {
  expect stack_to_height(bands([1, 1, 1, 1]), spacing, 43).baselines == [8, 19, 31, 43]
}

test "rows that don't fit are refused, with the height that they need" {
  expect stack_to_height(bands([1, 1]), spacing, 17) fails TooTall { needed: 18, available: 17 }
  expect stack_to_height(bands([1, 1]), spacing, 18) == stack(bands([1, 1]), spacing)
  expect "{TooTall { needed: 18, available: 17 }}"
    == "the rows need a height of 18, but only 17 is available"
}

test "rows stay packed if no gap may stretch" {
  for rows in [bands([]), bands([5]), bands([5, 0, 0])] {
    expect stack_to_height(rows, spacing, 500) == stack(rows, spacing)
  }
}

test "the height is filled when the first row is the lowest and the last is the highest" {
  rows = [Row { shapes: [Shape.box(0, 0, 10, 30)] }, Row { shapes: [Shape.box(50, -20, 60, 0)] }]
  expect stack_to_height(rows, spacing, 50).baselines == [20, 20]
  expect stack_to_height(rows, spacing, 60).baselines == [0, 60]
}

test "the largest height and weights don't overflow" {
  most = u32.max_value()
  layout = stack_to_height(bands([most, most, most]), spacing, 1 << 56)
  expect layout.baselines == [8, (1 << 55) + 4, 1 << 56]
}

test "stretching fills the height fairly, and changes nothing else" {
  for seed in 0..2000 {
    scene = random_scene(seed, 6, 12)
    packed = stack(scene.rows, scene.spacing)
    height = packed.height + seed % 97
    layout = stack_to_height(scene.rows, scene.spacing, height)
    expect layout.marks == packed.marks and layout.limits == packed.limits

    gaps = List.filled_by(packed.limits.size, gap => gap)
    weights = gaps.map(gap => Int(scene.rows[gap + 1].stretch))
    shares = gaps.map(gap => width(layout.baselines, gap) - width(packed.baselines, gap))
    if weights.sum() == 0 {
      expect layout == packed
      continue
    }

    expect layout.height == height
    for gap in gaps {
      // Each share is less than one unit from its exact value.
      expect shares[gap] >= 0
      expect (shares[gap] * weights.sum() - shares.sum() * weights[gap]).abs() < weights.sum()
    }
  }
}

fn width(baselines: [Int], gap: Int) -> Int { baselines[gap + 1] - baselines[gap] }
