// Compares `stack_on_pages` with a plain version, which tries every way of breaking the rows.

import big { Integer }
import random
import strips { Layout, Page, PageTooTall, Paper, stack, stack_on_pages, stack_to_height }
import ./model { plain_shortest, plain_stack }
import ./scenes { Scene, ragged_scene, random_scene, with_distances }

type Outcome = paged(List<Page>) | refused(PageTooTall)

// `needs[start][end]` is the need of a page with those rows.
data Job { scene: Scene, paper: Paper, needs: List<List<Int>> }

fn Scene.only(self, start: Int, end: Int) -> Scene { Scene { ..self, rows: @rows[start..end] } }

fn Job.height(self, start: Int) -> Int {
  if start == 0 and @paper.first_height is some(first) { first } else { @paper.height }
}

fn Job.is_short(self, end: Int) -> Bool {
  is_closing = end == @scene.rows.size or @scene.rows[end].break_before == :forced
  is_closing and @paper.short_closing_pages
}

fn Job.is_tied(self, row: Int) -> Bool {
  row < @scene.rows.size and @scene.rows[row].break_before == :forbidden
}

// Every way to put some of the first rows on pages that fit. Each is 0 followed by its pages' ends.
fn Job.ways(self) -> List<List<Int>> {
  var ways: List<List<Int>> = [[0]]
  for end in 1..=@scene.rows.size {
    for way in copy ways {
      start = way[way.size - 1]
      if not @is_tied(end)
          and @scene.rows[start + 1..end].all(row => row.break_before != :forced)
          and @needs[start][end] <= @height(start) {
        ways.push(way + [end])
      }
    }
  }

  ways
}

fn Job.waste(self, way: [Int]) -> Integer {
  var sum = Integer.from_int(0)
  for i in 1..way.size {
    spare = @height(way[i - 1]) - @needs[way[i - 1]][way[i]]
    if not @is_short(way[i]) { sum = sum.add(Integer.from_int(spare).mul_int(spare)) }
  }

  sum
}

fn Job.page(self, start: Int, end: Int) -> Page {
  scene = @scene.only(start, end)
  if not @is_short(end) {
    return Page { start, end, layout: stack_to_height(scene.rows, scene.spacing, @height(start)) }
  }

  packed = plain_stack(scene)
  (baselines, height) = if packed.1 <= @height(start) { packed } else { plain_shortest(scene) }
  Page { start, end, layout: Layout { ..stack(scene.rows, scene.spacing), baselines, height } }
}

fn Job.plain_outcome(self) -> Outcome {
  ways = @ways()
  latest = ways.flat_map(way => way).max() else 0
  if latest < @scene.rows.size {
    var last_row = latest
    while @is_tied(last_row + 1) { last_row += 1 }
    needed = @needs[latest][last_row + 1]
    return :refused(PageTooTall { first_row: latest, last_row, needed, available: @height(latest) })
  }

  whole = ways.filter(way => way.has(latest))
  fewest = whole.filter(way => whole.all(other => way.size <= other.size))
  evenest = fewest.filter(way => fewest.all(other => @waste(way).compare(@waste(other)) <= 0))
  best = evenest.sorted()[evenest.size - 1]
  :paged(List.filled_by(best.size - 1, i => @page(best[i], best[i + 1])))
}

fn Job.outcome(self) -> Outcome {
  :paged(stack_on_pages(@scene.rows, @scene.spacing, @paper) catch PageTooTall(refusal) {
    return :refused(refusal)
  })
}

// Gives the rows break settings, and tries heights that some of their pages only just fit or miss.
// Returns the outcomes.
fn check_paging(take scene: Scene, seed: Int) -> List<Outcome> {
  var rng = random.new(seed), outcomes = List<Outcome>()
  for edit row in scene.rows {
    if rng.chance(0.2) {
      row.break_before = if rng.chance(0.3) { :forced } else { :forbidden }
    }
  }

  needs = List.filled_by(scene.rows.size, start => {
    List.filled_by(scene.rows.size + 1, end => plain_shortest(scene.only(start, max(start, end))).1)
  })

  heights = needs.flat_map(row => row).filter(need => need > 0).flat_map(need => [need - 1, need])
  for _ in 0..8 {
    var paper = Paper { height: rng.choice(heights) else 0, short_closing_pages: rng.chance(0.4) }
    if rng.chance(0.3) {
      paper.first_height = paper.height
      paper.height = if rng.chance(0.3) { 1 << 56 } else { rng.choice(heights) else 0 }
    }

    job = Job { scene, paper, needs }
    outcomes.push(job.outcome())
    expect outcomes.last() == job.plain_outcome()
  }

  outcomes
}

test "ragged rows are paged as in the plain version" {
  set_time_limit(120s)
  var outcomes = List<Outcome>()
  for reach in [3, 12, 1_000_000_000] {
    for seed in 0..300 {
      outcomes.append(check_paging(ragged_scene(seed, 9, reach), seed))
    }
  }

  expect outcomes.count(outcome => outcome is :paged(pages) and pages.size > 2) > 500
  expect outcomes.count(outcome => outcome is :refused(refusal) and refusal.first_row > 0) > 500
}

test "any scene is paged as in the plain version" (seed: Int, reach: u16) {
  _ = check_paging(random_scene(seed, 5, Int(reach) + 4), seed)
  _ = check_paging(ragged_scene(seed, 8, Int(reach) + 4), seed)
}

test "any scene with distances is paged as in the plain version" (seed: Int, far: u8) {
  _ = check_paging(with_distances(random_scene(seed, 5, 30), seed, far), seed)
  _ = check_paging(with_distances(ragged_scene(seed, 8, 100), seed, far), seed)
}
