// Why no way of breaking the rows is better than the one that the plans lead to.

part of strips

// How good some pages are: how far they get, how many they are, and how uneven.
spec data Score { reach: Int, page_count: Int, waste: Int }

spec fn Score.beats(self, other: Score) -> Bool {
  (-@reach, @page_count, @waste) < (-other.reach, other.page_count, other.waste)
}

spec fn Plan.score(self) -> Score {
  Score { reach: @reach, page_count: @page_count, waste: @waste.value() }
}

// The rows from `start` up to `end` may make a page, and fit on it.
spec fn is_page(rows: [Row], profiles: [Profile], paper: Paper, start: Int, end: Int) -> Bool {
  profiles.size == rows.size
    and obeys_breaks(rows, start, end)
    and need_of(profiles[start..end]) <= page_height(paper, start)
}

// The score of one page, followed by the plan of the row after it.
spec fn score_via(
  rows: [Row],
  profiles: [Profile],
  paper: Paper,
  plans: [Plan],
  start: Int,
  end: Int,
) -> Score {
  require 0 <= start < end <= profiles.size, end < plans.size

  waste = page_waste(rows, paper, start, end, need_of(profiles[start..end]))
  rest = plans[end].score()
  Score { ..rest, page_count: rest.page_count + 1, waste: rest.waste + waste }
}

// Of the pages that start at `start` and end by `limit`, none leads to a better score, and no
// longer one to as good a score.
spec fn Plan.is_best(
  self,
  rows: [Row],
  profiles: [Profile],
  paper: Paper,
  plans: [Plan],
  start: Int,
  limit: Int,
) -> Bool {
  plans.size == rows.size + 1
    and @is_in_range(rows, start)
    and (if @reach == start {
      are_tied(rows, start, @end)
    } else {
      is_page(rows, profiles, paper, start, @end)
        and @end <= limit
        and @score() == score_via(rows, profiles, paper, plans, start, @end)
    })
    and every end in start + 1..limit + 1 {
      if is_page(rows, profiles, paper, start, end) {
        other = score_via(rows, profiles, paper, plans, start, end)
        @reach > start and (@score().beats(other) or (@score() == other and end <= @end))
      }
    }
}

// Each page has a row, so the sums can't overflow.
spec fn Plan.is_in_range(self, rows: [Row], start: Int) -> Bool {
  start + @page_count <= @reach <= rows.size and @waste.value() <= @page_count * (1 << 112)
}

spec fn are_best_from(
  rows: [Row],
  profiles: [Profile],
  paper: Paper,
  plans: [Plan],
  from: Int,
) -> Bool {
  from >= 0
    and plans.size == rows.size + 1
    and plans[rows.size].score() == Score { reach: rows.size, page_count: 0, waste: 0 }
    and every start in from..rows.size {
      if is_free_to_break(rows, start) {
        plans[start].is_best(rows, profiles, paper, plans, start, rows.size)
      }
    }
}
