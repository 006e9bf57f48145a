// Why following the plans gives the best pages, or stops at the rows that have to be reported.

part of strips

// What `stack_on_pages` was given, and what it works out before it lays any page out.
spec data Job {
  rows: List<Row>,
  spacing: Spacing,
  paper: Paper,
  marks: List<List<Shape>>,
  profiles: List<Profile>,
  plans: List<Plan>,
}

spec fn Job.is_planned(self) -> Bool {
  @rows.size <= 1 << 48
    and are_profiles_of(@rows, @marks, @profiles, @spacing.between_rows)
    and are_best_from(@rows, @profiles, @paper, @plans, 0)
    and every i in 0..@rows.size {
      settle_marks(@rows[i], @spacing.around_marks) returns _
        and @marks[i] == settle_marks(@rows[i], @spacing.around_marks)
    }
}

// Each page is the one that its first row's plan gives.
spec fn Job.has_led_to(self, pages: [Page]) -> Bool {
  are_fitting_pages(@rows, @spacing, @paper, pages) and every page in pages {
    page.is_laid_out(@rows, @spacing, @paper)
      and page.start < @plans.size
      and page.end == @plans[page.start].end
  }
}

proof fn pages_of_ordinary_rows_are_ordinary(rows: [Row], start: Int, end: Int) {
  require 0 <= start <= end <= rows.size
  claim if are_ordinary(rows) { are_ordinary(rows[start..end]) }
}

// Rows that are stacked alone have the profiles that they had among the others.
proof fn Job.has_profiles_alone(self, start: Int, end: Int) {
  spec rows = @rows[start..end]

  require @is_planned(), 0 <= start <= end <= @rows.size

  claim if stack(rows, @spacing) returns packed {
    are_profiles_of(rows, packed.marks, @profiles[start..end], @spacing.between_rows)
      and is_packed(rows, packed, @spacing.between_rows)
  }

  profiles_suit_any_page(@rows, @marks, @profiles, start, end, @spacing.between_rows)
  if stack(rows, @spacing) returns packed { prove identical(packed.marks, @marks[start..end]) }
}

proof fn fitting_page_is_page(job: Job, page: Page) {
  require job.is_planned(), page.fits(job.rows, job.spacing, job.paper)
  claim need_of(job.profiles[page.start..page.end]) <= page_height(job.paper, page.start)

  rows = job.rows[page.start..page.end]
  job.has_profiles_alone(page.start, page.end)
  if stack(rows, job.spacing) returns packed {
    need_is_no_more(
      rows,
      job.profiles[page.start..page.end],
      packed,
      page.layout,
      job.spacing.between_rows,
    )
  }
}

proof fn needs_agree(job: Job, start: Int, end: Int) {
  spec rows = job.rows[start..end]
  spec profiles = job.profiles[start..end]

  require job.is_planned(), 0 <= start <= end <= job.rows.size, need_of(profiles) <= 1 << 56

  claim every need: Int {
    if is_need(rows, job.spacing, need) { need == need_of(profiles) }
  }

  job.has_profiles_alone(start, end)
  if stack(rows, job.spacing) returns packed {
    prove every shortest: Layout {
      if is_shortest(rows, packed, shortest, job.spacing.between_rows) {
        shortest.height == need_of(profiles)
      }
    } by {
      need_is_no_less(rows, profiles, packed, shortest, job.spacing.between_rows)
      need_is_no_more(rows, profiles, packed, shortest, job.spacing.between_rows)
    }
  }
}

// Where page `index` starts, or where one after the last would.
spec fn start_of(pages: [Page], index: Int) -> Int {
  require 0 <= index <= pages.size

  if index == 0 { 0 } else { pages[index - 1].end }
}

// The plan of the row that a page starts with gets as far as the pages do, with no more of them.
proof fn plan_is_no_worse(job: Job, pages: [Page], index: Int) {
  spec start = start_of(pages, index)

  require job.is_planned(), are_fitting_pages(job.rows, job.spacing, job.paper, pages)
  require 0 <= index <= pages.size

  claim start <= job.rows.size and is_free_to_break(job.rows, start)
  claim job.plans[start].reach >= end_of(pages)
  claim if end_of(pages) == job.rows.size { job.plans[start].page_count <= pages.size - index }

  decreases pages.size - index

  if index < pages.size {
    plan_is_no_worse(job, pages, index + 1)
    fitting_page_is_page(job, pages[index])
    prove is_page(job.rows, job.profiles, job.paper, start, pages[index].end)
  }
}

proof fn no_pages_are_better(job: Job) {
  require job.is_planned()
  claim every pages: List<Page> {
    if are_fitting_pages(job.rows, job.spacing, job.paper, pages) {
      end_of(pages) <= job.plans[0].reach
        and (end_of(pages) < job.rows.size or job.plans[0].page_count <= pages.size)
    }
  } by {
    plan_is_no_worse(job, pages, 0)
  }
}

// Each page that's taken leaves the rest of the first row's plan.
proof fn plan_is_followed(job: Job, pages: [Page], index: Int) {
  spec start = start_of(pages, index)

  require job.is_planned(), job.has_led_to(pages), 0 <= index <= pages.size

  claim start <= job.rows.size and is_free_to_break(job.rows, start)
  claim job.plans[start].reach == job.plans[0].reach
  claim job.plans[start].page_count + index == job.plans[0].page_count

  decreases index

  if index > 0 {
    page = pages[index - 1]
    plan_is_followed(job, pages, index - 1)
    fitting_page_is_page(job, page)
    prove is_page(job.rows, job.profiles, job.paper, page.start, page.end)
  }
}

// The next page only fails to fit if the plans get no further.
proof fn next_page_is_planned(job: Job, pages: [Page]) {
  spec start = end_of(pages)
  spec end = job.plans[start].end

  require job.is_planned(), job.has_led_to(pages), start < job.rows.size

  claim obeys_breaks(job.rows, start, end)
  claim every need: Int {
    if is_need(job.rows[start..end], job.spacing, need) and need > page_height(job.paper, start) {
      job.plans[0].reach == start and are_tied(job.rows, start, end)
    }
  }

  plan_is_followed(job, pages, pages.size)
  if job.plans[start].reach > start { needs_agree(job, start, end) }
}

// From page `index` on, the planned pages waste what their plan says.
proof fn waste_is_as_planned(job: Job, pages: [Page], needs: [Int], index: Int) {
  require job.is_planned(), job.has_led_to(pages), end_of(pages) == job.rows.size
  require are_needs(job.rows, job.spacing, pages, needs), 0 <= index <= pages.size
  claim total_waste(job.rows, job.paper, pages, needs, index)
    == job.plans[start_of(pages, index)].waste.value()
  decreases pages.size - index

  if index < pages.size {
    page = pages[index]
    waste_is_as_planned(job, pages, needs, index + 1)
    fitting_page_is_page(job, page)
    needs_agree(job, page.start, page.end)
    prove job.plans[page.start].is_best(
      job.rows, job.profiles, job.paper, job.plans, page.start, job.rows.size,
    )
  }
}

// From page `index` on, other pages that are no more than the plan's waste no less. If they waste
// the same, the planned pages that start at the same row are the fuller.
proof fn other_pages_waste_no_less(
  job: Job,
  pages: [Page],
  other: [Page],
  needs: [Int],
  index: Int,
) {
  spec plan = job.plans[start_of(other, index)]
  spec waste = total_waste(job.rows, job.paper, other, needs, index)

  require job.is_planned(),
    job.has_led_to(pages),
    other.size == pages.size,
    0 <= index <= other.size
  require are_fitting_pages(job.rows, job.spacing, job.paper, other), end_of(other) == job.rows.size
  require are_needs(job.rows, job.spacing, other, needs), plan.page_count == other.size - index

  claim plan.waste.value() <= waste
  claim if plan.waste.value() == waste and start_of(pages, index) == start_of(other, index) {
    are_fuller_first(pages, other, index)
  }

  decreases other.size - index

  if index < other.size {
    page = other[index]
    plan_is_no_worse(job, other, index + 1)
    fitting_page_is_page(job, page)
    needs_agree(job, page.start, page.end)
    prove is_page(job.rows, job.profiles, job.paper, page.start, page.end)
    prove plan.is_best(job.rows, job.profiles, job.paper, job.plans, page.start, job.rows.size)
    other_pages_waste_no_less(job, pages, other, needs, index + 1)
  }
}

proof fn planned_pages_are_best(job: Job, pages: [Page]) {
  require job.is_planned(), job.has_led_to(pages), end_of(pages) == job.rows.size
  claim pages.size == job.plans[0].page_count
  claim are_evenest(job.rows, job.spacing, job.paper, pages)

  plan_is_followed(job, pages, pages.size)
  prove every other: List<Page>, needs: List<Int>, other_needs: List<Int> {
    if are_fitting_pages(job.rows, job.spacing, job.paper, other)
        and end_of(other) == job.rows.size
        and other.size == pages.size
        and are_needs(job.rows, job.spacing, pages, needs)
        and are_needs(job.rows, job.spacing, other, other_needs) {
      waste = total_waste(job.rows, job.paper, pages, needs, 0)
      other_waste = total_waste(job.rows, job.paper, other, other_needs, 0)
      waste < other_waste or (waste == other_waste and are_fuller_first(pages, other, 0))
    }
  } by {
    waste_is_as_planned(job, pages, needs, 0)
    other_pages_waste_no_less(job, pages, other, other_needs, 0)
  }
}
