// Why the need that a page's profiles give is the height of its rows' shortest layout.

part of strips

// Some consecutive rows have the same profiles on a page of their own.
proof fn profiles_suit_any_page(
  rows: [Row],
  marks: [List<Shape>],
  profiles: [Profile],
  start: Int,
  end: Int,
  clearance: Clearance,
) {
  spec page_rows = rows[start..end]
  spec page_marks = marks[start..end]

  require are_profiles_of(rows, marks, profiles, clearance), 0 <= start <= end <= rows.size

  claim are_profiles_of(page_rows, page_marks, profiles[start..end], clearance)

  prove every row in 0..end - start {
    identical(solids_of(page_rows, page_marks, row), solids_of(rows, marks, start + row))
  }

  prove every row in start..end {
    identical(solids_of(page_rows, page_marks, row - start), solids_of(rows, marks, row))
  }

  prove every row in 0..end - start {
    is_profile_of(page_rows, page_marks, row, profiles[start + row], clearance)
  } by {
    unfold is_profile_of(rows, marks, start + row, profiles[start + row], clearance)
    unfold is_profile_of(page_rows, page_marks, row, profiles[start + row], clearance)
    prove every earlier in 0..row {
      is_held_under(page_rows, page_marks, earlier, row, profiles[start + row], clearance)
    } by {
      prove is_held_under(
        rows,
        marks,
        start + earlier,
        start + row,
        profiles[start + row],
        clearance,
      )
      unfold is_held_under(
        rows,
        marks,
        start + earlier,
        start + row,
        profiles[start + row],
        clearance,
      )
      unfold is_held_under(page_rows, page_marks, earlier, row, profiles[start + row], clearance)
    }
  }
}

// Under rows that keep clear of each other, a row's holds allow just what the rules do.
proof fn holds_match_rules(
  rows: [Row],
  marks: [List<Shape>],
  profile: Profile,
  baselines: [Int],
  row: Int,
  baseline: Int,
  clearance: Clearance,
) {
  require is_profile_of(rows, marks, row, profile, clearance), has_every_row(rows, marks, baselines)
  require 0 <= row < rows.size
  require every earlier in 0..row {
    clears_earlier_rows(rows, marks, baselines, earlier, baselines[earlier], clearance)
  }

  claim profile.allows(baselines, row, baseline)
    == (baseline >= 0
      and (row == 0 or baseline >= baselines[row - 1] + rows[row].min_distance)
      and clears_earlier_rows(rows, marks, baselines, row, baseline, clearance))

  if profile.allows(baselines, row, baseline) {
    holds_keep_clear(rows, marks, profile, baselines, 0, row, baseline, clearance)
  }
}

// A row that's held under the nearer rows is also clear of what they hide.
proof fn holds_keep_clear(
  rows: [Row],
  marks: [List<Shape>],
  profile: Profile,
  baselines: [Int],
  from: Int,
  row: Int,
  baseline: Int,
  clearance: Clearance,
) {
  require 0 <= from <= row < rows.size, has_every_row(rows, marks, baselines)
  require profile.allows(baselines, row, baseline)
  require every earlier in 0..row {
    is_held_under(rows, marks, earlier, row, profile, clearance)
      and clears_earlier_rows(rows, marks, baselines, earlier, baselines[earlier], clearance)
  }

  claim every earlier in from..row {
    rows_keep_clear(rows, marks, earlier, baselines[earlier], row, baseline, clearance)
  }

  decreases row - from

  if from < row {
    holds_keep_clear(rows, marks, profile, baselines, from + 1, row, baseline, clearance)
    prove every middle in from + 1..row {
      rows_keep_clear(rows, marks, from, baselines[from], middle, baselines[middle], clearance)
    }

    unfold is_held_under(rows, marks, from, row, profile, clearance)
    prove rows_keep_clear(rows, marks, from, baselines[from], row, baseline, clearance)
  }
}

proof fn held_rows_keep_rules(
  rows: [Row],
  marks: [List<Shape>],
  profiles: [Profile],
  baselines: [Int],
  count: Int,
  clearance: Clearance,
) {
  require are_profiles_of(rows, marks, profiles, clearance), baselines.size == rows.size
  require 0 <= count <= rows.size
  require every row in 0..rows.size { profiles[row].allows(baselines, row, baselines[row]) }
  claim every row in 0..count {
    clears_earlier_rows(rows, marks, baselines, row, baselines[row], clearance)
      and (row == 0 or baselines[row] >= baselines[row - 1] + rows[row].min_distance)
  }

  decreases count

  if count > 0 {
    last = count - 1
    held_rows_keep_rules(rows, marks, profiles, baselines, last, clearance)
    holds_match_rules(rows, marks, profiles[last], baselines, last, baselines[last], clearance)
  }
}

// What `stack` claims of the way that it packs rows.
spec fn is_packed(rows: [Row], packed: Layout, clearance: Clearance) -> Bool {
  is_allowed(rows, packed, packed, clearance)
    and are_tight(rows, packed.marks, packed.baselines, packed.limits, clearance)
}

spec fn from_first(baselines: [Int]) -> [Int] {
  opaque

  claim result.size == baselines.size
    and every row in 0..baselines.size { result[row] == baselines[row] - baselines[0] }

  baselines.map(y => y - (baselines.first() else 0))
}

proof fn baselines_descend(rows: [Row], baselines: [Int], row: Int) {
  require are_in_order(rows, baselines), 0 <= row < baselines.size
  claim baselines[row] >= baselines[0]
  decreases row

  if row > 0 { baselines_descend(rows, baselines, row - 1) }
}

proof fn holds_pack_as_stack_does(
  rows: [Row],
  profiles: [Profile],
  packed: Layout,
  clearance: Clearance,
) {
  spec baselines = from_first(packed.baselines)

  require are_profiles_of(rows, packed.marks, profiles, clearance),
    is_packed(rows, packed, clearance)

  claim is_packing(profiles, baselines)

  moving_apart_keeps_clear(rows, packed.marks, packed.baselines, baselines, clearance)
  prove every row in 0..rows.size {
    profiles[row].allows(baselines, row, baselines[row])
      and not profiles[row].allows(baselines, row, baselines[row] - 1)
  } by {
    baselines_descend(rows, packed.baselines, row)
    holds_match_rules(rows, packed.marks, profiles[row], baselines, row, baselines[row], clearance)
    holds_match_rules(
      rows,
      packed.marks,
      profiles[row],
      baselines,
      row,
      baselines[row] - 1,
      clearance,
    )
    prove row == 0
      or is_against(
        rows,
        packed.marks,
        packed.baselines,
        row,
        packed.baselines[row],
        packed.limits[row - 1],
        clearance,
      )
  }
}

proof fn need_is_no_more(
  rows: [Row],
  profiles: [Profile],
  packed: Layout,
  layout: Layout,
  clearance: Clearance,
) {
  require are_profiles_of(rows, packed.marks, profiles, clearance),
    is_packed(rows, packed, clearance)
  require is_allowed(rows, packed, layout, clearance), layout.height <= 1 << 56
  claim need_of(profiles) <= layout.height

  trial = Trial { packed: from_first(packed.baselines), baselines: layout.baselines }
  holds_pack_as_stack_does(rows, profiles, packed, clearance)
  prove every row in 0..rows.size {
    y = layout.baselines[row]
    profiles[row].allows(layout.baselines, row, y)
      and profiles[row].is_joined == (rows[row].stretch == 0)
      and y + profiles[row].extent.top >= 0
      and y + profiles[row].extent.bottom <= layout.height
  } by {
    holds_match_rules(
      rows,
      packed.marks,
      profiles[row],
      layout.baselines,
      row,
      layout.baselines[row],
      clearance,
    )
  }

  prove trial.is_allowed(profiles) and trial.fits(profiles, layout.height)
}

proof fn need_is_no_less(
  rows: [Row],
  profiles: [Profile],
  packed: Layout,
  shortest: Layout,
  clearance: Clearance,
) {
  spec need = need_of(profiles)

  require are_profiles_of(rows, packed.marks, profiles, clearance),
    is_packed(rows, packed, clearance)
  require is_shortest(rows, packed, shortest, clearance), need <= 1 << 56

  claim shortest.height <= need

  holds_pack_as_stack_does(rows, profiles, packed, clearance)
  prove every trial: Trial {
    if trial.packed.size == profiles.size
        and trial.is_allowed(profiles)
        and trial.fits(profiles, need) {
      shortest.height <= need
    }
  } by {
    packing_is_highest(profiles, trial.packed, from_first(packed.baselines), rows.size)
    packing_is_highest(profiles, from_first(packed.baselines), trial.packed, rows.size)
    held_rows_keep_rules(rows, packed.marks, profiles, trial.baselines, rows.size, clearance)
    prove every row in 0..rows.size {
      profiles[row].is_joined == (rows[row].stretch == 0)
        and profiles[row].extent.is_extent_of(
          solids_of(rows, packed.marks, row),
          rows[row].baseline,
        )
    }

    prove is_allowed(
      rows,
      packed,
      Layout { ..packed, baselines: trial.baselines, height: need },
      clearance,
    )
  }
}
