// Why `fitting_needs` finds the least height of each page, going by its rows' profiles alone.

part of strips

// Where a page's first few rows are when they're packed, measured from the first, and one way to
// put them on the page.
spec data Trial { packed: List<Int>, baselines: List<Int> }

spec fn include_baselines(profiles: [Profile]) -> Bool {
  every profile in profiles { profile.extent.top <= 0 <= profile.extent.bottom }
}

// The least height that the rows fit in, or more than any that can be asked for.
spec fn need_of(profiles: [Profile]) -> Int {
  opaque

  claim result >= 0 and every height: Size { can_fit(profiles, height) == (result <= height) }

  first_fit(profiles, 0)
}

spec fn first_fit(profiles: [Profile], from: Int) -> Int {
  claim result >= from and every height: Size {
    if height >= from { can_fit(profiles, height) == (result <= height) }
  }

  decreases (1 << 56) + 1 - from

  if from > 1 << 56 or can_fit(profiles, from) { from } else { first_fit(profiles, from + 1) }
}

spec fn can_fit(profiles: [Profile], height: Int) -> Bool {
  any trial: Trial {
    trial.packed.size == profiles.size
      and trial.is_allowed(profiles)
      and trial.fits(profiles, height)
  }
}

// Each row is as high as its holds allow.
spec fn is_packing(profiles: [Profile], packed: [Int]) -> Bool {
  packed.size <= profiles.size and every row in 0..packed.size {
    profiles[row].allows(packed, row, packed[row])
      and not profiles[row].allows(packed, row, packed[row] - 1)
  }
}

spec fn Trial.is_allowed(self, profiles: [Profile]) -> Bool {
  is_packing(profiles, @packed)
    and @baselines.size == @packed.size
    and every row in 0..@baselines.size {
      profiles[row].allows(@baselines, row, @baselines[row])
        and @baselines[row] + profiles[row].extent.top >= 0
        and if row > 0 and profiles[row].is_joined { widening(@packed, @baselines, row) == 0 }
    }
}

spec fn Trial.fits(self, profiles: [Profile], height: Int) -> Bool {
  @baselines.size <= profiles.size
    and every row in 0..@baselines.size { @baselines[row] + profiles[row].extent.bottom <= height }
}

spec fn Trial.has_height(self, profiles: [Profile], height: Int) -> Bool {
  @fits(profiles, height) and (height == 0 or not @fits(profiles, height - 1))
}

// No other trial has any of these rows higher, even if it has more rows.
spec fn Trial.is_highest(self, profiles: [Profile]) -> Bool {
  @is_allowed(profiles) and every other: Trial {
    if other.is_allowed(profiles) and other.baselines.size >= @baselines.size {
      are_no_lower(@baselines, other.baselines)
    }
  }
}

// The rows after the `finished` ones are a group, which is `drop` below where it was packed.
// `bottom` is how far down it reached there.
spec fn Trial.has_last_group(
  self,
  profiles: [Profile],
  finished: [Int],
  drop: Int,
  bottom: Int,
) -> Bool {
  @has_group_after(profiles, finished, drop, bottom)
    and (finished.size < @packed.size or @packed.size == 0)
}

// The same, but the group may have no rows yet.
spec fn Trial.has_group_after(
  self,
  profiles: [Profile],
  finished: [Int],
  drop: Int,
  bottom: Int,
) -> Bool {
  start = finished.size
  start <= @packed.size <= profiles.size
    and @baselines.size == @packed.size
    and (every row in 0..start { @baselines[row] == finished[row] })
    and (every row in start + 1..@packed.size { profiles[row].is_joined })
    and (every row in start..@packed.size {
      @baselines[row] == @packed[row] + drop
        and @packed[row] + profiles[row].extent.bottom <= bottom
    })
    and if start == @packed.size {
      drop == 0 and bottom == 0
    } else {
      (start == 0 or not profiles[start].is_joined)
        and any row in start..@packed.size { @packed[row] + profiles[row].extent.bottom == bottom }
    }
}

// Adds a row, packed at `baseline`, to the group after the `finished` rows, and lowers it by
// `drop`.
spec fn Trial.with_row(self, finished: [Int], baseline: Int, drop: Int) -> Trial {
  opaque

  claim identical(result.packed, @packed + [baseline])
  claim result.baselines.size == result.packed.size and every row in 0..result.packed.size {
    result.baselines[row]
      == if row < finished.size { finished[row] } else { result.packed[row] + drop }
  }

  packed = @packed + [baseline]
  baselines = range_list(0, packed.size).map(row => if 0 <= row < finished.size {
    finished[row]
  } else {
    (packed.get(row) else 0) + drop
  })

  Trial { packed, baselines }
}

// Packed rows are no lower than any others that keep to their holds.
proof fn packing_is_highest(profiles: [Profile], packed: [Int], other: [Int], count: Int) {
  require is_packing(profiles, packed), 0 <= count <= packed.size, count <= other.size
  require every row in 0..count { profiles[row].allows(other, row, other[row]) }
  claim every row in 0..count { packed[row] <= other[row] }
  decreases count

  if count > 0 { packing_is_highest(profiles, packed, other, count - 1) }
}

proof fn next_row_is_highest(
  profiles: [Profile],
  page: Trial,
  need: Int,
  finished: [Int],
  drop: Int,
  bottom: Int,
  baseline: Int,
  highest: Int,
) {
  spec index = page.packed.size
  spec profile = profiles[index]
  spec next_drop = max(drop, highest - baseline)
  spec next_bottom = max(bottom, baseline + profile.extent.bottom)
  spec next_need = max(need, next_bottom + next_drop)
  spec next = page.with_row(finished, baseline, next_drop)

  require index < profiles.size, include_baselines(profiles), drop >= 0, need >= 0
  require page.is_highest(profiles), page.has_height(profiles, need)
  require page.has_group_after(profiles, finished, drop, bottom)
  require index == 0 or profile.is_joined == (finished.size < index)
  require profile.allows(page.packed, index, baseline),
    not profile.allows(page.packed, index, baseline - 1)
  require profile.allows(finished, index, highest), highest + profile.extent.top >= 0
  require not profile.allows(finished, index, highest - 1) or highest + profile.extent.top == 0

  claim next.is_highest(profiles) and next.has_height(profiles, next_need)
  claim is_need_of_first(profiles, index + 1, next_need)
  claim next.has_last_group(profiles, finished, next_drop, next_bottom)

  prove every other: Trial {
    if other.is_allowed(profiles) and other.baselines.size > index {
      are_no_lower(next.baselines, other.baselines)
    }
  } by {
    packing_is_highest(profiles, next.packed, other.packed, index + 1)
    packing_is_highest(profiles, other.packed, next.packed, index + 1)
    packing_is_highest(profiles, next.packed, other.baselines, index + 1)
  }

  height_is_need(profiles, next, next_need)
}

// The first `count` rows need `height`, and more rows need no less. Heights that can't be asked for
// aren't told apart.
spec fn is_need_of_first(profiles: [Profile], count: Int, height: Int) -> Bool {
  require 0 <= count <= profiles.size

  (height > 1 << 56 or need_of(profiles[..count]) == height)
    and every more in count..=profiles.size {
      need_of(profiles[..more]) >= min(height, (1 << 56) + 1)
    }
}

proof fn height_is_need(profiles: [Profile], page: Trial, height: Int) {
  spec count = page.packed.size

  require page.is_highest(profiles), page.has_height(profiles, height), height >= 0

  claim is_need_of_first(profiles, count, height)
}
