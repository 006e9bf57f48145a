// How far anything can reach, which is what keeps every sum in range.

part of strips

// No mark is settled further than this from its row's y = 0, and no baseline is further from the
// first one. An Int holds almost 8 times as much, so a sum of a few such numbers can't overflow.
const max_reach = 1 << 60

// The highest point of a row, measured from its baseline, and the lowest baseline on a page.
const max_peak = max_reach + 1_000_000_000
const max_baseline = max_reach + max_peak

// How far a row's own y axis can be from the page's.
const max_shift = max_baseline + 1_000_000_000

// The package's only panic.
fn too_large() -> never {
  panic("the rows are too large: they reach past 2^60, or their weights add up to 2^63")
}

spec fn are_within(baselines: [Int], limit: Int) -> Bool {
  every baseline in baselines { 0 <= baseline <= limit }
}
