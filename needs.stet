// Finds how much height a page needs as rows are added to it.

part of strips

// The needs of a page that has the first of these rows, then the first two, and so on, for as long
// as it fits in `height`. Adding a row never lowers the need, so no longer page would fit.
//
// This packs and shortens in one pass. Each group is as it was packed, but lower by one `drop`,
// which grows as the group's rows arrive.
fn fitting_needs(profiles: [Profile], height: Size) -> List<Size> {
  var needs = List<Size>(), need = 0

  // `shortest` only has the rows before the last group, since that one may still move.
  var packed = List<Int>(), shortest = List<Int>(), drop = 0, group_bottom = 0
  for index, profile in profiles {
    if not profile.is_joined {
      for y in packed[shortest.size..] { shortest.push(y + drop) }
      drop = 0
      group_bottom = 0
    }

    baseline = profile.baseline_under(packed, index)
    highest = max(profile.baseline_under(shortest, index), -profile.extent.top)
    if max(baseline, highest) > height { break }  // This keeps the sums below in range.

    drop = max(drop, highest - baseline)
    group_bottom = max(group_bottom, baseline + profile.extent.bottom)
    need = max(need, group_bottom + drop)
    if need > height { break }

    packed.push(baseline)
    needs.push(need)
  }

  needs
}
