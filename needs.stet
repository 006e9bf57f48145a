// Finds how much height a page needs as rows are added to it.

part of strips

// The needs of a page that has the first of these rows, then the first two, and so on, for as long
// as it fits in `height`. Adding a row never lowers the need, so no longer page would fit.
//
// This packs and shortens in one pass. Each group is as it was packed, but lower by one `drop`,
// which grows as the group's rows arrive.
fn fitting_needs(profiles: [Profile], height: Size) -> List<Size> {
  proved require include_baselines(profiles)
  claim result.size <= profiles.size
  claim every last, need in result { need == need_of(profiles[..last + 1]) and need <= height }
  claim every count in result.size + 1..=profiles.size { need_of(profiles[..count]) > height }

  var needs = List<Size>(), need = 0

  // `shortest` only has the rows before the last group, since that one may still move.
  var packed = List<Int>(), shortest = List<Int>(), drop = 0, group_bottom = 0
  spec var page = Trial { packed: [], baselines: [] }
  for index, profile in profiles {
    invariant needs.size == index and packed.size == index and identical(page.packed, packed)
    invariant 0 <= need <= height and page.is_highest(profiles) and page.has_height(profiles, need)
    invariant page.has_last_group(profiles, shortest, drop, group_bottom)
    invariant 0 <= drop <= height and are_within(packed, height) and are_within(shortest, height)
    invariant every last, each in needs { each == need_of(profiles[..last + 1]) and each <= height }

    if not profile.is_joined {
      spec finished = shortest.size
      for at, y in packed[shortest.size..] {
        invariant identical(shortest, page.baselines[..finished + at])

        shortest.push(y + drop)
      }

      drop = 0
      group_bottom = 0
    }

    baseline = profile.baseline_under(packed, index)
    highest = max(profile.baseline_under(shortest, index), -profile.extent.top)
    proof next_row_is_highest(profiles, page, need, shortest, drop, group_bottom, baseline, highest)
    spec page = page.with_row(shortest, baseline, max(drop, highest - baseline))
    if max(baseline, highest) > height { break }  // This keeps the sums below in range.

    drop = max(drop, highest - baseline)
    group_bottom = max(group_bottom, baseline + profile.extent.bottom)
    need = max(need, group_bottom + drop)
    if need > height { break }

    packed.push(baseline)
    needs.push(need)
  }

  needs
}
