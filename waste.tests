fn waste_of(spares: [Size]) -> Waste {
  var waste = Waste()
  for spare in spares { waste = waste.with_spare(spare) }
  waste
}

test "sums compare as their squares add up" (first: List<u32>, second: List<u32>) {
  totals = [first, second].map(spares => spares.sum(spare => i128(spare) * spare))
  wastes = [first, second].map(spares => waste_of(spares.map(spare => Int(spare))))
  expect wastes[0].is_less_than(wastes[1]) == (totals[0] < totals[1])
}

test "a difference of 1 counts in a sum that's too large for 128 bits" {
  large = waste_of(List.filled(100_000, 1 << 56))
  expect large.is_less_than(large.with_spare(1))
  expect not large.with_spare(1).is_less_than(large)
  expect waste_of(List.filled(30_000, 1 << 56)).is_less_than(large)
}
