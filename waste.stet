// A sum of the squares of pages' spares. Each may be 2^112, so 32,768 of them would overflow an
// i128.

const base = 1 << 56

// It stands for `high * base + low`.
pub type Waste { high: i128, low: Int } where 0 <= high, 0 <= low < base

pub fn Waste.new() -> Waste { Waste { high: 0, low: 0 } }

pub fn Waste.with_spare(self, spare: Size) -> Waste {
  sum = i128(spare) * spare + @low
  Waste { high: @high + sum / base, low: Int(sum % base) }
}

pub fn Waste.is_less_than(self, other: Waste) -> Bool { (@high, @low) < (other.high, other.low) }
