// A sum of the squares of pages' spares. Each may be 2^112, so 32,768 of them would overflow an
// i128.

const base = 1 << 56

pub type Waste { high: i128, low: Int } where 0 <= high, 0 <= low < base

pub fn Waste.new() -> Waste {
  claim result.value() == 0

  Waste { high: 0, low: 0 }
}

pub fn Waste.with_spare(self, spare: Size) -> Waste {
  proved require @value() <= 1 << 170
  claim result.value() == @value() + square(spare) and result.value() <= @value() + (1 << 112)

  sum = i128(spare) * spare + @low
  Waste { high: @high + sum / base, low: Int(sum % base) }
}

pub fn Waste.is_less_than(self, other: Waste) -> Bool {
  claim result == (@value() < other.value())

  (@high, @low) < (other.high, other.low)
}

pub spec fn Waste.value(self) -> Int { @high * base + @low }

pub spec fn square(n: Int) -> Int {
  opaque
  n * n
}
