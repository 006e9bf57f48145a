// The benchmarks use this too, so it isn't in a .tests file.
import strips { Row, Spacing, TooTall }

// Asks for the height `from`. Returns that if it's accepted, and otherwise the one that's needed.
pub fn least_height(rows: [Row], spacing: Spacing, from: Size = 0) -> Int {
  _ = strips.stack_to_height(rows, spacing, from) catch TooTall(refusal) { return refusal.needed }
  from
}
