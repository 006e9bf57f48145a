// Makes calls, times them and checks their answers.
import strips { Layout, Paper, Row, Spacing }

// `squeezed` packs the rows, and then fits them to 1 less, which takes the shortest layout.
pub type Call = packed | fitted(Size) | squeezed | paged(Size)

// The layout, or the first page's.
pub fn Call.run(self, rows: [Row], spacing: Spacing) -> Layout {
  match self {
    :packed => strips.stack(rows, spacing)
    :fitted(height) => strips.stack_to_height(rows, spacing, height)
    :squeezed => strips.stack_to_height(rows, spacing, strips.stack(rows, spacing).height - 1)
    :paged(height) => strips.stack_on_pages(rows, spacing, Paper { height })[0].layout
  }
}

// Prints one line, which test/speed.sh counts, and returns the work's answer.
pub fn time<T, E>(name: Str, work: fn() -> T fails E) -> T {
  start = Clock.monotonic()
  answer = work()
  Console.print("{name}: {(Clock.monotonic() - start).ms()} ms")
  answer
}

pub fn check(is_right: Bool) {
  if not is_right {
    panic("a check failed, after the last line that was printed")
  }
}
