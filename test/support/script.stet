// What the scripts in test/ share: a stopwatch, and expectations that say which one wasn't met.

// Prints how long the work took, and returns its answer and that time.
pub fn timed<T, E>(what: Str, work: fn() -> T fails E) -> (T, Duration) fails E {
  start = Clock.monotonic()
  answer = work()
  elapsed = Clock.monotonic() - start
  Console.print("{what}: {elapsed}")
  (answer, elapsed)
}

pub data Unmet { expectation: Text }

pub Unmet is Shown {
  fn text(self) -> Text { "expected {@expectation}" }
}

// Stands in for `expect`, which only a test can use.
pub fn ensure(is_met: Bool, expectation: Str) {
  if not is_met { fail Unmet { expectation } }
}

pub fn ensure_equal<T: Equal + Shown>(what: Str, actual: T, expected: T) {
  ensure(actual == expected, "{what} to be {expected}, and not {actual}")
}
