// How every script times its work.

pub fn time_of<E>(work: fn() fails E) -> Duration {
  start = Clock.monotonic()
  work()
  Clock.monotonic() - start
}

// Returns what the work gives, or panics if it took longer than `limit`. A pause can spoil one run
// of short work, so give that several `tries`, of which the best counts.
pub fn in_time<T: Owned, E>(
  title: Str,
  limit: Duration,
  work: fn() -> T fails E,
  tries: Int = 1,
) -> T {
  for _ in 0..tries {
    start = Clock.monotonic()
    answer = work()
    took = Clock.monotonic() - start
    Console.print("{title}: {took}, with a limit of {limit}")
    if took <= limit { return answer }
  }

  panic("that took too long")
}
