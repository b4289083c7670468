// Times one piece of work against another, for the scripts in this folder. They're scripts because
// a test's clock is simulated.

// Counts the work that takes `most_slowdown` times as long as its baseline, or more. The machine
// may be busy, so each time is the best of `tries`, and of up to `most_tries` if it's close.
pub data Tally { most_slowdown: Int, tries: Int = 3, most_tries: Int = 3, slow: Int = 0 }

pub fn Tally.compare<A: Owned, B: Owned, E>(
  edit self,
  label: Str,
  work: fn() -> A fails E,
  baseline: fn() -> B fails E,
) fails E {
  var best = forever, best_baseline = forever
  for done in 0..@most_tries {
    if done >= @tries and best < best_baseline * (@most_slowdown - 1) { break }

    best = min(best, time_of(work))
    best_baseline = min(best_baseline, time_of(baseline))
  }

  Console.print("{label}: {best}, against {best_baseline}")
  if best >= best_baseline * @most_slowdown { @slow += 1 }
}

// Prints the count, and returns the script's exit code.
pub fn Tally.report(self) -> u8 {
  Console.print("{@slow} were too slow")
  if @slow == 0 { 0 } else { 1 }
}

// Freeing the answer isn't part of the time.
fn time_of<T: Owned, E>(work: fn() -> T fails E) -> Duration fails E {
  start = Clock.monotonic()
  answer = work()
  time = Clock.monotonic() - start
  _ = answer
  time
}
