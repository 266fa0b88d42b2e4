// Times calls, for the tests of speed.

import routes { Problem, Table }

// How long a call took, and how long it may take.
pub data Timing { name: Text, time: Duration, limit: Duration }

Timing is Shown {
  fn text(self) -> Text { "{@name} took {@time}, and the limit is {@limit}" }
}

// The machine may be busy, so a call that's too slow is tried `count` times in all. If there's a
// `hopeless_ratio`, a call that takes over that many times its limit isn't tried again.
pub data Tries { count: Size, hopeless_ratio: Int? = none, are_printed: Bool = false }

// Makes attempts until one is within its limit, and panics if none is.
pub fn keep_to<E>(tries: Tries, attempt: fn() -> Timing fails E) fails E {
  var too_slow = List<Timing>()
  for _ in 0..tries.count {
    timing = attempt()
    if tries.are_printed { Console.print("{timing}") }
    if timing.time <= timing.limit { return }
    too_slow.push(timing)
    if tries.hopeless_ratio is some(ratio) and timing.time > timing.limit * ratio { break }
  }

  for timing in too_slow { Log.line("{timing}") }
  panic("a call is too slow")
}

// Makes a call within a fixed limit. Each try begins from the table as it is now, and the table is
// left as the last one leaves it.
pub fn call_within(
  name: Str,
  limit: Duration,
  tries: Tries,
  edit table: Table,
  call: fn(edit Table) fails Problem,
) {
  before = copy table
  keep_to(tries, () => {
    table = before
    Timing { name, time: time_of(() => call(edit table)), limit }
  })
}

// Returns whichever has less time to spare, for an attempt that has to keep to both.
pub fn tighter(a: Timing, b: Timing) -> Timing {
  if a.limit - a.time <= b.limit - b.time { a } else { b }
}

pub fn time_of<E>(call: fn() fails E) -> Duration fails E {
  start = Clock.monotonic()
  call()
  Clock.monotonic() - start
}

// Times a call on a copy of the table. It may be refused for a negative loop, and if `is_refused`
// is given, that says whether it has to be.
pub fn time_on_copy(
  table: Table,
  call: fn(edit Table) fails Problem,
  is_refused: Bool? = none,
) -> Duration {
  var tried = copy table, was_refused = false
  time = time_of(() => {
    call(edit tried) catch :negative_loop(_) { was_refused = true }
  })

  if is_refused is some(expected) and was_refused != expected {
    panic("a plan is refused just if it has a negative loop")
  }

  time
}
