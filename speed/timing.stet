// Times a job against an easier one, which is fair on a slow machine.

import snapround
import ./drawings { lattice, spacing }

// One slow run may be the machine's fault.
const tries = 3

// Panics unless `job` takes at most `most_times_slower` as long as `easy`, and `is_right` accepts
// their answers. Checking the answers isn't timed.
pub fn expect_fast<Easy: Owned, Answer: Owned, E>(
  name: Str,
  most_times_slower: F64,
  easy: fn() -> Easy fails E,
  job: fn() -> Answer fails E,
  is_right: fn(Easy, Answer) -> Bool,
) {
  for _ in 0..tries {
    (easy_answer, usual) = timed(easy)
    (answer, elapsed) = timed(job)
    if not is_right(easy_answer, answer) { panic("{name}: the answer is wrong") }

    Console.print("{name}: {elapsed.ms()} ms, against {usual.ms()} ms")
    if elapsed.float_seconds() <= most_times_slower * usual.float_seconds() { return }
  }

  panic("{name}: it's too slow")
}

// The same, where the easier job is to round a lattice of `count` strokes.
pub fn expect_fast_against_lattice<Answer: Owned, E>(
  name: Str,
  most_times_slower: F64,
  count: Size,
  job: fn() -> Answer fails E,
  is_right: fn(Answer) -> Bool,
) {
  strokes = lattice(count)
  expect_fast(
    name,
    most_times_slower,
    () => snapround.round(strokes, spacing),
    job,
    (_, answer) => is_right(answer),
  )
}

// Returns the job's answer, and how long it took.
pub fn timed<Answer: Owned, E>(job: fn() -> Answer fails E) -> (Answer, Duration) {
  start = Clock.monotonic()
  answer = job()
  (answer, Clock.monotonic() - start)
}
