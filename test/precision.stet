// Asks the built package for precisions that take too many repeats for the other tests.
import odds { Model, Options, Precision, Status }
import random

data Wrong { what: Text }

fn arrive_or_leave(edit packets: Int, edit rng: random.Rng) {
  packets += if rng.below(3) == 0 { 1 } else { -1 }
}

fn fullness(packets: Int) -> F64 { F64(packets) }

fn status(packets: Int, top: Int) -> Status {
  if packets >= top { :reached } else if packets == 0 { :missed } else { :running }
}

fn check_buffer(top: Int, precision: Precision, options: Options, low: Size, high: Size) {
  buffer = Model { start: 1, step: arrive_or_leave, score: fullness, status: status(_, top) }
  start = Clock.monotonic()
  summary =
    odds.estimate_to_precision(buffer, 1, precision, options, max_repeats: 10 * high).summary
  Console.print("after {Clock.monotonic() - start}: {summary}")

  exact = 1.0 / (2.0.powi(top) - 1.0)
  is_right = low <= summary.repeats.size <= high
    and summary.standard_error < 1.4 * precision * summary.probability
    and (summary.probability - exact).abs() <= 4.0 * summary.standard_error

  if not is_right { fail Wrong { what: "it gave {summary}" } }
}

fn main() {
  check_buffer(30, 0.01, Options {}, low: 150, high: 1_000)

  // Each repeat's spread equals its mean, so this takes a million.
  check_buffer(2, 0.001, Options { runs: 2 }, low: 1_000_000, high: 1_500_000)
}
