// Asks the built package for precisions that take too many repeats for the other tests.
import odds { Model, Options, Precision, Status }
import random
import ./support/checks { Wrong, processor_time }

fn arrive_or_leave(edit packets: Int, edit rng: random.Rng) {
  packets += if rng.below(3) == 0 { 1 } else { -1 }
}

fn fullness(packets: Int) -> F64 { F64(packets) }

fn status(packets: Int, top: Int) -> Status {
  if packets >= top { :reached } else if packets == 0 { :missed } else { :running }
}

fn check_buffer(top: Int, precision: Precision, options: Options, low: Size, high: Size) {
  buffer = Model { start: 1, step: arrive_or_leave, score: fullness, status: status(_, top) }
  start = Clock.monotonic()
  summary =
    odds.estimate_to_precision(buffer, 1, precision, options, max_repeats: 10 * high).summary
  Console.print("after {Clock.monotonic() - start}: {summary}")

  exact = 1.0 / (2.0.powi(top) - 1.0)
  is_right = low <= summary.repeats.size <= high
    and summary.standard_error < 1.4 * precision * summary.probability
    and (summary.probability - exact).abs() <= 4.0 * summary.standard_error

  if not is_right { fail Wrong { what: "it gave {summary}" } }
}

// From 0, it may jump to the event at -1. Otherwise it climbs until it falls to -2.
fn jump_or_climb(edit rung: Int, edit rng: random.Rng) {
  if rung == 0 {
    rung = if rng.chance(0.01) { -1 } else { 1 }
  } else {
    climb(edit rung, edit rng)
  }
}

fn climb(edit rung: Int, edit rng: random.Rng) {
  rung = if rng.chance(0.5) { rung + 1 } else { -2 }
}

fn height(rung: Int) -> F64 { F64(rung) }

table climb_status(rung: Int) -> Status {
  -1   => :reached
  -2   => :missed
  else => :running
}

fn check_climb_fails_soon() {
  model = Model { start: 0, step: climb, score: height, status: climb_status }
  options = Options { runs: 100 }

  start = processor_time()
  _ = odds.estimate(model, 1, options) catch odds.TooSmall(_) {}
  middle = processor_time()
  found = odds.estimate_to_precision(model, 1, 0.1, options) catch odds.TooSmall(e) {
    (plain, precise) = (middle - start, processor_time() - middle)
    Console.print("an estimate took {plain} to fail, and a precision took {precise}")
    if e.repeats != List.filled(20, odds.Repeat.too_small) {
      fail Wrong { what: "it failed with {e}" }
    }

    // The most trials and repeats would take 1,000 times as long.
    if precise > plain * 8 { fail Wrong { what: "a precision took too long to fail" } }
    return
  }

  fail Wrong { what: "it gave {found.summary}" }
}

// Trials that are too small don't cut the search short, if another has reached the event.
fn check_jump_or_climb() {
  model = Model { start: 0, step: jump_or_climb, score: height, status: climb_status }
  summary = odds.estimate_to_precision(model, 1, 0.1, Options { runs: 100 }).summary
  expected = "0.009533 with a standard error of 0.00091, from 151 repeats; "
    + "the estimate fell below 2.2e-308 in 58"

  if "{summary}" != expected { fail Wrong { what: "it gave {summary}" } }
}

fn main() {
  check_buffer(30, 0.01, Options {}, low: 150, high: 1_000)

  // Each repeat's spread equals its mean, so this takes a million.
  check_buffer(2, 0.001, Options { runs: 2 }, low: 1_000_000, high: 1_500_000)

  check_climb_fails_soon()
  check_jump_or_climb()
}
