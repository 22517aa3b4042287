// Asks the built package for precisions that take too many repeats for the other tests.
import odds { Options, Precision }
import ./support/checks { Wrong, processor_time }
import ./support/samples { buffer, jump_or_climb, ladder, no_top }

fn check_buffer(top: Int, precision: Precision, options: Options, low: Size, high: Size) {
  start = Clock.monotonic()
  summary =
    odds.estimate_to_precision(buffer(top), 1, precision, options, max_repeats: 10 * high).summary
  Console.print("after {Clock.monotonic() - start}: {summary}")

  exact = 1.0 / (2.0.powi(top) - 1.0)
  is_right = low <= summary.repeats.size <= high
    and summary.standard_error < 1.4 * precision * summary.probability
    and (summary.probability - exact).abs() <= 4.0 * summary.standard_error

  if not is_right { fail Wrong { what: "it gave {summary}" } }
}

fn check_climb_fails_soon() {
  model = ladder(0.5, no_top)
  options = Options { runs: 100 }

  start = processor_time()
  _ = odds.estimate(model, 1, options) catch odds.TooSmall(_) {}
  middle = processor_time()
  found = odds.estimate_to_precision(model, 1, 0.1, options) catch odds.TooSmall(e) {
    (plain, precise) = (middle - start, processor_time() - middle)
    Console.print("an estimate took {plain} to fail, and a precision took {precise}")
    if e.repeats != List.filled(20, odds.Repeat.too_small) {
      fail Wrong { what: "it failed with {e}" }
    }

    // The most trials and repeats would take 1,000 times as long.
    if precise > plain * 8 { fail Wrong { what: "a precision took too long to fail" } }
    return
  }

  fail Wrong { what: "it gave {found.summary}" }
}

// Trials that are too small don't cut the search short, if another has reached the event.
fn check_jump_or_climb() {
  summary = odds.estimate_to_precision(jump_or_climb(), 1, 0.1, Options { runs: 100 }).summary
  expected = "0.009533 with a standard error of 0.00091, from 151 repeats; "
    + "the estimate fell below 2.2e-308 in 58"

  if "{summary}" != expected { fail Wrong { what: "it gave {summary}" } }
}

fn main() {
  check_buffer(30, 0.01, Options {}, low: 150, high: 1_000)

  // Each repeat's spread equals its mean, so this takes a million.
  check_buffer(2, 0.001, Options { runs: 2 }, low: 1_000_000, high: 1_500_000)

  check_climb_fails_soon()
  check_jump_or_climb()
}
