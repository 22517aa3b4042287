// Checks that in the built package, a thousand levels take little longer than the highest alone.
import odds { Model, Options, Status }
import random
import ./support/checks { Wrong, processor_time }

// Each step adds one of very many amounts, so that scores hardly ever tie, or else misses.
fn add_or_miss(edit total: Int, edit rng: random.Rng) {
  total = if rng.chance(0.1) { -1 } else { total + rng.below(2_000_000) }
}

fn score(total: Int) -> F64 { F64(total) }

fn status(total: Int, ceiling: Int) -> Status {
  if 0 <= total < ceiling { :running } else { :missed }
}

fn check_levels(ceiling: Int) {
  model = Model { start: 0, step: add_or_miss, score, status: status(_, ceiling) }
  levels = List.filled_by(1_000, at => F64(at + 1) * 200_000.0)
  options = Options { runs: 3_000 }

  start = processor_time()
  alone = odds.curve(model, 1, levels.last_items(1), options)
  middle = processor_time()
  all = odds.curve(model, 1, levels, options)
  (one, thousand) = (middle - start, processor_time() - middle)
  Console.print("one level took {one}, and a thousand took {thousand}")

  if all.points[999] != alone.points[0] or all.examples.size != 3 {
    fail Wrong { what: "the last points are {all.points[999]} and {alone.points[0]}" }
  }

  // A search for each level would take 500 times as long.
  if thousand > one * 3 { fail Wrong { what: "a thousand levels took too long" } }
}

fn main() {
  check_levels(ceiling: Int.max_value())

  // The highest levels have no probability, so some repeats are played again for the examples.
  check_levels(ceiling: 190_000_000)
}
