// Runs the built package at sizes that the other tests don't reach, against exact answers.
import odds { Options }
import ./support/checks { Wrong }
import ./support/samples { walk }

fn check_walk(name: Str, up: F64, top: Int, options: Options) {
  model = walk(up, top)
  start = Clock.monotonic()
  found = odds.estimate(model, 1, options)

  // The gambler's ruin formula.
  ratio = (1.0 - up) / up
  exact = (ratio - 1.0) / (ratio.powi(top) - 1.0)
  steps = found.examples.map(example => example.numbers.size)
  Console.print("{name}: {found.summary}, against {exact}")
  Console.print("  took {Clock.monotonic() - start}, with examples of {steps} steps")

  error = found.summary.standard_error
  is_close = (found.summary.probability - exact).abs() <= 4.0 * error and error <= 0.25 * exact
  replays = found.examples.all(example => model.replay(example.numbers).last() == top)
  if not (is_close and replays and steps.size == options.examples) {
    fail Wrong { what: "the walk with {name} disagrees" }
  }
}

fn main() {
  check_walk("many runs", 1.0 / 3.0, 30, Options { runs: 50_000, repeats: 8 })
  check_walk("many repeats", 1.0 / 3.0, 10, Options { runs: 10, repeats: 100_000 })
  check_walk("long paths", 0.499, 1_000, Options { runs: 100, repeats: 12 })
  check_walk("tiny odds", 0.25, 200, Options { runs: 2_000, repeats: 12 })
}
