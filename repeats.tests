import ./chains { Chain, chain_model }
import ./ranges { SomeExamples }
import ./test/support/samples { ladder }

// Returns how many paths are in memory once the repeats have been played.
fn paths_held(model: Model<Int>, seed: u64, options: Options) -> Int {
  play_repeats(model, seed, options, :first(options.repeats), [:event])
    .sum(outcome => outcome.paths.size)
}

test "one example from each of many repeats doesn't keep every run's path" {
  options = Options { runs: 500, repeats: 500, examples: 500 }
  expect paths_held(ladder(0.5, 2), 1, options) <= 25_000
}

test "the paths in memory grow with the examples plus the repeats, and not with their product" (
  chain: Chain,
  examples: SomeExamples,
  seed: u64,
) {
  repeats = 1_000
  held = paths_held(chain_model(chain), seed, Options { runs: 20, repeats, examples })
  expect held <= 50 * examples + 4 * repeats
}
