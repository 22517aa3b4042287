# odds
Estimates probabilities that are far too small for an ordinary simulation, and returns paths that show how the event happens. It keeps a population of random runs, drops those that got least far, and replaces them with branches from better ones, until every run has reached the event. The shares that survived each round multiply to the estimate. The method is called adaptive multilevel splitting.

Add it to a Stet program with `stet add PATH/TO/THIS/FOLDER rare/odds`. This one finds how likely a buffer is to overflow before it next empties, which is about one in a billion, in a fraction of a second:

```stet
import random
import rare/odds { Model, Status }

fn arrive_or_leave(edit packets: Int, edit rng: random.Rng) {
  packets += if rng.below(3) == 0 { 1 } else { -1 }
}

fn fullness(packets: Int) -> F64 { F64(packets) }

fn status(packets: Int) -> Status {
  if packets >= 30 { :reached } else if packets == 0 { :missed } else { :running }
}

fn main() {
  buffer = Model { start: 1, step: arrive_or_leave, score: fullness, status }
  found = odds.estimate(buffer, seed: 1)

  // 9.218e-10 with a standard error of 3.2e-11, from 20 repeats
  Console.print("{found.summary}")

  // [1, 2, 3, 4, 3, … 29, 30], which is also in example.states
  for example in found.examples { Console.print("{buffer.replay(example.numbers)}") }
}
```

demo/main.stet is a slightly longer version, which draws the paths. Build it with `stet build demo/main.stet -o tmp/demo`.

## The model
| Field | What it is |
|-|-|
| `start` | The starting state, of any type that can be copied. |
| `step` | Changes the state by one step. Draw as much as you like from the `random.Rng` that it's given. |
| `score` | How close a running state is to the event. Higher is closer, and only the order matters. |
| `status` | The stopping condition: `:running`, `:reached` at the event, or `:missed`. |

- They're named functions. To give one a setting, write `step: arrive_or_leave(_, _, rate)`.
- **Every run has to stop,** or `estimate` never returns. For "within 1,000 steps", count the steps in the state, and return `:missed` when they run out.
- **The score decides how good the estimate is.** The best one orders states by their chance of reaching the event. A poor one is still right on average, but most of its repeats are too low and a few are far too high, so with few repeats the standard error is too low as well. If the spread is as large as the probability, use more runs or a better score, and see whether the answer holds.

## The answer
`odds.estimate(model, seed, odds.Options { runs: 1_000, repeats: 20, examples: 3 })` shows the defaults. There have to be at least 2 runs and 2 repeats. The repeats share the machine's cores, and the same arguments give the same answer. A repeat makes up to about `runs * ln(1 / probability)` branches. It keeps one state for each run, however long the paths are.

| In the result | What it is |
|-|-|
| `summary.probability` | The mean of the repeats' estimates. It's never 0. |
| `summary.spread` | Their sample standard deviation. |
| `summary.standard_error` | How far off the mean is likely to be. |
| `summary.repeats` | How each ended: `:reached(estimate)`, `:died_out(score)` if all its runs were tied short of the event, or `:too_small` if its estimate fell below 2.2e-308. The last two count as 0 in the mean, and the summary's text mentions them. |
| `summary.died_out()` | The number of repeats that died out. |
| `examples` | Paths that reached the event, each with its `states` and the `numbers` that replay it. They come from different repeats while there are enough. They illustrate the event, and aren't an exact sample of the ways to it. |

If no repeat reaches the event, `estimate` fails with `NoEstimate`, which says how each ended. **That doesn't show that the event is impossible.** A score of NaN fails with `ScoreIsNan`.

A path has one 64-bit number for each step, and the step's generator is `random.new(number)`. `model.replay(numbers)` returns the states, or fails with `StoppedEarly` if the run stops with numbers left over. `model.take_step(edit state, number)` takes just one step. A path that you save replays on a later Stet too, unless the step uses `rng.normal()` or a function such as `ln`, whose last digits may change.

## What's proved
For every model:
- Of the scores that were recorded for the runs, all those tied for the worst are dropped together, and no others. The estimate is multiplied by the share that really survived.
- The repeats are summed up as a probability if at least one of them reached the event, and otherwise as `NoEstimate`.

For every model whose state is an Int (the code is the same for other types):
- Each round that doesn't end the repeat brings the runs back to their full number.
- A repeat gives an estimate exactly when every run is recorded as having reached the event, and that estimate is above 0. It's reported as having died out exactly when all its runs are tied short of the event.
- A replay that succeeds begins at the start, takes one step for each number, and never steps from a state that has stopped.

**Checked on every call,** with a panic if it fails: each example's states are what its numbers replay to and end at the event, and the probability is above 0 and at most 1.

**Only tested:** that the estimate is right on average (against exact answers, down to two runs and with misleading scores), that a run's recorded score is the best on its path, that a branch starts at the first better state of a fairly chosen survivor, that repeats are independent, that a step's generator comes from its own number, that a replay fails only if its run has stopped, and the arithmetic of the mean and the spread.
