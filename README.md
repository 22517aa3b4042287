# odds
Estimates probabilities that are far too small for an ordinary simulation, and returns paths that show how the event happens. It keeps a population of random runs, drops those that got least far, and replaces them with branches from better ones, until every run has reached the event. The shares that survived each round multiply to the estimate. The method is called adaptive multilevel splitting.

Add it to a Stet program with `stet add PATH/TO/THIS/FOLDER rare/odds`. This one finds how likely a buffer is to overflow before it next empties, which is about one in a billion, in a fraction of a second:

```stet
import random
import rare/odds { Model, Status }

fn arrive_or_leave(edit packets: Int, edit rng: random.Rng) {
  packets += if rng.below(3) == 0 { 1 } else { -1 }
}

fn fullness(packets: Int) -> F64 { F64(packets) }

fn status(packets: Int) -> Status {
  if packets >= 30 { :reached } else if packets == 0 { :missed } else { :running }
}

fn main() {
  buffer = Model { start: 1, step: arrive_or_leave, score: fullness, status }
  found = odds.estimate(buffer, seed: 1)

  // 9.218e-10 with a standard error of 3.2e-11, from 20 repeats
  Console.print("{found.summary}")

  // [1, 2, 3, 4, 3, … 29, 30]
  for example in found.examples { Console.print("{buffer.replay(example.numbers)}") }
}
```

demo/main.stet is a slightly longer version, which draws the paths. Build it with `stet build demo/main.stet -o tmp/demo`.

## The model
| Field | What it is |
|-|-|
| `start` | The starting state, of any type that can be copied. |
| `step` | Changes the state by one step. Draw as much as you like from the `random.Rng` that it's given. |
| `score` | How close a running state is to the event. Higher is closer, and only the order matters. |
| `status` | The stopping condition: `:running`, `:reached` at the event, or `:missed`. |

- They're named functions. To give one a setting, write `step: arrive_or_leave(_, _, rate)`.
- **Every run has to stop** within `max_steps` steps, or `estimate` fails with `TooManySteps`. A run that's cut off never counts as a miss. For "within 1,000 steps", count the steps in the state, and return `:missed` when they run out.
- **The score decides how good the estimate is.** The best one orders states by their chance of reaching the event. A poor one is still right on average, but most of its repeats are too low and a few are far too high, so with few repeats the standard error is too low as well. If the spread is as large as the probability, use more runs or a better score, and see whether the answer holds.
- **A small spread doesn't show that the score is good.** If the likeliest way to the event is one that the score doesn't lead toward, such as a single rare jump, every repeat can miss it, and they'll agree closely on an answer that's far too low.

## The answer
`odds.estimate(model, seed, odds.Options { runs: 1_000, repeats: 20, examples: 3, max_steps: 10_000_000 })` shows the defaults. There have to be at least 2 runs and 2 repeats, and `max_steps` is at least 1. The repeats share the machine's cores, and the same arguments give the same answer. A repeat makes up to about `runs * ln(1 / probability)` branches. The search keeps one state for each run, however long the paths are.

| In the result | What it is |
|-|-|
| `summary.probability` | The mean of the repeats' estimates. It's never 0. |
| `summary.spread` | Their sample standard deviation. |
| `summary.standard_error` | How far off the mean is likely to be. |
| `summary.repeats` | How each ended: `:reached(estimate)`, `:died_out(score)` if all its runs were tied short of the event, or `:too_small` if its estimate fell below 2.2e-308. The last two count as 0 in the mean, and the summary's text mentions them. That's fair for one that died out. With a `:too_small` one, there's only a summary if what's lost is less than rounding. |
| `summary.died_out()` | The number of repeats that died out. |
| `examples` | Paths that reached the event, each as the `numbers` that replay it, at 8 bytes a step. They come from different repeats while there are enough. They illustrate the event, and aren't an exact sample of the ways to it. |

| Failure | When |
|-|-|
| `NoEstimate { repeats }` | Every repeat died out. It holds how each ended. **That doesn't show that the event is impossible.** |
| `TooSmall { repeats }` | Some repeat was `:too_small`, and the mean with those counted as 0 is below 1e-290, or is 0. It holds how each ended. The event may be too rare to express, or the score may keep rising without leading to it. That doesn't show that it's impossible either. |
| `TooManySteps { limit }` | A run was still running after `max_steps` steps. They're counted from the starting state, so they include those that a branch shares with its ancestors. A call that doesn't fail this way gives what any higher limit would. |
| `ScoreIsNan` | A running state's score was NaN. |

If several repeats fail with `TooManySteps` or `ScoreIsNan`, you get the failure of the earliest in the repeats' order.

A path has one 64-bit number for each step, and the step's generator is `random.new(number)`. `model.replay(numbers)` returns the states, or fails with `StoppedEarly` if the run stops with numbers left over. It has no limit on steps.

`replay` keeps a copy of the state for every step, which for a long path and a large state can be gigabytes. To walk an example without keeping its states, take one step at a time:

```stet
var state = copy buffer.start
for number in example.numbers {
  buffer.take_step(edit state, number)
  Console.print("{state}")
}
```

A path that you save replays on a later Stet too, if the step draws only with `next`, `below`, `float`, `float32_pair`, `sample` and `shuffle`, whose results Stet promises to keep, and the model uses no function such as `ln`, whose last digits may change.

## What's proved
For every model:
- Of the scores that were recorded for the runs, all those tied for the worst are dropped together, and no others. The estimate is multiplied by the share that really survived.
- The repeats are summed up as `NoEstimate` exactly when all of them died out, as `TooSmall` only if one was `:too_small`, and otherwise as a probability. If one was `:too_small`, that probability is at least 1e-290.

For every model whose state is an Int, whatever its three functions are:
- **Scores.** In every round, each run is ranked exactly once, by the highest score that the model gives a state on its whole path, or as having reached the event.
- **Ties.** A round that doesn't end the repeat replaces every run that's tied for the worst, and leaves the others' paths alone. Each replacement follows a better run up to that run's first state beyond the worst score.
- **Steps.** In every round, each run's whole path really stops within `max_steps`, so none is cut off and counted as a miss, and no example is longer. Playing a run fails with `TooManySteps` only if that run is still going after its last allowed step.
- **Endings.** A repeat gives an estimate exactly when every run has reached the event, and that estimate is from 2.2e-308 to 1. It dies out exactly when all its runs are tied short of the event, and reports that score. It's `:too_small` only when the share that really survived a round takes it below 2.2e-308.
- **The answer.** The repeats in a summary, a `NoEstimate` or a `TooSmall` are the endings that were really played, in order. Each had as many runs as were asked for, and used `random.stream(seed, index)`. So no ending depends on the number of repeats or examples. The probability and the spread are worked out from those same repeats, by arithmetic that's only tested. If a repeat was `:too_small`, the probability is at least 1e-290.
- **Failures.** `estimate` fails with `NoEstimate` only if every repeat died out, with `TooSmall` only if one was `:too_small`, and with `ScoreIsNan` only if the model scores some running state as NaN. It fails with `TooManySteps` only if some path of the model is longer than `max_steps`, and that's the limit that it reports.
- **Examples.** Each one's numbers replay to the event, with no stop on the way. That's proved of the search's own records, and doesn't rely on the check below. An estimate has no more examples than were asked for, and at least one if any were.
- **Replays.** A replay begins at the start, and takes one step for each number, with `random.new(number)`. It fails exactly when the run stops with numbers left over, and says after how many steps.

**Where the proofs stop.** They're about calls that return, so they don't show that a call ends, or that it never panics. Other types of state use the same code, but are only tested. The proofs say nothing about chance. They take std and `random` as given, and assume that a parallel loop gives a plain loop's result. courses.stet defines the "whole path" that they talk about.

**Checked on every call,** for any type of state, with a panic if it fails: each example's numbers replay to the event, each round starts with all its runs, a parent really gets beyond the worst score, and the probability is above 0 and at most 1.

**Only tested:**
- That the estimate is right on average. It's compared with exact answers, down to two runs and with misleading scores.
- That each survivor is equally likely to be a parent, that every run, branch and repeat has random numbers of its own, and that each of a seed's low 64 bits counts.
- That a call fails with `TooManySteps` just when one of its own runs is too long, that the limit otherwise changes nothing, and that the earliest repeat's failure is the one that's given.
- That a repeat does nothing between its rounds, and that a state which has stopped is never scored.
- That no two examples have the same numbers, that they come from different repeats, and that there are as many as were asked for when there are enough.
- That a call never holds a state for each step of a path, and that test/memory.stet's long examples of a large state stay under 100 MB.
- That the paths kept during the search grow with the examples plus the repeats, and not with their product.
- That a mean of 1e-290 or more is never refused as `TooSmall`, and that from there up, what `:too_small` repeats lose is less than rounding.
- The arithmetic of the mean, the spread and the standard error, `summary.died_out()`, and the wording of summaries and failures.
- That a separate program can add the package, be released and get the right answer (test/importer.sh).
