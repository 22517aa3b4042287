# odds
Estimates probabilities that are far too small for an ordinary simulation, and returns paths that show how the event happens. It keeps a population of random runs, drops those that got least far, and replaces them with branches from better ones, until every run has reached the event. The shares that survived each round multiply to the estimate. The method is called adaptive multilevel splitting.

Add it to a Stet program with `stet add PATH/TO/THIS/FOLDER rare/odds`. This one finds how likely a buffer is to overflow before it next empties, which is about one in a billion, in a fraction of a second:

```stet
import random
import rare/odds { Model, Status }

fn arrive_or_leave(edit packets: Int, edit rng: random.Rng) {
  packets += if rng.below(3) == 0 { 1 } else { -1 }
}

fn fullness(packets: Int) -> F64 { F64(packets) }

fn status(packets: Int) -> Status {
  if packets >= 30 { :reached } else if packets == 0 { :missed } else { :running }
}

fn main() {
  buffer = Model { start: 1, step: arrive_or_leave, score: fullness, status }
  found = odds.estimate(buffer, seed: 1)

  // 9.218e-10 with a standard error of 3.2e-11, from 20 repeats
  Console.print("{found.summary}")

  // [1, 2, 3, 4, 3, … 29, 30]
  for example in found.examples { Console.print("{buffer.replay(example.numbers)}") }
}
```

demo/main.stet is a slightly longer version, which draws the paths. Build it with `stet build demo/main.stet -o tmp/demo`.

## The model
| Field | What it is |
|-|-|
| `start` | The starting state, of any type that can be copied. |
| `step` | Changes the state by one step. Draw as much as you like from the `random.Rng` that it's given. |
| `score` | How close a running state is to the event. Higher is closer, and only the order matters. |
| `status` | The stopping condition: `:running`, `:reached` at the event, or `:missed`. |

- They're named functions. To give one a setting, write `step: arrive_or_leave(_, _, rate)`.
- **Every run has to stop** within `max_steps` steps, or `estimate` fails with `TooManySteps`. A run that's cut off never counts as a miss. For a limit that's part of the question, such as "within 12 steps", see "Deadlines".
- **The score decides how good the estimate is.** The best one orders states by their chance of reaching the event. A poor one is still right on average, but most of its repeats are too low and a few are far too high, so with few repeats the standard error is too low as well. If the spread is as large as the probability, use more runs or a better score, and see whether the answer holds.
- **A small spread doesn't show that the score is good.** If the likeliest way to the event is one that the score doesn't lead toward, such as a single rare jump, every repeat can miss it, and they'll agree closely on an answer that's far too low.
- **The standard error can be too low even with the best score.** For very small odds, a few high repeats make up much of the mean, and 20 can miss them. One of our answers near 1e-283 was almost 6 standard errors too low. An event that's nearly certain can get a standard error of 0, if no run happens to miss it.

## The answer
`odds.estimate(model, seed, odds.Options { runs: 1_000, repeats: 20, examples: 3, max_steps: 10_000_000 })` shows the defaults. There have to be at least 2 runs and 2 repeats, and `max_steps` is at least 1. The repeats share the machine's cores, and the same arguments give the same answer. A repeat makes up to about `runs * ln(1 / probability)` branches. The search keeps one state for each run, however long the paths are.

| In the result | What it is |
|-|-|
| `summary.probability` | The mean of the repeats' estimates. It's never 0. |
| `summary.spread` | Their sample standard deviation. |
| `summary.standard_error` | How far off the mean is likely to be. |
| `summary.repeats` | How each ended: `:reached(estimate)`, `:died_out(score)` if all its runs were tied short of the event, or `:too_small` if its estimate fell below 2.2e-308. The last two count as 0 in the mean, and the summary's text mentions them. That's fair for one that died out. With a `:too_small` one, there's only a summary if what's lost is less than rounding. |
| `summary.died_out()` | The number of repeats that died out. |
| `examples` | Paths that reached the event, each as the `numbers` that replay it, at 8 bytes a step. They come from different repeats while there are enough. They illustrate the event, and aren't an exact sample of the ways to it. |

| Failure | When |
|-|-|
| `NoEstimate { repeats }` | Every repeat died out. It holds how each ended. **That doesn't show that the event is impossible.** |
| `TooSmall { repeats }` | Some repeat was `:too_small`, and the mean with those counted as 0 is below 1e-290, or is 0. It holds how each ended. The event may be too rare to express, or the score may keep rising without leading to it. That doesn't show that it's impossible either. |
| `TooManySteps { limit }` | A run was still running after `max_steps` steps. They're counted from the starting state, so they include those that a branch shares with its ancestors. A call that doesn't fail this way gives what any higher limit would. |
| `ScoreIsNan` | A running state's score was NaN. |

If several repeats fail with `TooManySteps` or `ScoreIsNan`, you get the failure of the earliest in the repeats' order.

A path has one 64-bit number for each step, and the step's generator is `random.new(number)`. `model.replay(numbers)` returns the states, or fails with `StoppedEarly` if the run stops with numbers left over. It has no limit on steps.

`replay` keeps a copy of the state for every step, which for a long path and a large state can be gigabytes. To walk an example without keeping its states, take one step at a time:

```stet
var state = copy buffer.start
for number in example.numbers {
  buffer.take_step(edit state, number)
  Console.print("{state}")
}
```

A path that you save replays on a later Stet too, if the step draws only with `next`, `below`, `float`, `float32_pair`, `sample` and `shuffle`, whose results Stet promises to keep, and the model uses no function such as `ln`, whose last digits may change.

## Asking for a precision
`odds.estimate_to_precision(model, seed, precision, options, max_repeats)` chooses the number of repeats for you. A precision of 0.01 asks for a standard error of 1% of the probability:

```stet
fn main() {
  buffer = Model { start: 1, step: arrive_or_leave, score: fullness, status }
  found = odds.estimate_to_precision(buffer, seed: 1, precision: 0.01)

  // 9.286e-10 with a standard error of 7.7e-12, from 419 repeats
  Console.print("{found.summary}")
  if not found.meets_precision { Console.print("That isn't good to 1%.") }
}
```

The precision has to be above 0 and at most 1. The options' `repeats` is the fewest that the answer may have. `max_repeats` is the most, and giving one below the fewest panics. If you give none, it's 10,000 or the options' `repeats`, whichever is greater.

| In the result | What it is |
|-|-|
| `summary`, `examples` | Exactly what `estimate` gives for the same seed and options, with as many repeats as `summary.repeats` lists. |
| `meets_precision` | Whether the standard error is at most the precision times the probability. Missing it isn't a failure. |

The number comes from *trials*, which are separate repeats that the answer leaves out. Adding repeats until the answer looked precise would make it wrong on average. The answer gets 30% more repeats than the trials suggest, and enough that one is very likely to reach the event.

The *opening trials* are the least that are played, if any are. They're as many as the fewest repeats and at least 8, or at least 32 if those all end alike, but never more than `max_repeats`. When the trials don't reach the event:
- If none of the opening trials reaches it, and at least one of them is `:too_small`, no more are played, and the answer gets the fewest repeats. That's what happens if the score keeps rising and the model has no event. **Raise `repeats` to look harder.**
- Otherwise, if no trial reaches it, as when they all just die out, the answer gets the most.

Before you rely on a precision:
- **The precision can be missed with repeats to spare,** since the trials only estimate the spread. In our runs, that was 1 call in 50 with a good score and a few hundred repeats, and up to 1 in 3 with a few dozen repeats, very few runs, a poor score or very small odds. Ask for a tighter precision if that matters, since a higher `max_repeats` won't help. Don't try seeds until one meets it, since the answers that you kept wouldn't be right on average.
- **Meeting it is only as good as the standard error,** which can be far too low, as "The model" explains. Raising `repeats` makes the trials look harder too.
- **It takes about three times as long as a lucky guess.** There are at least as many trials as the answer has repeats. If the fewest and the most are equal, there are none.
- **It fails in the same four ways as `estimate`.** `NoEstimate` and `TooSmall` go by the answer's repeats alone, and hold those. They can be fewer than the most if a trial reached the event, or an opening trial was too small. `TooManySteps` and `ScoreIsNan` can also come from a trial, and the trials are played first.

## Many levels, and sizing
How large does the buffer have to be, to overflow only once in a billion? `odds.curve(model, seed, levels, options)` gives the odds of many levels from one search, and `size_for` picks the one that meets a target. A level is a score. A run *passes* it if any of its running states, including the start, scores at least that much, or if it reaches the event. The event passes every level, so this buffer has none:

```stet
fn until_empty(packets: Int) -> Status {
  if packets == 0 { :missed } else { :running }
}

fn main() {
  buffer = Model { start: 1, step: arrive_or_leave, score: fullness, status: until_empty }
  curve = odds.curve(buffer, seed: 1, levels: List.filled_by(40, at => F64(at + 1)))

  // 1: 1 with a standard error of 0, from 20 repeats
  // 2: 0.3368 with a standard error of 0.0039, from 20 repeats
  // …
  Console.print("{curve}")

  // 30: 9.218e-10 with a standard error of 3.2e-11, from 20 repeats
  // That's the chance of getting to 30 packets, so the buffer needs room for 29.
  Console.print("{curve.size_for(1e-9)}")
}
```

- **The curve is of the highest score on a path, so the score has to be the thing that you're sizing.** If it's anything else, such as fullness plus a bonus for the time that's left, the levels aren't sizes of buffer.
- **The margin is only as good as the standard error.** With a poor score or few repeats that can be far too low, as "The model" explains, and then so can the level that's chosen.
- **Sizing refuses a point whose odds are too uncertain, but no rule catches every wrong point.** Where one rare, large step is the likeliest way to a level, such as one huge claim on an insurer, that level's odds can come out far too low, even with a small standard error.
- **A run doesn't stop at a level.** It stops only by the model's `status`, and still has to within `max_steps`. So with no event, a buffer that fills as fast as it drains fails with `TooManySteps`, even for low levels.

The way out is to **make the highest level the event,** which stops a run once it has passed them all. That doesn't change the true odds of any level up to there. Don't ask for a higher one, which would get the event's odds. For levels up to 100:

```stet
fn until_empty_or_100(packets: Int) -> Status {
  if packets >= 100 { :reached } else if packets == 0 { :missed } else { :running }
}
```

| In a curve | What it is |
|-|-|
| `points` | One for each level, lowest first, with equal levels given once. Levels may be infinite. |
| `point.level` | Its level. |
| `point.chance` | `:estimated(summary)`, or else `:died_out(repeats)` or `:too_small(repeats)`, where an estimate would fail with `NoEstimate` or `TooSmall`. **Neither shows that the level is impossible.** A repeat has `:reached` its estimate for a level as soon as all its runs pass it, whatever becomes of it later. |
| `point.summary()` | The summary, or none if the point has no probability. |
| `example_level` | The highest level that has a probability, or none if no level has. |
| `examples` | Paths like an estimate's, but each ends at its first state that passes `example_level`. |
| `size_for(target)` | The lowest point whose probability plus two standard errors is at most the target, which has to be above 0 and at most 1. It fails if that point is too uncertain. It takes no new search. |

| Failure | When |
|-|-|
| `NoLevels`, `LevelIsNan` | `curve` was given no levels, or one that's NaN. No run is played. |
| `TooManySteps`, `ScoreIsNan` | As for an estimate. They fail the whole curve. |
| `TargetNotMet { target }` | `size_for` found no point, and every level has a probability. Try higher levels or more repeats. |
| `TargetUndecided { target, level }` | `size_for` found no point, and this is the lowest level without a probability. **That doesn't show that the level is safe.** |
| `TooUncertain { target, level }` | `size_for` found the point at this level, but its standard error is more than a quarter of its probability. It doesn't move on to a higher point. **That doesn't show that the level is safe.** Try more runs or repeats. |

The repeats play the same rounds as an estimate's, and each stops once all its runs pass the highest level. So a thousand levels take little longer than the highest alone, with two things to know:
- If the highest level has no probability, up to one repeat for each example is played again, as far as `example_level`. With as many examples or cores as repeats, that can double the time.
- Each point lists how every repeat ended, which takes up to 24 bytes for each level and repeat. A thousand levels of 100,000 repeats take 2 GB, and a second or so more.

## Deadlines
For "within 12 steps", count the steps in the state, and **miss on step 13, before you test for the event.** Then the twelfth step counts and a thirteenth doesn't, in an estimate and in a curve. This model counts heads within 12 tosses:

```stet
data Tosses { count: Int = 0, heads: Int = 0 }

fn toss(edit tosses: Tosses, edit rng: random.Rng) {
  tosses.count += 1
  if rng.chance(0.1) { tosses.heads += 1 }
}

fn heads_so_far(tosses: Tosses) -> F64 { F64(tosses.heads) }

// For a curve with no event.
fn within_12(tosses: Tosses) -> Status {
  if tosses.count > 12 { :missed } else { :running }
}

// For an estimate, or a curve with an event. The deadline is tested first.
fn nine_within_12(tosses: Tosses) -> Status {
  if tosses.count > 12 { :missed } else if tosses.heads >= 9 { :reached } else { :running }
}
```

- **Don't miss on step 12.** A state that has stopped is never scored, so you'd get the curve for 11 steps.
- **Don't test for the event first.** Step 13 could then reach it, and the event passes every level.
- **The thirteenth step is still taken,** though nothing that it does counts. So `step` has to allow for it, as does `max_steps`.

## What's proved
A repeat is played in *rounds*, each of which drops the worst runs and replaces them. A run's *whole path* goes from the starting state to where it stops, and includes the steps that it shares with its ancestors (courses.stet defines it).

For every model:
- Of the scores that were recorded for the runs, all those tied for the worst are dropped together, and no others. The estimate is multiplied by the share that really survived.
- The repeats give `NoEstimate` exactly when all of them died out, `TooSmall` only if one was `:too_small`, and otherwise a probability. If one was `:too_small`, that probability is at least 1e-290.
- Sizing gives only a point whose probability plus two standard errors is at most the target, and never one whose standard error is more than a quarter of its probability. If some point meets the target, sizing succeeds or fails with `TooUncertain`. If none does, it fails with `TargetNotMet` when every level has a probability, and otherwise with `TargetUndecided`.
- If the points are in order, sizing goes by the lowest that meets the target. It fails with `TooUncertain`, which holds the target and that level, exactly when that point's standard error is more than a quarter of its probability, and otherwise gives that point. `TargetUndecided` gives the lowest level without a probability.

For every model whose state is an Int, whatever its three functions are:
- **Scores.** In every round, each run is ranked exactly once, by the highest score that the model gives a state on its whole path, or as having reached the event.
- **Ties.** A round that doesn't end the repeat replaces every run that's tied for the worst, and leaves the others' paths alone. Each replacement follows a better run up to that run's first state beyond the worst score.
- **Steps.** In every round, each run's whole path really stops within `max_steps`, so none is cut off and counted as a miss, and no example is longer. Playing a run fails with `TooManySteps` only if that run is still going after its last allowed step.
- **Endings.** A repeat gives an estimate exactly when every run has reached the event, and that estimate is from 2.2e-308 to 1. It dies out exactly when all its runs are tied short of the event, and reports that score. It's `:too_small` only when the share that really survived a round takes it below 2.2e-308.
- **The answer.** A summary, a `NoEstimate` or a `TooSmall` lists how each repeat really ended, in order. Each had as many runs as were asked for, and used `random.stream(seed, index)`. So asking for more repeats or examples doesn't change how one ends. The probability and the spread are worked out from those same repeats. If a repeat was `:too_small`, the probability is at least 1e-290.
- **Failures.** `estimate` fails with `NoEstimate` only if every repeat died out, with `TooSmall` only if one was `:too_small`, and with `ScoreIsNan` only if the model scores some running state as NaN. It fails with `TooManySteps` only if some path of the model is longer than `max_steps`, and that's the limit that it reports.
- **Examples.** Each one's numbers replay to the event, with no stop on the way. An estimate has no more examples than were asked for, and at least one if any were.
- **A precision.** `estimate_to_precision` gives exactly the summary and examples of an estimate with as many repeats as it lists. That number is at least the options' `repeats` and at most `max_repeats` or its default, but how it's chosen is only tested. `meets_precision` is true exactly when the standard error is at most the precision times the probability. The call fails only as "Failures" says. No trial is one of the answer's repeats.
- **Levels.** A curve has one point for each distinct level, in rising order. It fails with `NoLevels` or `LevelIsNan` exactly when the list is empty or has a NaN, and with `ScoreIsNan` or `TooManySteps` only as "Failures" says.
- **Points.** A point lists how an estimate's repeats would end if each stopped as soon as all its runs had passed that level. So the list is the same whichever other levels are asked for, and no repeat's estimate rises from one level to the next. A point is `:died_out` only if all its repeats are, is `:too_small` only if one is, and otherwise has their summary.
- **A curve's examples.** `example_level` is the highest level with a probability, and without one there are no examples. Each replays within `max_steps`, and passes that level at its last state and no earlier. There are no more than were asked for, and at least one if any were.
- **Replays.** A replay begins at the start, and takes one step for each number, with `random.new(number)`. It fails exactly when the run stops with numbers left over, and says after how many steps.

**Where the proofs stop.** They're about calls that return, so they don't show that a call ends, or that it never panics. Other types of state use the same code, but are only tested. The proofs say nothing about chance, or about the arithmetic of the mean and the standard error. So sizing and `meets_precision` are proved to go by the numbers in the summary, which aren't proved to be near the true odds. The proofs take std and `random` as given, and assume that a parallel loop gives a plain loop's result.

**Checked on every call,** for any type of state, with a panic if it fails: each example's numbers replay to the event or to their first state that passes the level, each round starts with all its runs, a parent really gets beyond the worst score, and the probability is above 0 and at most 1. The proofs about examples don't rely on the first of these checks.

**Only tested:**
- That the estimate, with or without a precision, and each point are right on average. They're compared with exact answers, down to two runs and with misleading scores.
- That a precision's number of repeats goes by the trials alone, and not by how the answer comes out. It's about as many as are needed, and the fewest if that's plainly enough. If the trials don't reach the event, it's the fewest or the most, as "Asking for a precision" says.
- That a precision is usually met, and how many trials are played.
- That a curve's probabilities never rise, since that takes the arithmetic of the mean too, and that a level which only the event passes gets the estimate's summary.
- That a curve refuses its levels before it plays a run, that it searches no further than its highest level, and that a thousand levels take little longer than one (test/levels.stet).
- That each survivor is equally likely to be a parent, that every run, branch and repeat has random numbers of its own, and that each of a seed's low 64 bits counts.
- That a call fails with `TooManySteps` just when one of its own runs is too long, that the limit otherwise changes nothing, and that the earliest repeat's failure is the one that's given.
- That a state which has stopped is never scored, and that a deadline written as "Deadlines" shows counts its last step and no later one.
- That no two examples have the same numbers, that they come from different repeats, and that there are as many as were asked for when there are enough.
- That a call never holds a state for each step of a path, and that test/memory.stet's long examples of a large state stay under 100 MB.
- That the paths kept during the search grow with the examples plus the repeats, and not with their product.
- That a mean of 1e-290 or more is never refused as `TooSmall`, and that from there up, what `:too_small` repeats lose is less than rounding.
- The arithmetic of the mean, the spread and the standard error, `summary.died_out()`, and the wording of summaries, curves and failures.
- That a separate program can add the package, be released and get the right answer (test/importer.sh).
