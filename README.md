# odds
This Stet package estimates probabilities that are far too small for an ordinary simulation, such as that of a buffer which overflows once in a billion tries. It also gives you example paths that show how the event happens. You describe a random process, and then make one of three calls.

| Your question | The call | Read |
|-|-|-|
| How likely is this event? | `odds.estimate` | [Estimates](#estimates) |
| How likely is it, with a standard error as small as I choose? | `odds.estimate_to_precision` | [Asking for a precision](#asking-for-a-precision) |
| How likely is each of many levels, and how large does my buffer have to be? | `odds.curve` | [Many levels, and sizing](#many-levels-and-sizing) |

Before you rely on any of them, read [When not to trust an answer](#when-not-to-trust-an-answer) and [What's proved, and what's only tested](#whats-proved-and-whats-only-tested).

## Your first estimate
In an empty folder, make a program and add this package to it:

```sh
stet new . tool empty
stet add PATH/TO/THIS/PACKAGE rare/odds
```

Replace src/main.stet with the program below. Its buffer starts with one packet, and drains twice as fast as it fills. How likely is it to get to 30 packets before it next empties?

```stet
import random
import rare/odds { Model, Status }

fn arrive_or_leave(edit packets: Int, edit rng: random.Rng) {
  packets += if rng.below(3) == 0 { 1 } else { -1 }
}

fn fullness(packets: Int) -> F64 { F64(packets) }

fn status(packets: Int) -> Status {
  if packets >= 30 { :reached } else if packets == 0 { :missed } else { :running }
}

fn main() {
  buffer = Model { start: 1, step: arrive_or_leave, score: fullness, status }
  found = odds.estimate(buffer, seed: 1)
  Console.print("{found.summary}")

  for example in found.examples {
    states = buffer.replay(example.numbers)
    Console.print("{example.numbers.size} steps, starting {states[..6]}")
  }
}
```

Run it with `stet run`. In a second or so, it prints the probability, which is about one in a billion, and three ways in which the buffer overflowed:

```text
9.218e-10 with a standard error of 3.2e-11, from 20 repeats
77 steps, starting [1, 2, 3, 4, 3, 4]
69 steps, starting [1, 2, 3, 4, 5, 4]
99 steps, starting [1, 2, 1, 2, 3, 4]
```

For a larger search, `stet build` writes a faster program to tmp/main. This package's demo/main.stet is a slightly longer version, which draws the paths. Build it in the package's folder with `stet build demo/main.stet -o tmp/demo`.

## How it works
A *run* is one simulation of your process, from its start until it stops. The package keeps many runs, drops those that got least far, and replaces them with *branches*, which follow a better run part of the way. It does that until every run has reached the event, and the shares that survived each round multiply to an estimate. The method is called adaptive multilevel splitting.

One such search is a *repeat*. A repeat *dies out* if all its runs are tied short of the event. The answer is the mean of several independent repeats. Their *spread* says how much they differ, and gives the *standard error*, which says how far off the mean is likely to be.

## When not to trust an answer
An answer is right on average, but a single one can be far off, and its standard error can be too low to show it. **A precision that was met and a level that sizing chose are only as good as that standard error,** so the first three warnings apply to all three calls.

- **A poor score gives an answer that's usually too low.** Most of its repeats are too low and a few are far too high, so with few repeats the standard error is too low as well. If the spread is as large as the probability, use more runs or a better score, and see whether the answer holds. Raising `repeats` also makes a precision's trials look harder.
- **A small spread doesn't show that the score is good.** The likeliest way to the event or to a level may be one that the score doesn't lead toward, such as one rare jump, or one huge claim on an insurer. Every repeat can miss it, and they'll agree closely on an answer that's far too low. Sizing refuses a level whose odds are too uncertain, but no rule catches every wrong one.
- **The standard error can be too low even with the best score.** For very small odds, a few high repeats make up much of the mean, and 20 repeats can miss them. One of our answers near 1e-283 was almost 6 standard errors too low. An event that's nearly certain can get a standard error of 0, if no run happens to miss it.
- **A precision can be missed with repeats to spare,** so look at `meets_precision`. The number of repeats comes from trials, which only estimate the spread. We saw 1 call in 50 miss with a good score and a few hundred repeats, and up to 1 in 3 with a few dozen repeats, very few runs, a poor score or very small odds. Ask for a tighter precision if that matters, since a higher `max_repeats` won't help.
- **Don't try seeds until one meets the precision.** The answers that you kept wouldn't be right on average.
- **A curve sizes whatever you score.** It's a curve of the highest score on a path, so the score has to be the thing that you're sizing. If it's anything else, such as fullness plus a bonus for the time that's left, the levels aren't sizes of buffer.
- **Getting no probability never shows that something is impossible or safe.** That goes for the failures `NoEstimate`, `TooSmall`, `TargetUndecided` and `TooUncertain`, and for a point of a curve that's `:died_out` or `:too_small`.
- **The examples only illustrate the event.** They aren't an exact sample of the ways to it.

## The model
A `Model` describes your process in four fields.

| Field | What it is |
|-|-|
| `start` | This is the starting state, of any type that can be copied. |
| `step` | It changes the state by one step. Draw as much as you like from the `random.Rng` that it's given. |
| `score` | It says how close a running state is to the event. Higher is closer, and only the order matters. The score decides how good the estimate is, and the best one orders states by their chance of reaching the event. |
| `status` | It says whether a run is still `:running`, has `:reached` the event, or has `:missed` it and stops. |

The last three are named functions. To give one a setting, write `step: arrive_or_leave(_, _, rate)`.

**Every run has to stop** within `max_steps` steps, or the call fails with `TooManySteps`. A run that's cut off never counts as a miss. For a limit that's part of the question, such as "within 12 steps", see [Deadlines](#deadlines).

## Estimates
Call `odds.estimate(model, seed, options)`. The same arguments give the same answer. All three calls take the same options, such as `odds.Options { runs: 5_000 }`, and you can leave them out.

| Option | Default | What it sets |
|-|-|-|
| `runs` | 1,000 | Each repeat has this many runs, which has to be at least 2. |
| `repeats` | 20 | The answer has this many repeats, which has to be at least 2. |
| `examples` | 3 | You get at most this many examples. |
| `max_steps` | 10,000,000 | No run may take more steps than this, which has to be at least 1. |

The repeats share the machine's cores. Each makes up to about `runs * ln(1 / probability)` branches, and keeps one state for each run, however long the paths are.

| In the result | What it is |
|-|-|
| `summary.probability` | This is the mean of the repeats' estimates. It's never 0. |
| `summary.spread` | This is their sample standard deviation. |
| `summary.standard_error` | This is how far off the mean is likely to be. |
| `summary.repeats` | It lists how each repeat ended: `:reached(estimate)`, `:died_out(score)`, or `:too_small` if its estimate fell below 2.2e-308. |
| `summary.died_out()` | It counts the repeats that died out. |
| `examples` | These are paths that reached the event, each as the `numbers` that replay it, at 8 bytes a step. They come from different repeats while there are enough. |

A repeat that died out or was too small counts as 0 in the mean, and the summary's text mentions it. That's fair for one that died out. If one was too small, there's only a summary if what's lost is less than rounding.

| Failure | When |
|-|-|
| `NoEstimate { repeats }` | Every repeat died out. The failure holds how each ended. |
| `TooSmall { repeats }` | Some repeat was `:too_small`, and the mean with those counted as 0 is below 1e-290, or is 0. The failure holds how each ended. The event may be too rare to express, or the score may keep rising without leading to it. |
| `TooManySteps { limit }` | A run was still running after `max_steps` steps. They're counted from the starting state, so they include those that a branch shares with its ancestors. A call that doesn't fail this way gives what any higher limit would. |
| `ScoreIsNan` | A running state's score was NaN. |

If several repeats fail with `TooManySteps` or `ScoreIsNan`, you get the failure of the earliest in the repeats' order.

### Replaying an example
A path has one 64-bit number for each step, and the step's generator is `random.new(number)`. `model.replay(numbers)` returns the states, or fails with `StoppedEarly` if the run stops with numbers left over. It has no limit on steps.

`replay` keeps a copy of the state for every step, which for a long path and a large state can be gigabytes. To walk an example without keeping its states, take one step at a time:

```stet
var state = copy buffer.start
for number in example.numbers {
  buffer.take_step(edit state, number)
  Console.print("{state}")
}
```

A path that you save replays on a later Stet too, if the step draws only with `next`, `below`, `float`, `float32_pair`, `sample` and `shuffle`, whose results Stet promises to keep, and the model uses no function such as `ln`, whose last digits may change.

## Asking for a precision
`odds.estimate_to_precision(model, seed, precision, options, max_repeats)` chooses the number of repeats for you. A precision of 0.01 asks for a standard error of 1% of the probability. To try it, put this `main` in the first program:

```stet
fn main() {
  buffer = Model { start: 1, step: arrive_or_leave, score: fullness, status }
  found = odds.estimate_to_precision(buffer, seed: 1, precision: 0.01)

  // 9.286e-10 with a standard error of 7.7e-12, from 419 repeats
  Console.print("{found.summary}")
  if not found.meets_precision { Console.print("That isn't good to 1%.") }
}
```

The precision has to be above 0 and at most 1. The options' `repeats` is the fewest that the answer may have. `max_repeats` is the most, and giving one below the fewest panics. If you give none, it's 10,000 or the options' `repeats`, whichever is greater.

The result's `summary` and `examples` are exactly what `estimate` gives for the same seed and options, with as many repeats as `summary.repeats` lists. Its `meets_precision` says whether the standard error is at most the precision times the probability. Missing the precision isn't a failure.

The number of repeats comes from *trials*, which are separate repeats that the answer leaves out. Adding repeats until the answer looked precise would make it wrong on average. The answer gets 30% more repeats than the trials suggest, and enough that one is very likely to reach the event. There are at least as many trials as the answer has repeats, so **the call takes about three times as long as a lucky guess** at the number. If the fewest and the most are equal, no trials are played.

Otherwise the call begins with the *opening trials*, which are the least that it plays. They're as many as the fewest repeats and at least 8, or at least 32 if those all end alike, but never more than `max_repeats`. Two rules cover trials that don't reach the event:
- If none of the opening trials reaches it, and at least one of them is `:too_small`, no more are played, and the answer gets the fewest repeats. That's what happens if the score keeps rising and the model has no event. **Raise `repeats` to look harder.**
- Otherwise, if no trial reaches it, as when they all just die out, the answer gets the most.

The call fails in the same four ways as `estimate`. `NoEstimate` and `TooSmall` go by the answer's repeats alone, and hold those. They can be fewer than the most if a trial reached the event, or an opening trial was too small. `TooManySteps` and `ScoreIsNan` can also come from a trial, and the trials are played first.

## Many levels, and sizing
How large does the buffer have to be, to overflow only once in a billion? `odds.curve(model, seed, levels, options)` gives the odds of many levels from one search, and `size_for` picks the one that meets a target. A *level* is a score. A run *passes* it if any of its running states, including the start, scores at least that much, or if it reaches the event. The event passes every level, so this version of the first program has none:

```stet
fn until_empty(packets: Int) -> Status {
  if packets == 0 { :missed } else { :running }
}

fn main() {
  buffer = Model { start: 1, step: arrive_or_leave, score: fullness, status: until_empty }
  curve = odds.curve(buffer, seed: 1, levels: List.filled_by(40, at => F64(at + 1)))

  // 1: 1 with a standard error of 0, from 20 repeats
  // 2: 0.3368 with a standard error of 0.0039, from 20 repeats
  // …
  Console.print("{curve}")

  // 30: 9.218e-10 with a standard error of 3.2e-11, from 20 repeats
  // That's the chance of getting to 30 packets, so the buffer needs room for 29.
  Console.print("{curve.size_for(1e-9)}")
}
```

| In a curve | What it is |
|-|-|
| `points` | There's one for each level, lowest first, with equal levels given once. Levels may be infinite. |
| `point.level` | This is the point's level. |
| `point.chance` | It's `:estimated(summary)`, or else `:died_out(repeats)` or `:too_small(repeats)` where an estimate would fail with `NoEstimate` or `TooSmall`. A repeat has `:reached` its estimate for a level as soon as all its runs pass it, whatever becomes of it later. |
| `point.summary()` | It returns the summary, or none if the point has no probability. |
| `example_level` | This is the highest level that has a probability, or none if no level has. |
| `examples` | These are like an estimate's, but each ends at its first state that passes `example_level`. |
| `size_for(target)` | It returns the lowest point whose probability plus two standard errors is at most the target, which has to be above 0 and at most 1. It fails if that point is too uncertain. It takes no new search. |

| Failure | When |
|-|-|
| `NoLevels`, `LevelIsNan` | `curve` was given no levels, or one that's NaN. No run is played. |
| `TooManySteps`, `ScoreIsNan` | These happen as they do for an estimate, and they fail the whole curve. |
| `TargetNotMet { target }` | `size_for` found no point, and every level has a probability. Try higher levels or more repeats. |
| `TargetUndecided { target, level }` | `size_for` found no point, and this is the lowest level without a probability. |
| `TooUncertain { target, level }` | `size_for` found the point at this level, but its standard error is more than a quarter of its probability. It doesn't move on to a higher point. Try more runs or repeats. |

**A run doesn't stop at a level.** It stops only by the model's `status`, and still has to within `max_steps`. So with no event, a buffer that fills as fast as it drains fails with `TooManySteps`, even for low levels. The way out is to **make the highest level the event,** which stops a run once it has passed them all. That doesn't change the true odds of any level up to there. Don't ask for a higher one, which would get the event's odds. This status suits levels up to 100:

```stet
fn until_empty_or_100(packets: Int) -> Status {
  if packets >= 100 { :reached } else if packets == 0 { :missed } else { :running }
}
```

The repeats play the same rounds as an estimate's, and each stops once all its runs pass the highest level. So a thousand levels take little longer than the highest alone, with two things to know:
- If the highest level has no probability, up to one repeat for each example is played again, as far as `example_level`. With as many examples or cores as repeats, that can double the time.
- Each point lists how every repeat ended, which takes up to 24 bytes for each level and repeat. A thousand levels of 100,000 repeats take 2 GB, and a second or so more.

## Deadlines
For "within 12 steps", count the steps in the state, and **miss on step 13, before you test for the event.** Then the twelfth step counts and a thirteenth doesn't, in an estimate and in a curve. This model counts heads within 12 tosses:

```stet
data Tosses { count: Int = 0, heads: Int = 0 }

fn toss(edit tosses: Tosses, edit rng: random.Rng) {
  tosses.count += 1
  if rng.chance(0.1) { tosses.heads += 1 }
}

fn heads_so_far(tosses: Tosses) -> F64 { F64(tosses.heads) }

// For a curve with no event.
fn within_12(tosses: Tosses) -> Status {
  if tosses.count > 12 { :missed } else { :running }
}

// For an estimate, or a curve with an event. The deadline is tested first.
fn nine_within_12(tosses: Tosses) -> Status {
  if tosses.count > 12 { :missed } else if tosses.heads >= 9 { :reached } else { :running }
}
```

- **Don't miss on step 12.** A state that has stopped is never scored, so you'd get the curve for 11 steps.
- **Don't test for the event first.** Step 13 could then reach it, and the event passes every level.
- **The thirteenth step is still taken,** though nothing that it does counts. So `step` has to allow for it, as does `max_steps`.

## What's proved, and what's only tested
The proofs cover the package's bookkeeping. If your model's state is an Int, it's proved that:
- Every example really leads to the event, or to its level, when you replay it.
- No simulation is cut off by the limit on steps and then counted as a miss.
- An answer reports how its independent searches really ended, with none left out or swapped. If none of them found the event, it gives no probability.
- You're told that a precision was met exactly when the reported standard error is small enough.
- Sizing only chooses a level whose reported probability plus two standard errors is at most your target.

**It isn't proved that a probability is near the truth, or even right on average.** That's only tested, against models whose exact odds are known. The arithmetic of the standard error is only tested too, as are states of other types, which use the same code. The rest of this section has the details.

### Proved
A repeat is played in *rounds*, each of which drops the worst runs and replaces them. A run's *whole path* goes from the starting state to where it stops, and includes the steps that it shares with its ancestors (courses.stet defines it).

These hold for every model:
- Of the scores that were recorded for the runs, all those tied for the worst are dropped together, and no others. The estimate is multiplied by the share that really survived.
- The repeats give `NoEstimate` exactly when all of them died out, `TooSmall` only if one was `:too_small`, and otherwise a probability. If one was `:too_small`, that probability is at least 1e-290.
- Sizing gives only a point whose probability plus two standard errors is at most the target, and never one whose standard error is more than a quarter of its probability. If some point meets the target, sizing succeeds or fails with `TooUncertain`. If none does, it fails with `TargetNotMet` when every level has a probability, and otherwise with `TargetUndecided`.
- If the points are in order, sizing goes by the lowest that meets the target. It fails with `TooUncertain`, which holds the target and that level, exactly when that point's standard error is more than a quarter of its probability, and otherwise gives that point. `TargetUndecided` gives the lowest level without a probability.

These hold for every model whose state is an Int, whatever its three functions are:
- **Scores.** In every round, each run is ranked exactly once, by the highest score that the model gives a state on its whole path, or as having reached the event.
- **Ties.** A round that doesn't end the repeat replaces every run that's tied for the worst, and leaves the others' paths alone. Each replacement follows a better run up to that run's first state beyond the worst score.
- **Steps.** In every round, each run's whole path really stops within `max_steps`, so none is cut off and counted as a miss, and no example is longer. Playing a run fails with `TooManySteps` only if that run is still going after its last allowed step.
- **Endings.** A repeat gives an estimate exactly when every run has reached the event, and that estimate is from 2.2e-308 to 1. It dies out exactly when all its runs are tied short of the event, and reports that score. It's `:too_small` only when the share that really survived a round takes it below 2.2e-308.
- **The answer.** A summary, a `NoEstimate` or a `TooSmall` lists how each repeat really ended, in order. Each had as many runs as were asked for, and used `random.stream(seed, index)`. So asking for more repeats or examples doesn't change how one ends. The probability and the spread are worked out from those same repeats. If a repeat was `:too_small`, the probability is at least 1e-290.
- **Failures.** `estimate` fails with `NoEstimate` only if every repeat died out, with `TooSmall` only if one was `:too_small`, and with `ScoreIsNan` only if the model scores some running state as NaN. It fails with `TooManySteps` only if some path of the model is longer than `max_steps`, and that's the limit that it reports.
- **Examples.** Each one's numbers replay to the event, with no stop on the way. An estimate has no more examples than were asked for, and at least one if any were.
- **A precision.** `estimate_to_precision` gives exactly the summary and examples of an estimate with as many repeats as it lists. That number is at least the options' `repeats` and at most `max_repeats` or its default, but how it's chosen is only tested. `meets_precision` is true exactly when the standard error is at most the precision times the probability. The call fails only as "Failures" says. No trial is one of the answer's repeats.
- **Levels.** A curve has one point for each distinct level, in rising order. It fails with `NoLevels` or `LevelIsNan` exactly when the list is empty or has a NaN, and with `ScoreIsNan` or `TooManySteps` only as "Failures" says.
- **Points.** A point lists how an estimate's repeats would end if each stopped as soon as all its runs had passed that level. So the list is the same whichever other levels are asked for, and no repeat's estimate rises from one level to the next. A point is `:died_out` only if all its repeats are, is `:too_small` only if one is, and otherwise has their summary.
- **A curve's examples.** `example_level` is the highest level with a probability, and without one there are no examples. Each replays within `max_steps`, and passes that level at its last state and no earlier. There are no more than were asked for, and at least one if any were.
- **Replays.** A replay begins at the start, and takes one step for each number, with `random.new(number)`. It fails exactly when the run stops with numbers left over, and says after how many steps.

### Where the proofs stop
The proofs are about calls that return, so they don't show that a call ends, or that it never panics. Other types of state use the same code, but are only tested. The proofs say nothing about chance, or about the arithmetic of the mean and the standard error. So sizing and `meets_precision` are proved to go by the numbers in the summary, which aren't proved to be near the true odds. The proofs take std and `random` as given, and assume that a parallel loop gives a plain loop's result.

### Checked on every call
Four things are checked as a call runs, for any type of state, and it panics if one is false. Each example's numbers replay to the event, or to their first state that passes the level. Each round starts with all its runs. A run that's branched from really gets beyond the worst score. The probability is above 0 and at most 1. The proofs about examples don't rely on the first of these checks.

### Only tested
- The estimate, with or without a precision, and each point are right on average. They're compared with exact answers, down to two runs and with misleading scores.
- A precision's number of repeats goes by the trials alone, and not by how the answer comes out. It's about as many as are needed, and the fewest if that's plainly enough. If the trials don't reach the event, it's the fewest or the most, as "Asking for a precision" says.
- A precision is usually met, and as many trials are played as that section says.
- A curve's probabilities never rise, which takes the arithmetic of the mean too. A level that only the event passes gets the estimate's summary.
- A curve refuses its levels before it plays a run, and searches no further than its highest level. A thousand levels take little longer than one (test/levels.stet).
- Each survivor is equally likely to be branched from. Every run, branch and repeat has random numbers of its own, and each of a seed's low 64 bits counts.
- A call fails with `TooManySteps` just when one of its own runs is too long, and the limit otherwise changes nothing. The earliest repeat's failure is the one that's given.
- A state that has stopped is never scored. A deadline that's written as "Deadlines" shows counts its last step and no later one.
- No two examples have the same numbers. They come from different repeats, and there are as many as were asked for when there are enough.
- A call never holds a state for each step of a path, and test/memory.stet's long examples of a large state stay under 100 MB.
- The paths that are kept during the search grow with the examples plus the repeats, and not with their product.
- A mean of 1e-290 or more is never refused as `TooSmall`, and from there up, what `:too_small` repeats lose is less than rounding.
- The mean, the spread, the standard error and `summary.died_out()` are worked out rightly, and summaries, curves and failures are worded as they should be.
- A separate program can add the package, be released and get the right answer (test/importer.sh). "Your first estimate" runs as it's shown (test/readme.sh).
