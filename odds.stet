// Estimates very small probabilities, by cloning the random runs that get closest to an event and
// discarding the rest.

pub module

import ./courses { can_outlast, can_score_nan }
import ./curves
import ./examples
import ./models { Goal }
import ./options
import ./precisions
import ./repeats { does_not_rise, examples_from, play_again, play_repeats, were_played }
import ./runs { numbers_in }
import ./splitting
import ./summaries

pub type Model<State: Owned + Copy> = models.Model<State>
pub type Status = models.Status
pub type Options = options.Options
pub type Example = examples.Example
pub type Probability = summaries.Probability
pub type Precision = precisions.Precision
pub type Repeat = splitting.Repeat
pub type Summary = summaries.Summary
pub type Curve = curves.Curve
pub type Point = curves.Point
pub type Chance = curves.Chance

pub type NoEstimate = summaries.NoEstimate
pub type TooSmall = summaries.TooSmall
pub type ScoreIsNan = runs.ScoreIsNan
pub type TooManySteps = runs.TooManySteps
pub type StoppedEarly = models.StoppedEarly
pub type NoLevels = curves.NoLevels
pub type LevelIsNan = curves.LevelIsNan
pub type TargetNotMet = curves.TargetNotMet
pub type TargetUndecided = curves.TargetUndecided
pub type TooUncertain = curves.TooUncertain

pub data Estimate { summary: Summary, examples: List<Example> }

pub data PrecisionEstimate {
  summary: Summary,
  examples: List<Example>,
  // Whether the standard error is at most the precision times the probability.
  meets_precision: Bool,
}

// Estimates the probability that a run of the model stops at the event. The repeats share the
// machine's cores, and the answer depends only on the arguments.
pub fn estimate<State: Owned + Copy>(
  model: Model<State>,
  seed: i128,
  options: Options = Options {},
) -> Estimate fails NoEstimate | TooSmall | ScoreIsNan | TooManySteps {
  claim if succeeds { result.summary.repeats.size == options.repeats }
  claim if succeeds { result.summary.repeats.any(repeat => repeat is :reached(_)) }
  claim if succeeds {
    every example in result.examples { model.leads_to(:event, example.numbers) }
  }

  claim if succeeds {
    every example in result.examples { example.numbers.size <= options.max_steps }
  }

  claim if succeeds {
    min(options.examples, 1) <= result.examples.size <= options.examples
  }

  // The search's own records are right, before they're checked. `stet prove` may call this claim
  // empty, saying that no run gets as far as `play_back`. It isn't empty: if it's negated, the
  // prover gives a counterexample.
  claim before examples.play_back(_, legs, _) { model.leads_to(:event, numbers_in(legs)) }

  // What's reported, with or without an estimate, is how the repeats really ended.
  claim if succeeds {
    were_played(result.summary.repeats, model, seed, options, :event)
  }

  claim if fails NoEstimate { repeats } {
    repeats.size == options.repeats
      and were_played(repeats, model, seed, options, :event)
      and every repeat in repeats { repeat is :died_out(_) }
  }

  claim if fails TooSmall { repeats } {
    repeats.size == options.repeats
      and were_played(repeats, model, seed, options, :event)
      and repeats.has(:too_small)
  }

  claim if fails ScoreIsNan {} { can_score_nan(model) }
  claim if fails TooManySteps { limit } { limit == options.max_steps and can_outlast(model, limit) }

  // The 2.2e-308 that repeats which were too small can take off it is less than rounding.
  claim if succeeds and result.summary.repeats.has(:too_small) {
    result.summary.probability >= 1e-290
  }

  // The probability and its spread are those of the repeats that are reported with them.
  claim if succeeds {
    summaries.summarize(result.summary.repeats) returns summed and identical(summed, result.summary)
  }

  outcomes = play_repeats(model, seed, options, :first(options.repeats), [:event])
  summary = summaries.summarize(outcomes.map(outcome => outcome.ending))
  Estimate { summary, examples: examples_from(outcomes, model, :event, options.examples) }
}

const default_max_repeats = 10_000

// Gives an estimate with about as many repeats as the precision needs, from `options.repeats` to
// `max_repeats`, which by default is 10,000 or `options.repeats`, whichever is greater. That number
// comes from separate trials, so the answer can still miss the precision.
pub fn estimate_to_precision<State: Owned + Copy>(
  model: Model<State>,
  seed: i128,
  precision: Precision,
  options: Options = Options {},
  max_repeats: Size? = none,
) -> PrecisionEstimate fails NoEstimate | TooSmall | ScoreIsNan | TooManySteps {
  require (max_repeats else options.repeats) >= options.repeats,
    "`max_repeats` can't be below the options' `repeats`"

  spec allowed = max_repeats else max(10_000, options.repeats)

  claim if succeeds { options.repeats <= result.summary.repeats.size <= allowed }

  claim if succeeds {
    estimate(model, seed, Options { ..options, repeats: result.summary.repeats.size }) returns plain
      and identical(result.summary, plain.summary)
      and identical(result.examples, plain.examples)
  }

  claim if succeeds {
    result.meets_precision
      == (result.summary.standard_error <= precision * result.summary.probability)
  }

  // No repeat is left out or swapped to make the answer look more precise than it is.
  claim if succeeds {
    were_played(result.summary.repeats, model, seed, options, :event)
  }

  // It fails only for an estimate's reasons, and so never because the precision was missed.
  claim if fails NoEstimate { repeats } {
    options.repeats <= repeats.size <= allowed
      and were_played(repeats, model, seed, options, :event)
      and every repeat in repeats { repeat is :died_out(_) }
  }

  claim if fails TooSmall { repeats } {
    options.repeats <= repeats.size <= allowed
      and were_played(repeats, model, seed, options, :event)
      and repeats.has(:too_small)
  }

  claim if fails ScoreIsNan {} { can_score_nan(model) }
  claim if fails TooManySteps { limit } { limit == options.max_steps and can_outlast(model, limit) }

  most = max_repeats else max(default_max_repeats, options.repeats)
  repeats = precisions.choose_repeats(model, seed, precision, options, most)
  found = estimate(model, seed, Options { ..options, repeats })
  meets_precision = found.summary.standard_error <= precision * found.summary.probability
  PrecisionEstimate { summary: found.summary, examples: found.examples, meets_precision }
}

// Estimates the probability that a run of the model passes each level, from one search. A run
// passes a level if one of its running states scores at least that much, or if it reaches the
// event.
pub fn curve<State: Owned + Copy>(
  model: Model<State>,
  seed: i128,
  levels: [F64],
  options: Options = Options {},
) -> Curve fails NoLevels | LevelIsNan | ScoreIsNan | TooManySteps {
  claim (fails NoLevels {}) == levels.is_empty()
  claim (fails LevelIsNan {}) == levels.any(level => level.is_nan())
  claim if fails ScoreIsNan {} { can_score_nan(model) }
  claim if fails TooManySteps { limit } { limit == options.max_steps and can_outlast(model, limit) }

  claim if succeeds { result.is_in_order() }
  claim if succeeds {
    (every level in levels {
      any point in result.points { point.level == level }
    })
      and every point in result.points {
        any level in levels { level == point.level }
      }
  }

  // Each point sums up how the repeats end for its own level, whatever the other levels are.
  claim if succeeds {
    every point in result.points { point.was_played(model, seed, options) }
  }

  // No repeat's estimate rises from one level to the next.
  claim if succeeds {
    every at in 1..result.points.size {
      spec (lower, higher) =
        (result.points[at - 1].chance.repeats(), result.points[at].chance.repeats())
      every index in 0..options.repeats { does_not_rise(lower[index], higher[index]) }
    }
  }

  claim if succeeds { result.shows_highest_level() }
  claim if succeeds and result.example_level is none { result.examples.is_empty() }
  claim if succeeds and result.example_level is some(level) {
    not level.is_nan() and every example in result.examples {
      model.leads_to(:level(level), example.numbers) and example.numbers.size <= options.max_steps
    }
  }

  claim if succeeds and result.example_level is not none {
    min(options.examples, 1) <= result.examples.size <= options.examples
  }

  // The search's own records are right, before they're checked.
  claim before examples.play_back(_, legs, goal) { model.leads_to(goal, numbers_in(legs)) }

  ordered = curves.in_order(levels)
  goals = ordered.map(level => Goal.level(level))
  outcomes = play_repeats(model, seed, options, :first(options.repeats), goals)
  points = curves.points_from(ordered, outcomes)
  proof curves.points_follow_outcomes(points, outcomes, model, seed, options, goals)

  shown = points.find_last_where(point => point.chance is :estimated(_))
    else return Curve { points, example_level: none, examples: [] }

  // The repeats kept paths only for the highest level, since any other's would cost time or memory
  // for every level. So if that has no probability, a few of them are played again.
  with_paths = if shown == goals.size - 1 {
    outcomes
  } else {
    play_again(model, seed, options, outcomes, shown, goals[shown])
  }

  Curve {
    points,
    example_level: ordered[shown],
    examples: examples_from(with_paths, model, goals[shown], options.examples),
  }
}
