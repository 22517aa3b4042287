// The odds of passing each of many levels.

part proofs/curves

import parallel
import random
import ./examples { Example }
import ./models { Goal, Model }
import ./options { Options }
import ./rankings { Score }
import ./repeats { Outcome, does_not_rise, ends_as, were_played }
import ./splitting { Repeat }
import ./summaries { NoEstimate, Probability, Summary, TooSmall, losses }

pub data Curve {
  // One for each level, lowest first.
  points: List<Point>,
  // The highest level that has a probability, if any has.
  example_level: F64?,
  // Paths that end at their first state which passes that level.
  examples: List<Example>,
}

pub data Point { level: F64, chance: Chance }

// What the repeats say about passing a level. Having no summary doesn't show that it's impossible.
pub type Chance =
  | estimated(Summary)
  // Every repeat died out short of the level.
  | died_out(List<Repeat>)
  // Some repeats were too small, and the mean is so low that counting them as 0 could change it.
  | too_small(List<Repeat>)

pub data NoLevels {}

// A level was NaN, which no score is above or below.
pub data LevelIsNan {}

// Every level has a probability, and none is far enough below the target.
pub data TargetNotMet { target: Probability }

// No level was shown to meet the target, and this is the lowest that has no probability. That
// doesn't show that it's safe.
pub data TargetUndecided { target: Probability, level: F64 }

// This is the lowest level that seems to meet the target, but its standard error is more than a
// quarter of its probability. That doesn't show that it's safe.
pub data TooUncertain { target: Probability, level: F64 }

// Returns the levels lowest first, with equal ones given once.
pub fn in_order(levels: [F64]) -> List<Score> fails NoLevels | LevelIsNan {
  claim (fails NoLevels {}) == levels.is_empty()
  claim (fails LevelIsNan {}) == levels.any(level => level.is_nan())
  claim if succeeds {
    result.size > 0 and every high in 0..result.size {
      every low in 0..high { result[low] < result[high] }
    }
  }

  claim if succeeds {
    (every level in levels {
      any kept in result { kept == level }
    })
      and every kept in result {
        any level in levels { level == kept }
      }
  }

  if levels.is_empty() { fail NoLevels {} }

  var ordered = List<Score>()
  for at, level in levels {
    invariant ordered.size == at and every done in 0..at { ordered[done] == levels[done] }

    // If -0 were kept, the point for 0 would depend on which of the two came first.
    ordered.push(Score.of(if level == 0.0 { 0.0 } else { level }) else fail LevelIsNan {})
  }

  ordered.sort()
  ordered.dedup()
  ordered
}

// Returns a point for each level, from repeats whose goals were those levels.
pub fn points_from(levels: [Score], outcomes: [Outcome]) -> List<Point> {
  claim result.size == levels.size
  claim every at, point in result {
    identical(point.level, F64(levels[at])) and point.sums_up(outcomes, at)
  }

  parallel.filled_by(levels.size, at => {
    Point { level: levels[at], chance: chance_from(outcomes.map(outcome => outcome.ending_at(at))) }
  })
}

// Sums up how the repeats ended for one level.
fn chance_from(take repeats: List<Repeat>) -> Chance {
  claim identical(result.repeats(), old repeats) and result.sums_up_its_repeats()

  Chance.estimated(summaries.summarize(repeats)) catch e {
    match take e {
      NoEstimate(lost) => :died_out(lost.repeats)
      TooSmall(lost) => :too_small(lost.repeats)
    }
  }
}

// Returns the point's summary, or none if it has no probability.
pub fn Point.summary(self) -> read Summary? {
  if @chance is :estimated(summary) { summary } else { none }
}

// Returns the lowest point whose probability plus two standard errors is at most the target,
// unless its standard error is more than a quarter of its probability.
pub fn Curve.size_for(self, target: Probability) -> Point
    fails TargetNotMet | TargetUndecided | TooUncertain {
  spec any_meets = any point in @points { point.is_within(target) }
  spec all_known = every point in @points { point.chance is :estimated(_) }

  claim (succeeds or fails TooUncertain { .. }) == any_meets
  claim if succeeds {
    result.is_within(target) and any point in @points { identical(point, result) }
  }

  claim if succeeds and @is_in_order() {
    every point in @points {
      if point.is_within(target) { not (point.level < result.level) }
    }
  }

  // The user is never given a level that's likelier to be passed than they asked.
  claim if succeeds {
    result.chance is :estimated(summary)
      and if summary.standard_error >= 0.0 { summary.probability <= target }
  }

  // Nor one whose odds are barely known, however far below the target they seem to be.
  claim if succeeds { not result.is_too_uncertain() }

  // The lowest point that meets the target decides, and no higher one stands in for it.
  claim if @is_in_order() {
    every point in @points {
      if @is_lowest_within(point, target) {
        (fails TooUncertain { .. }) == point.is_too_uncertain()
      }
    }
  }

  claim if fails TooUncertain { target: asked, level } and @is_in_order() {
    asked == target and any point in @points {
      identical(point.level, level) and @is_lowest_within(point, target)
    }
  }

  claim (fails TargetNotMet { .. }) == (not any_meets and all_known)
  claim if fails TargetUndecided { level, .. } and @is_in_order() {
    (any point in @points {
      identical(point.level, level) and point.chance is not :estimated(_)
    })
      and every point in @points {
        if point.level < level { point.chance is :estimated(_) }
      }
  }

  // The margin can rise from one level to the next, so a binary search could miss the lowest.
  if @points.first_where(point => point.meets(target)) is some(point) {
    // A higher level is no way out, since it rests on the same few repeats that got this far.
    if point.summary() is some(summary) and 4.0 * summary.standard_error > summary.probability {
      fail TooUncertain { target, level: point.level }
    }

    return point
  }

  if @points.first_where(point => point.chance is not :estimated(_)) is some(point) {
    fail TargetUndecided { target, level: point.level }
  }

  fail TargetNotMet { target }
}

fn Point.meets(self, target: Probability) -> Bool {
  @chance is :estimated(summary) and summary.probability + 2.0 * summary.standard_error <= target
}

// The rule for sizing, for claims. It doesn't call `meets`, so that they check that too.
spec fn Point.is_within(self, target: Probability) -> Bool {
  match @chance {
    :estimated(summary) => summary.probability + 2.0 * summary.standard_error <= target
    :died_out(_) | :too_small(_) => false
  }
}

spec fn Curve.is_lowest_within(self, point: Point, target: Probability) -> Bool {
  point.is_within(target) and every other in @points {
    if other.level < point.level { not other.is_within(target) }
  }
}

spec fn Point.is_too_uncertain(self) -> Bool {
  @chance is :estimated(summary) and 4.0 * summary.standard_error > summary.probability
}

internal spec fn Curve.is_in_order(self) -> Bool {
  every high in 0..@points.size {
    every low in 0..high { @points[low].level < @points[high].level }
  }
}

// Whether the examples' level is the highest that has a probability, and none only if none has.
internal spec fn Curve.shows_highest_level(self) -> Bool {
  match @example_level {
    none => every point in @points { point.chance is not :estimated(_) }
    some(level) => (any point in @points { point.level == level and point.chance is :estimated(_) })
      and every point in @points {
        if point.level > level { point.chance is not :estimated(_) }
      }
  }
}

// Whether it sums up how these repeats ended for the goal at this position.
spec fn Point.sums_up(self, outcomes: [Outcome], at: Size) -> Bool {
  @chance.sums_up_its_repeats()
    and @chance.repeats().size == outcomes.size
    and every index, outcome in outcomes {
      identical(@chance.repeats()[index], outcome.ending_at(at))
    }
}

// Whether it sums up how the seed's repeats end for its own level.
internal spec fn Point.was_played<State: Owned + Copy>(
  self,
  model: Model<State>,
  seed: i128,
  options: Options,
) -> Bool {
  @chance.sums_up_its_repeats()
    and @chance.repeats().size == options.repeats
    and not @level.is_nan()
    and were_played(@chance.repeats(), model, seed, options, :level(@level))
}

internal spec fn Chance.repeats(self) -> [Repeat] {
  match self {
    :estimated(summary) => summary.repeats
    :died_out(repeats) | :too_small(repeats) => repeats
  }
}

// Whether it follows an estimate's rules.
spec fn Chance.sums_up_its_repeats(self) -> Bool {
  opaque
  match self {
    :estimated(summary) => summary.repeats.size >= 2
      and (every repeat in summary.repeats {
        if repeat is :reached(estimate) { estimate > 0.0 }
      })
      and summary.repeats.any(repeat => repeat is :reached(_))
      and (if summary.repeats.has(:too_small) { summary.probability >= 1e-290 })
      and summaries.summarize(summary.repeats) returns summed
      and identical(summed, summary)
    :died_out(repeats) => every repeat in repeats { repeat is :died_out(_) }
    :too_small(repeats) => repeats.has(:too_small)
  }
}

Curve is Shown {
  fn text(self) -> Text { @points.map(point => "{point}").join("\n") }
}

Point is Shown {
  fn text(self) -> Text { "{@level}: {@chance}" }
}

Chance is Shown {
  fn text(self) -> Text {
    match self {
      :estimated(summary) => "{summary}"
      :died_out(repeats) =>
        "none of {repeats.size} repeats passed this level{losses(repeats)}. That "
          + "doesn't show that it's impossible: try more runs, or a score that rises in smaller steps"
      :too_small(repeats) => "no probability can be given from {repeats.size} repeats"
        + "{losses(repeats)}. Passing this level may be too rare to express. That doesn't show "
        + "that it's impossible"
    }
  }
}

NoLevels is Shown {
  fn text(self) -> Text { "a curve needs at least one level, and none was given" }
}

LevelIsNan is Shown {
  fn text(self) -> Text { "a level was NaN, so no score can be compared with it" }
}

TargetNotMet is Shown {
  fn text(self) -> Text {
    "no level's probability plus two standard errors is at most {@target}: try higher levels or more "
      + "repeats"
  }
}

TargetUndecided is Shown {
  fn text(self) -> Text {
    "no level was shown to meet the target of {@target}, and {@level} is the lowest level without a "
      + "probability. That doesn't show that the level is safe"
  }
}

TooUncertain is Shown {
  fn text(self) -> Text {
    "{@level} is the lowest level that seems to meet the target of {@target}, but its odds are too "
      + "uncertain to size by. That doesn't show that the level is safe: try more runs or repeats"
  }
}
