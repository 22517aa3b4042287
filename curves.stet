// The odds of passing each of many levels.
import ./examples { Example }
import ./rankings { Score }
import ./splitting { Repeat }
import ./summaries { NoEstimate, Probability, Summary, TooSmall, losses }

pub data Curve {
  // One for each level, lowest first.
  points: List<Point>,
  // The highest level that has a probability, if any has.
  example_level: F64?,
  // Paths that end at their first state which passes that level.
  examples: List<Example>,
}

pub data Point { level: F64, chance: Chance }

// What the repeats say about passing a level. Having no summary doesn't show that it's impossible.
pub type Chance =
  | estimated(Summary)
  // Every repeat died out short of the level.
  | died_out(List<Repeat>)
  // Some repeats were too small, and the mean is so low that counting them as 0 could change it.
  | too_small(List<Repeat>)

pub data NoLevels {}

// A level was NaN, which no score is above or below.
pub data LevelIsNan {}

// Every level has a probability, and none is far enough below the target.
pub data TargetNotMet { target: Probability }

// No level was shown to meet the target, and this is the lowest that has no probability. That
// doesn't show that it's safe.
pub data TargetUndecided { target: Probability, level: F64 }

// Returns the levels lowest first, with equal ones given once.
pub fn in_order(levels: [F64]) -> List<Score> fails NoLevels | LevelIsNan {
  if levels.is_empty() { fail NoLevels {} }

  var ordered = List<Score>()
  for level in levels {
    // If -0 were kept, the point for 0 would depend on which of the two came first.
    ordered.push(Score.of(if level == 0.0 { 0.0 } else { level }) else fail LevelIsNan {})
  }

  ordered.sort()
  ordered.dedup()
  ordered
}

// Sums up how the repeats ended for one level.
pub fn chance_from(take repeats: List<Repeat>) -> Chance {
  Chance.estimated(summaries.summarize(repeats)) catch e {
    match take e {
      NoEstimate(lost) => :died_out(lost.repeats)
      TooSmall(lost) => :too_small(lost.repeats)
    }
  }
}

// Returns the point's summary, or none if it has no probability.
pub fn Point.summary(self) -> read Summary? {
  if @chance is :estimated(summary) { summary } else { none }
}

// Returns the lowest point whose probability plus two standard errors is at most the target.
pub fn Curve.size_for(self, target: Probability) -> Point fails TargetNotMet | TargetUndecided {
  // The margin can rise from one level to the next, so a binary search could miss the lowest.
  if @points.first_where(point => point.meets(target)) is some(point) { return point }
  if @points.first_where(point => point.chance is not :estimated(_)) is some(point) {
    fail TargetUndecided { target, level: point.level }
  }

  fail TargetNotMet { target }
}

fn Point.meets(self, target: Probability) -> Bool {
  @chance is :estimated(summary) and summary.probability + 2.0 * summary.standard_error <= target
}

Curve is Shown {
  fn text(self) -> Text { @points.map(point => "{point}").join("\n") }
}

Point is Shown {
  fn text(self) -> Text { "{@level}: {@chance}" }
}

Chance is Shown {
  fn text(self) -> Text {
    match self {
      :estimated(summary) => "{summary}"
      :died_out(repeats) =>
        "none of {repeats.size} repeats passed this level{losses(repeats)}. That "
          + "doesn't show that it's impossible: try more runs, or a score that rises in smaller steps"
      :too_small(repeats) => "no probability can be given from {repeats.size} repeats"
        + "{losses(repeats)}. Passing this level may be too rare to express. That doesn't show "
        + "that it's impossible"
    }
  }
}

NoLevels is Shown {
  fn text(self) -> Text { "a curve needs at least one level, and none was given" }
}

LevelIsNan is Shown {
  fn text(self) -> Text { "a level was NaN, so no score can be compared with it" }
}

TargetNotMet is Shown {
  fn text(self) -> Text {
    "no level's probability plus two standard errors is at most {@target}: try higher levels or more "
      + "repeats"
  }
}

TargetUndecided is Shown {
  fn text(self) -> Text {
    "no level was shown to meet the target of {@target}, and {@level} is the lowest level without a "
      + "probability. That doesn't show that the level is safe"
  }
}
