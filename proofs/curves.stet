// A lemma for the proof of a curve.

part of curves

// What holds of each repeat's endings holds of the points that list them.
pub proof fn points_follow_outcomes<State: Owned + Copy>(
  points: [Point],
  outcomes: [Outcome],
  model: Model<State>,
  seed: i128,
  options: Options,
  goals: [Goal],
) {
  require outcomes.size == options.repeats, points.size == goals.size
  require every index, outcome in outcomes {
    outcome.has_endings(model, options, goals, random.stream(seed, index))
  }

  require every at, point in points {
    point.sums_up(outcomes, at)
      and goals[at] is :level(level)
      and identical(point.level, F64(level))
  }

  claim every point in points { point.was_played(model, seed, options) }
  claim every at in 1..points.size {
    spec (lower, higher) = (points[at - 1].chance.repeats(), points[at].chance.repeats())
    every index in 0..options.repeats { does_not_rise(lower[index], higher[index]) }
  }

  claim every at, point in points {
    if point.chance is :estimated(_) {
      any outcome in outcomes { outcome.ending_at(at) is :reached(_) }
    }
  }
}
