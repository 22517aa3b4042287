// Lemmas for the proof of a round.

part of splitting

// Dropping runs divides a sound ranking in two, and loses none.
proof fn dropping_loses_nothing<State: Owned + Copy>(
  population: Population<State>,
  model: Model<State>,
  survivors: [Entry],
  dropped: [Entry],
) {
  spec before = population.ranking.entries()

  require population.is_sound(model), is_permutation(survivors + dropped, before)

  claim ranks_each_once(survivors + dropped, population.runs.size)
  claim are_true_scores(survivors, population.runs, model)
  claim is_among(survivors, before)
  claim every entry in before {
    (any other in survivors { identical(other, entry) })
      or any other in dropped { identical(other, entry) }
  }
}

// Every run has an entry, so if the entries are all tied, so are the runs' paths.
proof fn tied_entries_are_tied_paths<State: Owned + Copy>(
  population: Population<State>,
  model: Model<State>,
  threshold: Progress,
) {
  spec entries = population.ranking.entries()

  require population.is_sound(model), every entry in entries { entry.best == threshold }

  claim every run in population.runs { run.course().has_best(model, threshold) }
  claim if threshold is :missed { model.status(model.start) == :missed }

  pigeonhole_in_range(entries, entry => entry.run, 0, population.runs.size)
  prove every entry in entries {
    population.runs[entry.run].course().has_best(model, threshold)
  } by {
    equal_bests(population.runs[entry.run].course(), model, entry.best, threshold)
  }

  equal_bests(population.runs[0].course(), model, threshold, threshold)
}

// Two scores can be equal without being identical, as 0 and -0 are.
proof fn equal_bests<State: Owned + Copy>(
  course: Course,
  model: Model<State>,
  a: Progress,
  b: Progress,
) {
  require course.has_best(model, a), a == b

  claim course.has_best(model, b)
  claim if b is :missed { model.status(model.start) == :missed }
}

proof fn threshold_can_rise<State: Owned + Copy>(
  runs: [Run<State>],
  model: Model<State>,
  low: Progress,
  high: Progress,
) {
  require not high.is_behind(low), every run in runs { run.can_branch(model, low) }

  claim every run in runs { run.can_branch(model, high) }
}

spec fn is_among(few: [Entry], many: [Entry]) -> Bool {
  every entry in few {
    any other in many { identical(other, entry) }
  }
}

// The ranking's word on whether all the runs have passed a goal is true of their whole paths.
proof fn ranking_decides_passing<State: Owned + Copy>(
  population: Population<State>,
  model: Model<State>,
  goal: Goal,
) {
  spec entries = population.ranking.entries()

  require population.is_sound(model)

  claim population.has_passed(goal)
    == every run in population.runs { run.course().passes(model, goal) }

  pigeonhole_in_range(entries, entry => entry.run, 0, population.runs.size)
  prove every entry in entries {
    population.runs[entry.run].course().passes(model, goal)
      == not entry.best.is_behind(progress_for(goal))
  } by {
    best_decides_passing(population.runs[entry.run].course(), model, entry.best, goal)
  }
}

proof fn checkpoints_stay_short<State: Owned + Copy>(
  runs: [Run<State>],
  model: Model<State>,
  threshold: Progress,
  goal: Goal,
) {
  require threshold.is_behind(progress_for(goal)),
    every run in runs { run.can_branch(model, threshold) }

  claim every run in runs { run.is_short_of(model, goal) }
}

proof fn stops_when_passed<State: Owned + Copy>(
  population: Population<State>,
  model: Model<State>,
  goal: Goal,
) {
  spec ending = Repeat.reached(population.ranking.weight)

  require population.has_passed(goal)

  claim population.comes_to(model, goal, ending)
}

// A round that's played on the way to a goal is played on the way to every higher one.
proof fn round_is_shared<State: Owned + Copy>(
  before: Population<State>,
  after: Population<State>,
  played: Repeat?,
  model: Model<State>,
  goal: Goal,
) {
  require not before.has_passed(goal)
  require before.after_round(model) returns (next, ending)
    and identical(next, after)
    and identical(ending, played)

  claim if played is none { before.goes_through(after, model, goal) }
  claim if played is some(last) {
    every higher: Goal {
      if is_at_least(higher, goal) { before.comes_to(model, higher, last) }
    }
  }

  prove every higher: Goal, last: Repeat, rounds: Steps {
    if is_at_least(higher, goal)
        and played is none
        and after.ends_after(model, higher, last, rounds) {
      before.ends_after(model, higher, last, Steps { count: max(rounds.count, 0) + 1 })
    }
  }

  prove every higher: Goal {
    if is_at_least(higher, goal) and played is some(last) {
      before.ends_after(model, higher, last, Steps { count: 1 })
    }
  }
}

// A repeat has only one ending for a goal.
pub proof fn ending_is_unique<State: Owned + Copy>(
  population: Population<State>,
  model: Model<State>,
  goal: Goal,
  a: Repeat,
  b: Repeat,
) {
  require population.comes_to(model, goal, a), population.comes_to(model, goal, b)

  claim identical(a, b)

  prove every m: Steps, n: Steps {
    if population.ends_after(model, goal, a, m) and population.ends_after(model, goal, b, n) {
      identical(a, b)
    }
  } by {
    same_endings(population, model, goal, a, b, m, n)
  }
}

proof fn same_endings<State: Owned + Copy>(
  population: Population<State>,
  model: Model<State>,
  goal: Goal,
  a: Repeat,
  b: Repeat,
  m: Steps,
  n: Steps,
) {
  require population.ends_after(model, goal, a, m), population.ends_after(model, goal, b, n)
  decreases max(m.count, 0)

  claim identical(a, b)

  if not population.has_passed(goal) and population.after_round(model) returns (next, none) {
    same_endings(
      next,
      model,
      goal,
      a,
      b,
      Steps { count: m.count - 1 },
      Steps { count: n.count - 1 },
    )
  }
}
