// Lemmas for the proof of a round.

part of splitting

// Dropping runs divides a sound ranking in two, and loses none.
proof fn dropping_loses_nothing<State: Owned + Copy>(
  population: Population<State>,
  model: Model<State>,
  survivors: [Entry],
  dropped: [Entry],
) {
  spec before = population.ranking.entries()

  require population.is_sound(model), is_permutation(survivors + dropped, before)

  claim ranks_each_once(survivors + dropped, population.runs.size)
  claim are_true_scores(survivors, population.runs, model)
  claim is_among(survivors, before)
  claim every entry in before {
    (any other in survivors { identical(other, entry) })
      or any other in dropped { identical(other, entry) }
  }
}

// Every run has an entry, so if the entries are all tied, so are the runs' paths.
proof fn tied_entries_are_tied_paths<State: Owned + Copy>(
  population: Population<State>,
  model: Model<State>,
  level: Progress,
) {
  spec entries = population.ranking.entries()

  require population.is_sound(model), every entry in entries { entry.best == level }

  claim every run in population.runs { run.course().has_best(model, level) }
  claim if level is :missed { model.status(model.start) == :missed }

  pigeonhole_in_range(entries, entry => entry.run, 0, population.runs.size)
  prove every entry in entries { population.runs[entry.run].course().has_best(model, level) } by {
    equal_bests(population.runs[entry.run].course(), model, entry.best, level)
  }

  equal_bests(population.runs[0].course(), model, level, level)
}

// Two scores can be equal without being identical, as 0 and -0 are.
proof fn equal_bests<State: Owned + Copy>(
  course: Course,
  model: Model<State>,
  a: Progress,
  b: Progress,
) {
  require course.has_best(model, a), a == b

  claim course.has_best(model, b)
  claim if b is :missed { model.status(model.start) == :missed }
}

proof fn level_can_rise<State: Owned + Copy>(
  runs: [Run<State>],
  model: Model<State>,
  low: Progress,
  high: Progress,
) {
  require not high.is_behind(low), every run in runs { run.can_branch(model, low) }

  claim every run in runs { run.can_branch(model, high) }
}

spec fn is_among(few: [Entry], many: [Entry]) -> Bool {
  every entry in few {
    any other in many { identical(other, entry) }
  }
}
