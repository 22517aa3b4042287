// One repeat of adaptive multilevel splitting. Bréhier, Gazeau, Goudenège, Lelièvre and Rousset
// (2016) show that its estimate is unbiased for any score and any number of runs, given the
// handling of ties, branches and dying out that's used here.
//
// A round's threshold is the worst progress among its runs, and only those that get beyond it
// survive. A level is always one that the user asked about.

part proofs/splitting

import random
import ./courses { Course, Steps, best_decides_passing, can_outlast, can_score_nan, progress_for }
import ./models { Goal, Model }
import ./rankings { Entry, Progress, Ranking }
import ./runs { Leg, Run, ScoreIsNan, TooManySteps, numbers_in }

// A dropped run needs another to branch from.
pub type RunCount = Size where it >= 2

// How one independent repeat ended.
pub type Repeat =
  // Every run reached the event, or passed the level, and this is the repeat's estimate.
  | reached(F64)
  // Every run was tied at this score, which is none if the starting state had already missed.
  | died_out(F64?)
  // The estimate fell below 2.2e-308, where an F64 starts to lose digits. This is also what ends a
  // repeat whose score can rise forever without the event.
  | too_small

pub type Population<State: Owned + Copy> {
  runs: List<Run<State>>,
  ranking: Ranking,
  pub readonly max_steps: Size,
  rng: random.Rng,
}

pub fn Population.new(
  model: Model<State>,
  size: RunCount,
  max_steps: Size,
  take rng: random.Rng,
) -> Population<State> {
  claim if fails ScoreIsNan {} { can_score_nan(model) }
  claim if fails TooManySteps { .. } { can_outlast(model, max_steps) }
  claim if succeeds { result.is_ready() and result.ranking.weight == 1.0 }
  claim if succeeds { result.runs.size == size and result.is_sound(model) }
  claim if succeeds { result.max_steps == max_steps }
  claim if succeeds {
    every goal: Goal { result.is_short_of(model, goal) }
  }

  var population = Population<State> { runs: [], ranking: Ranking.new(), max_steps, rng }
  for at in 0..size {
    invariant population.runs.size == at
    invariant ranks_each_once(population.ranking.entries(), at)
    invariant are_true_scores(population.ranking.entries(), population.runs, model)
    invariant all_stop_within(population.runs, model, max_steps)
    invariant every run in population.runs { run.is_on_course(model) and run.position() == 0 }

    run = Run.new(model.start, population.rng.next())
    population.ranking.add(Entry { run: at, best: run.best(model, max_steps) })
    population.runs.push(run)
  }

  population
}

// Plays rounds until the repeat ends for this goal. The rounds are the same for every goal, so a
// repeat that has passed one level can be played on to a higher one.
pub fn Population.play(edit self, model: Model<State>, goal: Goal = :event) -> Repeat {
  require @is_ready()

  spec was_sound = (old self).is_sound(model) and (old self).is_short_of(model, goal)

  claim if fails ScoreIsNan {} { can_score_nan(model) }
  claim if fails TooManySteps { .. } and was_sound { can_outlast(model, @max_steps) }
  claim if succeeds { @has_ended_as(result, goal) }
  claim if succeeds and was_sound { @paths_agree_with(model, result, goal) }
  claim if succeeds { @runs.size == old @runs.size }
  claim if succeeds { (old self).comes_to(model, goal, result) }

  // Playing on to a higher goal gives what going straight there would have.
  claim if succeeds and result is :reached(estimate) {
    @is_ready() and estimate == @ranking.weight and estimate <= old @ranking.weight
  }

  claim if succeeds and result is :reached(_) and was_sound { @is_sound(model) }
  claim if succeeds and result is :reached(_) { (old self).goes_through(self, model, goal) }
  claim if succeeds and result is not :reached(_) {
    every higher: Goal {
      if is_at_least(higher, goal) { (old self).comes_to(model, higher, result) }
    }
  }

  loop {
    // So what a round claims of a sound population holds in every round.
    invariant if was_sound { @is_sound(model) and @is_short_of(model, goal) }
    invariant @is_ready() and @ranking.weight <= old @ranking.weight
    invariant (old self).goes_through(self, model, goal)

    spec before = self
    proof if was_sound { ranking_decides_passing(self, model, goal) }
    if goal is :level(level) and not @ranking.worst().is_behind(:scored(level)) {
      proof stops_when_passed(self, model, goal)
      return :reached(@ranking.weight)
    }

    played = @play_round(model)
    proof if before.has_passed(goal) { stops_when_passed(before, model, goal) }
    proof if not before.has_passed(goal) { round_is_shared(before, self, played, model, goal) }
    if played is some(ending) { return ending }
    proof if was_sound {
      checkpoints_stay_short(@runs, model, before.ranking.worst(), goal)
    }
  }
}

// Replaces the worst runs with branches from the others, or else says how the repeat has ended.
fn Population.play_round(edit self, model: Model<State>) -> Repeat? {
  require @is_ready()

  spec before = (old @ranking).entries()
  spec was_sound = (old self).is_sound(model)
  spec all_reached = every entry in before { entry.best is :reached }
  spec all_tied = every entry in before { entry.best == (old @ranking).worst() }

  claim if fails ScoreIsNan {} { can_score_nan(model) }
  claim if fails TooManySteps { .. } and was_sound { can_outlast(model, @max_steps) }
  claim if succeeds { (result is some(:reached(_))) == all_reached }
  claim if succeeds {
    (result is some(:died_out(_))) == (all_tied and not all_reached)
  }

  claim if succeeds and result is some(ending) { @has_ended_as(ending, :event) }
  claim if succeeds and all_reached { identical(self, old self) }
  claim if succeeds and result is none { @is_ready() and @ranking.weight <= old @ranking.weight }
  claim if succeeds { @runs.size == old @runs.size }
  claim if succeeds and was_sound and result is some(ending) {
    @paths_agree_with(model, ending, :event)
  }

  claim if succeeds and was_sound and result is none { @is_sound(model) }
  claim if succeeds and was_sound and result is none {
    every run in @runs { run.can_branch(model, (old @ranking).worst()) }
  }

  claim if succeeds and result is some(:died_out(some(score))) {
    (old @ranking).worst() is :scored(worst) and worst == score
  }

  // Each run that was tied for the worst is now a branch from a better one, and the rest are as
  // they were.
  claim if succeeds and was_sound and result is none {
    spec worst = (old @ranking).worst()
    every entry in before {
      if entry.best == worst {
        has_parent(@runs[entry.run], before, old @runs, model, worst)
      } else {
        @runs[entry.run].course() == (old @runs)[entry.run].course()
      }
    }
  }

  // The weight goes by how many runs were really tied, and not by one for each round. That goes
  // for a round that ends the repeat too, so it's the true weight that's too small.
  claim if succeeds and not all_reached {
    spec survivors = before.size - before.count(entry => entry.best == (old @ranking).worst())
    identical(@ranking.weight, old @ranking.weight * (F64(survivors) / F64(before.size)))
  }

  threshold = @ranking.worst()
  proof if was_sound and all_tied { tied_entries_are_tied_paths(self, model, threshold) }
  proof if was_sound { threshold_can_rise(@runs, model, threshold, :reached) }
  proof if was_sound { ranking_decides_passing(self, model, :event) }
  if threshold is :reached { return :reached(@ranking.weight) }

  dropped = @ranking.drop_worst()
  spec survivors = @ranking.entries()
  proof if was_sound { dropping_loses_nothing(old self, model, survivors, dropped) }

  if @ranking.entries().is_empty() {
    return :died_out(if threshold is :scored(score) { score } else { none })
  }

  if @ranking.weight < F64.smallest_normal() { return :too_small }

  @refill(model, threshold, dropped)

  prove every entry in dropped {
    if was_sound {
      has_parent(@runs[entry.run], before, old @runs, model, threshold)
    }
  }

  none
}

// Puts a branch from a survivor in the place of each run that was dropped at this threshold.
fn Population.refill(edit self, model: Model<State>, threshold: Progress, dropped: [Entry]) {
  spec parents = (old @ranking).entries()
  spec was_sound = ranks_each_once(parents + dropped, old @runs.size)
    and are_true_scores(parents, old @runs, model)
    and (every parent in parents { threshold.is_behind(parent.best) })
    and all_stop_within(old @runs, model, old @max_steps)
    and every run in old @runs { run.can_branch(model, threshold) }

  claim if fails ScoreIsNan {} { can_score_nan(model) }
  claim if fails TooManySteps { .. } and was_sound { can_outlast(model, @max_steps) }
  claim if succeeds { @ranking.entries().size == parents.size + dropped.size }
  claim @runs.size == old @runs.size and identical(@ranking.weight, old @ranking.weight)
  claim if succeeds and was_sound { ranks_each_once(@ranking.entries(), @runs.size) }
  claim if succeeds and was_sound { are_true_scores(@ranking.entries(), @runs, model) }
  claim if succeeds and was_sound { all_stop_within(@runs, model, @max_steps) }
  claim if succeeds and was_sound {
    every run in @runs { run.can_branch(model, threshold) }
  }

  claim if succeeds and was_sound {
    every entry in @ranking.entries() { threshold.is_behind(entry.best) }
  }

  claim if succeeds and was_sound { keeps_courses(parents, old @runs, @runs) }
  claim if succeeds and was_sound {
    every entry in dropped {
      has_parent(@runs[entry.run], parents, old @runs, model, threshold)
    }
  }

  // No branch is ranked until all are made, so that only a survivor can be a parent.
  survivors = @ranking.entries()
  var branches = List<Entry>()
  for done, entry in dropped {
    invariant branches.size == done and every at in 0..done { branches[at].run == dropped[at].run }
    invariant if was_sound { keeps_courses(parents, old @runs, @runs) }
    invariant if was_sound {
      every run in @runs { run.can_branch(model, threshold) }
    }

    // A branch is played to its end, under the limit, before it takes a run's place.
    invariant if was_sound { all_stop_within(@runs, model, @max_steps) }
    invariant if was_sound { are_true_scores(branches, @runs, model) }
    invariant if was_sound {
      every branch in branches { threshold.is_behind(branch.best) }
    }

    invariant if was_sound {
      every at in 0..done {
        has_parent(@runs[dropped[at].run], parents, old @runs, model, threshold)
      }
    }

    parent = survivors[@rng.below(survivors.size)].run
    branch = @runs[parent].branch(model, threshold, @rng.next())
    prove if was_sound { branch.position() <= @max_steps }
    branches.push(Entry { run: entry.run, best: branch.best(model, @max_steps) })
    @runs[entry.run] = branch
  }

  for done, branch in branches {
    invariant is_permutation(@ranking.entries(), parents + branches[..done])

    @ranking.add(branch)
  }

  proof permutation_distinct(@ranking.entries(), parents + branches, entry => entry.run)
}

// Returns the runs' paths to the goal, without copies, until it has as many as are wanted.
pub fn Population.paths(
  self,
  model: Model<State>,
  wanted: Size,
  goal: Goal = :event,
) -> List<List<Leg>> {
  spec all_passed = every run in @runs { run.has_passed(model, goal) }

  claim if all_passed {
    every legs in result { model.leads_to(goal, numbers_in(legs)) }
  }

  claim if all_passed and all_stop_within(@runs, model, @max_steps) {
    every legs in result { numbers_in(legs).size <= @max_steps }
  }

  claim result.is_empty() == (wanted == 0 or @runs.is_empty())

  var paths = Set<List<Leg>>()
  for run in @runs {
    if paths.size == wanted { break }
    paths.add(run.path_toward(model, goal))
  }

  paths.keys()
}

// The limit is written out, so that it doesn't come from the code that it judges.
spec fn Population.has_ended_as(self, ending: Repeat, goal: Goal) -> Bool {
  match ending {
    :reached(estimate) => 2.2250738585072014e-308 <= estimate <= 1.0
      and estimate == @ranking.weight
      and @has_passed(goal)
    :died_out(_) => @ranking.entries().is_empty()
    :too_small => @ranking.weight < 2.2250738585072014e-308
  }
}

pub spec fn Population.weight(self) -> F64 { @ranking.weight }

spec fn Population.has_passed(self, goal: Goal) -> Bool {
  every entry in @ranking.entries() { not entry.best.is_behind(progress_for(goal)) }
}

// Whether this is how the repeat ends for the goal. It's defined one round at a time, and knows of
// no other level.
pub spec fn Population.comes_to(self, model: Model<State>, goal: Goal, ending: Repeat) -> Bool {
  opaque
  any rounds: Steps { @ends_after(model, goal, ending, rounds) }
}

spec fn Population.ends_after(
  self,
  model: Model<State>,
  goal: Goal,
  ending: Repeat,
  rounds: Steps,
) -> Bool {
  decreases max(rounds.count, 0)

  if @has_passed(goal) { return identical(ending, :reached(@ranking.weight)) }
  rounds.count > 0 and @after_round(model) returns (next, played) and match played {
    some(last) => identical(last, ending)
    none => next.ends_after(model, goal, ending, Steps { count: rounds.count - 1 })
  }
}

// Returns what a round leads to, for claims.
fn Population.after_round(self, model: Model<State>) -> (Population<State>, Repeat?) {
  var next = copy self
  played = next.play_round(model)
  (next, played)
}

// Whether it ends as the later population does, for this goal and all higher ones.
pub spec fn Population.goes_through(
  self,
  later: Population<State>,
  model: Model<State>,
  goal: Goal,
) -> Bool {
  every higher: Goal, ending: Repeat {
    if is_at_least(higher, goal) and later.comes_to(model, higher, ending) {
      @comes_to(model, higher, ending)
    }
  }
}

pub spec fn is_at_least(goal: Goal, other: Goal) -> Bool {
  not progress_for(goal).is_behind(progress_for(other))
}

pub spec fn Population.is_short_of(self, model: Model<State>, goal: Goal) -> Bool {
  every run in @runs { run.is_short_of(model, goal) }
}

// Holds between rounds: there are as many runs ranked as there were at the start. The claims prove
// it, but it isn't a `proved require`, which each importer's release would have to prove again.
pub fn Population.is_ready(self) -> Bool {
  @ranking.entries().size == @runs.size
    and @runs.size >= 2
    and @ranking.weight >= F64.smallest_normal()
}

// Holds between rounds: the ranking tells the truth about the runs' whole paths.
pub spec fn Population.is_sound(self, model: Model<State>) -> Bool {
  @is_ready()
    and ranks_each_once(@ranking.entries(), @runs.size)
    and are_true_scores(@ranking.entries(), @runs, model)
    and all_stop_within(@runs, model, @max_steps)
    and every run in @runs { run.can_branch(model, @ranking.worst()) }
}

// What an ending says about the runs' whole paths.
pub spec fn Population.paths_agree_with(
  self,
  model: Model<State>,
  ending: Repeat,
  goal: Goal,
) -> Bool {
  all_stop_within(@runs, model, @max_steps) and match ending {
    :reached(_) => every run in @runs { run.has_passed(model, goal) }
    :died_out(some(score)) => not score.is_nan()
      and Progress.scored(score).is_behind(progress_for(goal))
      and every run in @runs { run.course().has_best(model, :scored(score)) }
    :died_out(none) => model.status(model.start) == :missed
    :too_small => true
  }
}

spec fn ranks_each_once(entries: [Entry], runs: Int) -> Bool {
  entries.size == runs
    and entries.all_distinct(entry => entry.run)
    and every entry in entries { entry.run < runs }
}

spec fn are_true_scores<State: Owned + Copy>(
  entries: [Entry],
  runs: [Run<State>],
  model: Model<State>,
) -> Bool {
  every entry in entries {
    entry.run < runs.size and runs[entry.run].course().has_best(model, entry.best)
  }
}

spec fn all_stop_within<State: Owned + Copy>(
  runs: [Run<State>],
  model: Model<State>,
  steps: Int,
) -> Bool {
  every run in runs { not run.course().outlasts(model, steps) }
}

spec fn keeps_courses<State: Owned + Copy>(
  entries: [Entry],
  before: [Run<State>],
  after: [Run<State>],
) -> Bool {
  before.size == after.size and every entry in entries {
    entry.run < before.size and after[entry.run].course() == before[entry.run].course()
  }
}

spec fn has_parent<State: Owned + Copy>(
  run: Run<State>,
  parents: [Entry],
  runs: [Run<State>],
  model: Model<State>,
  threshold: Progress,
) -> Bool {
  any parent in parents {
    threshold.is_behind(parent.best)
      and parent.run < runs.size
      and run.course().branches_from(runs[parent.run].course(), model, threshold)
  }
}
