// One repeat of adaptive multilevel splitting. Bréhier, Gazeau, Goudenège, Lelièvre and Rousset
// (2016) show that its estimate is unbiased for any score and any number of runs, given the
// handling of ties, branches and dying out that's used here.
import random
import ./models { Model }
import ./rankings { Entry, Ranking }
import ./runs { Leg, Run }

// A dropped run needs another to branch from.
pub type RunCount = Size where it >= 2

// How one independent repeat ended.
pub type Repeat =
  // Every run reached the event, and this is the repeat's estimate.
  | reached(F64)
  // Every run was tied at this score, which is none if the starting state had already missed.
  | died_out(F64?)
  // The estimate fell below 2.2e-308, where an F64 starts to lose digits. This is also what ends a
  // repeat whose score can rise forever without the event.
  | too_small

pub type Population<State: Owned + Copy> {
  runs: List<Run<State>>,
  ranking: Ranking,
  rng: random.Rng,
}

pub fn Population.new(
  model: Model<State>,
  size: RunCount,
  take rng: random.Rng,
) -> Population<State> {
  claim if succeeds { result.is_ready() and result.ranking.weight == 1.0 }

  var population = Population<State> { runs: [], ranking: Ranking.new(), rng }
  for at in 0..size {
    run = Run.new(model.start, population.rng.next())
    population.ranking.add(Entry { run: at, best: run.best(model) })
    population.runs.push(run)
  }

  population
}

// Plays rounds until the repeat ends.
pub fn Population.play(edit self, model: Model<State>) -> Repeat {
  proved require @is_ready()

  claim if succeeds { @has_ended_as(result) }

  loop {
    if @play_round(model) is some(ending) { return ending }
  }
}

// Replaces the worst runs with branches from the others, or else says how the repeat has ended.
fn Population.play_round(edit self, model: Model<State>) -> Repeat? {
  proved require @is_ready()

  spec before = (old @ranking).entries()
  spec all_reached = every entry in before { entry.best is :reached }
  spec all_tied = every entry in before { entry.best == (old @ranking).worst() }

  claim if succeeds { (result is some(:reached(_))) == all_reached }
  claim if succeeds {
    (result is some(:died_out(_))) == (all_tied and not all_reached)
  }

  claim if succeeds and result is some(ending) { @has_ended_as(ending) }
  claim if succeeds and all_reached { identical(@ranking.weight, old @ranking.weight) }
  claim if succeeds and result is none { @is_ready() and @runs.size == old @runs.size }

  // The weight goes by how many runs were really tied, and not by one for each round.
  claim if succeeds and result is none {
    spec survivors = before.size - before.count(entry => entry.best == (old @ranking).worst())
    identical(@ranking.weight, old @ranking.weight * (F64(survivors) / F64(before.size)))
  }

  level = @ranking.worst()
  if level is :reached { return :reached(@ranking.weight) }

  dropped = @ranking.drop_worst()
  survivors = @ranking.entries()
  if survivors.is_empty() {
    return :died_out(if level is :scored(score) { score } else { none })
  }

  if @ranking.weight < F64.smallest_normal() { return :too_small }

  // No branch is ranked until all are made, so that only a survivor can be a parent.
  var branches = List<Entry>()
  for entry in dropped {
    parent = survivors[@rng.below(survivors.size)].run
    branch = @runs[parent].branch(model, level, @rng.next())
    branches.push(Entry { run: entry.run, best: branch.best(model) })
    @runs[entry.run] = branch
  }

  for branch in branches { @ranking.add(branch) }
  none
}

// Returns the paths of the runs, without copies, until it has as many as are wanted.
pub fn Population.paths(self, model: Model<State>, wanted: Size) -> List<List<Leg>> {
  var paths = Set<List<Leg>>()
  for run in @runs {
    if paths.size == wanted { break }
    paths.add(run.finish(model))
  }

  paths.keys()
}

spec fn Population.has_ended_as(self, ending: Repeat) -> Bool {
  match ending {
    :reached(estimate) => estimate > 0.0
      and estimate == @ranking.weight
      and every entry in @ranking.entries() { entry.best is :reached }
    :died_out(_) => @ranking.entries().is_empty()
    :too_small => @ranking.weight < F64.smallest_normal()
  }
}

// Holds between rounds: there are as many runs ranked as there were at the start.
pub spec fn Population.is_ready(self) -> Bool {
  @ranking.entries().size == @runs.size and @runs.size >= 2 and @ranking.weight > 0.0
}
