// One random run, and how to branch from it.
//
// A run doesn't store its path. It stores one state on it, its checkpoint, and the generator that
// gives the rest. The level that runs have to beat only rises, so no branch ever starts before the
// checkpoint, which moves forward as branches need it. So a long path takes no more memory than a
// short one, and the search takes each step at most twice.
import random
import ./models { Model }
import ./rankings { Progress, Score }

// The model's score was NaN, which is neither better nor worse than any other score.
pub data ScoreIsNan {}

ScoreIsNan is Shown {
  fn text(self) -> Text { "the model's score was NaN, so its runs can't be ranked" }
}

// A stretch of a path whose random numbers all came from one generator.
pub type Leg { seed: u64, steps: Size = 0 }

pub type Run<State: Owned + Copy> {
  checkpoint: State,
  // The path up to the checkpoint: the legs that it shares with its ancestors, and then its own.
  inherited: List<Leg>,
  own: Leg,
  // The generator of its own leg, as it stands at the checkpoint.
  numbers: random.Rng,
}

pub fn Run.new(take start: State, seed: u64) -> Run<State> {
  Run { checkpoint: start, inherited: [], own: Leg { seed }, numbers: random.new(seed) }
}

// Plays the run to its end, and returns the best progress that it makes.
pub fn Run.best(self, model: Model<State>) -> Progress {
  var state = copy @checkpoint, numbers = copy @numbers, best = Progress.missed
  loop {
    now = progress(model, state)
    if best.is_behind(now) { best = now }
    if now is not :scored(_) { return best }
    model.take_step(edit state, numbers.next())
  }
}

// Returns a run that follows this one up to its first state beyond the level, and from there has
// random numbers of its own. This run has to get beyond the level, and the level can't be lower
// than that of an earlier call.
//
// Branching any later, such as from the best state, would make the estimate too high.
pub fn Run.branch(edit self, model: Model<State>, level: Progress, seed: u64) -> Run<State> {
  claim if succeeds { level.is_behind(progress(model, result.checkpoint)) }

  loop {
    now = progress(model, @checkpoint)
    if level.is_behind(now) { break }
    if now is not :scored(_) {
      panic("a run that was branched from never got beyond the level")
    }

    @advance(model)
  }

  Run { ..Run.new(@checkpoint, seed), inherited: @legs() }
}

// Returns the legs of the run's whole path.
pub fn Run.finish(take self, model: Model<State>) -> List<Leg> {
  while model.status(@checkpoint) == :running { @advance(model) }
  @legs()
}

// Returns the random number of each step of a path.
pub fn numbers_of(legs: [Leg]) -> List<u64> {
  var numbers = List<u64>()
  for leg in legs {
    var rng = random.new(leg.seed)
    for _ in 0..leg.steps { numbers.push(rng.next()) }
  }

  numbers
}

fn Run.advance(edit self, model: Model<State>) {
  model.take_step(edit @checkpoint, @numbers.next())
  @own.steps += 1
}

// An empty leg is left out, so that two runs with the same path have the same legs.
fn Run.legs(self) -> List<Leg> {
  if @own.steps == 0 { @inherited } else { @inherited + [@own] }
}

fn progress<State: Owned + Copy>(model: Model<State>, state: State) -> Progress {
  match model.status(state) {
    :running => :scored(Score.of(model.score(state)) else fail ScoreIsNan {})
    :reached => :reached
    :missed => :missed
  }
}
