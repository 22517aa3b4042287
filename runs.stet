// One random run, and how to branch from it.
//
// A run doesn't store its path. It stores one state on it, its checkpoint, and the generator that
// gives the rest. A branch starts beyond its round's threshold, which is the worst progress in that
// round. That only rises, so no branch ever starts before the checkpoint, which moves forward as
// branches need it. So a long path takes no more memory than a short one, and the search takes each
// step at most twice.
import random
import ./courses {
  Course, Steps, can_score_nan, earlier_numbers_stay, generator, progress_of, scores_nan,
}
import ./models { Goal, Model }
import ./rankings { Progress, Score }

// The model's score was NaN, which is neither better nor worse than any other score.
pub data ScoreIsNan {}

ScoreIsNan is Shown {
  fn text(self) -> Text { "the model's score was NaN, so its runs can't be ranked" }
}

// A run was still running after this many steps from the starting state.
pub data TooManySteps { limit: Size }

TooManySteps is Shown {
  fn text(self) -> Text {
    "a run was still going after {@limit.with_noun("step", "steps")}: check the model's stopping "
      + "condition, or raise `max_steps`"
  }
}

// A stretch of a path whose random numbers all came from one generator.
pub type Leg { seed: u64, steps: Size = 0 }

pub type Run<State: Owned + Copy> {
  checkpoint: State,
  // The path up to the checkpoint: the legs that it shares with its ancestors, and then its own.
  inherited: List<Leg>,
  own: Leg,
  // The steps in all the inherited legs.
  inherited_steps: Size = 0,
  // The generator of its own leg, as it stands at the checkpoint.
  numbers: random.Rng,
}

pub fn Run.new(take start: State, seed: u64) -> Run<State> {
  claim result.course() == Course { shared: [], seed } and result.position() == 0

  Run { checkpoint: start, inherited: [], own: Leg { seed }, numbers: random.new(seed) }
}

// Plays the run to its end, and returns the best progress that it makes. Every run is played here
// first, and other code only retraces its steps, so this is the one place that needs the limit.
pub fn Run.best(self, model: Model<State>, max_steps: Size) -> Progress {
  spec course = @course()
  spec is_sound = @is_on_course(model) and @is_at_record(model) and @position() <= max_steps

  claim if fails ScoreIsNan {} { can_score_nan(model) }
  claim if fails TooManySteps { limit } { limit == max_steps }
  claim if fails TooManySteps { .. } and is_sound { course.outlasts(model, max_steps) }
  claim if succeeds and is_sound {
    course.has_best(model, result) and not course.outlasts(model, max_steps)
  }

  var state = copy @checkpoint, numbers = copy @numbers, best = Progress.missed
  for steps in @steps()..max_steps {
    invariant if is_sound {
      identical(state, course.state(model, steps))
        and identical(numbers, generator(course.seed, steps - course.shared.size))
    }

    invariant if is_sound and steps == @position() { best is :missed }
    invariant if is_sound and steps > @position() { course.stays_within(model, best, steps) }
    invariant if is_sound and steps > @position() {
      any at in 0..steps { course.progress(model, at) == best }
    }

    now = progress(model, state)
    if best.is_behind(now) { best = now }
    if now is not :scored(_) {
      prove if is_sound { course.ends_with_best(model, best, Steps { count: steps }) }
      return best
    }

    model.take_step(edit state, numbers.next())
  }

  // It has taken its last allowed step. Counting it as a miss if it hasn't stopped would make the
  // estimate too low.
  if model.status(state) == :running { fail TooManySteps { limit: max_steps } }
  if model.status(state) == :reached { best = :reached }
  prove if is_sound {
    course.ends_with_best(model, best, Steps { count: max_steps })
  }

  best
}

// Returns a run that follows this one up to its first state beyond the threshold, and from there
// has random numbers of its own. This run has to get beyond the threshold, which can't be lower
// than that of an earlier call.
//
// Branching any later, such as from the best state, would make the estimate too high.
pub fn Run.branch(edit self, model: Model<State>, threshold: Progress, seed: u64) -> Run<State> {
  spec course = (old self).course()
  spec is_sound = (old self).can_branch(model, threshold)

  claim if fails { can_score_nan(model) }
  claim if succeeds { threshold.is_behind(progress(model, result.checkpoint)) }
  claim @course() == course
  claim if succeeds and is_sound {
    result.course().branches_from(course, model, threshold) and result.course().seed == seed
  }

  claim if succeeds and is_sound { course.outlasts(model, result.position() - 1) }
  claim if succeeds and is_sound {
    @can_branch(model, threshold)
      and result.can_branch(model, threshold)
      and result.is_at_record(model)
  }

  loop {
    invariant if is_sound { @can_branch(model, threshold) }

    now = progress(model, @checkpoint)
    if threshold.is_behind(now) { break }
    if now is not :scored(_) {
      panic("a run that was branched from never got beyond the threshold")
    }

    @advance(model)
  }

  child = Run { ..Run.new(@checkpoint, seed), inherited: @legs(), inherited_steps: @steps() }
  prove child.position() == @position()
  prove every at in 0..@position() + 1 { child.course().numbers(at) == course.numbers(at) }
  prove if is_sound { child.course().first_beats(model, threshold, @position()) }
  child
}

// Returns the legs of the run's path up to its first state that passes the goal, or else to its
// end. The checkpoint can't be beyond that state.
pub fn Run.path_toward(take self, model: Model<State>, goal: Goal) -> List<Leg> {
  spec course = (old self).course()
  spec has_passed = (old self).has_passed(model, goal)

  claim if has_passed { model.leads_to(goal, numbers_in(result)) }
  claim if has_passed { course.outlasts(model, numbers_in(result).size - 1) }

  while model.status_toward(goal, @checkpoint) == :running {
    invariant @course() == course
    invariant if has_passed { @is_short_of(model, goal) }

    @advance(model)
  }

  proof earlier_numbers_stay(course, @position())
  @legs()
}

// Returns the random number of each step of a path.
pub fn numbers_of(legs: [Leg]) -> List<u64> {
  claim result == numbers_in(legs)

  var numbers = List<u64>()
  for at, leg in legs {
    invariant numbers == numbers_in(legs[..at])

    var rng = random.new(leg.seed)
    spec course = Course { shared: numbers_in(legs[..at]), seed: leg.seed }
    for steps in 0..leg.steps {
      invariant identical(rng, generator(leg.seed, steps))
      invariant numbers == course.numbers(course.shared.size + steps)

      numbers.push(rng.next())
    }
  }

  numbers
}

fn Run.advance(edit self, model: Model<State>) {
  claim @course() == (old self).course() and @position() == (old self).position() + 1
  claim if (old self).is_on_course(model) { @is_on_course(model) }

  model.take_step(edit @checkpoint, @numbers.next())
  @own.steps += 1
}

fn Run.steps(self) -> Size { @inherited_steps + @own.steps }

// An empty leg is left out, so that two runs with the same path have the same legs.
fn Run.legs(self) -> List<Leg> {
  claim numbers_in(result) == @course().numbers(@position())

  if @own.steps == 0 { @inherited } else { @inherited + [@own] }
}

// The run's whole path, which stays the same as its checkpoint moves.
pub spec fn Run.course(self) -> Course {
  Course { shared: numbers_in(@inherited), seed: @own.seed }
}

// The number of steps from the start to the checkpoint.
pub spec fn Run.position(self) -> Int { numbers_in(@inherited).size + @own.steps }

// Whether its legs replay to its checkpoint, and its generator goes on from there.
pub spec fn Run.is_on_course(self, model: Model<State>) -> Bool {
  identical(@checkpoint, @course().state(model, @position()))
    and identical(@numbers, generator(@own.seed, @own.steps))
    and @inherited_steps == numbers_in(@inherited).size
}

// Whether the checkpoint hasn't gone past the run's first state beyond the threshold.
pub spec fn Run.can_branch(self, model: Model<State>, threshold: Progress) -> Bool {
  @is_on_course(model) and @course().stays_within(model, threshold, @position())
}

// Whether the checkpoint hasn't gone past the run's first state that passes the goal.
pub spec fn Run.is_short_of(self, model: Model<State>, goal: Goal) -> Bool {
  @is_on_course(model) and @course().stays_short_of(model, goal, @position())
}

pub spec fn Run.has_passed(self, model: Model<State>, goal: Goal) -> Bool {
  @is_short_of(model, goal) and @course().passes(model, goal)
}

// Whether no state before the checkpoint is better than it, as in a new run or a new branch.
pub spec fn Run.is_at_record(self, model: Model<State>) -> Bool {
  @course().stays_within(model, @course().progress(model, @position()), @position())
}

pub spec fn numbers_in(legs: [Leg]) -> [u64] {
  last = legs.last() else return []
  shared = numbers_in(legs[..legs.size - 1])
  Course { shared, seed: last.seed }.numbers(shared.size + last.steps)
}

fn progress<State: Owned + Copy>(model: Model<State>, state: State) -> Progress {
  claim fails == scores_nan(model, state)
  claim if succeeds { identical(result, progress_of(model, state)) }

  match model.status(state) {
    :running => :scored(Score.of(model.score(state)) else fail ScoreIsNan {})
    :reached => :reached
    :missed => :missed
  }
}
