// The whole path of a run, which the claims talk about and the code never stores. It's defined by
// replaying the user's model from the start, and shares no code with the search.
import random
import ./models { Goal, Model }
import ./rankings { Progress, Score }

// How far a state has got, by the user's own status and score. A NaN is no progress at all.
pub spec fn progress_of<State: Owned + Copy>(model: Model<State>, state: State) -> Progress {
  if model.status(state) == :reached { return :reached }
  if model.status(state) == :missed or model.score(state).is_nan() { return :missed }
  :scored(Score(model.score(state)))
}

// The least progress that passes a goal.
pub spec fn progress_for(goal: Goal) -> Progress {
  match goal {
    :event => :reached
    :level(level) => :scored(level)
  }
}

pub spec fn scores_nan<State: Owned + Copy>(model: Model<State>, state: State) -> Bool {
  model.status(state) == :running and model.score(state).is_nan()
}

pub spec fn can_score_nan<State: Owned + Copy>(model: Model<State>) -> Bool {
  any state: State { scores_nan(model, state) }
}

// Whether some random numbers keep the model running for more than this many steps.
pub spec fn can_outlast<State: Owned + Copy>(model: Model<State>, steps: Int) -> Bool {
  any course: Course { course.outlasts(model, steps) }
}

// A run's random numbers: those that it shares with its parent, and then all of a seed's.
pub spec data Course { shared: List<u64>, seed: u64 }

// A number of steps, which has no limit as an Int would.
pub spec data Steps { count: Int }

// The numbers of its first steps.
pub spec fn Course.numbers(self, steps: Int) -> [u64] {
  claim result.size == max(steps, 0)
  claim every at in 0..steps { result[at] == @number(at) }

  if steps <= 0 { [] } else { @numbers(steps - 1) + [@number(steps - 1)] }
}

pub spec fn Course.number(self, at: Int) -> u64 {
  @shared.get(at) else next_number(generator(@seed, at - @shared.size))
}

pub spec fn Course.state<State: Owned + Copy>(self, model: Model<State>, steps: Int) -> State {
  model.end_of(@numbers(steps))
}

pub spec fn Course.progress<State: Owned + Copy>(
  self,
  model: Model<State>,
  steps: Int,
) -> Progress {
  progress_of(model, @state(model, steps))
}

// Whether the run hasn't stopped, even after this many steps.
pub spec fn Course.outlasts<State: Owned + Copy>(self, model: Model<State>, steps: Int) -> Bool {
  every at in 0..steps + 1 { model.status(@state(model, at)) == :running }
}

// Whether each state before this many steps is still running, and isn't beyond the threshold.
pub spec fn Course.stays_within<State: Owned + Copy>(
  self,
  model: Model<State>,
  threshold: Progress,
  steps: Int,
) -> Bool {
  every at in 0..steps {
    @progress(model, at) is :scored(_) and not threshold.is_behind(@progress(model, at))
  }
}

// Whether the run gets beyond the threshold at this step, and not before.
pub spec fn Course.first_beats<State: Owned + Copy>(
  self,
  model: Model<State>,
  threshold: Progress,
  steps: Int,
) -> Bool {
  @stays_within(model, threshold, steps) and threshold.is_behind(@progress(model, steps))
}

// Whether it shares its parent's numbers up to the parent's first state beyond the threshold.
pub spec fn Course.branches_from<State: Owned + Copy>(
  self,
  parent: Course,
  model: Model<State>,
  threshold: Progress,
) -> Bool {
  @shared == parent.numbers(@shared.size) and parent.first_beats(model, threshold, @shared.size)
}

// Whether each state before this many steps is still running, and doesn't pass the goal.
pub spec fn Course.stays_short_of<State: Owned + Copy>(
  self,
  model: Model<State>,
  goal: Goal,
  steps: Int,
) -> Bool {
  every at in 0..steps {
    model.status(@state(model, at)) == :running and not model.passes(goal, @state(model, at))
  }
}

// Whether some state on its way from the start to where it stops passes the goal.
pub spec fn Course.passes<State: Owned + Copy>(self, model: Model<State>, goal: Goal) -> Bool {
  any steps: Steps { @passes_at(model, goal, steps) }
}

pub spec fn Course.passes_at<State: Owned + Copy>(
  self,
  model: Model<State>,
  goal: Goal,
  steps: Steps,
) -> Bool {
  steps.count >= 0
    and @outlasts(model, steps.count - 1)
    and model.passes(goal, @state(model, steps.count))
}

// Whether the run stops, and this is the best progress on its way from the start to there.
pub spec fn Course.has_best<State: Owned + Copy>(
  self,
  model: Model<State>,
  best: Progress,
) -> Bool {
  any end: Steps { @ends_with_best(model, best, end) }
}

pub spec fn Course.ends_with_best<State: Owned + Copy>(
  self,
  model: Model<State>,
  best: Progress,
  end: Steps,
) -> Bool {
  model.status(@state(model, end.count)) != :running
    and @stays_within(model, best, end.count)
    and not best.is_behind(@progress(model, end.count))
    and any at in 0..end.count + 1 { @progress(model, at) == best }
}

pub proof fn earlier_numbers_stay(course: Course, steps: Int) {
  claim every at in 0..steps + 1 { course.numbers(steps)[..at] == course.numbers(at) }
}

// So a search can tell whether a run has passed a goal from its best progress alone.
pub proof fn best_decides_passing<State: Owned + Copy>(
  course: Course,
  model: Model<State>,
  best: Progress,
  goal: Goal,
) {
  require course.has_best(model, best)

  claim course.passes(model, goal) == not best.is_behind(progress_for(goal))

  prove every end: Steps {
    if course.ends_with_best(model, best, end) and not best.is_behind(progress_for(goal)) {
      every at in 0..end.count + 1 {
        if course.progress(model, at) == best { course.passes_at(model, goal, Steps { count: at }) }
      }
    }
  }
}

// A seed's generator, once it has given some numbers.
pub spec fn generator(seed: u64, draws: Int) -> random.Rng {
  if draws <= 0 { random.new(seed) } else { after_draw(generator(seed, draws - 1)) }
}

fn next_number(rng: random.Rng) -> u64 {
  var next = copy rng
  next.next()
}

fn after_draw(rng: random.Rng) -> random.Rng {
  var next = copy rng
  _ = next.next()
  next
}
