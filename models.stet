// What the user supplies: a random process, and how to tell where it stands.
import random
import ./rankings { Score }

// Whether a run goes on, has stopped at the event, or has stopped without it.
pub type Status = running | reached | missed

// What a search is for. A run passes a level with a running state that scores at least that much,
// or by reaching the event.
pub type Goal = event | level(Score)

// A random process. Its functions are stored ones, which can't use a port, so the state and the
// generator decide everything that they do. That's what makes a path replay exactly.
pub data Model<State: Owned + Copy> {
  start: State,
  step: fn(edit State, edit random.Rng),
  // Higher is closer to the event. It's only asked of states that are still running.
  score: fn(State) -> F64,
  // Every run has to stop within the options' `max_steps`.
  status: fn(State) -> Status,
}

// The run stopped after this many steps, with random numbers left over.
pub data StoppedEarly { steps: Size }

StoppedEarly is Shown {
  fn text(self) -> Text {
    "the run stopped after {@steps.with_noun("step", "steps")}, with random numbers left over"
  }
}

// Takes one step. However much randomness it needs, all of it comes from the one number.
pub fn Model.take_step(self, edit state: State, number: u64) {
  var rng = random.new(number)
  @step(edit state, edit rng)
}

// Takes a step for each number, and returns the start and the state after each step.
pub fn Model.replay(self, numbers: [u64]) -> List<State> fails StoppedEarly {
  claim if succeeds {
    result.size == numbers.size + 1 and identical(result[0], @start)
  }

  claim if succeeds {
    every at, number in numbers {
      @status(result[at]) == :running and identical(result[at + 1], @after(result[at], number))
    }
  }

  claim succeeds == @runs_through(numbers)
  claim if succeeds { identical(result[numbers.size], @end_of(numbers)) }
  claim if fails StoppedEarly { steps } {
    steps < numbers.size
      and @runs_through(numbers[..steps])
      and @status(@end_of(numbers[..steps])) != :running
  }

  var state = copy @start
  var states: List<State> = [state]
  for steps, number in numbers {
    invariant states.size == steps + 1 and identical(states[steps], state)
    invariant identical(state, @end_of(numbers[..steps]))
    invariant every at in 0..steps { @status(@end_of(numbers[..at])) == :running }

    if @status(state) != :running { fail StoppedEarly { steps } }
    @take_step(edit state, number)
    states.push(state)
  }

  states
}

// Returns the status of a path that ends at the goal. The run itself goes on past a level.
internal fn Model.status_toward(self, goal: Goal, state: State) -> Status {
  status = @status(state)
  if status == :running and goal is :level(level) and @score(state) >= level { return :reached }
  status
}

// The state that a step for each number leads to, from the start.
internal spec fn Model.end_of(self, numbers: [u64]) -> State {
  last = numbers.last() else return @start
  @after(@end_of(numbers[..numbers.size - 1]), last)
}

// Whether each of those steps is from a state that's still running.
internal spec fn Model.runs_through(self, numbers: [u64]) -> Bool {
  every steps in 0..numbers.size { @status(@end_of(numbers[..steps])) == :running }
}

// Whether the numbers replay to the goal, which they pass at their last state and no earlier.
internal spec fn Model.leads_to(self, goal: Goal, numbers: [u64]) -> Bool {
  @runs_through(numbers)
    and @passes(goal, @end_of(numbers))
    and every steps in 0..numbers.size { not @passes(goal, @end_of(numbers[..steps])) }
}

internal spec fn Model.passes(self, goal: Goal, state: State) -> Bool {
  match @status(state) {
    :reached => true
    :missed => false
    :running => goal is :level(level) and @score(state) >= level
  }
}

// Returns the state that one step leads to, for claims. It doesn't call `take_step`, so that they
// check that too.
fn Model.after(self, state: State, number: u64) -> State {
  var next = copy state, rng = random.new(number)
  @step(edit next, edit rng)
  next
}
