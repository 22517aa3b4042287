// Plays a seed's repeats, in batches that share the machine's cores, and keeps what an answer needs
// of each.

part proofs/repeats

import parallel
import random
import ./courses { can_outlast, can_score_nan }
import ./examples { Example }
import ./models { Goal, Model }
import ./options { Options }
import ./runs { Leg, ScoreIsNan, TooManySteps, numbers_in }
import ./splitting { Population, Repeat, ending_is_unique, is_at_least }

// Which of a seed's repeats to play.
pub type Selection = first(Size) | listed(List<Size>)

pub fn Selection.size(self) -> Size {
  match self {
    :first(count) => count
    :listed(indexes) => indexes.size
  }
}

pub fn Selection.index(self, at: Size) -> Size {
  match self {
    :first(_) => at
    :listed(indexes) => indexes[at]
  }
}

// All that's kept of a repeat once its runs are gone.
pub type Outcome {
  // Its estimate for each goal that it passed on the way to the highest.
  passed: List<F64>,
  // How it ended for the highest goal, and for any other that it didn't pass.
  pub ending: Repeat,
  // Some of its runs' paths to the highest goal, if it passed that.
  pub paths: List<List<Leg>>,
}

// Returns how it ended for the goal at this position.
pub fn Outcome.ending_at(self, at: Size) -> Repeat {
  if @passed.get(at) is some(estimate) { :reached(estimate) } else { @ending }
}

// A repeat's outcome, or else its failure.
type Attempt = ended(Outcome) | score_is_nan | too_many_steps

// Plays each repeat to one goal after another. They have to be in order, lowest first.
pub fn play_repeats<State: Owned + Copy>(
  model: Model<State>,
  seed: i128,
  options: Options,
  selection: Selection,
  goals: [Goal],
) -> List<Outcome> {
  require not goals.is_empty()

  // This isn't a `proved require`, which each importer's release would have to prove again.
  spec are_in_order = never_fall(goals)

  claim if fails ScoreIsNan {} { can_score_nan(model) }
  claim if fails TooManySteps { limit } and are_in_order {
    limit == options.max_steps and can_outlast(model, limit)
  }

  claim if succeeds { result.size == selection.size() }
  claim if succeeds and are_in_order {
    every index, outcome in result {
      outcome.has_endings(model, options, goals, random.stream(seed, selection.index(index)))
    }
  }

  claim if succeeds and are_in_order {
    every outcome in result {
      outcome.has_examples(model, goals[goals.size - 1], options.examples, options.max_steps)
    }
  }

  var outcomes = List<Outcome>()
  while outcomes.size < selection.size() {
    done = outcomes.size
    wanted = examples.turns_needed(outcomes.map(outcome => outcome.paths.size), options.examples)

    // A proof can't follow a parallel pass that may fail, so the failure is passed on afterward.
    played = parallel.filled_by(batch_size(done, selection.size() - done, wanted), at => {
      rng = random.stream(seed, selection.index(done + at))
      Attempt.ended(play_repeat(model, options, goals, wanted, rng)) catch e {
        match e {
          ScoreIsNan(_) => :score_is_nan
          TooManySteps(_) => :too_many_steps
        }
      }
    })

    for attempt in take played {
      match take attempt {
        :ended(outcome) => outcomes.push(outcome)
        :score_is_nan => fail ScoreIsNan {}
        :too_many_steps => fail TooManySteps { limit: options.max_steps }
      }
    }
  }

  outcomes
}

// Returns how many repeats to play together. A failure has to wait for the rest of its batch, so
// the batches start small and double. Each repeat also has to keep all the paths that are wanted,
// in case the others die out. While that's more than a few, they start smaller still, and each
// one's paths let the next keep fewer. The sizes affect only time and memory.
fn batch_size(done: Size, left: Size, wanted: Size) -> Size {
  claim min(left, 1) <= result <= left

  smallest = if wanted <= 4 { 256 } else { 32 }
  min(max(done, smallest), left)
}

fn play_repeat<State: Owned + Copy>(
  model: Model<State>,
  options: Options,
  goals: [Goal],
  wanted: Size,
  take rng: random.Rng,
) -> Outcome {
  require not goals.is_empty()

  spec are_in_order = never_fall(goals)

  claim if fails ScoreIsNan {} { can_score_nan(model) }
  claim if fails TooManySteps { .. } and are_in_order { can_outlast(model, options.max_steps) }
  claim if succeeds and are_in_order { result.has_endings(model, options, goals, old rng) }
  claim if succeeds and are_in_order {
    result.has_examples(model, goals[goals.size - 1], wanted, options.max_steps)
  }

  var population = Population.new(model, options.runs, options.max_steps, rng)
  spec start = population
  var passed = List<F64>()
  loop {
    invariant if are_in_order {
      population.is_sound(model) and population.is_short_of(model, goals[passed.size])
    }

    invariant if are_in_order { start.goes_through(population, model, goals[passed.size]) }

    // The weight only falls, so no goal's estimate is above the one before it.
    invariant every done in 1..passed.size { passed[done] <= passed[done - 1] }
    invariant if passed.last() is some(last) { population.weight() <= last }

    invariant if are_in_order {
      every done in 0..passed.size { start.comes_to(model, goals[done], :reached(passed[done])) }
    }

    goal = goals[passed.size]
    ending = population.play(model, goal)
    :reached(estimate) = ending else return Outcome { passed, ending, paths: [] }
    if passed.size == goals.size - 1 {
      return Outcome { passed, ending, paths: population.paths(model, wanted, goal) }
    }

    passed.push(estimate)
  }
}

// Plays a few repeats again, to get their paths to a lower goal. The outcomes have to be those of
// the seed's first repeats, and `at` is where that goal came among theirs.
pub fn play_again<State: Owned + Copy>(
  model: Model<State>,
  seed: i128,
  options: Options,
  outcomes: [Outcome],
  at: Size,
  goal: Goal,
) -> List<Outcome> {
  spec some_passed = any outcome in outcomes { outcome.ending_at(at) is :reached(_) }
  spec ended_so = every index, outcome in outcomes {
    ends_as(outcome.ending_at(at), model, options, goal, random.stream(seed, index))
  }

  claim if fails ScoreIsNan {} { can_score_nan(model) }
  claim if fails TooManySteps { limit } { limit == options.max_steps and can_outlast(model, limit) }
  claim if succeeds {
    every outcome in result {
      outcome.has_examples(model, goal, options.examples, options.max_steps)
    }
  }

  claim if succeeds and ended_so and some_passed and options.examples > 0 {
    any outcome in result { outcome.ending is :reached(_) }
  }

  chosen = first_to_pass(outcomes, at, options.examples)
  played_again = play_repeats(model, seed, options, chosen, [goal])
  proof if ended_so and chosen.size() > 0 {
    spec index = chosen.index(0)
    spec (before, after) = (outcomes[index].ending_at(at), played_again[0].ending)
    endings_agree(before, after, model, options, goal, random.stream(seed, index))
  }

  played_again
}

// Returns the repeats that a level's examples come from. Each that passed it has a path, and
// examples come from different repeats, so no more are needed than there are examples.
fn first_to_pass(outcomes: [Outcome], at: Size, wanted: Size) -> Selection {
  claim result.size() <= wanted
  claim if wanted > 0 and outcomes.any(outcome => outcome.ending_at(at) is :reached(_)) {
    result.size() > 0
  }

  claim every chosen in 0..result.size() {
    result.index(chosen) < outcomes.size
      and outcomes[result.index(chosen)].ending_at(at) is :reached(_)
  }

  var indexes = List<Size>()
  for index, outcome in outcomes {
    if indexes.size < wanted and outcome.ending_at(at) is :reached(_) { indexes.push(index) }
  }

  :listed(indexes)
}

// Returns examples from the repeats' paths to the goal.
pub fn examples_from<State: Owned + Copy>(
  outcomes: [Outcome],
  model: Model<State>,
  goal: Goal,
  wanted: Size,
) -> List<Example> {
  claim result.size <= wanted
  claim if wanted > 0 and outcomes.any(outcome => not outcome.paths.is_empty()) { result.size > 0 }
  claim every example in result { model.leads_to(goal, example.numbers) }
  claim every limit: Size {
    if outcomes.all(outcome => outcome.has_examples(model, goal, wanted, limit)) {
      every example in result { example.numbers.size <= limit }
    }
  }

  paths = examples.take_turns(outcomes.map(outcome => outcome.paths), wanted)
  paths.map(legs => examples.play_back(model, legs, goal))
}

spec fn never_fall(goals: [Goal]) -> Bool {
  every high in 0..goals.size {
    every low in 0..high { is_at_least(goals[high], goals[low]) }
  }
}

spec fn Outcome.has_examples<State: Owned + Copy>(
  self,
  model: Model<State>,
  goal: Goal,
  wanted: Size,
  max_steps: Size,
) -> Bool {
  @paths.is_empty() == (wanted == 0 or @ending is not :reached(_)) and every legs in @paths {
    model.leads_to(goal, numbers_in(legs)) and numbers_in(legs).size <= max_steps
  }
}

pub spec fn Outcome.has_endings<State: Owned + Copy>(
  self,
  model: Model<State>,
  options: Options,
  goals: [Goal],
  rng: random.Rng,
) -> Bool {
  opaque
  @passed.size < goals.size
    and (every at in 1..goals.size { does_not_rise(@ending_at(at - 1), @ending_at(at)) })
    and every at, goal in goals { ends_as(@ending_at(at), model, options, goal, rng) }
}

// A repeat that doesn't reach a level counts as 0 for it.
pub spec fn does_not_rise(lower: Repeat, higher: Repeat) -> Bool {
  if higher is :reached(estimate) { lower is :reached(limit) and estimate <= limit }
}

// Whether these are the endings of repeats for the goal, each with its own stream of the seed.
pub spec fn were_played<State: Owned + Copy>(
  repeats: [Repeat],
  model: Model<State>,
  seed: i128,
  options: Options,
  goal: Goal,
) -> Bool {
  every index, repeat in repeats {
    ends_as(repeat, model, options, goal, random.stream(seed, index))
  }
}

pub spec fn ends_as<State: Owned + Copy>(
  repeat: Repeat,
  model: Model<State>,
  options: Options,
  goal: Goal,
  rng: random.Rng,
) -> Bool {
  opaque
  Population.new(model, options.runs, options.max_steps, rng) returns _
    and if Population.new(model, options.runs, options.max_steps, rng) returns start {
      start.comes_to(model, goal, repeat)
    }
}
