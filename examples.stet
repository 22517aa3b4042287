// The paths that are returned with an estimate or a curve.
import ./models { Goal, Model }
import ./runs { Leg, numbers_in, numbers_of }

pub data Example {
  // The random number of each step, which `Model.replay` and `Model.take_step` take.
  numbers: List<u64>,
}

// Plays a path that the search says has reached the goal. It takes the same steps that the user
// would, so a slip in the search's records can't pass for an example. It doesn't use
// `Model.replay`, which keeps every state.
pub fn play_back<State: Owned + Copy>(model: Model<State>, legs: [Leg], goal: Goal) -> Example {
  claim model.leads_to(goal, result.numbers) and result.numbers == numbers_in(legs)

  // `estimate` and `curve` prove this condition, so their examples don't depend on the check.
  claim before reject_path(_) { not model.leads_to(goal, numbers_in(legs)) }

  numbers = numbers_of(legs)
  var state = copy model.start
  for steps, number in numbers {
    invariant identical(state, model.end_of(numbers[..steps]))
    invariant every at in 0..steps {
      model.status_toward(goal, model.end_of(numbers[..at])) == :running
    }

    if model.status_toward(goal, state) != :running { reject_path("ended before its last step") }
    model.take_step(edit state, number)
  }

  if model.status_toward(goal, state) != :reached { reject_path("missed its goal") }
  Example { numbers }
}

fn reject_path(reason: Str) -> never { panic("an example path {reason}") }

// Takes each repeat's first path, then each one's second, and so on. The paths of one repeat share
// ancestors and often look alike, while those of different repeats are independent.
pub fn take_turns(repeats: [List<List<Leg>>], wanted: Size) -> List<List<Leg>> {
  claim result.size <= wanted
  claim result.is_empty() == (wanted == 0 or repeats.all(paths => paths.is_empty()))
  claim every path in result {
    any paths in repeats { paths.has(path) }
  }

  var chosen = Set<List<Leg>>()
  for turn in 0..(repeats.map(paths => paths.size).max() else 0) {
    for done, paths in repeats {
      invariant if chosen.is_empty() and wanted > 0 {
        every at, other in repeats { other.is_empty() or (turn == 0 and at >= done) }
      }

      if chosen.size < wanted and paths.get(turn) is some(path) { chosen.add(path) }
    }
  }

  chosen.keys()
}

// Returns the most turns that `take_turns` can need, if the first repeats have these numbers of
// paths. A later repeat needn't keep more paths than that.
pub fn turns_needed(sizes: [Int], wanted: Size) -> Size {
  claim min(wanted, 1) <= result <= wanted

  var taken = 0
  for turns in 1..=min(sizes.max() else 0, wanted) {
    taken += sizes.count(size => size >= turns)
    if taken >= wanted { return turns }
  }

  wanted
}
