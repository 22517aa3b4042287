// The paths to the event that are returned with an estimate.
import ./models { Model }
import ./runs { Leg, numbers_in, numbers_of }

pub data Example<State: Owned + Copy> {
  // The random number of each step, which `Model.replay` takes.
  numbers: List<u64>,
  // The start, and the state after each step. The last is at the event.
  states: List<State>,
}

// Plays a path that the search says has reached the event. The states come from the same replay
// that the user would run, so a slip in the search's records can't pass for an example.
pub fn play_back<State: Owned + Copy>(model: Model<State>, legs: [Leg]) -> Example<State> {
  claim result.is_path_to_event(model) and result.numbers == numbers_in(legs)

  // `estimate` proves this condition, so its examples don't depend on the check.
  claim before reject_path(_) { not model.leads_to_event(numbers_in(legs)) }

  numbers = numbers_of(legs)
  states = model.replay(numbers) catch _ { reject_path("stopped before its last step") }
  if model.status(states[numbers.size]) != :reached { reject_path("missed the event") }
  Example { numbers, states }
}

fn reject_path(reason: Str) -> never { panic("an example path {reason}") }

pub spec fn Example.is_path_to_event(self, model: Model<State>) -> Bool {
  model.replay(@numbers) returns states
    and identical(states, @states)
    and model.status(states[@numbers.size]) == :reached
}

// Takes each repeat's first path, then each one's second, and so on. The paths of one repeat share
// ancestors and often look alike, while those of different repeats are independent.
pub fn take_turns(repeats: [List<List<Leg>>], wanted: Size) -> List<List<Leg>> {
  claim result.size <= wanted
  claim result.is_empty() == (wanted == 0 or repeats.all(paths => paths.is_empty()))
  claim every path in result {
    any paths in repeats { paths.has(path) }
  }

  var chosen = Set<List<Leg>>()
  for turn in 0..(repeats.map(paths => paths.size).max() else 0) {
    for done, paths in repeats {
      invariant if chosen.is_empty() and wanted > 0 {
        every at, other in repeats { other.is_empty() or (turn == 0 and at >= done) }
      }

      if chosen.size < wanted and paths.get(turn) is some(path) { chosen.add(path) }
    }
  }

  chosen.keys()
}

// Returns the most turns that `take_turns` can need, if the first repeats have these numbers of
// paths. A later repeat needn't keep more paths than that.
pub fn turns_needed(sizes: [Int], wanted: Size) -> Size {
  claim min(wanted, 1) <= result <= wanted

  var taken = 0
  for turns in 1..=min(sizes.max() else 0, wanted) {
    taken += sizes.count(size => size >= turns)
    if taken >= wanted { return turns }
  }

  wanted
}
