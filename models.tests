import ./test/support/samples { walk }

test "a replay has the start and the state after each step" {
  expect walk(1.0, 4).replay([]) == [1]
  expect walk(1.0, 4).replay([7, 8]) == [1, 2, 3]
  expect walk(1.0, 4).replay([7, 8, 9]) == [1, 2, 3, 4]
}

test "a replay doesn't go on once the run has stopped" {
  expect walk(1.0, 3).replay([7, 8, 9]) fails StoppedEarly { steps: 2 }
  expect walk(0.0, 3).replay([7, 8]) fails StoppedEarly { steps: 1 }
  expect "{StoppedEarly { steps: 1 }}"
    == "the run stopped after 1 step, with random numbers left over"
}

test "each number decides its own step, wherever it comes" (numbers: List<u64>) {
  model = Model { ..walk(0.5, 1_000_000), start: 500_000 }
  states = model.replay(numbers)
  for at, number in numbers {
    var rng = random.new(number)
    expect states[at + 1] - states[at] == if rng.chance(0.5) { 1 } else { -1 }
  }
}
