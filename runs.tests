import ./test/support/samples { always_nan, no_limit, walk }

fn path_of(run: Run<Int>, model: Model<Int>) -> List<Int> {
  model.replay(numbers_of(run.path_toward(model, :event)))
}

test "a run's best progress is that of its whole path" (seed: u64) {
  model = walk(0.5, 6)
  run = Run.new(model.start, seed)
  path = path_of(run, model)
  highest = path.max() else panic("a path has its start")
  expect path.last() == 0 or path.last() == 6
  expect run.best(model, no_limit) == if highest == 6 { :reached } else { :scored(F64(highest)) }
}

test "a branch starts at its parent's first state beyond the threshold" (seed: u64) {
  model = walk(0.7, 12)
  var rng = random.new(seed), run = Run.new(model.start, rng.next())
  for threshold in 0..12 {
    path = path_of(run, model)
    first = path.find_where(position => position > threshold) else break
    child = run.branch(model, :scored(F64(threshold)), rng.next())

    expect model.replay(numbers_of(child.legs())) == path[..first + 1]
    expect child.checkpoint == path[first]
    expect path_of(run, model) == path

    // Some parents are branched from again, and some branches become parents.
    if rng.chance(0.5) { run = child }
  }
}

test "branches of one run go their own ways" {
  model = Model { ..walk(0.5, 100), start: 50 }
  var parent = Run.new(model.start, 1)
  a = parent.branch(model, :scored(0.0), 2)
  b = parent.branch(model, :scored(0.0), 3)
  expect Set.of([parent, a, b].map(run => path_of(run, model))).size == 3
}

test "a score of NaN is refused, but a state that has stopped isn't scored" {
  model = Model { ..walk(0.5, 6), score: always_nan }
  expect Run.new(1, 0).best(model, no_limit) fails ScoreIsNan {}
  expect "{ScoreIsNan {}}" == "the model's score was NaN, so its runs can't be ranked"
  expect Run.new(0, 0).best(model, no_limit) == :missed
    and Run.new(6, 0).best(model, no_limit) == :reached
}

test "a run that's too long is told the limit, and what to do about it" {
  expect Run.new(1, 0).best(walk(1.0, 5_000), 1_500) fails TooManySteps(e)
    and "{e}"
      == "a run was still going after 1,500 steps: check the model's stopping condition, "
        + "or raise `max_steps`"
}
