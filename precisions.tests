// Trials of 1 and 3 units in turn, whose standard deviation is about half of their mean.
fn uneven(count: Size, unit: F64 = 0.125) -> List<Repeat> {
  List.filled_by(count, at => Repeat.reached(if at % 2 == 0 { unit } else { 3.0 * unit }))
}

test "the repeats go by the square of the spread over the precision, at any scale" {
  trials = uneven(100, each(0.125, 1e-9, 1e-200, 3e-308))

  // That's 1.3 * (0.25 * 100 / 99) / precision^2, rounded up.
  expect repeats_needed(trials, 0.1, 2, 10_000) == 33
  expect repeats_needed(trials, 0.01, 2, 10_000) == 3_283
}

test "the repeats stay between the fewest and the most" {
  expect repeats_needed(uneven(100), 1.0, 20, 500) == 20
  expect repeats_needed(uneven(100), each(0.01, 1e-200, 5e-324), 20, 500) == 500
}

test "trials that agree need only the fewest, for any precision" {
  trials = List.filled(each(3, 32, 49), Repeat.reached(each(1.0, 0.1, 3e-308)))
  expect repeats_needed(trials, each(1.0, 5e-324), 2, 500) == 2
}

test "if no trial reaches the event, the most are needed" {
  expect repeats_needed(
    [:died_out(4.0), each(Repeat.died_out(none), Repeat.too_small)],
    1.0,
    2,
    500,
  ) == 500
}

test "a trial that was lost counts as 0, and a loose precision still gets enough for an estimate" {
  lost = each(Repeat.died_out(1.0), Repeat.too_small)
  trials = List.filled_by(1_000, at => if at < 100 { Repeat.reached(1e-300) } else { lost })
  expect repeats_needed(trials, 0.1, 2, 10_000) == 1_172

  // 0.9 to the power of 66 is just under a thousandth.
  expect repeats_needed(trials, 1.0, 2, 10_000) == 66
}

test "the first trials are as many as the fewest repeats, or 8 if that's allowed" {
  expect more_trials([], 0.1, 20, 500) == 20
  expect more_trials([], 0.1, 2, 500) == 8
  expect more_trials([], 0.1, 2, 3) == 3
}

test "the trials double at most, until they're as many as the answer needs" {
  expect more_trials(uneven(100), 0.01, 20, 10_000) == 100
  expect more_trials(uneven(100), 0.01, 20, 130) == 30
  expect more_trials(uneven(100), 0.05, 20, 10_000) == 32 + 25
  expect more_trials(uneven(100), 0.1, 20, 10_000) == 0
}

test "it takes 32 trials to show that there's no spread" {
  expect more_trials(List.filled(8, Repeat.reached(1.0)), 0.1, 2, 500) == 24
  expect more_trials(List.filled(32, Repeat.reached(1.0)), 0.1, 2, 500) == 0
}
