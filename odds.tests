import ./samples { ladder, walk }

// The gambler's ruin formula.
fn walk_odds(up: F64, top: Int) -> F64 {
  ratio = (1.0 - up) / up
  (ratio - 1.0) / (ratio.powi(top) - 1.0)
}

fn agrees(summary: Summary, exact: F64) -> Bool {
  (summary.probability - exact).abs() <= 4.0 * summary.standard_error
    and summary.standard_error <= 0.1 * exact
}

test "a buffer that overflows about once in a billion runs" {
  expect agrees(estimate(walk(1.0 / 3.0, 30), 1), walk_odds(1.0 / 3.0, 30))
}

// Every term makes a new best, so the scores hardly ever tie.
data Total { sum: F64, terms: Int }

fn add_term(edit total: Total, edit rng: random.Rng) {
  total.sum -= (1.0 - rng.float()).ln()
  total.terms += 1
  if rng.chance(0.5) { total.terms = -1 }
}

fn sum_of(total: Total) -> F64 { total.sum }

fn total_status(total: Total) -> Status {
  if total.sum > 40.0 { :reached } else if total.terms < 0 { :missed } else { :running }
}

test "a score that's continuous" {
  // A geometric number of exponential terms adds up to an exponential with twice their mean.
  start = Total { sum: 0.0, terms: 0 }
  model = Model { start, step: add_term, score: sum_of, status: total_status }
  expect agrees(estimate(model, 1, Options { runs: 300 }), (-20.0).exp())
}

test "the standard error says how far off estimates really are" {
  var squares = 0.0
  for seed in 0..200 {
    summary = estimate(ladder(0.5, 10), seed, Options { runs: 100 })
    squares += ((summary.probability - 1.0 / 1024.0) / summary.standard_error).powi(2)
  }

  // With 20 repeats, Student's distribution has a variance of 19 / 17.
  expect 0.8 < squares / 200.0 < 1.6
}

test "a seed decides the answer, and no two repeats share their random numbers" {
  model = ladder(0.5, 20)
  options = Options { runs: 101, repeats: 5 }
  first = estimate(model, 1, options)
  expect estimate(model, 1, options) == first
  expect estimate(model, 1, Options { ..options, repeats: 2 }).repeats == first.repeats[..2]

  both = first.repeats + estimate(model, 2, options).repeats
  expect both.all(repeat => both.count(other => other == repeat) == 1)
}

test "an event that's possible, but never reached, gets no probability" {
  expect estimate(ladder(1e-9, 2), 1, Options { repeats: 2 }) fails NoEstimate {
    repeats: [:died_out(_), :died_out(_)],
  }
}

test "the mean stays right when most repeats die out" {
  summary = estimate(ladder(0.5, 5), 1, Options { runs: 2, repeats: 5_000 })
  expect summary.died_out() > 2_500 and agrees(summary, 1.0 / 32.0)
}

fn nan_near_the_top(position: Int) -> F64 {
  if position == 25 { F64.nan() } else { F64(position) }
}

test "a score of NaN is refused, even far into the search" {
  expect estimate(Model { ..ladder(0.5, 30), score: nan_near_the_top }, 1) fails ScoreIsNan {}
}
