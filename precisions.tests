import math
import sim
import tasks
import ./chains { Chain, chain_model }
import ./odds { NoEstimate, TooSmall, estimate, estimate_to_precision }
import ./ranges { FewRuns, Small }
import ./test/support/samples { always_nan, buffer, counter, ladder, no_limit, no_top }

// Trials of 1 and 3 units in turn, whose standard deviation is about half of their mean.
fn uneven(count: Size, unit: F64 = 0.125) -> List<Repeat> {
  List.filled_by(count, at => Repeat.reached(if at % 2 == 0 { unit } else { 3.0 * unit }))
}

test "the repeats go by the square of the spread over the precision, at any scale" {
  trials = uneven(100, each(0.125, 1e-9, 1e-200, 3e-308))

  // That's 1.3 * (0.25 * 100 / 99) / precision^2, rounded up.
  expect repeats_needed(trials, 0.1, 2, 10_000) == 33
  expect repeats_needed(trials, 0.01, 2, 10_000) == 3_283
}

test "the repeats stay between the fewest and the most" {
  expect repeats_needed(uneven(100), 1.0, 20, 500) == 20
  expect repeats_needed(uneven(100), each(0.01, 1e-200, 5e-324), 20, 500) == 500
}

test "trials that agree need only the fewest, for any precision" {
  trials = List.filled(each(3, 32, 49), Repeat.reached(each(1.0, 0.1, 3e-308)))
  expect repeats_needed(trials, each(1.0, 5e-324), 2, 500) == 2
}

test "if no trial reaches the event, the most are needed, unless an opening one is too small" {
  expect repeats_needed([:died_out(4.0), :died_out(none)], 1.0, 2, 500) == 500
  expect not should_give_up([:died_out(4.0), :died_out(none)])
  expect should_give_up([:died_out(4.0), :too_small])

  died_out = List.filled(500, Repeat.died_out(4.0))
  expect decide(died_out[..31] + [:too_small], 1.0, 2, 500) == :stop(2)
  expect decide(died_out[..32] + [:too_small], 1.0, 2, 500) == :play(33)
  expect decide(died_out[..32] + [:too_small] + died_out[33..], 1.0, 2, 500) == :stop(500)
}

test "a trial that was lost counts as 0, and a loose precision still gets enough for an estimate" {
  lost = each(Repeat.died_out(1.0), Repeat.too_small)
  trials = List.filled_by(1_000, at => if at < 100 { Repeat.reached(1e-300) } else { lost })
  expect repeats_needed(trials, 0.1, 2, 10_000) == 1_172

  // 0.9 to the power of 66 is just under a thousandth.
  expect repeats_needed(trials, 1.0, 2, 10_000) == 66
}

test "the first trials are as many as the fewest repeats, or 8 if that's allowed" {
  expect decide([], 0.1, 20, 500) == :play(20)
  expect decide([], 0.1, 2, 500) == :play(8)
  expect decide([], 0.1, 2, 3) == :play(3)
}

test "the trials double at most, until they're as many as the answer needs" {
  expect decide(uneven(100), 0.01, 20, 10_000) == :play(100)
  expect decide(uneven(100), 0.01, 20, 130) == :play(30)
  expect decide(uneven(100), 0.05, 20, 10_000) == :play(32 + 25)
  expect decide(uneven(100), 0.1, 20, 10_000) == :stop(33)
}

test "it takes 32 trials to show that there's no spread" {
  expect decide(List.filled(8, Repeat.reached(1.0)), 0.1, 2, 500) == :play(24)
  expect decide(List.filled(32, Repeat.reached(1.0)), 0.1, 2, 500) == :stop(2)
}

test "a precision that the fewest repeats plainly meet gets no more" {
  set_time_limit(120s)
  found = estimate_to_precision(buffer(), 1, 0.5)
  expect "{found.summary}" == "9.218e-10 with a standard error of 3.2e-11, from 20 repeats"
  expect found.meets_precision
  expect found.examples.map(example => example.numbers.size) == [77, 69, 99]

  more = estimate_to_precision(buffer(), 1, 0.5, Options { repeats: 50 })
  expect "{more.summary}" == "9.3e-10 with a standard error of 2e-11, from 50 repeats"
}

test "a precision that's out of reach gets the most repeats, and is still answered" {
  set_time_limit(120s)
  (max_repeats, expected) = each(
    (100, "9.225e-10 with a standard error of 1.5e-11, from 100 repeats"),
    (20, "9.218e-10 with a standard error of 3.2e-11, from 20 repeats"),
  )

  found = estimate_to_precision(buffer(), 1, 0.0001, Options {}, max_repeats)
  expect "{found.summary}" == expected and not found.meets_precision
}

test "no trials are played if the fewest and the most repeats are equal" {
  // The answer's repeats all stop within this limit, but one of the trials doesn't.
  options = Options { max_steps: 350 }
  expect "{estimate_to_precision(buffer(), 1, 0.5, options, max_repeats: 20).summary}"
    == "9.218e-10 with a standard error of 3.2e-11, from 20 repeats"

  expect estimate_to_precision(buffer(), 1, 0.5, options, max_repeats: 21) fails TooManySteps(e)
    and e.limit == 350
}

test "the seeds -1 and 2^64 - 1 give the same answer to a precision" {
  found = estimate_to_precision(buffer(top: 10), -1, 0.01)
  expect estimate_to_precision(buffer(top: 10), (1 << 64) - 1, 0.01) == found
  expect "{found.summary}" == "0.0009815 with a standard error of 0.00001, from 101 repeats"
  expect not found.meets_precision
}

test "a start that's at the event meets any precision with the fewest repeats" {
  found = estimate_to_precision(Model { ..buffer(), start: 30 }, 1, each(0.0001, 5e-324))
  expect "{found.summary}" == "1 with a standard error of 0, from 20 repeats"
  expect found.meets_precision
}

test "trials that all die out get the most repeats, which are 10,000 by default" {
  expect estimate_to_precision(counter(), 1, 0.1, max_repeats: 100) fails NoEstimate { repeats }
    and repeats == List.filled(100, Repeat.died_out(4.0))

  expect estimate_to_precision(counter(), 1, 0.1, Options { runs: 2 }) fails NoEstimate(e)
    and e.repeats.size == 10_000
}

test "an event that's too rare to express gets the fewest repeats" {
  options = Options { runs: 40, repeats: 2 }
  expect estimate_to_precision(ladder(0.5, 1_200), 1, 0.1, options, 3) fails TooSmall { repeats }
    and repeats == List.filled(2, Repeat.too_small)
}

test "a climb with no event fails after the fewest repeats" {
  climb = ladder(0.5, no_top)
  expect estimate_to_precision(climb, 1, 0.1, Options { runs: 100 }, 40) fails TooSmall { repeats }
    and repeats == List.filled(20, Repeat.too_small)
}

test "if only a trial reached the event, the failure may hold fewer than the most repeats" {
  expect estimate_to_precision(ladder(1e-4, 1), 245, 0.5) fails NoEstimate(e)
    and e.repeats.size == 28
}

test "a run that's too long, or a score of NaN, fails the call" {
  expect estimate_to_precision(counter(), 1, 0.1, Options { max_steps: 4 }) fails TooManySteps {
    limit: 4,
  }

  expect estimate_to_precision(Model { ..buffer(), score: always_nan }, 1, 0.1) fails ScoreIsNan {}
}

test "a standard error of exactly the precision meets it" {
  // If one of two repeats dies out, the standard error equals the probability.
  options = Options { runs: 2, repeats: 2 }
  var ties = 0
  for seed in 0..20 {
    found = estimate_to_precision(ladder(0.3, 1), seed, 1.0, options, 2) catch NoEstimate(_) {
      continue
    }

    if found.summary.standard_error != found.summary.probability { continue }

    ties += 1
    expect found.meets_precision
    expect not estimate_to_precision(ladder(0.3, 1), seed, 1.0 - 1e-16, options, 2).meets_precision
  }

  expect ties > 0
}

test "more than 10,000 repeats can be asked for without giving a most" {
  (precision, is_met) = each((0.5, true), (0.001, false))
  found = estimate_to_precision(buffer(top: 4), 1, precision, Options { runs: 10, repeats: 10_001 })
  expect found.meets_precision == is_met
  expect "{found.summary}"
    == "0.0667 with a standard error of 0.00048, from 10001 repeats; all runs died out in 223"
}

// This goes past the 10,000 that are the usual most.
type UpTo12000 = Int where 2 <= it <= 12_000

test "any options can be used without a most, which is then 10,000 or the fewest" (
  drawn: UpTo12000,
) {
  // Every repeat dies out at once, so the answer gets the most.
  model = Model { ..counter(), start: 5 }
  repeats = each(drawn, 12_002 - drawn)
  expect estimate_to_precision(model, 1, 0.1, Options { runs: 2, repeats }) fails NoEstimate(e)
    and e.repeats.size == max(repeats, 10_000)
}

test "a precision outside its range, or a most below the fewest, is a caller's mistake" {
  sim.allow_panics(1)
  (precision, most) = each((0.0, 20), (-0.1, 20), (1.0000001, 20), (F64.nan(), 20), (0.1, 19))
  expect tasks.isolated(() => {
    _ = estimate_to_precision(counter(), 1, precision, max_repeats: most) catch _ { return }
  }) fails _
}

test "a most that's given is never raised, even if it's the usual default" {
  sim.allow_panics(1)
  options = Options { runs: 2, repeats: 10_001 }
  expect tasks.isolated(() => {
    _ = estimate_to_precision(counter(), 1, 0.1, options, each(10_000, 0)) catch _ { return }
  }) fails _
}

type Percent = Int where 1 <= it <= 100
type FewRepeats = Int where 2 <= it <= 12
type Extra = Int where 0 <= it <= 100

test "the answer is an ordinary estimate, with from the fewest to the most repeats" (
  chain: Chain,
  seed: u64,
  percent: Percent,
  runs: FewRuns,
  fewest: FewRepeats,
  extra: Extra,
  examples: Small,
) {
  model = chain_model(chain)
  precision = F64(percent) / 100.0
  options = Options { runs, repeats: fewest, examples }
  most = fewest + extra
  found = estimate_to_precision(model, seed, precision, options, most) catch NoEstimate(lost) {
    expect fewest <= lost.repeats.size <= most
    expect estimate(model, seed, Options {
      ..options,
      repeats: lost.repeats.size,
    }) fails NoEstimate(e) and e == lost

    return
  }

  summary = found.summary
  plain = estimate(model, seed, Options { ..options, repeats: summary.repeats.size })
  expect summary == plain.summary and found.examples == plain.examples
  expect fewest <= summary.repeats.size <= most
  expect found.meets_precision == (summary.standard_error <= precision * summary.probability)
}

// Returns how the answer's repeats ended, whether or not any reached the event.
fn endings(
  model: Model<Int>,
  seed: i128,
  precision: Precision,
  options: Options,
  most: Size,
) -> List<Repeat> {
  found = estimate_to_precision(model, seed, precision, options, most) catch NoEstimate(e) {
    return e.repeats
  }

  found.summary.repeats
}

fn emptiness(packets: Int) -> F64 { -F64(packets) }

test "the answer is right on average, with two runs or a misleading score" {
  set_time_limit(120s)
  model = each(buffer(top: 3), Model { ..buffer(top: 3), score: emptiness })
  answers = List.filled_by(2_000, seed => {
    repeats = endings(model, seed, 0.4, Options { runs: 2, repeats: 2 }, 60)
    math.sum_of(repeats, repeat => if repeat is :reached(odds) { odds } else { 0.0 })
      / F64(repeats.size)
  })

  mean = math.exact_sum(answers) / 2_000.0
  error = math.sum_of(answers, answer => (answer - mean).powi(2)).sqrt() / 2_000.0
  expect (mean - 1.0 / 7.0).abs() <= 4.0 * error and error <= 0.012 / 7.0
}

test "most seeds meet the precision, with about as many repeats as it needs" {
  // A repeat's spread is half of its mean, so 5% takes 100 repeats.
  var met = 0
  for seed in 0..100 {
    found = estimate_to_precision(ladder(0.5, 1), seed, 0.05, Options { runs: 4, repeats: 2 })
    expect 50 <= found.summary.repeats.size <= 200
    if found.meets_precision { met += 1 }
  }

  expect met >= 90
}

test "when most repeats die out, a loose precision seldom leaves me without an estimate" {
  var without = 0
  for seed in 0..300 {
    repeats = endings(ladder(0.02, 1), seed, 1.0, Options { runs: 2, repeats: 2 }, 10_000)
    if repeats.all(repeat => repeat is :died_out(_)) { without += 1 }
  }

  expect without <= 6
}

test "a limit on steps fails the call or changes nothing, even if only a trial outlasts it" {
  options = Options { runs: 3, repeats: 2, max_steps: no_limit }
  var only_trials = 0, answered = 0
  for seed in 0..60 {
    unlimited = endings(buffer(top: 4), seed, 0.5, options, 100)
    limited = Options { ..options, max_steps: 13 }
    found = endings(buffer(top: 4), seed, 0.5, limited, 100) catch TooManySteps(e) {
      expect e.limit == 13
      if estimate(buffer(top: 4), seed, Options { ..limited, repeats: unlimited.size }) succeeds {
        only_trials += 1
      }

      continue
    }

    expect found == unlimited
    answered += 1
  }

  expect only_trials > 0 and answered > 0
}

// Asks for trials as a call does, and returns how many were played and the answer's repeats.
fn trials_and_repeats(all: [Repeat], fewest: Size, most: Size) -> (Size, Size) {
  var played: Size = 0
  loop {
    match decide(all[..played], 0.1, fewest, most) {
      :play(more) => played += more
      :stop(repeats) => return (played, repeats)
    }
  }
}

const some_endings: [Repeat; 4] = [:too_small, :died_out(1.0), :died_out(2.0), :reached(0.5)]

type Position = Int where 0 <= it <= 45
type Fewest = Int where 2 <= it <= 40

test "with no sign of the event, trials stop early just when an opening one is too small" (
  usual: Small,
  unusual: [(Position, Small); 3],
  fewest: Fewest,
  extra: Extra,
) {
  var all = List.filled(200, some_endings[usual])
  for (at, ending) in unusual[..each(0..=3)] { all[at] = some_endings[ending] }
  most = fewest + extra

  // README.md promises the fewest repeats and 8, or 32 if they all end alike, up to the most.
  var opening = min(max(fewest, 8), most)
  if all[..opening].count(trial => trial == all[0]) == opening {
    opening = min(max(fewest, 32), most)
  }

  (played, repeats) = trials_and_repeats(all, fewest, most)
  if fewest == most {
    expect (played, repeats) == (0, most)
    return
  }

  expect opening <= played <= most and fewest <= repeats <= played
  if all[..opening].has(:too_small) and not all[..opening].has(:reached(0.5)) {
    expect (played, repeats) == (opening, fewest)
  } else if not all[..played].has(:reached(0.5)) {
    expect (played, repeats) == (most, most)
  }
}
