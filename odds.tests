import math
import random
import tasks
import ./chains { Chain, chain_model, chain_odds }
import ./ranges { FewRuns, ManyRepeats, Small, SomeExamples }
import ./runs { numbers_of }
import ./splitting { Population, RunCount }
import ./test/support/samples { buffer, counter, ladder, nan_at_25, no_limit, walk }

// The gambler's ruin formula.
fn walk_odds(up: F64, top: Int) -> F64 {
  ratio = (1.0 - up) / up
  (ratio - 1.0) / (ratio.powi(top) - 1.0)
}

fn agrees(found: Estimate, exact: F64) -> Bool {
  summary = found.summary
  (summary.probability - exact).abs() <= 4.0 * summary.standard_error
    and summary.standard_error <= 0.1 * exact
}

test "a buffer that overflows about once in a billion runs" {
  expect agrees(estimate(walk(1.0 / 3.0, 30), 1), walk_odds(1.0 / 3.0, 30))
}

// Every term makes a new best, so the scores hardly ever tie.
data Total { sum: F64, terms: Int }

fn add_term(edit total: Total, edit rng: random.Rng) {
  total.sum -= (1.0 - rng.float()).ln()
  total.terms += 1
  if rng.chance(0.5) { total.terms = -1 }
}

fn sum_of(total: Total) -> F64 { total.sum }

fn total_status(total: Total) -> Status {
  if total.sum > 40.0 { :reached } else if total.terms < 0 { :missed } else { :running }
}

test "a score that's continuous" {
  // A geometric number of exponential terms adds up to an exponential with twice their mean.
  start = Total { sum: 0.0, terms: 0 }
  model = Model { start, step: add_term, score: sum_of, status: total_status }
  expect agrees(estimate(model, 1, Options { runs: 300 }), (-20.0).exp())
}

fn toss(edit heads: List<Bool>, edit rng: random.Rng) { heads.push(rng.chance(0.5)) }

fn tails(heads: [Bool]) -> Int { heads.count(is_head => not is_head) }

fn lead(heads: List<Bool>) -> F64 { F64(heads.size - 3 * tails(heads)) }

fn tosses_status(heads: List<Bool>) -> Status {
  if tails(heads) > 2 { :missed } else if heads.size == 40 { :reached } else { :running }
}

test "a state that owns memory, and a deadline: at most 2 tails in 40 tosses" {
  model = Model<List<Bool>> { start: [], step: toss, score: lead, status: tosses_status }
  found = estimate(model, 1, Options { runs: 500 })
  expect agrees(found, (1.0 + 40.0 + 780.0) / 2.0.powi(40))
  expect found.examples.size == 3
  for example in found.examples {
    states = model.replay(example.numbers)
    expect states.last() is some(heads) and heads.size == 40 and tails(heads) <= 2
  }
}

test "the standard error says how far off estimates really are" {
  var squares = 0.0
  for seed in 0..200 {
    summary = estimate(ladder(0.5, 10), seed, Options { runs: 100 }).summary
    squares += ((summary.probability - 1.0 / 1024.0) / summary.standard_error).powi(2)
  }

  // With 20 repeats, Student's distribution has a variance of 19 / 17.
  expect 0.8 < squares / 200.0 < 1.6
}

test "a seed decides the answer, and no two repeats share their random numbers" {
  model = ladder(0.5, 20)
  options = Options { runs: 101, repeats: 5 }
  first = estimate(model, 1, options)
  expect estimate(model, 1, options) == first
  expect estimate(model, 1, Options { ..options, repeats: 2 }).summary.repeats
    == first.summary.repeats[..2]

  both = first.summary.repeats + estimate(model, 2, options).summary.repeats
  expect both.all(repeat => both.count(other => other == repeat) == 1)
}

test "an event that's possible, but never reached, gets no probability" {
  expect estimate(ladder(1e-9, 2), 1, Options { repeats: 2 }) fails NoEstimate {
    repeats: [:died_out(_), :died_out(_)],
  }
}

test "the mean stays right when most repeats die out" {
  found = estimate(ladder(0.5, 5), 1, Options { runs: 2, repeats: 5_000 })
  expect found.summary.died_out() > 2_500 and agrees(found, 1.0 / 32.0)
}

test "any chain's summary is the plain mean and spread of its repeats" (chain: Chain, seed: u64) {
  found = estimate(chain_model(chain), seed, Options { runs: 4, repeats: 25 }) catch NoEstimate(_) {
    return
  }

  summary = found.summary
  estimates = summary.repeats.map(repeat => if repeat is :reached(odds) { odds } else { 0.0 })
  mean = math.exact_sum(estimates) / 25.0
  spread = (math.sum_of(estimates, odds => (odds - mean).powi(2)) / 24.0).sqrt()
  expect (summary.probability - mean).abs() <= 1e-12 * mean
  expect (summary.spread - spread).abs() <= 1e-12 * mean
  expect (summary.standard_error - spread / 5.0).abs() <= 1e-12 * mean
}

test "a score of NaN is refused, even far into the search" {
  expect estimate(Model { ..ladder(0.5, 30), score: nan_at_25 }, 1) fails ScoreIsNan {}
}

test "a score of NaN is refused, even if only a few repeats meet it" {
  model = Model { ..walk(0.99, 27), start: 26, score: nan_at_25 }
  expect estimate(model, 1, Options { runs: 2, repeats: 2 }) succeeds
  expect estimate(model, 1, Options { runs: 2, repeats: 500 }) fails ScoreIsNan {}
}

test "the limit counts a branch's whole path, and allows its last step" {
  climb = ladder(0.5, 60)
  found = estimate(climb, 1, Options { max_steps: 60 })
  expect "{found.summary}" == "8.719e-19 with a standard error of 5.3e-20, from 20 repeats"
  expect found == estimate(climb, 1)
  expect found.examples.map(example => example.numbers.size) == [60, 60, 60]
  expect estimate(climb, 1, Options { max_steps: 59 }) fails TooManySteps { limit: 59 }
}

test "a run may miss on its last allowed step, but one that's cut off isn't a miss" {
  expect estimate(counter(), 1, Options { max_steps: 5 }) fails NoEstimate { repeats }
    and repeats == List.filled(20, Repeat.died_out(4.0))

  expect estimate(counter(), 1, Options { max_steps: 4 }) fails TooManySteps { limit: 4 }
}

test "a run that's still going after its last step is too long, whatever it would score" {
  model = Model { ..ladder(1.0, 30), score: nan_at_25 }
  expect estimate(model, 1, Options { max_steps: 24 }) fails TooManySteps { limit: 24 }
  expect estimate(model, 1, Options { max_steps: 25 }) fails ScoreIsNan {}
}

test "a failure doesn't wait for all the later repeats" {
  options = Options { repeats: 10_000_000, examples: each(0, 3, 50), max_steps: 1_000 }
  expect estimate(walk(1.0, 5_000), 1, options) fails TooManySteps { limit: 1_000 }
}

// From 1, it usually goes to the event at 30. But it may go to 25 or to 2, and stay there.
fn rarely_stick(edit position: Int, edit rng: random.Rng, one_in: Int) {
  if position != 1 { return }
  position = if rng.below(one_in) > 0 { 30 } else if rng.chance(0.5) { 25 } else { 2 }
}

test "of several repeats that fail, the earliest gives its failure" {
  one_in = each(3, 2_000)
  model = Model { ..walk(1.0, 30), step: rarely_stick(_, _, one_in), score: nan_at_25 }
  options = Options { runs: 2, repeats: 8_000, examples: each(3, 50), max_steps: 3 }
  var seen = Set<Text>()
  for seed in 0..12 {
    earliest = first_failure(model, seed, options) else panic("no repeat failed")
    expect estimate(model, seed, options) fails e and "{e}" == earliest
    seen.add(earliest)
  }

  expect seen.size == 2
}

fn ending_of(model: Model<Int>, size: RunCount, max_steps: Size, take rng: random.Rng) -> Repeat {
  var population = Population.new(model, size, max_steps, rng)
  population.play(model)
}

// Plays one repeat at a time, and returns the text of the first failure.
fn first_failure(model: Model<Int>, seed: Int, options: Options) -> Text? {
  for index in 0..options.repeats {
    rng = random.stream(seed, index)
    _ = ending_of(model, options.runs, options.max_steps, rng) catch e { return "{e}" }
  }

  none
}

// A model's state, with the number of steps on the whole path to it.
data Timed { state: Int, steps: Int }

// Follows the model, but scores NaN if it's still running after the last allowed step. So it finds
// the runs that are too long without the package's own count.
fn with_alarm(model: Model<Int>, limit: Int) -> Model<Timed> {
  Model {
    start: Timed { state: model.start, steps: 0 },
    step: timed_step(_, _, model),
    score: score_or_alarm(_, model, limit),
    status: timed_status(_, model),
  }
}

fn timed_step(edit timed: Timed, edit rng: random.Rng, model: Model<Int>) {
  model.step(edit timed.state, edit rng)
  timed.steps += 1
}

fn score_or_alarm(timed: Timed, model: Model<Int>, limit: Int) -> F64 {
  if timed.steps >= limit { F64.nan() } else { model.score(timed.state) }
}

fn timed_status(timed: Timed, model: Model<Int>) -> Status { model.status(timed.state) }

test "a limit fails the call just when some run outlasts it, and otherwise changes nothing" (
  chain: Chain,
  runs: FewRuns,
  seed: u64,
) {
  model = chain_model(chain)
  unlimited = Options { runs, repeats: 3, max_steps: no_limit }

  var limited = Options { ..unlimited, max_steps: 1 }
  while estimate(with_alarm(model, limited.max_steps), seed, unlimited) fails ScoreIsNan {} {
    expect estimate(model, seed, limited) fails TooManySteps(e) and e.limit == limited.max_steps
    limited.max_steps += 1
  }

  found = estimate(model, seed, unlimited) catch NoEstimate(without) {
    expect estimate(model, seed, limited) fails NoEstimate(e) and e == without
    return
  }

  expect estimate(model, seed, limited) == found
}

test "an example replays by hand from its numbers, and reaches the event" (seed: u64) {
  model = walk(0.4, 12)
  found = estimate(model, seed, Options { runs: 60, repeats: 2, examples: 5 })
  expect found.examples.size == 5
  for example in found.examples {
    var states: List<Int> = [1]
    for at, number in example.numbers {
      expect 0 < states[at] < 12
      var rng = random.new(number)
      states.push(states[at] + if rng.chance(0.4) { 1 } else { -1 })
    }

    expect model.replay(example.numbers) == states and states.last() == 12
  }
}

test "any chain's examples replay, and there's no estimate without one" (chain: Chain, seed: u64) {
  model = chain_model(chain)
  found = estimate(model, seed, Options { runs: 3, repeats: 4, examples: 12 }) catch e {
    expect e is NoEstimate(_)
    return
  }

  expect chain_odds(chain) > 0.0 and not found.examples.is_empty()
  expect Set.of(found.examples.map(example => example.numbers)).size == found.examples.size
  for example in found.examples { expect model.replay(example.numbers).last() == chains.event }
}

test "the first examples come from different repeats" {
  found = estimate(walk(0.3, 20), 1, Options { runs: 50, repeats: 4, examples: 4 })
  numbers = found.examples.flat_map(example => example.numbers)
  expect found.examples.size == 4 and Set.of(numbers).size == numbers.size
}

fn add_letter(edit word: Text, edit rng: random.Rng) {
  word += if rng.below(4) == 0 { "a" } else { "b" }
}

fn letters_in(word: Text) -> F64 { F64(word.size) }

fn word_status(word: Text) -> Status {
  if word.contains("b") { :missed } else if word.size == 10 { :reached } else { :running }
}

test "examples with different numbers may pass through the same states" {
  model = Model<Text> { start: "", step: add_letter, score: letters_in, status: word_status }
  found = estimate(model, 1)

  // The exact odds are 9.537e-7.
  expect "{found.summary}" == "9.293e-7 with a standard error of 3.2e-8, from 20 repeats"
  expect found.examples.size == 3
  expect Set.of(found.examples.map(example => example.numbers)).size == 3
  for example in found.examples {
    expect model.replay(example.numbers) == List.filled_by(11, size => "a".repeat(size))
  }
}

test "a seed's paths stay the same" {
  paths = estimate(buffer(), 1).examples.map(example => example.numbers)
  expect paths.map(numbers => (numbers.size, numbers[0], numbers[numbers.size - 1])) == [
    (77, 7927446171207426315, 16818756066370381956),
    (69, 14366021079993902095, 4442422328234408173),
    (99, 7329584393320329174, 4722544776722384783),
  ]
}

test "the number of examples doesn't change the estimate" {
  options = Options { runs: 10, repeats: 2, examples: 0 }
  without = estimate(ladder(0.9, 3), 1, options)
  all = estimate(ladder(0.9, 3), 1, Options { ..options, examples: 1 << 56 })
  expect without.examples.is_empty() and 2 <= all.examples.size <= 20
  expect without.summary == all.summary
}

// A state that takes a lot of memory, which its steps don't touch.
data Laden { rung: Int, load: List<u8> }

fn carry(edit laden: Laden, edit rng: random.Rng, chance: F64) {
  laden.rung = if rng.chance(chance) { laden.rung + 1 } else { -1 }
}

fn rung_of(laden: Laden) -> F64 { F64(laden.rung) }

fn laden_status(laden: Laden, top: Int) -> Status {
  if laden.rung >= top { :reached } else if laden.rung < 0 { :missed } else { :running }
}

fn missed_at_top(laden: Laden, top: Int) -> Status {
  if laden_status(laden, top) == :running { :running } else { :missed }
}

type LargeState = Int where 10_000 <= it <= 50_000
type LongPath = Int where 2_000 <= it <= 5_000

test "a call needs memory for its runs' states and its examples' numbers, and no more" (
  bytes: LargeState,
  steps: LongPath,
  runs: FewRuns,
  examples: Small,
  seed: u64,
) {
  // About one run in five falls, so some of the paths are branches.
  start = Laden { rung: 0, load: List.filled(bytes, u8(0)) }
  step_chance = 1.0 - 0.2 / F64(steps)
  model = Model {
    start,
    step: carry(_, _, step_chance),
    score: rung_of,
    status: laden_status(_, steps),
  }

  options = Options { runs, repeats: 4, examples }
  is_estimate = each(true, false)

  // That's 6 MB or so at most, and a state for each step of one path would be at least 20 MB.
  memory = 1_000_000 + 2 * (options.repeats * runs * bytes + examples * steps * 8)
  tasks.isolated(limits: tasks.Limits { memory }, () => {
    if is_estimate {
      _ = estimate(model, seed, options) catch NoEstimate(_) { return }
    } else {
      // No run passes the higher level, so some repeats are played again for the lower one's paths.
      no_event = Model { ..model, status: missed_at_top(_, steps) }
      _ = curve(no_event, seed, [F64(steps - 1), F64(steps)], options)
    }
  })
}

// Keeps every path of every repeat that reaches the event, and lists each one's first path, then
// each one's second, and so on.
fn all_paths_in_turn(model: Model<Int>, seed: u64, options: Options) -> List<List<u64>> {
  var paths = List<(Int, List<u64>)>()
  for index in 0..options.repeats {
    var population =
      Population.new(model, options.runs, options.max_steps, random.stream(seed, index))
    if population.play(model) is not :reached(_) { continue }
    for turn, legs in population.paths(model, options.runs) { paths.push((turn, numbers_of(legs))) }
  }

  paths.sorted_by(path => path.0).map(path => path.1)
}

test "the examples are the ones that keeping every path would give" (
  chain: Chain,
  runs: FewRuns,
  repeats: ManyRepeats,
  examples: SomeExamples,
  seed: u64,
) {
  model = chain_model(chain)
  options = Options { runs, repeats, examples }
  all = all_paths_in_turn(model, seed, options)
  found = estimate(model, seed, options) catch NoEstimate(_) {
    expect all.is_empty()
    return
  }

  expect found.examples.map(example => example.numbers) == all.first_items(examples)
}

fn rarely_begin(edit rung: Int, edit rng: random.Rng) {
  rung = if rung > 1 or rng.chance(0.002) { rung + 1 } else { 0 }
}

test "when nearly all the repeats die out, the few others give all the examples" {
  model = Model { ..ladder(1.0, 2), step: rarely_begin }
  options = Options { runs: 8, repeats: 400, examples: each(1, 7, 8, 9, 16) }
  seed = u64(each(0..10))
  found = estimate(model, seed, options)
  expect found.summary.died_out() > 380 and found.examples.size == options.examples
  expect found.examples.map(example => example.numbers)
    == all_paths_in_turn(model, seed, options).first_items(options.examples)
}

test "a start that's at the event is its own, only example" {
  found = estimate(Model { ..walk(0.5, 4), start: 4 }, 1)
  expect found.summary.probability == 1.0
  expect found.examples == [Example { numbers: [] }]
}

// In order, with neighbors that rounding, clamping or losing the sign would tie or swap.
const awkward_scores = [
  -F64.infinity(),
  -1e300,
  -5.0,
  -1.0,
  -5e-324,
  0.0,
  5e-324,
  1.2,
  1.2000000000000002,
  1.9,
  F64.max_value(),
  F64.infinity(),
]

fn awkward_score(position: Int) -> F64 { awkward_scores[position - 1] }

test "only the order of the scores matters, however close, negative or large they are" {
  model = walk(0.4, awkward_scores.size + 1)
  options = Options { runs: 100, repeats: 3 }
  expect estimate(Model { ..model, score: awkward_score }, 1, options)
    == estimate(model, 1, options)
}

fn always(_: Int, score: F64) -> F64 { score }

test "a repeat that dies out reports the very score that the model gave" {
  score = awkward_scores[each(0..awkward_scores.size)]
  model = Model { ..walk(0.0, 5), score: always(_, score) }
  expect estimate(model, 1, Options { runs: 2, repeats: 2 }) fails NoEstimate { repeats }
    and repeats == [:died_out(score), :died_out(score)]
}

test "each repeat has exactly as many runs as were asked for" {
  // Every run reaches the event in one step, with a number of its own, and so is an example.
  runs = each(2, 3, 1_001, 70_001)
  found = estimate(walk(1.0, 2), 1, Options { runs, repeats: 2, examples: 1 << 56 })
  expect found.examples.size == 2 * runs
}

fn first_example(seed: i128) -> Example {
  estimate(walk(1.0, 2), seed, Options { runs: 2, repeats: 2 }).examples[0]
}

test "each of a seed's low 64 bits counts, and no other does" (seed: u64) {
  example = first_example(seed)
  for bit in 0..64 { expect first_example(seed ^ (u64(1) << bit)) != example }
  expect first_example(i128(seed) + (1 << 64)) == example
  expect first_example(i128(seed) - (1 << 64)) == example
}

test "no two of very many repeats share a random number" {
  repeats = 70_001
  found = estimate(walk(1.0, 2), 1, Options { runs: 2, repeats, examples: 1 << 56 })
  expect Set.of(found.examples.map(example => example.numbers[0])).size == 2 * repeats
}

test "the defaults are the ones that README.md gives" {
  expect Options {} == Options { runs: 1_000, repeats: 20, examples: 3, max_steps: 10_000_000 }
}
