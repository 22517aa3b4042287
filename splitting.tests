import ./chains { Chain, ChainScore, chain_model, chain_odds, winding_chain }
import ./ranges { FewRuns }
import ./runs { numbers_of }
import ./test/support/samples { ladder, no_limit, walk }

fn played(model: Model<Int>, size: RunCount, seed: u64) -> Repeat {
  var population = Population.new(model, size, no_limit, random.new(seed))
  population.play(model)
}

fn flat(_: Int) -> F64 { 7.0 }

test "an event that's certain has an estimate of exactly 1" {
  expect played(walk(1.0, 9), 5, 1) == :reached(1.0)
  expect played(Model { ..walk(0.0, 9), start: 9 }, 5, 1) == :reached(1.0)
}

test "runs that are all tied die out, at the score that they got to" {
  expect played(walk(0.0, 9), 5, 1) == :died_out(1.0)
  expect played(Model { ..walk(0.1, 30), score: flat }, 50, 1) == :died_out(7.0)
  expect played(Model { ..walk(1.0, 9), start: 0 }, 5, 1) == :died_out(none)
}

test "with a flat score, the estimate is just the share of runs that reached the event" (
  seed: u64,
) {
  model = Model { ..walk(0.5, 2), score: flat }
  var population = Population.new(model, 64, no_limit, random.new(seed))
  hits = population.runs.count(run => plain_path(run, model).last() == 2)
  expect population.play(model) == :reached(F64(hits) / 64.0)
}

test "a repeat goes on from a few survivors, however many runs are dropped at once" {
  model = walk(0.0005, 2)
  var seen = Set<Int>()
  for seed in 0..20 {
    var population = Population.new(model, 2_048, no_limit, random.new(seed))
    hits = population.runs.count(run => plain_path(run, model).last() == 2)
    expect population.play(model)
      == if hits == 0 { :died_out(1.0) } else { :reached(F64(hits) / 2_048.0) }

    seen.add(hits)
  }

  expect seen.has(0) and seen.has(1) and seen.has(2)
}

test "an estimate that's too small for an F64 doesn't become 0" {
  expect played(ladder(0.5, 900), 40, 1) is :reached(estimate) and 0.0 < estimate < 1e-250
  expect played(ladder(0.5, 1_000_000), 40, 1) == :too_small
}

// Returns a ranking of these runs, whose weight has been halved so many times.
fn halved(times: Int, entries: [Entry]) -> Ranking {
  var ranking = Ranking.new()
  for entry in entries { ranking.add(entry) }
  for _ in 0..times {
    for entry in entries { ranking.add(Entry { ..entry, best: :missed }) }
    _ = ranking.drop_worst()
  }

  ranking
}

test "an estimate is too small just when it's below 2.2e-308" {
  // One round is left, and the limit is half of the weight before it.
  model = walk(0.5, 2)
  limit = 2.2250738585072014e-308
  var seen = Set<Int>()
  for seed in 0..20 {
    var population = Population.new(model, 16, no_limit, random.new(seed))
    population.ranking = halved(1_021, population.ranking.entries())
    hits = population.runs.count(run => plain_path(run, model).last() == 2)
    expect population.play(model)
      == if hits < 8 { :too_small } else { :reached(F64(hits) / 8.0 * limit) }

    seen.add(hits)
  }

  expect seen.has(7) and seen.has(8) and seen.has(9)
}

// The plain view of a run: its whole path, from the start.
fn plain_numbers(run: Run<Int>, model: Model<Int>) -> List<u64> {
  numbers_of(run.path_toward(model, :event))
}

fn plain_path(run: Run<Int>, model: Model<Int>) -> List<Int> {
  model.replay(plain_numbers(run, model))
}

// A state of a chain as a number, where -1 is a miss and 99 is the event.
fn plain_score(chain: Chain, state: Int) -> Int {
  if chains.is_running(state) { return chain.scores[state] }
  if state == chains.event { 99 } else { -1 }
}

test "each round does what the rules say of whole paths" (chain: Chain, size: FewRuns, seed: u64) {
  model = chain_model(chain)
  var population = Population.new(model, size, no_limit, random.new(seed)), weight = 1.0
  loop {
    numbers = population.runs.map(run => plain_numbers(run, model))
    scores = numbers.map(path => model.replay(path).map(state => plain_score(chain, state)))
    bests = scores.map(path => path.max() else panic("a path has its start"))
    worst = bests.min() else panic("there are runs")
    tied = bests.count(best => best == worst)

    ending = population.play_round(model)
    if tied == size {
      if worst == 99 {
        expect ending is some(:reached(estimate)) and (estimate - weight).abs() <= 1e-12 * weight
      } else {
        expect ending == :died_out(F64(worst))
      }

      return
    }

    expect ending is none
    weight *= 1.0 - F64(tied) / F64(size)
    for at, run in population.runs {
      now = plain_numbers(run, model)
      if bests[at] > worst {
        expect now == numbers[at]
        continue
      }

      // It shares the numbers of some survivor up to its first better state, and not one more.
      first = model.replay(now).find_where(state => plain_score(chain, state) > worst)
        else panic("a branch is no better than the run that it replaced")

      expect numbers.any(parent => parent.first_items(first) == now[..first])
      expect now.size == first or not numbers.any(parent => parent.has(now[first]))
    }
  }
}

test "a repeat is its rounds, with nothing done between them" {
  model = ladder(0.5, 6)
  var whole = Population.new(model, each(2, 10_000), no_limit, random.new(1))
  var by_rounds = copy whole, ending: Repeat? = none
  while ending is none { ending = by_rounds.play_round(model) }
  expect whole.play(model) == ending
  expect whole.paths(model, 10_000) == by_rounds.paths(model, 10_000)
}

test "each survivor is as likely as any other to be a parent" {
  model = ladder(0.95, 1_000)
  var chosen = [0, 0, 0]
  for seed in 0..3_000 {
    var population = Population.new(model, 4, no_limit, random.new(seed))
    paths = population.runs.map(run => plain_numbers(run, model))
    by_height = List.filled_by(4, at => at).sorted_by(at => paths[at].size)
    if paths[by_height[0]].size == paths[by_height[1]].size { continue }

    _ = population.play_round(model)
    branch = plain_numbers(population.runs[by_height[0]], model)
    parent = by_height[1..].find_where(at => paths[at][0] == branch[0])
      else panic("a branch has no parent")

    chosen[parent] += 1
  }

  // The standard deviation of each count is about 25.
  expect chosen.sum() > 2_500 and chosen.all(count => (count - chosen.sum() / 3).abs() <= 100)
}

test "in a large population too, parents are spread evenly over the survivors" {
  model = ladder(0.5, 1_000)
  var population = Population.new(model, 20_000, no_limit, random.new(1))
  survivors = population.runs.count(run => plain_numbers(run, model).size > 1)
  _ = population.play_round(model)

  var families = Map<u64, Int>()
  for run in population.runs { families.increment(plain_numbers(run, model)[0]) }
  expect families.size == survivors

  // An uneven choice leaves more of them childless. The standard deviation is about 31.
  childless = families.count((_, members) => members == 1)
  expected = F64(survivors) * (1.0 - 1.0 / F64(survivors)).powi(20_000 - survivors)
  expect (F64(childless) - expected).abs() <= 125.0
}

test "no branch gets the random numbers of an earlier run, from any round" {
  // The event is out of reach, so every run ends with a fall of its own.
  model = ladder(0.5, 1_000)
  var population = Population.new(model, 10_000, no_limit, random.new(1))
  var falls = Set<u64>(), made = 10_000
  for round in 1..=6 {
    paths = population.runs.map(run => plain_numbers(run, model))
    for path in paths { falls.add(path[path.size - 1]) }
    expect falls.size == made

    made += paths.count(path => path.size == round)
    expect population.play_round(model) is none
  }
}

// A fair mean is more than five standard errors out less than once in a million tries.
fn is_right_on_average(model: Model<Int>, size: RunCount, repeats: Int, exact: F64) -> Bool {
  var total = 0.0, squares = 0.0
  for seed in 0..repeats {
    estimate = if played(model, size, u64(seed)) is :reached(found) { found } else { 0.0 }
    total += estimate
    squares += (estimate - exact) * (estimate - exact)
  }

  error = squares.sqrt() / F64(repeats)
  (total / F64(repeats) - exact).abs() <= 5.0 * error and error <= 0.02 * exact
}

test "the estimate is right on average, even with few runs and scores that tie or mislead" {
  scores: [ChainScore; 5] = each([0, 1, 2, 3, 3], [3, 2, 1, 0, 0], [0, 3, 0, 2, 1], [1, 1, 1, 1, 1])
  chain = winding_chain(scores)
  expect is_right_on_average(chain_model(chain), each(2, 3, 10), 20_000, chain_odds(chain))
}

// Plays one round at a time, until every run's whole path has a state at the level or above.
fn plainly_played(edit population: Population<Int>, chain: Chain, level: Int) -> Repeat {
  model = chain_model(chain)
  loop {
    all_pass = population.runs.all(run => {
      plain_path(run, model).any(state => plain_score(chain, state) >= level)
    })

    if all_pass { return :reached(population.ranking.weight) }
    if population.play_round(model) is some(ending) { return ending }
  }
}

// No state of a chain scores 4, so only the event passes that.
type ChainLevel = Int where 0 <= it <= 4

test "a repeat stops as soon as its runs all pass the level, and their paths end where they do" (
  chain: Chain,
  level: ChainLevel,
  size: FewRuns,
  seed: u64,
) {
  model = chain_model(chain)
  goal = Goal.level(F64(level))
  var population = Population.new(model, size, no_limit, random.new(seed)), plain = copy population
  ending = population.play(model, goal)
  expect ending == plainly_played(edit plain, chain, level)
  if ending is not :reached(_) { return }

  var paths = Set<List<u64>>()
  for run in plain.runs {
    first = plain_path(run, model).find_where(state => plain_score(chain, state) >= level)
      else panic("every run has passed the level")

    paths.add(plain_numbers(run, model)[..first])
  }

  expect population.paths(model, size, goal).map(legs => numbers_of(legs)) == paths.keys()
}
