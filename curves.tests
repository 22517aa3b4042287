import random
import ./chains { Chain, ChainScore, chain_model, chain_odds, winding_chain }
import ./models { Model }
import ./odds { Options, ScoreIsNan, TooManySteps, curve, estimate }
import ./ranges { FewRuns, ManyRepeats, SomeExamples }
import ./runs { numbers_of }
import ./splitting { Population }
import ./test/support/samples { buffer, counter, insurer, ladder, nan_at_25, no_top, walk }

fn one_to(top: Int) -> List<F64> { List.filled_by(top, at => F64(at + 1)) }

fn summary_of(point: Point) -> Summary {
  point.summary() else panic("{point.level} has no summary")
}

test "the buffer's odds at each of 30 levels" {
  points = curve(buffer(), 1, one_to(30)).points
  expect points.map(point => point.level) == one_to(30)
  expect [1, 2, 11, 20, 30].map(level => "{summary_of(points[level - 1])}") == [
    "1 with a standard error of 0, from 20 repeats",
    "0.3368 with a standard error of 0.0039, from 20 repeats",
    "0.0004841 with a standard error of 0.000013, from 20 repeats",
    "9.384e-7 with a standard error of 2.6e-8, from 20 repeats",
    "9.218e-10 with a standard error of 3.2e-11, from 20 repeats",
  ]

  for point in points {
    summary = summary_of(point)
    exact = 1.0 / (2.0.pow(point.level) - 1.0)
    expect (summary.probability - exact).abs() <= 4.0 * summary.standard_error
  }

  expect curve(buffer(), 1, [20.0, 11.0, 10.5, 20.0]).points
    == [Point { ..points[10], level: 10.5 }, points[10], points[19]]
}

test "the seeds -1 and 2^64 - 1 give the same curve" {
  found = curve(buffer(), -1, [10.0])
  expect curve(buffer(), (1 << 64) - 1, [10.0]) == found
  expect "{found}" == "10: 0.0009914 with a standard error of 0.000023, from 20 repeats"
}

test "a model needn't have an event" {
  points = curve(buffer(no_top), 1, one_to(40)).points
  expect "{summary_of(points[39])}" == "9.027e-13 with a standard error of 3e-14, from 20 repeats"
}

test "a repeat that dies out keeps the levels that it passed, and a miss passes none" {
  points = curve(counter(), 1, [0.0, 4.0, 4.5, 5.0]).points
  for point in points[..2] {
    expect summary_of(point).repeats == List.filled(20, Repeat.reached(1.0))
  }

  for point in points[2..] {
    expect point.chance == :died_out(List.filled(20, Repeat.died_out(4.0)))
    expect point.summary() is none
  }
}

test "each point counts only the repeats that died out short of its own level" {
  points = curve(walk(0.001, 4), 1, [2.0, 3.0, 4.0]).points
  expect points.map(point => "{summary_of(point)}") == [
    "0.0008 with a standard error of 0.00017, from 20 repeats; all runs died out in 8",
    "0.00000125 with a standard error of 2.9e-7, from 20 repeats; all runs died out in 9",
    "1.9e-9 with a standard error of 6.4e-10, from 20 repeats; all runs died out in 12",
  ]
}

test "a level that's too small to express doesn't spoil the lower ones" {
  [low, high] = curve(ladder(0.5, 2_000), 1, [500.0, 1_500.0], Options {
    runs: 40,
    repeats: 2,
  }).points else panic("there are two levels")

  expect summary_of(low).repeats.all(repeat => repeat is :reached(_))
  expect high.chance == :too_small([:too_small, :too_small])
}

test "with the highest level as its event, a balanced buffer gets the right odds of each level" {
  top = each(2, 7, 30)
  for point in curve(walk(0.5, top), 1, one_to(top), Options { runs: 200 }).points {
    summary = summary_of(point)
    expect (summary.probability - 1.0 / point.level).abs() <= 4.0 * summary.standard_error
    expect summary.standard_error <= 0.05 / point.level
  }
}

test "the search stops at the highest level, but a run doesn't" {
  model = Model { ..ladder(0.5, 30), score: nan_at_25 }
  options = Options { runs: 20, repeats: 2 }
  expect curve(model, 1, [2.0, 5.0], options) succeeds
  expect curve(model, 1, [2.0, 26.0], options) fails ScoreIsNan {}
  expect curve(Model { ..ladder(1.0, 30), score: nan_at_25 }, 1, [2.0]) fails ScoreIsNan {}
  expect curve(counter(), 1, [0.0], Options { max_steps: 5 }) succeeds
  expect curve(counter(), 1, [0.0], Options { max_steps: 4 }) fails TooManySteps { limit: 4 }
}

fn never_scored(_: Int) -> F64 { panic("a run was played") }

test "no levels, or a NaN among them, is refused before any run is played" {
  model = Model { ..buffer(), score: never_scored }
  expect curve(model, 1, []) fails NoLevels {}
  expect curve(model, 1, [3.0, F64.nan()]) fails LevelIsNan {}
  expect "{NoLevels {}}" == "a curve needs at least one level, and none was given"
  expect "{LevelIsNan {}}" == "a level was NaN, so no score can be compared with it"
}

test "a start at the event passes every level, and one that has missed passes none" {
  for point in curve(Model { ..buffer(), start: 30 }, 1, [5.0, 1_000.0]).points {
    expect "{summary_of(point)}" == "1 with a standard error of 0, from 20 repeats"
  }

  for point in curve(Model { ..buffer(), start: 0 }, 1, [-F64.infinity(), 0.0, 5.0]).points {
    expect point.chance == :died_out(List.filled(20, Repeat.died_out(none)))
  }
}

test "0 and -0 are one level, which is given as 0" {
  levels: List<F64> = each([0.0, -0.0], [-0.0, 0.0], [-0.0])
  expect curve(buffer(), 1, levels).points.map(point => point.level.bits()) == [0.0.bits()]
}

fn infinite_from_3(position: Int) -> F64 {
  if position >= 3 { F64.infinity() } else { F64(position) }
}

test "an infinite score passes an infinite level" {
  options = Options { runs: 50, repeats: 2 }
  found = curve(Model { ..buffer(), score: infinite_from_3 }, 1, [F64.infinity()], options)
  expect summary_of(found.points[0]).repeats.all(repeat => repeat is :reached(odds) and odds > 0.05)
}

// A chain's scores are 0 to 3. These fall on them, between them and beyond them.
const chain_levels = [-F64.infinity(), -0.0, 0.0, 0.5, 1.0, 2.0, 2.5, 3.0, 4.0, F64.infinity()]

type Pick = Int where 0 <= it <= 9

fn picked(first: Pick, others: [Pick]) -> List<F64> {
  ([first] + others).map(pick => chain_levels[pick])
}

test "a level's point is the same whichever other levels are asked for" (
  chain: Chain,
  first: Pick,
  others: List<Pick>,
  runs: FewRuns,
  seed: u64,
) {
  model = chain_model(chain)
  options = Options { runs, repeats: 5 }
  levels = picked(first, others)
  points = curve(model, seed, levels, options).points
  expect points.all(point => levels.has(point.level))
  for at in 1..points.size { expect points[at - 1].level < points[at].level }
  for level in levels {
    expect points.has(curve(model, seed, [level], options).points[0])
  }
}

test "the probabilities never rise with the level" (chain: Chain, runs: FewRuns, seed: u64) {
  points = curve(chain_model(chain), seed, chain_levels, Options { runs, repeats: 7 }).points
  chances =
    points.map(point => if point.summary() is some(found) { F64(found.probability) } else { 0.0 })
  expect chances[0] == 1.0 and chances.reversed().is_sorted()
}

test "a level that only the event passes gets the estimate's summary" (
  chain: Chain,
  runs: FewRuns,
  seed: u64,
) {
  model = chain_model(chain)
  options = Options { runs, repeats: 5 }
  expected = Chance.estimated(estimate(model, seed, options).summary) catch NoEstimate(e) {
    :died_out(e.repeats)
  }

  points = curve(model, seed, chain_levels, options).points
  expect points.last_items(2).map(point => point.chance) == [expected, expected]
}

// The chance that a chain passes a level, worked out with no random numbers.
fn chain_odds_of(chain: Chain, level: F64) -> F64 {
  if F64(chain.scores[0]) >= level { return 1.0 }

  var shortened = copy chain
  for edit moves in shortened.moves {
    for edit move in moves {
      if chains.is_running(move) and F64(chain.scores[move]) >= level { move = chains.event }
    }
  }

  chain_odds(shortened)
}

test "each point is right on average, even with few runs and scores that tie or mislead" {
  scores: [ChainScore; 5] = each([0, 1, 2, 3, 3], [0, 3, 0, 2, 1], [1, 0, 0, 3, 2])
  chain = winding_chain(scores)
  options = Options { runs: each(2, 3, 10), repeats: 20_000 }
  for point in curve(chain_model(chain), 1, one_to(4), options).points {
    summary = summary_of(point)
    exact = chain_odds_of(chain, point.level)
    expect (summary.probability - exact).abs() <= 5.0 * summary.standard_error
    expect summary.standard_error <= 0.02 * exact
  }
}

test "the text has a line for each point" {
  expect "{curve(counter(), 1, [4.5, -F64.infinity(), 4.0])}".lines() == [
    "-Infinity: 1 with a standard error of 0, from 20 repeats",
    "4: 1 with a standard error of 0, from 20 repeats",
    "4.5: none of 20 repeats passed this level; all runs died out in 20. That doesn't show that "
      + "it's impossible: try more runs, or a score that rises in smaller steps",
  ]

  expect "{curve(buffer(), 1, one_to(30))}".ends_with(
    "\n30: 9.218e-10 with a standard error of 3.2e-11, from 20 repeats"
  )
}

test "the line of a level that's too small says so, and not that it's impossible" {
  point = Point {
    level: 323.0,
    chance: chance_from([:reached(1e-300), :too_small, :died_out(9.0)]),
  }

  expect "{point}"
    == "323: no probability can be given from 3 repeats; all runs died out in 1; the estimate fell "
      + "below 2.2e-308 in 1. Passing this level may be too rare to express. That doesn't show that "
      + "it's impossible"
}

// Whether the curve has three examples for this level, and each ends on first getting there.
fn has_three_to(found: Curve, model: Model<Int>, level: Int) -> Bool {
  found.example_level == F64(level) and found.examples.size == 3 and found.examples.all(example => {
    model.replay(example.numbers).find(level) == example.numbers.size
  })
}

test "the examples end on first getting to the highest level" {
  expect has_three_to(curve(buffer(), 1, [20.0, 11.0, 10.5, 20.0]), buffer(), 20)
  expect has_three_to(curve(buffer(no_top), 1, one_to(40)), buffer(no_top), 40)
}

test "the examples are for the highest level that has a probability" {
  expect has_three_to(curve(counter(), 1, [0.0, 4.0, 4.5, 5.0]), counter(), 4)

  // Some repeats pass the middle level, but too few to give it a probability.
  model = ladder(0.5, 2_000)
  found = curve(model, 1, [500.0, 1_005.0, 1_500.0], Options { runs: 40, repeats: 6 })
  expect found.points[1].chance is :too_small(repeats)
    and repeats.any(repeat => repeat is :reached(_))
  expect has_three_to(found, model, 500)
}

test "with no examples asked for, a curve still names their level, and has the same points" {
  found = curve(buffer(), 1, [11.0, 20.0], Options { examples: 0 })
  expect found.examples.is_empty() and found.example_level == 20.0
  expect found.points == curve(buffer(), 1, [11.0, 20.0]).points
  expect "{found}".lines() == [
    "11: 0.0004841 with a standard error of 0.000013, from 20 repeats",
    "20: 9.384e-7 with a standard error of 2.6e-8, from 20 repeats",
  ]
}

test "a start that passes the level is the only example" {
  levels: List<F64> = each([0.0], [0.0, 5.0])
  found = curve(counter(), 1, levels)
  expect found.example_level == 0.0 and found.examples == [Example { numbers: [] }]
}

test "if no level has a probability, there are no examples" {
  found = curve(Model { ..buffer(), start: 0 }, 1, [-F64.infinity(), 5.0])
  expect found.example_level is none and found.examples.is_empty()
}

test "the examples of a level that only the event passes are the estimate's" {
  options = Options { runs: 50, repeats: 4, examples: 9 }
  expect curve(buffer(12), 1, [3.0, 99.0], options).examples
    == estimate(buffer(12), 1, options).examples
}

fn passes(chain: Chain, state: Int, level: F64) -> Bool {
  state == chains.event or (chains.is_running(state) and F64(chain.scores[state]) >= level)
}

// Keeps the whole path of every run in every repeat that passes the level, and cuts it there. It
// lists each repeat's first path, then each one's second, and so on.
fn all_paths_in_turn(chain: Chain, level: F64, seed: u64, options: Options) -> List<List<u64>> {
  model = chain_model(chain)
  var paths = List<(Int, List<u64>)>()
  for index in 0..options.repeats {
    var population =
      Population.new(model, options.runs, options.max_steps, random.stream(seed, index))
    if population.play(model, :level(level)) is not :reached(_) { continue }

    var cut = Set<List<u64>>()
    for legs in population.paths(model, options.runs) {
      numbers = numbers_of(legs)
      first = model.replay(numbers).find_where(state => passes(chain, state, level))
        else panic("every run has passed the level")

      cut.add(numbers[..first])
    }

    for turn, path in cut.keys() { paths.push((turn, path)) }
  }

  Set.of(paths.sorted_by(path => path.0).map(path => path.1)).keys()
}

test "the examples are the ones that keeping every path would give" (
  chain: Chain,
  first: Pick,
  others: List<Pick>,
  has_event: Bool,
  runs: FewRuns,
  repeats: ManyRepeats,
  examples: SomeExamples,
  seed: u64,
) {
  // Without an event, the highest levels usually have no probability.
  var used = copy chain
  for edit moves in used.moves {
    for edit move in moves {
      if move == chains.event and not has_event { move = chains.miss }
    }
  }

  options = Options { runs, repeats, examples }
  found = curve(chain_model(used), seed, picked(first, others), options)
  expect found.example_level == found.points.last_where(point => point.summary() is not none)?.level

  all = if found.example_level is some(level) {
    all_paths_in_turn(used, level, seed, options)
  } else {
    []
  }

  expect found.examples.map(example => example.numbers) == all.first_items(examples)
}

fn rarely_begin(edit count: Int, edit rng: random.Rng) {
  count = if count > 0 or rng.chance(0.002) { count + 1 } else { 5 }
}

test "when few repeats pass the examples' level, those few give all the examples" {
  model = Model { ..counter(), step: rarely_begin }
  options = Options { runs: 8, repeats: 400, examples: each(1, 7, 16) }
  seed = each(0..5)
  found = curve(model, seed, [0.0, 3.0, 9.0], options)
  expect summary_of(found.points[1]).died_out() > 380 and found.examples.size == options.examples
  expect found.examples == curve(model, seed, [3.0], options).examples
}

test "sizing gives the lowest level that meets the target, with its margin" {
  found = curve(buffer(), 1, one_to(30))
  expect found.size_for(1.0) == found.points[0]
  expect found.size_for(1e-8).level == 27.0 and found.size_for(1e-9).level == 30.0

  expect summary_of(found.points[29]).probability < 9.5e-10
  expect found.size_for(9.5e-10) fails TargetNotMet(e)
    and "{e}"
      == "no level's probability plus two standard errors is at most 9.5e-10: try higher levels "
        + "or more repeats"

  endless = curve(buffer(no_top), 1, one_to(40))
  expect endless.size_for(9.5e-10).level == 31.0

  // This is README.md's example.
  expect "{endless.size_for(1e-9)}"
    == "30: 9.218e-10 with a standard error of 3.2e-11, from 20 repeats"
}

test "a level without a probability is never chosen, or called safe" {
  found = curve(counter(), 1, [0.0, 4.0, 4.5, 5.0])
  expect found.size_for(1.0).level == 0.0
  expect found.size_for(0.5) fails TargetUndecided(e)
    and e.level == 4.5
    and "{e}"
      == "no level was shown to meet the target of 0.5, and 4.5 is the lowest level without a "
        + "probability. That doesn't show that the level is safe"
}

// Returns a curve with these repeats for the levels from 1 up.
fn curve_of(levels: [List<Repeat>]) -> Curve {
  points =
    List.filled_by(levels.size, at => Point { level: F64(at + 1), chance: chance_from(levels[at]) })
  Curve { points, example_level: none, examples: [] }
}

test "a margin that's exactly the target meets it, even if higher levels' margins are larger" {
  // The margins are 1, 0.5, 0.75 and 0.375.
  found = curve_of([
    [:reached(1.0), :reached(1.0)],
    [:reached(0.5), :reached(0.5)],
    [:reached(0.5), :died_out(2.0)],
    [:reached(0.25), :died_out(2.0)],
    [:too_small, :died_out(2.0)],
  ])

  expect found.size_for(0.5).level == 2.0
  expect found.size_for(F64.from_bits(0.5.bits() - 1)) fails TooUncertain(e) and e.level == 4.0
  expect found.size_for(0.3) fails TargetUndecided(e) and e.level == 5.0
}

// Returns a curve with these probabilities and standard errors for the levels from 1 up.
fn curve_by_hand(odds: [(Probability, F64)]) -> Curve {
  points = List.filled_by(odds.size, at => {
    (probability, standard_error) = odds[at]
    summary = Summary { probability, spread: 0.0, standard_error, repeats: [] }
    Point { level: F64(at + 1), chance: :estimated(summary) }
  })

  Curve { points, example_level: none, examples: [] }
}

test "a standard error of exactly a quarter of the probability is accepted" {
  expect curve_by_hand([(0.25, 0.0625), (0.125, 0.01)]).size_for(0.5).level == 1.0
}

test "a point that's too uncertain is refused, and a higher one isn't given in its place" {
  found = curve_by_hand([(0.25, each(0.07, F64.from_bits(0.0625.bits() + 1))), (0.125, 0.01)])
  expect found.size_for(0.5) fails TooUncertain(e) and e.level == 1.0
  expect found.size_for(0.2).level == 2.0
  expect found.size_for(0.1) fails TargetNotMet(_)
}

test "the quarter isn't rounded, even for the smallest probabilities" {
  found = curve_by_hand([(F64.from_bits(7), F64.from_bits(2))])
  expect found.size_for(1.0) fails TooUncertain(_)
}

test "an insurer isn't given a reserve whose odds are too uncertain" {
  found = curve(insurer(), 1, one_to(3_000))
  expect "{found.points[7]}".starts_with("8: 0.008369 with a standard error of 0.00065,")
  expect "{found.points[25]}".starts_with("26: 0.0004699 with a standard error of 0.00016,")
  expect "{found.points[121]}".starts_with("122: 2.789e-10 with a standard error of 2.4e-10,")

  expect found.size_for(0.01).level == 8.0
  expect found.size_for(0.001) fails TooUncertain(e) and e.level == 26.0 and e.target == 0.001
  expect found.size_for(1e-9) fails TooUncertain(e)
    and e.level == 122.0
    and "{e}"
      == "122 is the lowest level that seems to meet the target of 1e-9, but its odds are too "
        + "uncertain to size by. That doesn't show that the level is safe: try more runs or repeats"
}

type Halvings = Int where 0 <= it <= 1_000

test "a level is never chosen if one repeat outweighs all the others" (
  others: [u8; 19],
  halvings: Halvings,
  target_halvings: Halvings,
) {
  unit = 0.5.powi(halvings) / 8_192.0
  repeats = others.map(n => if n == 0 { Repeat.died_out(0.0) } else { :reached(F64(n) * unit) })
  outlier = Repeat.reached(F64(others.sum(n => Int(n)) + 1) * unit)
  expect curve_of([repeats + [outlier]]).size_for(0.5.powi(target_halvings)) fails _
}
