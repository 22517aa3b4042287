// Tests README.md's advice on how to write a deadline.
import random
import ./odds { Model, NoEstimate, Options, Status, TooManySteps, curve, estimate }

data Tosses { count: Int = 0, heads: Int = 0 }

fn toss(edit tosses: Tosses, edit rng: random.Rng) {
  tosses.count += 1
  if rng.chance(0.1) { tosses.heads += 1 }
}

fn heads_so_far(tosses: Tosses) -> F64 { F64(tosses.heads) }

// For a curve with no event.
fn within_12(tosses: Tosses) -> Status {
  if tosses.count > 12 { :missed } else { :running }
}

// For an estimate, or a curve with an event. The deadline is tested first.
fn nine_within_12(tosses: Tosses) -> Status {
  if tosses.count > 12 { :missed } else if tosses.heads >= 9 { :reached } else { :running }
}

fn coin() -> Model<Tosses> {
  Model { start: Tosses {}, step: toss, score: heads_so_far, status: within_12 }
}

const readme: Str = embed "README.md"
const this_file: Str = embed "deadlines.tests"

test "README.md shows the very deadlines that are tested here" {
  section = readme.cut_text("## Deadlines\n").1 else panic("there's no section on deadlines")
  code = section.split_text("```").get(1)?.strip_prefix("stet\n") else panic("it has no code")
  expect code.contains("fn within_12(") and code.contains("fn nine_within_12(")
  expect this_file.contains(code)
}

const levels = List.filled_by(12, at => F64(at + 1))

test "sizing within 12 tosses counts the twelfth" {
  found = curve(coin(), 1, levels)
  expect found.size_for(2e-6).level == 9.0
  expect "{found.points[7]}".starts_with("8: 0.000003301 with a standard error of 3.9e-7,")
}

test "the thirteenth toss is still taken, so `max_steps` has to allow for it" {
  model = Model { ..coin(), status: nine_within_12 }
  expect estimate(model, 1, Options { max_steps: 12 }) fails TooManySteps { limit: 12 }

  // The exact odds are 1.658e-7.
  found = estimate(model, 1, Options { max_steps: 13 })
  expect "{found.summary}".starts_with("1.591e-7 with a standard error of 3.1e-8,")
  expect found.examples.map(example => example.numbers.size) == [12, 12, 12]
}

fn missed_on_12(tosses: Tosses) -> Status {
  if tosses.count >= 12 { :missed } else { :running }
}

test "a model that misses on its twelfth toss gets the curve for 11" {
  found = curve(Model { ..coin(), status: missed_on_12 }, 1, levels)
  expect "{found.points[7]}".starts_with("8: 0.000001032 with a standard error of 1.4e-7,")
}

fn toss_as_listed(edit tosses: Tosses, edit _: random.Rng, are_heads: [Bool; 14]) {
  if are_heads[tosses.count] { tosses.heads += 1 }
  tosses.count += 1
}

test "whatever the tosses are, the first 12 count and no later one does" (are_heads: [Bool; 14]) {
  start = Tosses { heads: each(0..=9) }
  heads = start.heads + are_heads[..12].count(is_heads => is_heads)
  options = Options { runs: 2, repeats: 2, max_steps: 13 }

  no_event = Model { ..coin(), start, step: toss_as_listed(_, _, are_heads) }
  for point in curve(no_event, 1, levels, options).points {
    expect (point.chance is :estimated(_)) == (F64(heads) >= point.level)
  }

  with_event = Model { ..no_event, status: nine_within_12 }
  for point in curve(with_event, 1, levels, options).points {
    expect (point.chance is :estimated(_)) == (F64(heads) >= point.level or heads >= 9)
  }

  if heads >= 9 {
    expect estimate(with_event, 1, options).summary.probability == 1.0
  } else {
    expect estimate(with_event, 1, options) fails NoEstimate(_)
  }
}
