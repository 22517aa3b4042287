// Runs the built package on events whose odds are near the smallest that an F64 can hold.
import odds { Model, Options, Status }
import random
import ./support/checks { Wrong }

fn up_or_down(edit position: Int, edit rng: random.Rng) {
  position += if rng.chance(0.1) { 1 } else { -1 }
}

fn height(position: Int) -> F64 { F64(position) }

fn between(position: Int, top: Int) -> Status {
  if position >= top { :reached } else if position <= 0 { :missed } else { :running }
}

fn walk(top: Int) -> Model<Int> {
  Model { start: 1, step: up_or_down, score: height, status: between(_, top) }
}

// From 0, it may jump to the event at -1. Otherwise it climbs until it falls to -2.
fn jump_or_climb(edit rung: Int, edit rng: random.Rng) {
  if rung == 0 {
    rung = if rng.chance(0.01) { -1 } else { 1 }
  } else {
    rung = if rng.chance(0.5) { rung + 1 } else { -2 }
  }
}

table climb_status(rung: Int) -> Status {
  -1   => :reached
  -2   => :missed
  else => :running
}

fn check_gives(model: Model<Int>, options: Options, expected: Str) {
  summary = odds.estimate(model, 1, options).summary
  if "{summary}" != expected { fail Wrong { what: "it gave {summary}" } }
}

fn check_refuses(top: Int, too_small: Int, reached: Int) {
  found = odds.estimate(walk(top), 1) catch odds.TooSmall(e) {
    is_right = e.repeats.count(repeat => repeat is :too_small) == too_small
      and e.repeats.count(repeat => repeat is :reached(_)) == reached
      and "{e}".contains("fell below 2.2e-308 in {too_small}.")
      and not "{e}".contains("more runs")

    if not is_right { fail Wrong { what: "it failed with {e}, from {e.repeats}" } }
    return
  }

  fail Wrong { what: "it gave {found.summary}" }
}

fn check_walk_curve() {
  found = odds.curve(walk(400), 1, [300.0, 323.0, 400.0])
  is_right = "{found.points[0]}"
      == "300: 3.452e-286 with a standard error of 1.2e-286, from 20 repeats"
    and found.points[1].chance is :too_small(repeats)
    and repeats.count(repeat => repeat is :too_small) == 11
    and repeats.count(repeat => repeat is :reached(_)) == 9
    and found.points[2].chance == :too_small(List.filled(20, odds.Repeat.too_small))
    and found.example_level == 300.0
    and found.examples.size == 3
    and found.examples.all(
      example => walk(400).replay(example.numbers).find(300) == example.numbers.size
    )

  if not is_right { fail Wrong { what: "the curve is {found}" } }
}

fn check_climb_curve(model: Model<Int>) {
  found =
    odds.curve(model, 1, [1.0, 3.0, 100.0, F64.infinity()], Options { runs: 100, repeats: 200 })
  is_right = "{found}".lines() == [
    "1: 1 with a standard error of 0, from 200 repeats",
    "3: 0.2534 with a standard error of 0.0025, from 200 repeats",
    "100: 0.009975 with a standard error of 0.0008, from 200 repeats",
    "Infinity: 0.009975 with a standard error of 0.0008, from 200 repeats; "
      + "the estimate fell below 2.2e-308 in 72",
  ]

  if not is_right { fail Wrong { what: "the curve is {found}" } }
}

fn main() {
  check_gives(
    walk(320),
    Options {},
    "2.257e-305 with a standard error of 6.5e-306, from 20 repeats",
  )

  climb = Model { start: 0, step: jump_or_climb, score: height, status: climb_status }
  check_gives(
    climb,
    Options { runs: 100, repeats: 200 },
    "0.009975 with a standard error of 0.0008, from 200 repeats; "
      + "the estimate fell below 2.2e-308 in 72",
  )

  check_refuses(top: 323, too_small: 11, reached: 9)
  check_refuses(top: 400, too_small: 20, reached: 0)

  check_walk_curve()
  check_climb_curve(climb)
}
