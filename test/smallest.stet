// Runs the built package on events whose odds are near the smallest that an F64 can hold.
import odds { Model, Options }
import ./support/checks { Wrong }
import ./support/samples { jump_or_climb, walk }

fn check_gives(model: Model<Int>, options: Options, expected: Str) {
  summary = odds.estimate(model, 1, options).summary
  if "{summary}" != expected { fail Wrong { what: "it gave {summary}" } }
}

fn check_refuses(top: Int, too_small: Int, reached: Int) {
  found = odds.estimate(walk(0.1, top), 1) catch odds.TooSmall(e) {
    is_right = e.repeats.count(repeat => repeat is :too_small) == too_small
      and e.repeats.count(repeat => repeat is :reached(_)) == reached
      and "{e}".contains("fell below 2.2e-308 in {too_small}.")
      and not "{e}".contains("more runs")

    if not is_right { fail Wrong { what: "it failed with {e}, from {e.repeats}" } }
    return
  }

  fail Wrong { what: "it gave {found.summary}" }
}

fn check_walk_curve() {
  found = odds.curve(walk(0.1, 400), 1, [300.0, 323.0, 400.0])
  is_right = "{found.points[0]}"
      == "300: 3.452e-286 with a standard error of 1.2e-286, from 20 repeats"
    and found.points[1].chance is :too_small(repeats)
    and repeats.count(repeat => repeat is :too_small) == 11
    and repeats.count(repeat => repeat is :reached(_)) == 9
    and found.points[2].chance == :too_small(List.filled(20, odds.Repeat.too_small))
    and found.example_level == 300.0
    and found.examples.size == 3
    and found.examples.all(
      example => walk(0.1, 400).replay(example.numbers).find(300) == example.numbers.size
    )

  if not is_right { fail Wrong { what: "the curve is {found}" } }
}

fn check_climb_curve() {
  levels = [1.0, 3.0, 100.0, F64.infinity()]
  found = odds.curve(jump_or_climb(), 1, levels, Options { runs: 100, repeats: 200 })
  is_right = "{found}".lines() == [
    "1: 1 with a standard error of 0, from 200 repeats",
    "3: 0.2534 with a standard error of 0.0025, from 200 repeats",
    "100: 0.009975 with a standard error of 0.0008, from 200 repeats",
    "Infinity: 0.009975 with a standard error of 0.0008, from 200 repeats; "
      + "the estimate fell below 2.2e-308 in 72",
  ]

  if not is_right { fail Wrong { what: "the curve is {found}" } }
}

fn main() {
  check_gives(
    walk(0.1, 320),
    Options {},
    "2.257e-305 with a standard error of 6.5e-306, from 20 repeats",
  )

  check_gives(
    jump_or_climb(),
    Options { runs: 100, repeats: 200 },
    "0.009975 with a standard error of 0.0008, from 200 repeats; "
      + "the estimate fell below 2.2e-308 in 72",
  )

  check_refuses(top: 323, too_small: 11, reached: 9)
  check_refuses(top: 400, too_small: 20, reached: 0)

  check_walk_curve()
  check_climb_curve()
}
