// Sizes models whose searches take too long for the other tests, in the built package.
import odds { Options }
import ./support/checks { Wrong }
import ./support/samples { insurer, no_top, walk }

// Repeats that died out don't make a point too uncertain, so long as there are plenty of others.
fn check_insurer() {
  found =
    odds.curve(insurer(), 1, List.filled_by(3_000, at => F64(at + 1)), Options { repeats: 1_000 })
  reserve = "{found.size_for(0.0001)}"
  expected = "50: 0.00007452 with a standard error of 0.0000091, from 1000 repeats; "
    + "all runs died out in 17"

  if reserve != expected { fail Wrong { what: "the reserve is {reserve}" } }

  unsafe = found.size_for(1e-9) catch odds.TooUncertain(e) {
    if e.level != 516.0 { fail Wrong { what: "it failed with {e}" } }
    return
  }

  fail Wrong { what: "it chose {unsafe}" }
}

// It fills as fast as it drains, so it needs README.md's way out: the highest level as its event.
fn check_balanced_buffer() {
  found = odds.curve(walk(0.5, 100), 1, [10.0, 100.0])
  is_right = "{found}".lines() == [
    "10: 0.1001 with a standard error of 0.0011, from 20 repeats",
    "100: 0.009956 with a standard error of 0.000085, from 20 repeats",
  ]

  if not is_right { fail Wrong { what: "the curve is {found}" } }

  no_event = walk(0.5, no_top)
  endless = odds.curve(no_event, 1, [10.0, 100.0]) catch odds.TooManySteps(_) { return }
  fail Wrong { what: "with no event, the curve is {endless}" }
}

fn main() {
  check_insurer()
  check_balanced_buffer()
}
