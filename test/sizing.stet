// Sizes models whose searches take too long for the other tests, in the built package.
import odds { Model, Options, Status }
import random
import ./support/checks { Wrong }

data Year { loss: F64 = 0.0, months: Int = 0 }

fn pay_claims(edit year: Year, edit rng: random.Rng) {
  year.loss += (1.0 - rng.float()).pow(-1.0 / 3.0) - 2.0
  year.months += 1
}

fn loss_of(year: Year) -> F64 { year.loss }

fn year_status(year: Year) -> Status {
  if year.months > 12 { :missed } else { :running }
}

// Repeats that died out don't make a point too uncertain, so long as there are plenty of others.
fn check_insurer() {
  insurer = Model { start: Year {}, step: pay_claims, score: loss_of, status: year_status }
  found =
    odds.curve(insurer, 1, List.filled_by(3_000, at => F64(at + 1)), Options { repeats: 1_000 })
  reserve = "{found.size_for(0.0001)}"
  expected = "50: 0.00007452 with a standard error of 0.0000091, from 1000 repeats; "
    + "all runs died out in 17"

  if reserve != expected { fail Wrong { what: "the reserve is {reserve}" } }

  unsafe = found.size_for(1e-9) catch odds.TooUncertain(e) {
    if e.level != 516.0 { fail Wrong { what: "it failed with {e}" } }
    return
  }

  fail Wrong { what: "it chose {unsafe}" }
}

fn arrive_or_leave(edit packets: Int, edit rng: random.Rng) {
  packets += if rng.chance(0.5) { 1 } else { -1 }
}

fn fullness(packets: Int) -> F64 { F64(packets) }

fn until_empty(packets: Int) -> Status {
  if packets == 0 { :missed } else { :running }
}

fn until_empty_or_100(packets: Int) -> Status {
  if packets >= 100 { :reached } else if packets == 0 { :missed } else { :running }
}

// It fills as fast as it drains, so it needs README.md's way out: the highest level as its event.
fn check_balanced_buffer() {
  buffer = Model { start: 1, step: arrive_or_leave, score: fullness, status: until_empty_or_100 }
  found = odds.curve(buffer, 1, [10.0, 100.0])
  is_right = "{found}".lines() == [
    "10: 0.1001 with a standard error of 0.0011, from 20 repeats",
    "100: 0.009956 with a standard error of 0.000085, from 20 repeats",
  ]

  if not is_right { fail Wrong { what: "the curve is {found}" } }

  no_event = Model { ..buffer, status: until_empty }
  endless = odds.curve(no_event, 1, [10.0, 100.0]) catch odds.TooManySteps(_) { return }
  fail Wrong { what: "with no event, the curve is {endless}" }
}

fn main() {
  check_insurer()
  check_balanced_buffer()
}
