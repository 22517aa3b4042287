// Sizes models whose searches take too long for the other tests, in the built package.
import odds { Model, Options, Status }
import random

data Wrong { what: Text }

data Year { loss: F64 = 0.0, months: Int = 0 }

fn pay_claims(edit year: Year, edit rng: random.Rng) {
  year.loss += (1.0 - rng.float()).pow(-1.0 / 3.0) - 2.0
  year.months += 1
}

fn loss_of(year: Year) -> F64 { year.loss }

fn year_status(year: Year) -> Status {
  if year.months > 12 { :missed } else { :running }
}

// Repeats that died out don't make a point too uncertain, so long as there are plenty of others.
fn check_insurer() {
  insurer = Model { start: Year {}, step: pay_claims, score: loss_of, status: year_status }
  found =
    odds.curve(insurer, 1, List.filled_by(3_000, at => F64(at + 1)), Options { repeats: 1_000 })
  reserve = "{found.size_for(0.0001)}"
  expected = "50: 0.00007452 with a standard error of 0.0000091, from 1000 repeats; "
    + "all runs died out in 17"

  if reserve != expected { fail Wrong { what: "the reserve is {reserve}" } }

  unsafe = found.size_for(1e-9) catch odds.TooUncertain(e) {
    if e.level != 516.0 { fail Wrong { what: "it failed with {e}" } }
    return
  }

  fail Wrong { what: "it chose {unsafe}" }
}

fn main() { check_insurer() }
