// Tests README.md's advice on how to write a deadline.
import random
import ./odds { Model, Status, curve }

data Tosses { count: Int = 0, heads: Int = 0 }

fn toss(edit tosses: Tosses, edit rng: random.Rng) {
  tosses.count += 1
  if rng.chance(0.1) { tosses.heads += 1 }
}

fn heads_so_far(tosses: Tosses) -> F64 { F64(tosses.heads) }

fn within_12(tosses: Tosses) -> Status {
  if tosses.count >= 12 { :missed } else { :running }
}

fn coin() -> Model<Tosses> {
  Model { start: Tosses {}, step: toss, score: heads_so_far, status: within_12 }
}

const levels = List.filled_by(12, at => F64(at + 1))

test "sizing within 12 tosses counts the twelfth" {
  found = curve(coin(), 1, levels)
  expect found.size_for(2e-6).level == 9.0
  expect "{found.points[7]}".starts_with("8: 0.000003301 with a standard error of 3.9e-7,")
}
