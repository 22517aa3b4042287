#!/bin/sh
# Releases and runs a separate program that adds the package, as a user would. A release proves the
# package's `proved require` lines again for the user's own model, and once failed for this one.
set -eu
package=$PWD
scratch=$(mktemp -d)
trap 'rm -rf "$scratch"' EXIT

stet new "$scratch/user" tool empty
cd "$scratch/user"
stet add "$package" rare/odds
cat > src/main.stet <<'END'
import random
import rare/odds { Model, Status }

type Tree = leaf | node(List<Tree>)
data World { names: Map<Text, F64>, tree: Tree, tries: u8 }

fn depth(tree: Tree) -> Int {
  match tree {
    :leaf => 0
    :node(children) => 1 + children.sum(child => depth(child))
  }
}

fn grow(edit world: World, edit rng: random.Rng, rate: F64) {
  world.names["{rng.below(9)}"] = rng.normal() * rate
  if rng.chance(rate) { world.tree = :node([world.tree]) }
  world.tries += 1
  if world.names.size > 9 { panic("there are only nine names") }
}

fn score(world: World) -> F64 { F64(depth(world.tree)) }

fn status(world: World) -> Status {
  if world.tries > 15 { :missed } else if depth(world.tree) >= 10 { :reached } else { :running }
}

fn main() -> u8 {
  start = World { names: Map(), tree: :leaf, tries: 0 }
  model = Model { start, step: grow(_, _, 0.2), score, status }
  summary = odds.estimate(model, 1).summary
  Console.print("{summary}")

  // Only the event passes level 10, and passing 9 takes 9 successes in 15 tries, or 7.8e-4.
  point = odds.curve(model, 1, [8.0, 9.0, 10.0]).size_for(2.5e-4)
  if point.level != 10.0 or point.summary() != summary { return 1 }

  precise = odds.estimate_to_precision(model, 1, precision: 0.9)
  if precise.summary != summary or not precise.meets_precision { return 1 }

  // The chance of at least 10 successes in 15 tries.
  exact = 1.13225662464e-4
  error = summary.standard_error
  if (summary.probability - exact).abs() <= 4.0 * error and error <= 0.25 * exact { 0 } else { 1 }
}
END

stet release
out/main
