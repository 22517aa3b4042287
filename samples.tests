// Models that several modules' tests share.
import random
import ./models { Model, Status }

// A walk that starts at 1, goes up with this chance and otherwise down, and stops at 0 or the top.
pub fn walk(up: F64, top: Int) -> Model<Int> {
  Model { start: 1, step: up_or_down(_, _, up), score: height, status: between(_, top) }
}

fn up_or_down(edit position: Int, edit rng: random.Rng, up: F64) {
  position += if rng.chance(up) { 1 } else { -1 }
}

fn height(position: Int) -> F64 { F64(position) }

fn between(position: Int, top: Int) -> Status {
  if position >= top { :reached } else if position <= 0 { :missed } else { :running }
}
