// The models that the tests and the programs in test/ share.
import odds { Model, Status }
import random

// A `max_steps` that no run gets to.
pub const no_limit = 1 << 56

// A top that no run gets to, which leaves a walk, a ladder or a buffer without an event.
pub const no_top = 1 << 56

// A walk that starts at 1, goes up with this chance and otherwise down, and stops at 0 or the top.
pub fn walk(up: F64, top: Int) -> Model<Int> {
  Model { start: 1, step: up_or_down(_, _, up), score: height, status: between(_, top) }
}

fn up_or_down(edit position: Int, edit rng: random.Rng, up: F64) {
  position += if rng.chance(up) { 1 } else { -1 }
}

fn height(position: Int) -> F64 { F64(position) }

fn between(position: Int, top: Int) -> Status {
  if position >= top { :reached } else if position <= 0 { :missed } else { :running }
}

// A count that rises at each step, with this chance of being able to go on, until it's at the top.
// The chance of the event is that chance to the power of the top.
pub fn ladder(chance: F64, top: Int) -> Model<Int> {
  Model { ..walk(chance, top + 1), step: climb_or_fall(_, _, chance) }
}

fn climb_or_fall(edit rung: Int, edit rng: random.Rng, chance: F64) {
  rung = if rng.chance(chance) { rung + 1 } else { 0 }
}

// README.md's buffer, which drains twice as fast as it fills. The chance that it gets to a level is
// 1 / (2^level - 1), up to its top.
pub fn buffer(top: Int = 30) -> Model<Int> { Model { ..walk(0.0, top), step: arrive_or_leave } }

fn arrive_or_leave(edit packets: Int, edit rng: random.Rng) {
  packets += if rng.below(3) == 0 { 1 } else { -1 }
}

// A count that goes up from 0 at each step, and misses at 5.
pub fn counter() -> Model<Int> {
  Model { start: 0, step: count_up, score: height, status: missed_at_five }
}

fn count_up(edit count: Int, edit _: random.Rng) { count += 1 }

fn missed_at_five(count: Int) -> Status {
  if count == 5 { :missed } else { :running }
}

// From 0, it may jump to the event at -1. Otherwise it climbs until it falls to -2.
pub fn jump_or_climb() -> Model<Int> {
  Model { start: 0, step: jump_climb_or_fall, score: height, status: jumped_or_fell }
}

fn jump_climb_or_fall(edit rung: Int, edit rng: random.Rng) {
  if rung == 0 {
    rung = if rng.chance(0.01) { -1 } else { 1 }
  } else {
    rung = if rng.chance(0.5) { rung + 1 } else { -2 }
  }
}

table jumped_or_fell(rung: Int) -> Status {
  -1   => :reached
  -2   => :missed
  else => :running
}

pub data Year { loss: F64 = 0.0, months: Int = 0 }

// An insurer's year, in which one rare, large claim is the likeliest way to a high loss.
pub fn insurer() -> Model<Year> {
  Model { start: Year {}, step: pay_claims, score: loss_of, status: year_status }
}

fn pay_claims(edit year: Year, edit rng: random.Rng) {
  year.loss += (1.0 - rng.float()).pow(-1.0 / 3.0) - 2.0
  year.months += 1
}

fn loss_of(year: Year) -> F64 { year.loss }

fn year_status(year: Year) -> Status {
  if year.months > 12 { :missed } else { :running }
}

pub fn always_nan(_: Int) -> F64 { F64.nan() }

pub fn nan_at_25(position: Int) -> F64 {
  if position == 25 { F64.nan() } else { F64(position) }
}
