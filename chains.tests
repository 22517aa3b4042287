// Small random processes that a test can generate, and whose exact odds can be worked out.
import random
import ./models { Model, Status }

pub type ChainScore = Int where 0 <= it <= 3

// A chain's running states are 0 to 4, and these three stop it. There are two ways to miss, so that
// a generated move misses twice as often as it reaches the event.
pub const miss = 5
pub const other_miss = 6
pub const event = 7

pub type Move = Int where 0 <= it <= event

// A chain starts in state 0. Each running state has a score, and four equally likely moves. One
// step in eight misses anyway, so every run ends.
pub data Chain { moves: [[Move; 4]; 5], scores: [ChainScore; 5] }

pub fn is_running(state: Int) -> Bool { state < miss }

// A chain whose runs wander back and forth, so that its scores can help, tie or mislead.
pub fn winding_chain(scores: [ChainScore; 5]) -> Chain {
  Chain {
    moves: [
      [1, 1, 2, miss],
      [0, 2, 3, miss],
      [1, 3, 4, other_miss],
      [2, 4, event, miss],
      [0, 3, event, event],
    ],
    scores,
  }
}

pub fn chain_model(chain: Chain) -> Model<Int> {
  Model { start: 0, step: follow(_, _, chain), score: score_in(_, chain), status: chain_status }
}

// The chance that a chain reaches its event, worked out with no random numbers.
pub fn chain_odds(chain: Chain) -> F64 {
  var odds = [0.0; event + 1]
  odds[event] = 1.0
  for _ in 0..400 {
    for state, moves in chain.moves {
      var total = 0.0
      for move in moves { total += odds[move] }
      odds[state] = total / 4.0 * 0.875
    }
  }

  odds[0]
}

fn follow(edit state: Int, edit rng: random.Rng, chain: Chain) {
  state = if rng.below(8) == 0 { miss } else { chain.moves[state][rng.below(4)] }
}

fn score_in(state: Int, chain: Chain) -> F64 { F64(chain.scores[state]) }

fn chain_status(state: Int) -> Status {
  if is_running(state) { :running } else if state == event { :reached } else { :missed }
}
