// A program that uses the package. How likely is a buffer to overflow before it next empties?
// Packets leave twice as fast as they arrive, and it holds 29.
import odds { Model, Status }
import random

const capacity = 29

fn arrive_or_leave(edit packets: Int, edit rng: random.Rng) {
  packets += if rng.below(3) == 0 { 1 } else { -1 }
}

fn fullness(packets: Int) -> F64 { F64(packets) }

fn status(packets: Int) -> Status {
  if packets > capacity { :reached } else if packets == 0 { :missed } else { :running }
}

// Draws how full the buffer was at each step.
fn bars(states: [Int]) -> Text {
  heights = ["▁", "▂", "▃", "▄", "▅", "▆", "▇", "█"]
  states.map(packets => heights[packets * 7 / (capacity + 1)]).join("")
}

fn main() {
  buffer = Model { start: 1, step: arrive_or_leave, score: fullness, status }
  found = odds.estimate(buffer, seed: 1)
  Console.print("Estimate: {found.summary}")

  // This model is simple enough to have a formula.
  Console.print("Exact:    {1.0 / (2.0.powi(capacity + 1) - 1.0)}")

  for example in found.examples {
    states = buffer.replay(example.numbers)
    Console.print("{bars(states)} overflows in {example.numbers.size} steps")
  }
}
