// Checks the built package's peak memory, with examples whose paths are long and states are large.
import odds { Model, Options, Status }
import random
import unix
import ./support/checks { Wrong }

fn add_or_finish(edit jobs: List<Int>, edit rng: random.Rng) {
  if rng.chance(0.499) { jobs.push(1) } else { _ = jobs.pop() }
}

fn backlog(jobs: List<Int>) -> F64 { F64(jobs.size) }

fn status(jobs: List<Int>) -> Status {
  if jobs.size >= 1_000 { :reached } else if jobs.is_empty() { :missed } else { :running }
}

fn main() {
  queue = Model<List<Int>> { start: [1], step: add_or_finish, score: backlog, status }
  found = odds.estimate(queue, 1, Options { runs: 100 })
  if "{found.summary}" != "0.00006787 with a standard error of 0.0000041, from 20 repeats" {
    fail Wrong { what: "the summary is {found.summary}" }
  }

  steps = found.examples.map(example => example.numbers.size)
  if steps != [134_727, 271_685, 176_847] { fail Wrong { what: "the examples have {steps} steps" } }

  for example in found.examples {
    var jobs = copy queue.start
    for number in example.numbers { queue.take_step(edit jobs, number) }
    if jobs.size != 1_000 { fail Wrong { what: "an example ends with {jobs.size} jobs" } }
  }

  curve = odds.curve(queue, 1, [10.0, 900.0], Options { runs: 100, repeats: 4 })
  if curve.examples.size != 3 or curve.examples.any(example => example.numbers.size < 50_000) {
    fail Wrong { what: "the curve's examples aren't three long ones" }
  }

  precise = odds.estimate_to_precision(queue, 1, 0.01, Options { runs: 100, repeats: 2 }, 4)
  if precise.examples != found.examples {
    fail Wrong { what: "asking for a precision gave other examples" }
  }

  :ok(_, _, peak) = Process.resource_usage() else fail Wrong { what: "the peak memory is unknown" }
  Console.print("peak memory: {peak / 1_000_000} MB")
  if peak >= 100_000_000 { fail Wrong { what: "the peak memory isn't under 100 MB" } }
}
