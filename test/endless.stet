// Checks that the built package gives up on runs that never stop, at the default limit.
import odds { Model, Options, Status }
import random
import ./support/checks { Wrong }

fn arrive_or_leave(edit packets: Int, edit rng: random.Rng) {
  packets += if rng.below(3) == 0 { 1 } else { -1 }
}

fn fullness(packets: Int) -> F64 { F64(packets) }

// README.md's status, without its test for a miss.
fn status(packets: Int) -> Status {
  if packets >= 30 { :reached } else { :running }
}

fn check_gives_up(options: Options) {
  buffer = Model { start: 1, step: arrive_or_leave, score: fullness, status }
  start = Clock.monotonic()
  found = odds.estimate(buffer, 1, options) catch e {
    Console.print("after {Clock.monotonic() - start}: {e}")
    if e is not odds.TooManySteps { limit: 10_000_000 } {
      fail Wrong { what: "it failed with {e}" }
    }

    return
  }

  fail Wrong { what: "it gave {found.summary}" }
}

fn main() {
  check_gives_up(Options {})
  check_gives_up(Options { runs: 10, repeats: 100_000 })
}
