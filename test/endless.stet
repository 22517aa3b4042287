// Checks that the built package gives up on runs that never stop, at the default limit.
import odds { Model, Options, Status }
import ./support/checks { Wrong }
import ./support/samples { buffer }

// README.md's status, without its test for a miss.
fn never_misses(packets: Int) -> Status {
  if packets >= 30 { :reached } else { :running }
}

fn check_gives_up(options: Options) {
  model = Model { ..buffer(), status: never_misses }
  start = Clock.monotonic()
  found = odds.estimate(model, 1, options) catch e {
    Console.print("after {Clock.monotonic() - start}: {e}")
    if e is not odds.TooManySteps { limit: 10_000_000 } {
      fail Wrong { what: "it failed with {e}" }
    }

    return
  }

  fail Wrong { what: "it gave {found.summary}" }
}

fn main() {
  check_gives_up(Options {})
  check_gives_up(Options { runs: 10, repeats: 100_000 })
}
