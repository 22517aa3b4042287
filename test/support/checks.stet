// What the programs in test/ use to judge the built package.
import unix

pub data Wrong { what: Text }

// The programs run side by side, so they compare speeds by processor time and not by the clock.
pub fn processor_time() -> Duration {
  :ok(user, system, _) = Process.resource_usage() else fail Wrong { what: "the usage is unknown" }
  1us * (user + system)
}
