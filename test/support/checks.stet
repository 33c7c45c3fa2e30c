// How a script measures itself, and says what went wrong.

import unix

pub data Wrong { what: Text, problem: Text }

pub Wrong is Shown {
  fn text(self) -> Text { "{@what}: {@problem}" }
}

const megabyte = 1_000_000

// The peak is that of the whole process, since it started.
pub fn check_peak_memory(what: Str, max_megabytes: Int) {
  :ok(_, _, peak) = Process.resource_usage() else panic("a process can measure itself")
  megabytes = peak / megabyte
  if megabytes >= max_megabytes { fail Wrong { what, problem: "it took {megabytes} MB" } }
}

pub fn check_time(what: Str, time: Duration, limit: Duration) {
  if time >= limit { fail Wrong { what, problem: "it took {time}" } }
}

// The time that all the cores have spent on this process, which other scripts don't change.
pub fn cpu_time() -> Duration {
  :ok(user, system, _) = Process.resource_usage() else panic("a process can measure itself")
  Duration.from_ms((user + system) / 1000)
}
