// Measures memory, which the package can't do for itself.
import bytes
import tasks

data Stopped { what: Text, limit: Int }

pub fn held_by<T: Owned>(value: T) -> Int {
  bytes.memory_size(value) else panic("a log can be measured")
}

// Fails unless some work finishes in a task that's limited to so many bytes.
pub fn check_fits<R: Copy + Owned, E: Copy>(
  what: Str,
  limit: Int,
  work: concurrent fn() -> R fails E,
) {
  _ = tasks.isolated(limits: tasks.Limits { memory: limit }, work) catch tasks.StopReport(_) {
    fail Stopped { what, limit }
  }
}
