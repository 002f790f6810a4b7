// What the timing scripts share. They import the package by name where they can, so that they see
// only what its users do.
import regions { Regions, Stretch }
import tasks

// How a script fails. A panic wouldn't do, since a built program leaves the values out of one.
pub data Failure { reason: Text }

Failure is Shown {
  fn text(self) -> Text { @reason }
}

// Mentions at 0..1, 2..3, 4..5 and so on.
pub fn mentions<T: Owned>(count: Size, payload_at: fn(Int) -> T) -> Regions<T> {
  Regions.of(List.filled_by(count, at => Stretch {
    start: 2 * at,
    end: 2 * at + 1,
    payload: payload_at(at),
  }))
}

// Gives the work's answer, or a Failure if it's refused or exceeds the limits.
pub fn within_limits<T: Plain>(
  name: Str,
  limits: tasks.Limits,
  work: fn() -> T fails regions.BadNumber | regions.BadContext,
) -> T {
  tasks.isolated(limits, () => work()) catch report {
    fail Failure { reason: "{name} was stopped: {report}" }
  }
}
