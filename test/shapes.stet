// Runs each operation on every pair of a few shapes of list, and fails if one takes too long. A
// walk can be linear when everything matches, and yet start again after a miss, after a run of near
// matches or when one list runs out.
import regions { Regions, Stretch }
import tasks

const count = 500_000

// A linear walk takes about a hundredth of this, which leaves room for a slow machine.
const cpu_limit = 5s

// The stretches begin at `first`, one every `step` positions.
table Shape  | first: Int  | step: Int | length: Int {
  blocks     | 0           | 10        | 8
  within     | 1           | 10        | 1
  straddling | 5           | 10        | 8
  sparse     | 0           | 40        | 0
  wide       | 0           | 10        | 5 * count
  far_apart  | 0           | 5 * count | 1
  all_later  | 100 * count | 10        | 8
}

type Operation = containing | not_containing | inside | not_inside | followed_by | both | either

fn Shape.list(self) -> Regions<Int> {
  Regions.of(List.filled_by(count, at => {
    start = @first + at * @step
    Stretch { start, end: start + @length, payload: Int(at) }
  }))
}

fn Operation.apply(self, a: Regions<Int>, b: Regions<Int>) -> Regions<Int> {
  match self {
    :containing => a.containing(b)
    :not_containing => a.not_containing(b)
    :inside => a.inside(b)
    :not_inside => a.not_inside(b)
    :followed_by => a.followed_by(b)
    :both => a.both(b)
    :either => a.either(b)
  }
}

fn main() -> u8 {
  lists = Shape.all.map(shape => (shape, shape.list()))
  limits = tasks.Limits { cpu: :total(cpu_limit) }
  for (left, a) in lists {
    for (right, b) in lists {
      for operation in Operation.all {
        _ = tasks.isolated(limits, () => operation.apply(a, b).items.size) catch report {
          Console.print("{left.name}.{operation.name}({right.name}) was stopped: {report}")
          return 1
        }
      }
    }
  }

  0
}
