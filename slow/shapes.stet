// Runs each operation on every pair of a few shapes of list, and fails if one takes too long. A
// walk can be linear when everything matches, and yet start again after a miss, after a run of near
// matches or when one list runs out.
import regions { Regions, Span, Stretch }
import tasks

const count = 500_000

// A linear walk takes about a hundredth of this, which leaves room for a slow machine.
const cpu_limit = 5s

// The stretches begin at `first`, one every `step` positions.
table Shape  | first: Int  | step: Int | length: Int {
  blocks     | 0           | 10        | 8
  within     | 1           | 10        | 1
  straddling | 5           | 10        | 8
  sparse     | 0           | 40        | 0
  wide       | 0           | 10        | 5 * count
  far_apart  | 0           | 5 * count | 1
  all_later  | 100 * count | 10        | 8
}

type Operation =
  | containing
  | not_containing
  | inside
  | not_inside
  | followed_by
  | both
  | either
  | followed_within
  | near_within

// These take one list, and each of the numbers.
type Measure = at_least | no_longer_than | longer_than | with_context

const numbers = [1, 3, 1000, count / 2, count, Int.max_value()]

fn Shape.list(self) -> Regions<Int> {
  Regions.of(List.filled_by(count, at => {
    start = @first + at * @step
    Stretch { start, end: start + @length, payload: Int(at) }
  }))
}

fn Operation.apply(self, a: Regions<Int>, b: Regions<Int>) -> Regions<Int> {
  match self {
    :containing => a.containing(b)
    :not_containing => a.not_containing(b)
    :inside => a.inside(b)
    :not_inside => a.not_inside(b)
    :followed_by => a.followed_by(b)
    :both => a.both(b)
    :either => a.either(b)
    :followed_within => a.followed_within(b, 5 * count)
    :near_within => a.near_within(b, 5 * count)
  }
}

fn Measure.apply(self, a: Regions<Int>, number: Int) -> Regions<Int> {
  match self {
    :at_least => a.at_least(number)
    :no_longer_than => a.no_longer_than(number)
    :longer_than => a.longer_than(number)
    :with_context => a.with_context(number, Span { start: 0, end: a.items[count - 1].end })
  }
}

fn main() -> u8 {
  lists = Shape.all.map(shape => (shape, shape.list()))
  limits = tasks.Limits { cpu: :total(cpu_limit) }
  for (left, a) in lists {
    for (right, b) in lists {
      for operation in Operation.all {
        _ = tasks.isolated(limits, () => operation.apply(a, b).items.size) catch report {
          Console.print("{left.name}.{operation.name}({right.name}) was stopped: {report}")
          return 1
        }
      }
    }

    for measure in Measure.all {
      for number in numbers {
        _ = tasks.isolated(limits, () => measure.apply(a, number).items.size) catch report {
          Console.print("{left.name}.{measure.name}({number}) was stopped: {report}")
          return 1
        }
      }
    }
  }

  0
}
