// Runs each operation on every pair of a few shapes of list, and fails if one takes too long. A
// walk can be linear when everything matches, and yet start again after a miss, after a run of near
// matches or when one list runs out. This is the short run, and slow/shapes.stet is the long one.
import regions { Regions, Span, Stretch }
import tasks
import ./helpers { within_limits }

// The stretches begin at `first`, one every `step` positions.
data Shape { name: Text, first: Int, step: Int, length: Int }

fn shapes(count: Size) -> List<Shape> {
  [
    Shape { name: "blocks", first: 0, step: 10, length: 8 },
    Shape { name: "within", first: 1, step: 10, length: 1 },
    Shape { name: "straddling", first: 5, step: 10, length: 8 },
    Shape { name: "sparse", first: 0, step: 40, length: 0 },
    Shape { name: "wide", first: 0, step: 10, length: 5 * count },
    Shape { name: "far_apart", first: 0, step: 5 * count, length: 1 },
    Shape { name: "all_later", first: 100 * count, step: 10, length: 8 },
  ]
}

type TwoListOperation =
  | containing
  | not_containing
  | inside
  | not_inside
  | followed_by
  | both
  | either
  | followed_within
  | near_within

// Each of these takes a number too.
type OneListOperation = at_least | no_longer_than | longer_than | with_context

fn Shape.list(self, count: Size) -> Regions<Int> {
  Regions.of(List.filled_by(count, at => {
    start = @first + at * @step
    Stretch { start, end: start + @length, payload: Int(at) }
  }))
}

fn TwoListOperation.apply(self, a: Regions<Int>, b: Regions<Int>, distance: Int) -> Regions<Int> {
  match self {
    :containing => a.containing(b)
    :not_containing => a.not_containing(b)
    :inside => a.inside(b)
    :not_inside => a.not_inside(b)
    :followed_by => a.followed_by(b)
    :both => a.both(b)
    :either => a.either(b)
    :followed_within => a.followed_within(b, distance)
    :near_within => a.near_within(b, distance)
  }
}

fn OneListOperation.apply(self, a: Regions<Int>, number: Int) -> Regions<Int> {
  match self {
    :at_least => a.at_least(number)
    :no_longer_than => a.no_longer_than(number)
    :longer_than => a.longer_than(number)
    :with_context => a.with_context(number, Span { start: 0, end: a.items[a.items.size - 1].end })
  }
}

// Gives each call lists of `count` stretches.
pub fn run_all(count: Size, cpu_limit: Duration) {
  lists = shapes(count).map(shape => (shape, shape.list(count)))
  limits = tasks.Limits { cpu: :total(cpu_limit) }
  for (left, a) in lists {
    for (right, b) in lists {
      for operation in TwoListOperation.all {
        call = "{left.name}.{operation.name}({right.name})"
        _ = within_limits(call, limits, () => operation.apply(a, b, 5 * count).items.size)
      }
    }

    for operation in OneListOperation.all {
      for number in [1, 3, 1000, count / 2, count, Int.max_value()] {
        call = "{left.name}.{operation.name}({number})"
        _ = within_limits(call, limits, () => operation.apply(a, number).items.size)
      }
    }
  }
}

// A linear walk takes about a hundredth of the limit, which leaves room for a slow machine.
fn main() { run_all(100_000, 1s) }
