// The long run of test/shapes.stet.
import ../test/shapes

// A linear walk takes about a hundredth of the limit, which leaves room for a slow machine.
fn main() { shapes.run_all(500_000, 5s) }
