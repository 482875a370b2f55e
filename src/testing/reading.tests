// Reads a test's sketch, and returns the part of the answer that the test is about.
import ../mistakes { Mistake }
import ../report { report }
import ../sketch { read_train }
import ../units { Increment }
import ./builders { loads_of }
import ./samples { train_to_scale }

// Returns the message that `attempt` is refused with, or else "accepted".
pub fn refusal<T>(attempt: fn() -> T fails Mistake) -> Text {
  _ = attempt() catch mistake { return mistake.message() }
  "accepted"
}

pub fn report_on(sketch: Str, wants_plan: Bool = false, increment: Increment = 1) -> Text {
  train = read_train(sketch)
  report(train, loads_of(train), wants_plan, increment).text
}

// Returns where each item is measured to begin and end, in the order of the cargo table.
pub fn item_ends(sketch: Str) -> List<(Int, Int)> {
  cargo = read_train(sketch).vehicles.flat_map(vehicle => vehicle.cargo)
  cargo.map(item => (Int(item.span.from), Int(item.span.to)))
}

// Returns why `train_to_scale` is refused after one change.
pub fn refusal_after(from: Str, to: Str) -> Text {
  expect train_to_scale.count(from) == 1
  refusal(() => read_train(train_to_scale.replace(from, to)))
}
