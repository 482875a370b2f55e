// Refuses a truck that's back to front, in its drawing or in its legend. Either way, its steer's
// load would be held against its drive's limit.
import ./drawing { Part }
import ./legend { Label }
import ./mistakes { mistake_at }

// Takes the wheels of the truck's two groups, from the left.
pub fn check_facing(truck: Str, front: Part, rear: Part) {
  if front.text.count("O") > rear.text.count("O") {
    fail mistake_at(
      front.place,
      "{truck} has more axles in its front group than in its rear one, "
        + "so draw it facing left, with a twin steer as one O",
    )
  }
}

// Takes the truck's first two limits. It's called as soon as the second is read, so that this is
// reported before any mistake in a later line.
pub fn check_limit_order(front: Label, rear: Label) {
  if says_steer(rear) and not says_steer(front) {
    fail mistake_at(
      rear.place,
      "list the limits from the front, or if the rear group steers too, put \"steer\" in both names",
    )
  }
}

fn says_steer(limit: Label) -> Bool { limit.name.lower_ascii().contains("steer") }
