// A road train, as measured from its sketch. Every position is a distance from the front.
import ./units { Length, Weight }

pub data Span { from: Length, to: Length } where from <= to

// The span runs from the group's first axle to its last.
pub data AxleGroup { name: Text, limit: Weight, center: Length, span: Span }

// A vehicle may have one deck above another. Cargo is only in the way of cargo on its own level.
// The level is the number of the sketch's line that the cargo is drawn on, counting from 1.
pub data Deck { level: Int, span: Span }

// An item's weight acts at the middle of its span. It has to have a length, or two items could be
// at one point, and neither would be in the other's way.
pub data Item {
  name: Text,
  weight: Weight,
  span: Span,
  deck: Deck,
  is_fixed: Bool = false,  // It's bolted or chained down, so it's never slid.
} where span.from < span.to

// How a vehicle is joined to the one ahead of it.
pub type Coupling =
  | leading  // It's the truck, so there's nothing ahead.
  | pulling_only
  | carrying(kingpin: Length)

pub data Vehicle {
  name: Text,
  tare: Weight,
  center: Length,  // This is where the tare acts.
  coupling: Coupling,
  groups: List<AxleGroup>,
  cargo: List<Item>,
} where can_stand(coupling, groups)

// The vehicles are in order from the front.
pub data Train { vehicles: List<Vehicle> }
  where vehicles.size > 0 and vehicles[0].coupling is :leading

// Whether statics alone can share a load between these supports. With three, the shares would
// depend on the springs. Only a towed vehicle, such as a dolly, may stand on a single one.
pub fn can_stand(coupling: Coupling, groups: [AxleGroup]) -> Bool {
  has_two_groups = groups.size == 2 and groups[0].center < groups[1].center
  match coupling {
    :leading => has_two_groups
    :pulling_only => has_two_groups or groups.size == 1
    :carrying(kingpin) => groups.size == 1 and kingpin < groups[0].center
  }
}

// The vehicle plus its cargo. No number of items can overflow an i128.
pub fn Vehicle.weight(self) -> i128 { @tare + @cargo.sum(item => i128(item.weight)) }
