// Short ways for tests to build trains, and to weigh them.
import ../loads { Bearing, weigh }
import ../train { AxleGroup, Coupling, Deck, Item, Span, Train, Vehicle }
import ../units { Length, Weight }

// A dog is a trailer with wheels at both ends.
pub type Kind = semi | dolly | dog

// Only the last is fixed, so most cargo can move.
pub type Hold = loose | strapped | wedged | bolted

pub fn group(center: Length, limit: Weight = 20_000) -> AxleGroup {
  AxleGroup { name: "group", limit, center, span: Span { from: center, to: center } }
}

pub fn item(weight: Weight, from: Length, to: Length, deck: (Length, Length)) -> Item {
  span = Span { from: deck.0, to: deck.1 }
  Item { name: "item", weight, span: Span { from, to }, deck: Deck { level: 0, span } }
}

pub fn vehicle(
  coupling: Coupling,
  tare: Weight,
  center: Length,
  groups: [AxleGroup],
  cargo: [Item] = [],
) -> Vehicle {
  Vehicle { name: "vehicle", tare, center, coupling, groups: copy groups, cargo: copy cargo }
}

// It has 1000 kg on each group when empty. A 4000 kg item moves a kilogram for each millimeter.
pub fn truck(cargo: [Item], front_limit: Weight = 20_000, rear_limit: Weight = 20_000) -> Vehicle {
  vehicle(:leading, 2000, 4000, [group(2000, front_limit), group(6000, rear_limit)], cargo)
}

pub fn loads_of(train: Train) -> List<Bearing> {
  weigh(train) else panic("these loads are in range")
}

// It weighs nothing. A 4000 kg item moves a kilogram to the rear for each millimeter back.
pub fn weightless_truck(cargo: [Item], front_limit: Int, rear_limit: Int) -> Vehicle {
  vehicle(:leading, 0, 0, [group(2000, front_limit), group(6000, rear_limit)], cargo)
}
