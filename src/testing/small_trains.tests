// Generates trains that are small enough for a model to try every slide on them.
import ../train { Deck, Item, Span, Train, Vehicle }
import ./builders { Hold, Kind, group, loads_of, vehicle }

// Lengths are in steps. With a step of a millimeter, the model can try every slide of many items.
type Gap = Int where 0 <= it <= 12
type Kilograms = Int where 0 <= it <= 60
type Slack = Int where -12 <= it <= 20
type ParcelLength = Int where 1 <= it <= 12
pub data Parcel { gap: Gap, length: ParcelLength, weight: Kilograms, hold: Hold }

pub data SmallVehicle {
  kind: Kind,
  tare: Kilograms,
  hitch: Gap,
  overhang: Gap,
  wheelbase: Gap,
  parcels: [Parcel; 2],
  slack: [Slack; 2],
}

// Lays parcels out from the front of a deck, which is 50 steps long unless they need more.
fn load_deck(parcels: [Parcel], level: Int, start: Int, step: Int) -> List<Item> {
  length = max(parcels.sum(parcel => parcel.gap + parcel.length), 50) * step
  floor = Deck { level, span: Span { from: start, to: start + length } }
  var cargo = List<Item>(), end = start
  for parcel in parcels {
    from = end + parcel.gap * step
    end = from + parcel.length * step
    cargo.push(Item {
      name: "item",
      weight: parcel.weight,
      span: Span { from, to: end },
      deck: floor,
      is_fixed: parcel.hold is :bolted,
    })
  }

  cargo
}

// Builds a train whose limits are close to its loads, so that a slide often decides. Each vehicle
// has its own parcels, and those of `upper_decks` above them.
pub fn train_of(
  generated: [SmallVehicle],
  step: Int = 1,
  upper_decks: [[Parcel; 10]] = [],
) -> Train {
  var vehicles = List<Vehicle>(), start = 0
  for small in generated {
    front = start + small.overhang * step
    rear = front + (15 + small.wheelbase + 40 * upper_decks.size) * step
    var cargo = load_deck(small.parcels, 0, start, step)
    for at, parcels in upper_decks { cargo.append(load_deck(parcels, at + 1, start, step)) }

    center = (front + rear) / 2
    vehicles.push(match small.kind {
      _ if vehicles.is_empty() =>
        vehicle(:leading, small.tare, center, [group(front), group(rear)], cargo)
      :semi => vehicle(:carrying(front), small.tare, center, [group(rear)], cargo)
      :dolly => vehicle(:pulling_only, small.tare, center, [group(rear)], cargo)
      :dog => vehicle(:pulling_only, small.tare, center, [group(front), group(rear)], cargo)
    })

    start += (5 + small.hitch) * step
  }

  bearings = loads_of(Train { vehicles })
  for at, small in generated {
    for index, load in bearings[at].axles {
      vehicles[at].groups[index].limit = max(load + small.slack[index], 0)
    }
  }

  Train { vehicles }
}
