// Sketches that the tests of several rules start from.

pub const rigid_truck: Str = embed "../../examples/rigid-truck.txt"
pub const road_train: Str = embed "../../examples/road-train.txt"
pub const two_overloads: Str = embed "../../examples/two-overloads.txt"

// A column is 500 mm.
pub const train_to_scale = """
  ; A truck, a semi-trailer, a dolly and another semi-trailer.
            [hay: 5 t]           [A]
   _    =================#     ===*=======
  /_|    V               #      V
  ##*########            #----#####
   O    O-O         O-O-O       O      OO
  |<--------------- 20 m ---------------->|

  vehicle truck: 8 t
    limit steer: 6 t
    limit drive: 16 t
  vehicle lead: 6 t
    limit tri: 20 t
  vehicle dolly: 2 t
    limit single: 9 t
  vehicle rear: 5 t
    limit tandem: 16 t
  cargo A: 900 kg
  """

// A truck that's all deck, with an axle under each end.
pub fn flatbed(
  cargo: Str,
  dimensions: Str,
  columns: Size = 12,
  legend: Str = "cargo P: 1 t",
) -> Text {
  """
    {cargo}
    {"=".repeat(columns)}
    {"O".pad_end(columns - 1)}O
    {dimensions}
    vehicle truck: 1 t
    limit steer: 9 t
    limit drive: 9 t
    {legend}
    """
}
