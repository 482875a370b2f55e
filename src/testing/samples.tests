// Sketches that the tests of several rules start from.

pub const rigid_truck: Str = embed "../../examples/rigid-truck.txt"
pub const road_train: Str = embed "../../examples/road-train.txt"
pub const two_overloads: Str = embed "../../examples/two-overloads.txt"

// A truck that's all deck, with an axle under each end.
pub fn flatbed(
  cargo: Str,
  dimensions: Str,
  columns: Size = 12,
  legend: Str = "cargo P: 1 t",
) -> Text {
  """
    {cargo}
    {"=".repeat(columns)}
    {"O".pad_end(columns - 1)}O
    {dimensions}
    vehicle truck: 1 t
    limit steer: 9 t
    limit drive: 9 t
    {legend}
    """
}
