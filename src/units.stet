// Weights in whole kilograms and lengths in whole millimeters, as a sketch writes them.

// The spec has no limits. These are far beyond any truck, and keep the arithmetic exact.
pub const max_kilograms = 1_000_000_000
pub const max_millimeters = 10_000_000

pub type Weight = Int where 0 <= it <= max_kilograms

// Positions are measured from the front, so they're lengths too.
pub type Length = Int where 0 <= it <= max_millimeters

// Distances to slide are given in multiples of this many millimeters, so 1 rounds nothing.
pub type Increment = Int where 1 <= it <= max_millimeters

// Many dockets put a point between thousands, so "18.000 kg" may be 18 kg or 18000 kg.
pub data UnclearPoint {}

// Reads a weight such as "9500 kg" or "9.5t".
pub fn parse_weight(text: Str) -> Weight? {
  if text.strip_suffix("kg") is some(number) { return Weight.of(try scaled(number, 0)) }
  Weight.of(try scaled(try text.strip_suffix("t"), 3))
}

// Reads a length such as "3.8 m", "380 cm" or "3800mm".
pub fn parse_length(text: Str) -> Length? {
  if text.strip_suffix("mm") is some(number) { return Length.of(try scaled(number, 0)) }
  if text.strip_suffix("cm") is some(number) { return Length.of(try scaled(number, 1)) }
  Length.of(try scaled(try text.strip_suffix("m"), 3))
}

// Returns a decimal number times 10^places, or none if that isn't whole. Commas are refused, since
// "9,500 t" means different things in different countries. It fails for three digits after the
// point, except in t and m, where they're the usual way to give kilograms and millimeters.
fn scaled(number: Str, places: Size) -> Int? {
  (whole, after_point) = number.trim().cut('.')
  var fraction = after_point else ""
  if places < 3 and fraction.size == 3 and (whole + fraction).bytes.all(c => c.is_digit()) {
    fail UnclearPoint {}
  }

  while fraction.strip_suffix("0") is some(shorter) { fraction = shorter }
  if whole.is_empty() or fraction.size > places { return none }
  Int.of(try "{whole}{fraction.pad_end(places, '0')}".parse_digits(10))
}

// Writes a length in meters, to the millimeter.
pub fn meters(length: Length) -> Text { "{length / 1000}.{(length % 1000).zero_pad(3)} m" }
