// A number has to be read as it was meant, or else refused, wherever a sketch has one.
import server/scenarios { CommandResult }
import ./main { run_axles }
import ./mistakes { Mistake }
import ./places { Place }
import ./sketch { read_train }

// Each place that takes a number, and where a mistake in it is reported.
table Spot  | row: Int | column: Int {
  label     | 0        | 0
  dimension | 3        | 0
  vehicle   | 4        | 0
  limit     | 6        | 2
  cargo     | 7        | 0
}

// The scale is in kilograms or millimeters.
data Unit { symbol: Text, scale: Int }

fn each_unit(spot: Spot) -> Unit {
  (symbol, scale) = if spot is :dimension {
    each(("mm", 1), ("cm", 10), ("m", 1000))
  } else {
    each(("kg", 1), ("t", 1000))
  }

  Unit { symbol, scale }
}

// Writes `text` at one spot in a sketch, and returns the kilograms or millimeters that it's read
// as. The only number in the dimension line is how far it is to the rear wheels.
fn read_at(spot: Spot, text: Str) -> Int {
  (label, listed) = match spot {
    :label => ("[P: {text}]", "")
    :cargo => ("[P]", "cargo P: {text}")
    else => ("", "")
  }

  sketch = """
    {label}
    {"=".repeat(31)}
    {"O".pad_end(30)}O
    |<{if spot is :dimension { text.pad_end(27, '-') } else { "3 m".pad_end(27) }}>|
    vehicle truck: {if spot is :vehicle { text } else { "7 t" }}
      limit steer: 7 t
      limit drive: {if spot is :limit { text } else { "13 t" }}
    {listed}
    """
  truck = read_train(sketch).vehicles[0]
  match spot {
    :label | :cargo => truck.cargo[0].weight
    :dimension => truck.groups[1].center
    :vehicle => truck.tare
    :limit => truck.groups[1].limit
  }
}

// Most amounts on a docket are round, and those are the ones that can pass for a whole number.
type Leading = Int where 1 <= it <= 9999
type Zeros = Int where 0 <= it <= 6

const bricks = """
   ___
  /_| |     [bricks: 8000 kg  ]
  #####===*======================
     O                   O-O
  |1m|<------ 5 m ------->|<-2m>|
  vehicle truck: 7 t
    limit steer: 7 t
    limit drive: 13 t

  """

test "points between thousands never shrink a number" (leading: Leading, zeros: Zeros) {
  spot = each(Spot.all)
  unit = each_unit(spot)
  if unit.scale == 1000 { return }  // In t and m, a point is always a decimal point.

  meant = leading * 10.pow(zeros)
  written = meant.with_commas().replace(",", ".") + each("", ",0", ".0", ",00")
  found = read_at(spot, "{written}{each("", " ")}{unit.symbol}") catch _ { return }
  expect found == meant * unit.scale
}

type Whole = Int where 1 <= it <= 9999
type Digit = Int where 0 <= it <= 9

test "a point is refused just where it's unclear" (whole: Whole, digits: [Digit?; 5]) {
  spot = each(Spot.all)
  unit = each_unit(spot)
  places = each(0..=5)
  fraction = digits[..places].map(digit => "{digit else 0}").join("")
  text = "{whole}.{fraction}{each("", " ")}{unit.symbol}"

  is_unclear = places == 3 and unit.symbol is "kg" | "cm" | "mm"
  exact = unit.scale * ("{whole}{fraction}".to_int() else panic("these are digits"))
  is_whole = exact % 10.pow(places) == 0
  found = read_at(spot, text) catch Mistake { place, reason } {
    expect is_unclear or not is_whole
    expect place == Place { row: spot.row, column: spot.column }
    expect reason.contains("thousands") == is_unclear
    return
  }

  expect not is_unclear
  expect found * 10.pow(places) == exact
}

test "a name may look like a number with a point between its thousands" {
  sketch = """
    [18.000 kg] [2.000 mm: 3 t]
    ============================
    O                          O
    |<--------- 5 m ---------->|
    vehicle 7.000 kg: 7 t
      limit 6.500 kg: 6 t
      limit 1.200 cm: 9 t
    cargo 18.000 kg: 1 t
    """
  truck = read_train(sketch).vehicles[0]
  expect truck.name == "7.000 kg"
  expect truck.groups.map(group => group.name) == ["6.500 kg", "1.200 cm"]
  expect truck.cargo.map(item => "{item.name}={item.weight}") == ["18.000 kg=1000", "2.000 mm=3000"]
}

test "a point that could be between thousands is refused, wherever it is" with scenarios {
  (sketch, line, column) = each(
    (bricks.replace("8000 kg  ", "18.000 kg"), 2, 11),
    (bricks.replace(": 8000 kg", "         ") + "cargo bricks: 2.000kg\n", 9, 1),
    (bricks.replace("truck: 7 t", "truck: 7.000 kg"), 6, 1),
    (bricks.replace("13 t", "16.500 kg"), 8, 3),
    (bricks.replace("-- 5 m ---", " 5.000 mm "), 5, 4),
    (bricks.replace("-- 5 m ---", " 1.200 cm "), 5, 4),
  )
  run = run_axles(sketch)
  expect (run.exit_code, run.stdout) == (2, "")
  expect run.stderr.starts_with("axles: line {line}, column {column}: ")
  expect run.stderr.contains("thousands")
}

test "any other point is a decimal point" with scenarios {
  sketch = """
    ; The docket says 18.000 kg.
     ___
    /_| |     [bricks: 18.000 t ]
    #####===*======================
       O                   O-O
    |1m|<---- 5.000 m ----->|<-2m>|
    vehicle truck: 7000.0 kg
      limit steer: 7 t
      limit drive: 13000.00 kg
    """
  stdout = """
    Cargo   On        From       To    Weight
    bricks  truck  2.667 m  7.333 m  18000 kg

    Vehicle  Axle group       At      Load     Limit
    truck    steer       1.000 m   8934 kg   7000 kg  OVER by 1934 kg
    truck    drive       6.000 m  16066 kg  13000 kg  OVER by 3066 kg
    Total                         25000 kg

    Vehicles 7000 kg + cargo 18000 kg = 25000 kg

    Overload: steer on truck is 1934 kg over.
    Overload: drive on truck is 3066 kg over.

    No slide of one item safely cures an overload.

    """
  expect run_axles(sketch) == CommandResult { exit_code: 1, stdout }
}
