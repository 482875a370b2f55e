import server/scenarios
import ./main { refused, run_axles }
import ./testing/reading { refusal }

fn ruler_of(lines: [Str]) -> Ruler {
  var dimensions = List<Dimension>()
  for row, line in lines { dimensions.append(read_dimensions(line, row)) }
  Ruler(dimensions)
}

fn positions(lines: [Str], columns: [Int]) -> List<Int> {
  ruler = ruler_of(lines)
  columns.map(column => Int(ruler.position(Place { row: 0, column })))
}

test "each stretch between ticks has its own scale" {
  expect positions(["  |<- 1 m ->|30m|"], [2, 3, 12, 13, 16]) == [0, 100, 1000, 8500, 31_000]
}

test "a middle may fall between two columns" {
  expect ruler_of(["|<- 1 m ->|"]).middle(Place { row: 0, column: 2 }, 3) == 250
}

test "lines are tied together by shared ticks, in any order" {
  details = "|1m|      |2m|"
  overall = "|<-- 10 m -->|"
  lines = each([details, overall], [overall, details])
  expect positions(lines, [0, 3, 10, 13]) == [0, 1000, 8000, 10_000]
}

test "dimensions that don't fit together are refused" {
  expect refusal(() => ruler_of(["|1m|2m|", "| 4 m |"]))
    == "line 2, column 1: this says 4000 mm, but the other dimensions give 3000 mm"
  expect refusal(() => ruler_of(["|1m|  |2m|"]))
    == "line 1, column 7: no chain of dimensions ties this one to the leftmost tick"
  expect refusal(() => ruler_of(["|5m|", "| 4 m |"]))
    == "line 2, column 7: the dimensions put this tick at or ahead of one to its left"
  expect refusal(() => ruler_of(["| 4 m |", "   |5m|"])).contains("at or ahead of")
  expect refusal(() => ruler_of(["|0m|"])).contains("at or ahead of")
  expect refusal(() => ruler_of(["|6000m|6000m|"]))
    == "line 1, column 13: the dimensions add up to over 10 km"
}

test "dimensions that disagree by a millimeter are refused" with scenarios {
  sketch = """
                 [bricks: 8 t]
    #####===*==================
       O               O-O
    |1m|<---- 5 m ----->|<-2m>|
    |<------- 8.001 m ------->|
    vehicle truck: 7 t
      limit steer: 7 t
      limit drive: 13 t
    """
  expect run_axles(sketch)
    == refused("line 5, column 1: this says 8001 mm, but the other dimensions give 8000 mm")
}

test "a sketch may be exactly 10 km long" {
  expect positions(["|6000m|4000m|"], [12]) == [10_000_000]
}

test "a dimension that's missing or unreadable is refused" {
  expect refusal(() => ruler_of([])).contains("no dimension line")
  expect refusal(() => ruler_of(["|1m|<--->|"])).starts_with("line 1, column 4: expected a length")
  expect refusal(() => ruler_of(["|1m|<- 2.500 cm ->|"]))
    == "line 1, column 4: the point could be taken as one between thousands, "
      + "so write whole centimeters or millimeters with no point, as in 1200 cm or 12 mm"
  expect refusal(() => ruler_of(["|1m|<- 2 m"]))
    == "line 1, column 4: this dimension needs a | at its end"
}

test "nothing is measured beyond the outer ticks" {
  expect positions([" |1m|"], [each(0, 5)]) fails Mistake { .. }
}

test "a cab's outline isn't a dimension line" {
  expect is_dimension_line("  |<- 2 m ->|")
  expect not is_dimension_line(each("|__|", "|__| [hay: 5 t]", "====="))
}
