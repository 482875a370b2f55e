// Reads dimension lines, such as `|<-- 3.8 m -->|<- 9 m ->|`, and turns columns into positions.
import unicode
import ./mistakes { Mistake, mistake_at }
import ./places { Place }
import ./units { Length, UnclearPoint, max_millimeters, parse_length }

part proofs/ruler

// The distance from the tick at `place` to the tick in column `last`.
pub data Dimension { place: Place, last: Int, length: Length }

data Tick { column: Int, position: Length }

pub type Ruler { ticks: List<Tick> } where ticks.size >= 2 and are_in_order(ticks)

fn are_in_order(ticks: [Tick]) -> Bool {
  every at in 1..ticks.size {
    ticks[at - 1].column < ticks[at].column and ticks[at - 1].position < ticks[at].position
  }
}

// A row of the drawing may also start with a bar, but it has digits only inside cargo's brackets.
pub fn is_dimension_line(line: Str) -> Bool {
  line.trim_start().starts_with("|") and not line.has('[') and line.bytes.any(c => c.is_digit())
}

pub fn read_dimensions(line: Str, row: Int) -> List<Dimension> {
  var dimensions = List<Dimension>(), start = line.find_or_end('|')
  var column = unicode.display_width(line[..start])
  while start < line.size {
    place = Place { row, column }
    (between, rest) = line[start + 1..].cut('|')
    start += between.size + 1
    column += unicode.display_width(between) + 1
    if between.is_blank() { continue }
    if rest is none {
      fail mistake_at(place, "this dimension needs a | at its end")
    }

    found = parse_length(between.trim_chars(arrow_parts)) catch UnclearPoint(_) {
      fail mistake_at(
        place,
        "the point could be taken as one between thousands, "
          + "so write whole centimeters or millimeters with no point, as in 1200 cm or 12 mm",
      )
    }

    length = found else fail mistake_at(
      place,
      "expected a length such as 3.8 m, in whole millimeters up to 10 km",
    )
    dimensions.push(Dimension { place, last: column, length })
  }

  dimensions
}

const arrow_parts = ascii_set("<-> ")

// Ties all the dimensions together by the ticks that they share. The leftmost tick is position 0.
pub fn Ruler.new(dimensions: [Dimension]) -> Ruler {
  leftmost = dimensions.min_by(dimension => dimension.place.column)
    else fail Mistake { place: none, reason: "the sketch has no dimension line, like |<- 3 m ->|" }
  var ticks = List<Tick>()
  for (place, position) in locate_ticks(leftmost.place, dimensions) {
    if ticks.last() is some(previous) and position <= previous.position {
      fail mistake_at(place, "the dimensions put this tick at or ahead of one to its left")
    }

    if position > max_millimeters {
      fail mistake_at(place, "the dimensions add up to over 10 km")
    }

    ticks.push(Tick { column: place.column, position })
  }

  Ruler { ticks }
}

// Returns each tick and its distance behind `origin`, from left to right.
fn locate_ticks(origin: Place, dimensions: [Dimension]) -> List<(Place, Int)> {
  var known = Map.of_pairs([(origin.column, (origin, 0))]), waiting = copy dimensions
  while not waiting.is_empty() {
    var loose = List<Dimension>()
    for dimension in waiting {
      Dimension { place, last, length } = dimension
      match (known.get(place.column).map(tick => tick.1), known.get(last).map(tick => tick.1)) {
        (some(from), none) => known[last] = (place.in_column(last), from + length)
        (none, some(to)) => known[place.column] = (place, to - length)
        (none, none) => loose.push(dimension)
        (some(from), some(to)) => if to - from != length {
          fail mistake_at(
            place,
            "this says {length} mm, but the other dimensions give {to - from} mm",
          )
        }
      }
    }

    if loose.size == waiting.size {
      fail mistake_at(loose[0].place, "no chain of dimensions ties this one to the leftmost tick")
    }

    waiting = loose
  }

  known.values().sorted_by(((place, _)) => place.column)
}

// The position is to scale between the two ticks, to the nearest millimeter, with a half going up.
// Columns are doubled, so that a place halfway between two of them is whole.
spec fn is_to_scale(position: Int, half_columns: Int, left: Tick, right: Tick) -> Bool {
  width = right.column - left.column
  miss = 2 * width * (position - left.position)
    - (right.position - left.position) * (half_columns - 2 * left.column)
  2 * left.column <= half_columns <= 2 * right.column and -width < miss <= width
}

spec fn Ruler.measures(self, half_columns: Int, position: Int) -> Bool {
  any next in 1..@ticks.size {
    is_to_scale(position, half_columns, @ticks[next - 1], @ticks[next])
  }
}

pub fn Ruler.position(self, place: Place) -> Length {
  claim succeeds == (@ticks[0].column <= place.column <= @ticks[@ticks.size - 1].column)
  claim if succeeds { @measures(2 * place.column, result) }

  @middle(place, place.column)
}

// Returns the position halfway from `first` to the column `last`. Between two ticks, the sketch is
// taken to be to scale. Beyond the outer ones there's no scale to go by.
pub fn Ruler.middle(self, first: Place, last: Int) -> Length {
  require first.column <= last
  claim succeeds == (@ticks[0].column <= first.column and last <= @ticks[@ticks.size - 1].column)
  claim if succeeds { @measures(first.column + last, result) }

  if first.column < @ticks[0].column { fail mistake_at(first, out_of_reach) }
  if last > @ticks[@ticks.size - 1].column { fail mistake_at(first.in_column(last), out_of_reach) }

  half_columns = first.column + last
  next = max(@ticks.partition_point(tick => 2 * tick.column < half_columns), 1)
  (left, right) = (@ticks[next - 1], @ticks[next])
  offset = (right.position - left.position).mul_div(
    half_columns - 2 * left.column,
    2 * (right.column - left.column),
    :half_up,
  ) else panic("an offset is no longer than its dimension")
  left.position + offset
}

// Returns where an axle group acts, given the columns of its first and last axles.
pub fn Ruler.group_center(self, first: Place, last: Int) -> Length {
  require first.column <= last
  claim succeeds == (@ticks[0].column <= first.column and last <= @ticks[@ticks.size - 1].column)

  // If both have ticks, it's halfway between those, with a half going up, whatever else has one.
  claim every front in @ticks {
    every rear in @ticks {
      if succeeds and front.column == first.column and rear.column == last {
        0 <= (result - front.position) - (rear.position - result) <= 1
      }
    }
  }

  claim if succeeds and not (@has_tick(first.column) and @has_tick(last)) {
    @measures(first.column + last, result)
  }

  if not (@has_tick(first.column) and @has_tick(last)) { return @middle(first, last) }
  (from, to) = (@position(first), @position(first.in_column(last)))
  prove every at in 0..@ticks.size {
    (if @ticks[at].column == first.column { @ticks[at].position == from })
      and (if @ticks[at].column == last { @ticks[at].position == to })
  } by {
    if @ticks[at].column == first.column { ticks_are_kept(self, first, at) }
    if @ticks[at].column == last { ticks_are_kept(self, first.in_column(last), at) }
  }

  (from + to + 1) / 2
}

// Returns the position of an edge that's drawn at `place`, and touches another in the next column
// to its left or right. A tick outranks the scale, so two ticks keep the gap that they measure.
pub fn Ruler.touching_edge(self, place: Place, other: Place) -> Length {
  own = @position(place)
  if @has_tick(place.column) { return own }
  if @has_tick(other.column) { return @position(other) }
  @middle(place.in_column(min(place.column, other.column)), max(place.column, other.column))
}

// Edges that touch are at one position, unless both have ticks. Then each is at its own.
pub proof fn touching_edges_meet(ruler: Ruler, left: Place, right: Place) {
  require left.row == right.row, left.column + 1 == right.column

  claim if ruler.touching_edge(left, right) returns end
      and ruler.touching_edge(right, left) returns start {
    if ruler.has_tick(left.column) and ruler.has_tick(right.column) {
      end == ruler.position(left) and start == ruler.position(right)
    } else {
      end == start
    }
  }
}

fn Ruler.has_tick(self, column: Int) -> Bool {
  claim result == @ticks.any(tick => tick.column == column)

  @ticks.get(@ticks.partition_point(tick => tick.column < column))?.column == column
}

const out_of_reach = "the dimension lines have to reach this far"
