// Shows that measuring keeps to the ticks, and keeps things in the order that they were drawn.
part of ruler

// What's drawn at a tick is measured at that tick.
pub proof fn ticks_are_kept(ruler: Ruler, place: Place, at: Size) {
  require at < ruler.ticks.size, ruler.ticks[at].column == place.column
  claim if ruler.position(place) returns position { position == ruler.ticks[at].position }

  tick = ruler.ticks[at]
  if ruler.position(place) returns position {
    measure_keeps_order(ruler, 2 * tick.column, position, 2 * tick.column, tick.position)
    measure_keeps_order(ruler, 2 * tick.column, tick.position, 2 * tick.column, position)
  }
}

// What's drawn farther right is never measured to be farther forward. Each of the two is the middle
// of a run of columns, which is how an edge is measured.
pub proof fn order_is_kept(ruler: Ruler, a: Place, a_end: Place, b: Place, b_end: Place) {
  require a.column <= a_end.column, b.column <= b_end.column
  require a.column + a_end.column <= b.column + b_end.column
  claim if ruler.middle(a, a_end.column) returns ahead
      and ruler.middle(b, b_end.column) returns behind {
    ahead <= behind
  }

  if ruler.middle(a, a_end.column) returns ahead and ruler.middle(b, b_end.column) returns behind {
    measure_keeps_order(ruler, a.column + a_end.column, ahead, b.column + b_end.column, behind)
  }
}

proof fn ticks_rise(ruler: Ruler, low: Int, high: Int) {
  require 0 <= low <= high < ruler.ticks.size
  claim ruler.ticks[low].position <= ruler.ticks[high].position
  claim ruler.ticks[low].column + (high - low) <= ruler.ticks[high].column
  decreases high - low

  if low < high { ticks_rise(ruler, low, high - 1) }
}

proof fn stays_in_stretch(position: Int, half_columns: Int, left: Tick, right: Tick) {
  require left.column < right.column, left.position < right.position
  require is_to_scale(position, half_columns, left, right)
  claim left.position <= position <= right.position
  claim if half_columns == 2 * left.column { position == left.position }
  claim if half_columns == 2 * right.column { position == right.position }
}

proof fn stretches_keep_order(
  ruler: Ruler,
  a: Int,
  ahead: Int,
  i: Int,
  b: Int,
  behind: Int,
  j: Int,
) {
  require 1 <= i < ruler.ticks.size, 1 <= j < ruler.ticks.size, a <= b
  require is_to_scale(ahead, a, ruler.ticks[i - 1], ruler.ticks[i])
  require is_to_scale(behind, b, ruler.ticks[j - 1], ruler.ticks[j])
  claim ahead <= behind

  ticks = ruler.ticks
  stays_in_stretch(ahead, a, ticks[i - 1], ticks[i])   // One is between its own two ticks,
  stays_in_stretch(behind, b, ticks[j - 1], ticks[j])  // and so is the other.
  if i < j { ticks_rise(ruler, i, j - 1) }
  if j < i { ticks_rise(ruler, j, i - 1) }  // Then both are at the tick that the stretches share.
}

proof fn measure_keeps_order(ruler: Ruler, a: Int, ahead: Int, b: Int, behind: Int) {
  require ruler.measures(a, ahead), ruler.measures(b, behind), a <= b
  claim ahead <= behind

  ticks = ruler.ticks
  prove every i in 1..ticks.size {
    every j in 1..ticks.size {
      if is_to_scale(ahead, a, ticks[i - 1], ticks[i])
          and is_to_scale(behind, b, ticks[j - 1], ticks[j]) {
        ahead <= behind
      }
    }
  } by {
    stretches_keep_order(ruler, a, ahead, i, b, behind, j)
  }
}
