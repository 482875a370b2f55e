// Why a sketch is refused, and where.
import ./places { Place }

pub data Mistake { place: Place?, reason: Text }

pub fn mistake_at(place: Place, reason: Str) -> Mistake { Mistake { place, reason } }

pub fn Mistake.message(self) -> Text {
  place = @place else return @reason
  "line {place.line_number()}, column {place.column + 1}: {@reason}"
}
