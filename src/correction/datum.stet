// Turns a raw proxy position into a datum position.
//
// No other module can make a Datum or get the number out of one, and only a raw Observation can be
// corrected. So there's no way to write a second correction, or to pass off a raw position as
// corrected. Keep it that way: a datum position leaves only as text, or as one of the points of a
// trend, which keeps nothing but their differences.
pub module

import model/observations { Observation }
import model/records { BiasKey, BiasMeters, Biases }
import ./trend { Point, Trend }

pub sealed Datum

pub type DatumMeters = Decimal(3)

pub type Correction { pub readonly bias: BiasMeters, pub readonly datum: Datum<DatumMeters> }

// An observation, and its correction if its source has a bias on its transect.
pub type Position { pub readonly observed: Observation, pub readonly correction: Correction? }
  // A datum position is the raw position plus exactly one bias.
  claim if @correction is some(applied) {
    millimeters(applied.datum) == @observed.proxy.units + applied.bias.units
  }

pub fn correct(observed: Observation, biases: Biases) -> Position {
  claim never panics
  claim identical(result.observed, observed)
  claim uses_its_own_bias(result, biases)

  key = BiasKey { source: observed.source, transect: observed.transect }
  bias = biases.get(key) else return Position { observed, correction: none }
  datum = Datum(DatumMeters.units(observed.proxy.units + bias.units))
  Position { observed, correction: Correction { bias, datum } }
}

pub fn Correction.datum_text(self) -> Text { (reveal @datum).text() }

// Returns the trend of corrected positions, at their datum distances.
internal fn trend_of(corrected: [Position]) -> Trend? {
  proved require every position in corrected { position.correction is not none }
  claim any points: List<Point> {
    trend.is_fit(result, points)
      and points.size == corrected.size
      and every at, position in corrected {
        points[at].year == position.observed.year and is_datum_at(position, points[at].distance)
      }
  }

  points = corrected.map(position => {
    applied = position.correction else panic("a raw position has no place in a datum trend")
    Point { year: position.observed.year, distance: millimeters(applied.datum) }
  })

  trend.fit(points)
}

// The position has a bias, and this many millimeters is its raw position plus that bias.
internal spec fn is_datum_at(position: Position, distance: Int) -> Bool {
  position.correction is some(applied)
    and distance == position.observed.proxy.units + applied.bias.units
}

// The position is corrected just if its own source and transect have a bias, and then by that one.
pub spec fn uses_its_own_bias(position: Position, biases: Biases) -> Bool {
  key = BiasKey { source: position.observed.source, transect: position.observed.transect }
  match position.correction {
    some(applied) => biases.get(key) == applied.bias
    none => not biases.has(key)
  }
}

// The claim on Position can't say `reveal` itself.
fn millimeters(datum: Datum<DatumMeters>) -> Int { (reveal datum).units }
