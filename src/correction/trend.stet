// How far and how fast a shoreline moved, from its distances in several years.
//
// Each figure is a ratio of whole numbers, which is rounded once. A year can be any Int, so those
// numbers outgrow even an i128.
pub module

import big { Integer }
import model/records { Year }

// This is wide enough for a raw position plus a bias.
pub type Millimeters = Int where -2_000_000_000_000_000 <= it <= 2_000_000_000_000_000

pub data Point { year: Year, distance: Millimeters }

// A thousandth of a meter is a millimeter, so a ratio of millimeters rounds to a Figure's units.
pub type Figure = Decimal(3)

pub data Trend {
  net: Figure,        // meters
  end_point: Figure,  // meters a year
}

// Returns none unless the points have at least two different years.
pub fn fit(points: [Point]) -> Trend? {
  years = points.map(point => point.year)
  first = try years.min()
  last = try years.max()
  if first == last { return none }

  (moved, scale) = movement(points, first, last)
  Trend {
    net: rounded(moved, scale),
    end_point: rounded(moved, scale.mul(Integer.from_i128(i128(last) - first))),
  }
}

// Returns the last year's mean distance minus the first year's, as a numerator and a denominator.
fn movement(points: [Point], first: Year, last: Year) -> (Integer, Integer) {
  earliest = points.filter(point => point.year == first)
  latest = points.filter(point => point.year == last)
  from = Integer.from_i128(total_distance(earliest)).mul_int(latest.size)
  to = Integer.from_i128(total_distance(latest)).mul_int(earliest.size)
  (to.sub(from), Integer.from_int(earliest.size).mul_int(latest.size))
}

fn total_distance(points: [Point]) -> i128 { points.sum(point => i128(point.distance)) }

// Rounds to a whole number of thousandths, with a half going away from zero.
fn rounded(thousandths: Integer, divisor: Integer) -> Figure {
  quotient = thousandths.div_rounded(divisor, :half_up) else panic("no divisor is 0")
  Figure.units(quotient.to_int() else panic("a figure is about as small as the distances"))
}
