// How far and how fast a shoreline moved, from its distances in several years.
//
// Each figure is a ratio of whole numbers, which is rounded once. A year can be any Int, so those
// numbers outgrow even an i128.
pub module

import big { Integer }
import model/records { Year }

// This is wide enough for a raw position plus a bias.
pub type Millimeters = Int where -2_000_000_000_000_000 <= it <= 2_000_000_000_000_000

pub data Point { year: Year, distance: Millimeters }

// A thousandth of a meter is a millimeter, so a ratio of millimeters rounds to a Figure's units.
pub type Figure = Decimal(3)

pub data Trend {
  net: Figure,         // meters
  end_point: Figure,   // meters a year
  regression: Figure,  // meters a year
  std_error: Figure?,  // meters a year, if there are at least three points
  r2: Figure?,         // if there are at least three points, and their distances differ
}

// Sums over the points, where x and y are how far a point's year and distance are from their means.
// Both are multiplied by the number of points, to make them whole. That cancels in every figure.
data Spread { xx: Integer, xy: Integer, yy: Integer }

// Returns none unless the points have at least two different years.
pub fn fit(points: [Point]) -> Trend? {
  years = points.map(point => point.year)
  first = try years.min()
  last = try years.max()
  if first == last { return none }

  (moved, scale) = movement(points, first, last)
  spread = spread_of(points)
  Trend {
    net: rounded(moved, scale),
    end_point: rounded(moved, scale.mul(Integer.from_i128(i128(last) - first))),
    regression: rounded(spread.xy, spread.xx),
    std_error: if points.size >= 3 { spread.std_error(points.size) } else { none },
    r2: if points.size >= 3 and not spread.yy.is_zero() { spread.r2() } else { none },
  }
}

// Returns the last year's mean distance minus the first year's, as a numerator and a denominator.
fn movement(points: [Point], first: Year, last: Year) -> (Integer, Integer) {
  earliest = points.filter(point => point.year == first)
  latest = points.filter(point => point.year == last)
  from = Integer.from_i128(total_distance(earliest)).mul_int(latest.size)
  to = Integer.from_i128(total_distance(latest)).mul_int(earliest.size)
  (to.sub(from), Integer.from_int(earliest.size).mul_int(latest.size))
}

fn total_distance(points: [Point]) -> i128 { points.sum(point => i128(point.distance)) }

fn spread_of(points: [Point]) -> Spread {
  years = points.sum(point => i128(point.year))
  distances = total_distance(points)
  zero = Integer.from_int(0)
  var spread = Spread { xx: zero, xy: zero, yy: zero }
  for point in points {
    x = Integer.from_i128(i128(point.year) * points.size - years)
    y = Integer.from_i128(i128(point.distance) * points.size - distances)
    spread.xx = spread.xx.add(x.mul(x))
    spread.xy = spread.xy.add(x.mul(y))
    spread.yy = spread.yy.add(y.mul(y))
  }

  spread
}

// The squared residuals add up to yy - xy² / xx.
fn Spread.std_error(self, count: Int) -> Figure {
  unexplained = @xx.mul(@yy).sub(@xy.mul(@xy))
  rounded_root(unexplained, @xx.mul(@xx).mul_int(count - 2))
}

fn Spread.r2(self) -> Figure { rounded(@xy.mul(@xy).mul_int(1000), @xx.mul(@yy)) }

// Rounds to a whole number of thousandths, with a half going away from zero.
fn rounded(thousandths: Integer, divisor: Integer) -> Figure {
  quotient = thousandths.div_rounded(divisor, :half_up) else panic("no divisor is 0")
  Figure.units(quotient.to_int() else panic("a figure is about as small as the distances"))
}

// Does the same for the square root of a ratio. The root rounds to r or more just if (2r - 1)² is
// at most four times the ratio. That square is whole, so dropping the fraction loses nothing.
fn rounded_root(millionths: Integer, divisor: Integer) -> Figure {
  division = millionths.mul_int(4).div_rem_floor(divisor) else panic("no divisor is 0")
  square = division.quotient.to_i128() else panic("a figure is about as small as the distances")
  Figure.units((whole_root(square) + 1) / 2)
}

// Returns the square root, rounded down. An Int's isqrt is too narrow, and big's isn't proved.
fn whole_root(square: i128) -> Int {
  require 0 <= square < 1 << 124

  var low = 0, high = 1 << 62
  while high - low > 1 {
    middle = (low + high) / 2
    if i128(middle) * middle <= square { low = middle } else { high = middle }
  }

  low
}
