// How far and how fast a shoreline moved, from its distances in several years.
//
// Each figure is a ratio of whole numbers, which is rounded once. A year can be any Int, so those
// numbers outgrow even an i128.
pub module

part proofs/trend

import big { Integer }
import model/records { Year }

// This is wide enough for a raw position plus a bias.
pub type Millimeters = Int where -2_000_000_000_000_000 <= it <= 2_000_000_000_000_000

pub data Point { year: Year, distance: Millimeters }

// A thousandth of a meter is a millimeter, so a ratio of millimeters rounds to a Figure's units.
pub type Figure = Decimal(3)

pub data Trend {
  net: Figure,         // meters
  end_point: Figure,   // meters a year
  regression: Figure,  // meters a year
  std_error: Figure?,  // meters a year, if there are at least three points
  r2: Figure?,         // if there are at least three points, and their distances differ
}

// Sums over the points, where x and y are how far a point's year and distance are from their means.
// Both are multiplied by the number of points, to make them whole. That cancels in every figure.
data Spread { xx: Integer, xy: Integer, yy: Integer }

// Returns none unless the points have at least two different years.
pub fn fit(points: [Point]) -> Trend? {
  claim is_fit(result, points)

  // A shoreline that stood still is never shown as eroding or growing.
  claim if result is some(found) and is_level(points) { is_still(found) }

  years = points.map(point => point.year)
  first = try years.min()
  last = try years.max()
  if first == last { return none }

  (moved, scale) = movement(points, first, last)
  spread = spread_of(points)
  proof residuals_add_up(points)
  proof level_points_have_no_spread(points)
  found = Trend {
    net: rounded(moved, scale),
    end_point: rounded(moved, scale.mul(Integer.from_i128(i128(last) - first))),
    regression: rounded(spread.xy, spread.xx),
    std_error: if points.size >= 3 { spread.std_error(points.size) } else { none },
    r2: if points.size >= 3 and not spread.yy.is_zero() { spread.r2() } else { none },
  }

  prove has_ends(found, points)
  prove has_regression(found, points)
  proof if is_level(points) { level_points_are_still(found, points) }
  found
}

// Returns the last year's mean distance minus the first year's, as a numerator and a denominator.
fn movement(points: [Point], first: Year, last: Year) -> (Integer, Integer) {
  claim result.0.value() == scaled_movement(points, first, last)
  claim result.1.value() == count_in(points, first) * count_in(points, last)

  earliest = points.filter(point => point.year == first)
  latest = points.filter(point => point.year == last)
  prove earliest.size == count_in(points, first) and latest.size == count_in(points, last)
  prove total_distance(earliest) == total_in(points, first)
  prove total_distance(latest) == total_in(points, last)
  from = Integer.from_i128(total_distance(earliest)).mul_int(latest.size)
  to = Integer.from_i128(total_distance(latest)).mul_int(earliest.size)
  (to.sub(from), Integer.from_int(earliest.size).mul_int(latest.size))
}

fn total_distance(points: [Point]) -> i128 {
  claim result == points.sum(point => point.distance)

  points.sum(point => i128(point.distance))
}

fn spread_of(points: [Point]) -> Spread {
  claim result.xx.value() == year_squares(points)
  claim result.xy.value() == products(points)
  claim result.yy.value() == distance_squares(points)

  years = points.sum(point => i128(point.year))
  distances = total_distance(points)
  zero = Integer.from_int(0)
  var spread = Spread { xx: zero, xy: zero, yy: zero }
  for done, point in points {
    invariant spread.xx.value() == points[..done].sum(it => x_of(it, points) * x_of(it, points))
    invariant spread.xy.value() == points[..done].sum(it => x_of(it, points) * y_of(it, points))
    invariant spread.yy.value() == points[..done].sum(it => y_of(it, points) * y_of(it, points))

    x = Integer.from_i128(i128(point.year) * points.size - years)
    y = Integer.from_i128(i128(point.distance) * points.size - distances)
    spread.xx = spread.xx.add(x.mul(x))
    spread.xy = spread.xy.add(x.mul(y))
    spread.yy = spread.yy.add(y.mul(y))
  }

  spread
}

// The squared residuals add up to yy - xy² / xx.
fn Spread.std_error(self, count: Int) -> Figure {
  spec xx = @xx.value()
  spec xy = @xy.value()
  spec yy = @yy.value()
  claim if xx >= 0 and count >= 3 {
    is_rounded_root(result, xx * (xx * yy - xy * xy), xx * xx * (count - 2) * xx)
  }

  unexplained = @xx.mul(@yy).sub(@xy.mul(@xy))
  rounded_root(unexplained, @xx.mul(@xx).mul_int(count - 2))
}

fn Spread.r2(self) -> Figure {
  spec xx = @xx.value()
  spec xy = @xy.value()
  spec yy = @yy.value()
  claim if xx >= 0 and yy >= 0 {
    is_rounded(result, 1000 * (xx * xx * yy - xx * (xx * yy - xy * xy)), xx * xx * yy)
  }

  rounded(@xy.mul(@xy).mul_int(1000), @xx.mul(@yy))
}

// Rounds to a whole number of thousandths, with a half going away from zero.
fn rounded(thousandths: Integer, divisor: Integer) -> Figure {
  claim if divisor.value() >= 0 { is_rounded(result, thousandths.value(), divisor.value()) }

  quotient = thousandths.div_rounded(divisor, :half_up) else panic("no divisor is 0")
  Figure.units(quotient.to_int() else panic("a figure is about as small as the distances"))
}

// Does the same for the square root of a ratio. The root rounds to r or more just if (2r - 1)² is
// at most four times the ratio. That square is whole, so dropping the fraction loses nothing.
fn rounded_root(millionths: Integer, divisor: Integer) -> Figure {
  claim if divisor.value() >= 0 { is_rounded_root(result, millionths.value(), divisor.value()) }

  division = millionths.mul_int(4).div_rem_floor(divisor) else panic("no divisor is 0")
  square = division.quotient.to_i128() else panic("a figure is about as small as the distances")
  Figure.units((whole_root(square) + 1) / 2)
}

// Returns the square root, rounded down. An Int's isqrt is too narrow, and big's isn't proved.
fn whole_root(square: i128) -> Int {
  require 0 <= square < 1 << 124
  claim result >= 0 and result * result <= square < (result + 1) * (result + 1)

  var low = 0, high = 1 << 62
  while high - low > 1 {
    invariant 0 <= low < high and low * low <= square < high * high

    middle = (low + high) / 2
    if i128(middle) * middle <= square { low = middle } else { high = middle }
  }

  low
}

// There's a trend just if the years differ, and each figure is its definition, rounded once.
pub spec fn is_fit(fitted: Trend?, points: [Point]) -> Bool {
  found = fitted else return every one in points {
    every other in points { one.year == other.year }
  }

  has_ends(found, points) and has_regression(found, points)
}

pub spec fn is_level(points: [Point]) -> Bool {
  every one in points {
    every other in points { one.distance == other.distance }
  }
}

pub spec fn is_still(found: Trend) -> Bool {
  found.net == 0 and found.end_point == 0 and found.regression == 0
}

spec fn has_ends(found: Trend, points: [Point]) -> Bool {
  first = points.map(point => point.year).min() else return false
  last = points.map(point => point.year).max() else return false
  moved = scaled_movement(points, first, last)
  scale = count_in(points, first) * count_in(points, last)
  is_rounded(found.net, moved, scale) and is_rounded(found.end_point, moved, scale * (last - first))
}

// The last year's mean distance minus the first year's, times both years' counts.
spec fn scaled_movement(points: [Point], first: Int, last: Int) -> Int {
  total_in(points, last) * count_in(points, first)
    - total_in(points, first) * count_in(points, last)
}

spec fn count_in(points: [Point], year: Int) -> Int { points.count(point => point.year == year) }

spec fn total_in(points: [Point], year: Int) -> Int {
  points.filter(point => point.year == year).sum(point => point.distance)
}

// With n points, sy is n² SY, sd is n² SD, and rss is n² sy² RSS.
spec fn has_regression(found: Trend, points: [Point]) -> Bool {
  (sy, sd, rss) = (year_squares(points), distance_squares(points), residual_squares(points))
  is_rounded(found.regression, products(points), sy)
    and match found.std_error {
      some(error) => is_rounded_root(error, rss, sy * sy * (points.size - 2) * sy)
      none => points.size < 3
    }
    and match found.r2 {
      some(r2) => points.size >= 3
        and not is_level(points)
        and is_rounded(r2, 1000 * (sy * sy * sd - rss), sy * sy * sd)
      none => points.size < 3 or is_level(points)
    }
}

// How far a point's year and distance are from their means, times the number of points.
spec fn x_of(point: Point, points: [Point]) -> Int {
  point.year * points.size - points.sum(it => it.year)
}

spec fn y_of(point: Point, points: [Point]) -> Int {
  point.distance * points.size - points.sum(it => it.distance)
}

spec fn year_squares(points: [Point]) -> Int {
  points.sum(it => x_of(it, points) * x_of(it, points))
}

spec fn distance_squares(points: [Point]) -> Int {
  points.sum(it => y_of(it, points) * y_of(it, points))
}

spec fn products(points: [Point]) -> Int { points.sum(it => x_of(it, points) * y_of(it, points)) }

spec fn residual_squares(points: [Point]) -> Int {
  misses(points, points, products(points), year_squares(points))
}

// The squared residuals of some of the points from the line through the mean whose slope is
// rise / run, times (n run)².
spec fn misses(some_of: [Point], points: [Point], rise: Int, run: Int) -> Int {
  some_of.sum(it => {
    residual = y_of(it, points) * run - x_of(it, points) * rise
    residual * residual
  })
}

// The figure is within half a thousandth of top / bottom thousandths, and a tie went away from 0.
spec fn is_rounded(figure: Figure, top: Int, bottom: Int) -> Bool {
  (below, above) = ((2 * figure.units - 1) * bottom, (2 * figure.units + 1) * bottom)
  bottom > 0 and if top >= 0 { below <= 2 * top < above } else { below < 2 * top <= above }
}

// The same, of the square root of top / bottom.
spec fn is_rounded_root(figure: Figure, top: Int, bottom: Int) -> Bool {
  (below, above) = (max(2 * figure.units - 1, 0), 2 * figure.units + 1)
  bottom > 0 and above > 0 and below * below * bottom <= 4 * top < above * above * bottom
}
