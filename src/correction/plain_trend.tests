// A model of the five figures. It follows their definitions word for word in exact fractions, and
// shares no code with the program.
import big { Integer }

// Takes each position's year and millimeters, and returns the five cells with commas between them.
pub fn figures(positions: [(Int, Int)]) -> Text {
  if Set.of(positions.map(position => position.0)).size < 2 { return ",,,," }
  years = positions.map(position => whole(position.0))
  distances = positions.map(meters)

  by_year = positions.sorted()
  (first, last) = (by_year[0].0, by_year[by_year.size - 1].0)
  net = mean_in(positions, last).minus(mean_in(positions, first))
  end_point = net.over(whole(last).minus(whole(first)))

  (xs, ys) = (from_mean(years), from_mean(distances))
  (sy, sd) = (sum_of_squares(xs), sum_of_squares(ys))
  slope = total(List.filled_by(xs.size, at => xs[at].times(ys[at]))).over(sy)
  rates = "{net.text()},{end_point.text()},{slope.text()}"
  if positions.size < 3 { return "{rates},," }

  rss = sum_of_squares(List.filled_by(xs.size, at => ys[at].minus(slope.times(xs[at]))))
  std_error = rss.over(whole(positions.size - 2).times(sy)).root_text()
  if positions.all(position => position.1 == positions[0].1) { return "{rates},{std_error}," }
  "{rates},{std_error},{whole(1).minus(rss.over(sd)).text()}"
}

fn meters(position: (Int, Int)) -> Fraction { whole(position.1).over(whole(1000)) }

fn mean_in(positions: [(Int, Int)], year: Int) -> Fraction {
  mean(positions.filter(position => position.0 == year).map(meters))
}

fn mean(values: [Fraction]) -> Fraction { total(values).over(whole(values.size)) }

fn from_mean(values: [Fraction]) -> List<Fraction> {
  middle = mean(values)
  values.map(value => value.minus(middle))
}

fn sum_of_squares(values: [Fraction]) -> Fraction { total(values.map(value => value.times(value))) }

fn total(values: [Fraction]) -> Fraction {
  var sum = whole(0)
  for value in values { sum = sum.plus(value) }
  sum
}

// The bottom is positive, since the model only divides by positive numbers.
data Fraction { top: Integer, bottom: Integer }

fn whole(n: Int) -> Fraction {
  Fraction { top: Integer.from_int(n), bottom: Integer.from_int(1) }
}

fn Fraction.plus(self, other: Fraction) -> Fraction {
  if @bottom == other.bottom {
    return Fraction { top: @top.add(other.top), bottom: @bottom }
  }

  Fraction {
    top: @top.mul(other.bottom).add(other.top.mul(@bottom)),
    bottom: @bottom.mul(other.bottom),
  }
}

fn Fraction.minus(self, other: Fraction) -> Fraction { @plus(other.times(whole(-1))) }

fn Fraction.times(self, other: Fraction) -> Fraction {
  Fraction { top: @top.mul(other.top), bottom: @bottom.mul(other.bottom) }
}

fn Fraction.over(self, other: Fraction) -> Fraction {
  @times(Fraction { top: other.bottom, bottom: other.top })
}

fn Fraction.reaches(self, other: Fraction) -> Bool { not @minus(other).top.negative }

fn Fraction.text(self) -> Text {
  size = Fraction { top: @top.abs(), bottom: @bottom }
  digits = rounded_text(half => size.reaches(half))
  if @top.negative and digits != "0.000" { "-{digits}" } else { digits }
}

fn Fraction.root_text(self) -> Text { rounded_text(half => @reaches(half.times(half))) }

// A number rounds to the most thousandths that it reaches, or is within half a thousandth of.
fn rounded_text(reaches: fn(Fraction) -> Bool) -> Text {
  var thousandths = 0
  for bit in reverse 0..60 {
    more = thousandths + (1 << bit)
    if reaches(whole(2 * more - 1).over(whole(2000))) { thousandths = more }
  }

  "{thousandths / 1000}.{(thousandths % 1000).zero_pad(3)}"
}

expect figures([(1930, 142_000), (1980, 113_000), (2010, 101_000), (2010, 95_000)])
  == "-44.000,-0.550,-0.549,0.048,0.985"
