// Answers how fast each transect moved, from positions that can be compared.
pub module

import model/records { Name, Year }
import model/snapshot { Snapshot }
import ./datum { Position }
import ./query
import ./trend { Point, Trend }

pub type Basis =
  | datum              // Corrected positions, whatever their line.
  | proxy(line: Name)  // Raw positions on one line, whether or not they have a bias.

// Which positions count. Both years are included.
pub data Scope { from: Year?, to: Year?, basis: Basis }

pub data Rate {
  used: Size,
  left_out: Size,  // The transect's other positions within the span.
  first_year: Year?,
  last_year: Year?,
  trend: Trend?,
}

// Returns a rate for every transect that a vintage crosses.
pub fn by_transect(snapshot: Snapshot, scope: Scope) -> Map<Str, Rate> {
  var answer = Map<Str, Rate>()
  for transect, found in query.positions(snapshot, none) {
    answer[transect] = rate_of(found, scope)
  }

  answer
}

fn rate_of(found: [Position], scope: Scope) -> Rate {
  in_span = found.filter(position => scope.spans(position.observed.year))
  used = in_span.filter(position => scope.basis.admits(position))
  years = used.map(position => position.observed.year)
  Rate {
    used: used.size,
    left_out: in_span.size - used.size,
    first_year: years.min(),
    last_year: years.max(),
    trend: match scope.basis {
      :datum => datum.trend_of(used)
      :proxy(_) => trend.fit(used.map(raw_point))
    },
  }
}

fn Scope.spans(self, year: Year) -> Bool { (@from else year) <= year <= (@to else year) }

fn Basis.admits(self, position: Position) -> Bool {
  match self {
    :datum => position.correction is not none
    :proxy(line) => position.observed.line == line
  }
}

fn raw_point(position: Position) -> Point {
  Point { year: position.observed.year, distance: position.observed.proxy.units }
}
