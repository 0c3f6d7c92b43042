// Answers how fast each transect moved, from positions that can be compared.
pub module

import model/history { History, is_prefix }
import model/observations { is_crossed }
import model/records { Name, Revision, Year }
import model/snapshot { Snapshot }
import ./datum { Position }
import ./query
import ./trend { Point, Trend }

pub type Basis =
  | datum              // Corrected positions, whatever their line.
  | proxy(line: Name)  // Raw positions on one line, whether or not they have a bias.

// Which positions count. Both years are included.
pub data Scope { from: Year?, to: Year?, basis: Basis }

pub data Rate {
  used: Size,
  left_out: Size,  // The transect's other positions within the span.
  first_year: Year?,
  last_year: Year?,
  trend: Trend?,
}

// Returns a rate for every transect that a vintage crosses.
pub fn by_transect(snapshot: Snapshot, scope: Scope) -> Map<Str, Rate> {
  claim every transect, rate in result { is_answer(rate, snapshot, transect, scope) }
  claim every transect, _ in result { is_crossed(snapshot, transect) }
  claim every _, vintage in snapshot.vintages {
    every transect, _ in vintage.positions { result.has(transect) }
  }

  var answer = Map<Str, Rate>()
  positions = query.positions(snapshot, none)
  for transect, found in positions {
    invariant every done, rate in answer { is_answer(rate, snapshot, done, scope) }
    invariant every done, _ in answer { is_crossed(snapshot, done) }
    invariant every key, _ in positions { _rest.has(key) or answer.has(key) }

    answer[transect] = rate_of(found, scope)
  }

  answer
}

// Nothing that's recorded later changes the rates as of a revision.
pub proof fn a_past_rate_is_fixed(then: History, now: History, revision: Revision, scope: Scope) {
  require is_prefix(then.changes, now.changes), revision <= then.changes.size

  claim if then.as_of(revision) is some(was) and now.as_of(revision) is some(still) {
    identical(by_transect(was, scope), by_transect(still, scope))
  }

  history.the_past_is_fixed(then, now, revision)
}

fn rate_of(found: [Position], scope: Scope) -> Rate {
  claim is_rate_of(result, found, scope)

  // A missing bias never looks like erosion or growth. If the corrected positions agree, the datum
  // rate shows no movement, wherever the raw ones lie.
  claim if scope.basis is :datum and result.trend is some(moved) and agree_on_datum(found) {
    trend.is_still(moved)
  }

  in_span = found.filter(position => scope.spans(position.observed.year))
  used = in_span.filter(position => scope.basis.admits(position))
  years = used.map(position => position.observed.year)
  prove in_span == found.filter(position => is_within(position.observed.year, scope))
  prove used == in_span.filter(position => is_usable(position, scope.basis))
  prove in_span.size - used.size == in_span.count(position => not is_usable(position, scope.basis))
  fitted = trend_on(scope.basis, used)
  prove if agree_on_datum(found) { agree_on_datum(used) }
  Rate {
    used: used.size,
    left_out: in_span.size - used.size,
    first_year: years.min(),
    last_year: years.max(),
    trend: fitted,
  }
}

fn trend_on(basis: Basis, used: [Position]) -> Trend? {
  proved require every position in used { is_usable(position, basis) }
  claim is_trend_of(result, used, basis)
  claim if basis is :datum and result is some(fitted) and agree_on_datum(used) {
    trend.is_still(fitted)
  }

  match basis {
    :datum => datum.trend_of(used)
    :proxy(_) => trend.fit(used.map(raw_point))
  }
}

fn Scope.spans(self, year: Year) -> Bool { (@from else year) <= year <= (@to else year) }

fn Basis.admits(self, position: Position) -> Bool {
  match self {
    :datum => position.correction is not none
    :proxy(line) => position.observed.line == line
  }
}

fn raw_point(position: Position) -> Point {
  Point { year: position.observed.year, distance: position.observed.proxy.units }
}

// The rate is of all of the transect's positions in the snapshot, each taken once.
spec fn is_answer(rate: Rate, snapshot: Snapshot, transect: Str, scope: Scope) -> Bool {
  any found: List<Position> {
    query.is_answer(found, snapshot, transect, none) and is_rate_of(rate, found, scope)
  }
}

spec fn is_rate_of(rate: Rate, found: [Position], scope: Scope) -> Bool {
  within = found.filter(position => is_within(position.observed.year, scope))
  used = within.filter(position => is_usable(position, scope.basis))
  rate.used == used.size
    and rate.left_out == within.count(position => not is_usable(position, scope.basis))
    and rate.first_year == used.map(position => position.observed.year).min()
    and rate.last_year == used.map(position => position.observed.year).max()
    and is_trend_of(rate.trend, used, scope.basis)
}

spec fn is_within(year: Year, scope: Scope) -> Bool {
  (if scope.from is some(from) { from <= year }) and (if scope.to is some(to) { year <= to })
}

spec fn is_usable(position: Position, basis: Basis) -> Bool {
  if basis is :proxy(line) {
    position.observed.line == line
  } else {
    position.correction is not none
  }
}

// Each position is one point. Either all are at their datum, or all are raw and on the one line.
spec fn is_trend_of(fitted: Trend?, used: [Position], basis: Basis) -> Bool {
  any points: List<Point> {
    trend.is_fit(fitted, points) and points.size == used.size and every at, position in used {
      seen = position.observed
      points[at].year == seen.year and match basis {
        :datum => datum.is_datum_at(position, points[at].distance)
        :proxy(line) => seen.line == line and points[at].distance == seen.proxy.units
      }
    }
  }
}

spec fn agree_on_datum(found: [Position]) -> Bool {
  any distance: Int {
    every position in found {
      position.correction is none or datum.is_datum_at(position, distance)
    }
  }
}
