// Answers where each transect stood.
pub module

import model/history { History, is_prefix }
import model/observations { Observation, is_crossed, is_recorded }
import model/records { Revision, Year }
import model/snapshot { Snapshot }
import ./datum { Position, uses_its_own_bias }

// Returns each transect's positions: all of them, or those that stood in `year`. A transect that
// was first mapped after that year has an empty list.
pub fn positions(snapshot: Snapshot, year: Year?) -> Map<Str, List<Position>> {
  claim every transect, found in result { is_answer(found, snapshot, transect, year) }

  // The answer has just the transects that some vintage crosses.
  claim every transect, _ in result { is_crossed(snapshot, transect) }
  claim every _, vintage in snapshot.vintages {
    every transect, _ in vintage.positions { result.has(transect) }
  }

  var answer = Map<Str, List<Position>>()
  groups = observations.by_transect(snapshot)
  for transect, observed in groups {
    invariant every done, found in answer { is_answer(found, snapshot, done, year) }
    invariant every done, _ in answer { is_crossed(snapshot, done) }
    invariant every key, _ in groups { _rest.has(key) or answer.has(key) }

    answer[transect] = on_transect(snapshot, transect, observed, year)
  }

  answer
}

// Nothing that's recorded later changes the answer as of a revision, or even its order.
pub proof fn a_past_answer_is_fixed(then: History, now: History, revision: Revision, year: Year?) {
  require is_prefix(then.changes, now.changes), revision <= then.changes.size

  claim then.as_of(revision) is some(was)
    and now.as_of(revision) is some(still)
    and identical(positions(was, year), positions(still, year))

  history.the_past_is_fixed(then, now, revision)
}

fn on_transect(
  snapshot: Snapshot,
  transect: Str,
  observed: [Observation],
  year: Year?,
) -> List<Position> {
  proved require observations.is_all_on(observed, snapshot, transect)
  claim is_answer(result, snapshot, transect, year)

  wanted = if year is some(asked) {
    observations.standing_in(observed, asked)
  } else {
    copy observed
  }

  prove every seen in wanted { seen.transect == transect and is_recorded(seen, snapshot) }
  prove every seen in wanted { is_wanted(snapshot, transect, seen.year, year) }
  prove wanted.all_distinct(seen => seen.vintage)
  prove every seen in observed {
    if is_wanted(snapshot, transect, seen.year, year) {
      any kept in wanted { kept.vintage == seen.vintage }
    }
  }

  wanted.map(seen => datum.correct(seen, snapshot.biases))
}

// Each position was recorded, was asked for and has its own bias, and no such position is left out
// or given twice.
internal spec fn is_answer(
  found: [Position],
  snapshot: Snapshot,
  transect: Str,
  year: Year?,
) -> Bool {
  (every position in found {
    position.observed.transect == transect
      and is_recorded(position.observed, snapshot)
      and is_wanted(snapshot, transect, position.observed.year, year)
      and uses_its_own_bias(position, snapshot.biases)
  })
    and found.all_distinct(position => position.observed.vintage)
    and (every name, vintage in snapshot.vintages {
      if vintage.positions.has(transect) and is_wanted(snapshot, transect, vintage.year, year) {
        any position in found { position.observed.vintage == name }
      }
    })
}

// Either no year was asked for, or `mapped` is the transect's last mapping in or before that year.
spec fn is_wanted(snapshot: Snapshot, transect: Str, mapped: Year, year: Year?) -> Bool {
  asked = year else return true
  mapped <= asked and every _, other in snapshot.vintages {
    not (other.positions.has(transect) and mapped < other.year <= asked)
  }
}
