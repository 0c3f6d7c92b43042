// Answers where each transect stood.
pub module

import model/observations { Observation, is_recorded }
import model/records { Year }
import model/snapshot { Snapshot }
import ./datum { Position, uses_its_own_bias }

// Returns each transect's positions: all of them, or those that stood in `year`. A transect that
// was first mapped after that year has an empty list.
pub fn positions(snapshot: Snapshot, year: Year?) -> Map<Str, List<Position>> {
  tested claim every transect, found in result {
    every position in found {
      position.observed.transect == transect
        and is_recorded(position.observed, snapshot)
        and uses_its_own_bias(position, snapshot.biases)
        and is_wanted(snapshot, transect, position.observed.year, year)
    }
  }

  // No transect is left out, and nor is any position that was asked for.
  tested claim every name, vintage in snapshot.vintages {
    every transect, _ in vintage.positions {
      result.get(transect) is some(found)
        and (not is_wanted(snapshot, transect, vintage.year, year)
          or any position in found { position.observed.vintage == name })
    }
  }

  var answer = Map<Str, List<Position>>()
  for transect, observed in observations.all_in(snapshot).group_by(seen => seen.transect) {
    wanted = if year is some(asked) { observations.standing_in(observed, asked) } else { observed }
    answer[transect] = wanted.map(seen => datum.correct(seen, snapshot.biases))
  }

  answer
}

// Either no year was asked for, or `mapped` is the transect's last mapping in or before that year.
spec fn is_wanted(snapshot: Snapshot, transect: Str, mapped: Year, year: Year?) -> Bool {
  asked = year else return true
  mapped <= asked and every _, other in snapshot.vintages {
    not (other.positions.has(transect) and mapped < other.year <= asked)
  }
}
