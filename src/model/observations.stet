// A snapshot's raw positions, seen by transect and not by vintage.
pub module

import ./records { ProxyMeters, Year }
import ./snapshot { Snapshot }

// Where one vintage's proxy line crosses one transect. Only this module can make one, so it always
// holds a position as it was loaded.
pub type Observation {
  pub readonly transect: Str,
  pub readonly vintage: Str,
  pub readonly source: Str,
  pub readonly line: Str,
  pub readonly year: Year,
  pub readonly proxy: ProxyMeters,
}
  claim not @transect.is_empty() and not @source.is_empty()  // They're borrowed from Names.

// Returns every position of every vintage, once.
pub fn all_in(snapshot: Snapshot) -> List<Observation> {
  claim every seen in result { is_recorded(seen, snapshot) }
  claim result.all_distinct(seen => (seen.vintage, seen.transect))
  claim every name, vintage in snapshot.vintages {
    every transect, _ in vintage.positions {
      any seen in result { seen.vintage == name and seen.transect == transect }
    }
  }

  var observations = List<Observation>()
  for name, vintage in snapshot.vintages {
    invariant observations.all_distinct(seen => (seen.vintage, seen.transect))
    invariant every seen in observations { not _rest.has(seen.vintage) }

    spec later = _rest
    for transect, proxy in vintage.positions {
      invariant observations.all_distinct(seen => (seen.vintage, seen.transect))
      invariant every seen in observations {
        if seen.vintage == name {
          not _rest.has(seen.transect)
        } else {
          not later.has(seen.vintage)
        }
      }

      observations.push(Observation {
        transect,
        vintage: name,
        source: vintage.source,
        line: vintage.line,
        year: vintage.year,
        proxy,
      })
    }
  }

  observations
}

// Returns every transect that a vintage crosses, with all of its observations.
pub fn by_transect(snapshot: Snapshot) -> Map<Str, List<Observation>> {
  claim every transect, observed in result { is_all_on(observed, snapshot, transect) }
  claim every transect, _ in result { is_crossed(snapshot, transect) }
  claim every _, vintage in snapshot.vintages {
    every transect, _ in vintage.positions { result.has(transect) }
  }

  all_in(snapshot).group_by(seen => seen.transect)
}

pub spec fn is_crossed(snapshot: Snapshot, transect: Str) -> Bool {
  any _, vintage in snapshot.vintages { vintage.positions.has(transect) }
}

pub spec fn is_all_on(observed: [Observation], snapshot: Snapshot, transect: Str) -> Bool {
  (every seen in observed { seen.transect == transect and is_recorded(seen, snapshot) })
    and observed.all_distinct(seen => seen.vintage)
    and (every name, vintage in snapshot.vintages {
      if vintage.positions.has(transect) {
        any seen in observed { seen.vintage == name }
      }
    })
}

pub spec fn is_recorded(seen: Observation, snapshot: Snapshot) -> Bool {
  snapshot.vintages.get(seen.vintage) is some(vintage)
    and vintage.source == seen.source
    and vintage.line == seen.line
    and vintage.year == seen.year
    and vintage.positions.get(seen.transect) == seen.proxy
}

// Of one transect's observations, returns those that say where it stood in `year`, which are the
// latest in or before that year.
pub fn standing_in(observations: [Observation], year: Year) -> List<Observation> {
  claim result == observations.filter(seen => {
    seen.year <= year and not observations.any(other => seen.year < other.year <= year)
  })

  // The future is never used, and a transect that had been mapped is never left without an answer.
  claim every seen in result { seen.year <= year }
  claim result.is_empty() == observations.all(seen => seen.year > year)

  latest = observations.map(seen => seen.year).filter(mapped => mapped <= year).max()
  observations.filter(seen => seen.year == latest)
}
