// What an analyst records: vintages of raw proxy positions, and the biases that correct them.
pub module

import bytes { Bytes }

// The name of a vintage, a source, a proxy line or a transect.
pub type Name = Text where not it.is_empty(), "can't be blank"

pub type Year = Int
pub type Revision = Int where it >= 0

// Distances are exact to the millimeter. Each kind has its own type, so that one can't be passed as
// another. The bound is far beyond any shoreline, and is there so that a correction can't overflow.
pub type ProxyMeters = Decimal(3) where -1_000_000_000_000 <= it <= 1_000_000_000_000
pub type BiasMeters = Decimal(3) where -1_000_000_000_000 <= it <= 1_000_000_000_000

// One shoreline, as one source mapped it in one year.
pub data Vintage {
  name: Name,
  source: Name,
  line: Name,  // The proxy that the source marks, such as a wet-dry line.
  year: Year,
  positions: Map<Name, ProxyMeters>,  // Seaward of the baseline, by transect.
}

pub data BiasKey { source: Name, transect: Name }

// How far the datum line lies seaward of each source's proxy line on each transect.
pub type Biases = Map<BiasKey, BiasMeters>

// The line that a row of a list of biases gives its source. It's checked, and isn't recorded.
pub data StatedLine { source: Name, line: Name }

// What one revision records.
pub type Change = vintage(Vintage) | biases(Biases)

pub Change is Bytes { is_saved = true }

// What a command asks the store to record. Only its change is saved.
pub type Request = load(Vintage) | revise(Biases, stated: Set<StatedLine>)

pub fn Request.change(self) -> Change {
  claim identical(result, change_in(self))

  match self {
    :load(vintage) => :vintage(vintage)
    :revise(biases, _) => :biases(biases)
  }
}

pub spec fn change_in(request: Request) -> Change {
  match request {
    :load(vintage) => :vintage(vintage)
    :revise(biases, _) => :biases(biases)
  }
}

pub proof fn a_change_reads_back(change: Change) {
  claim bytes.try_decode<Change>(bytes.encode(change)) == change
}
