// The vintages and biases that are in force at one revision, and how a change alters them.
pub module

import ./records { BiasKey, Biases, Change, Name, Vintage }

pub type Snapshot {
  pub readonly vintages: Map<Name, Vintage> = Map(),
  pub readonly biases: Biases = Map(),
}

pub fn Snapshot.empty() -> Snapshot { Snapshot {} }

// A vintage takes the place of the whole of any earlier one with its name. Biases are merged.
pub fn Snapshot.apply(edit self, change: Change) {
  match change {
    :vintage(vintage) => @vintages[vintage.name] = vintage
    :biases(revised) => merge(edit @biases, revised)
  }
}

// Returns whether the change is in force already, so that applying it would alter nothing.
pub fn Snapshot.has(self, change: Change) -> Bool {
  claim result == match change {
    :vintage(vintage) => @vintages.get(vintage.name) == vintage
    :biases(revised) => every key, bias in revised { @biases.get(key) == bias }
  }

  match change {
    :vintage(vintage) => @vintages.get(vintage.name) is some(current) and current == vintage
    :biases(revised) => revised.all((key, bias) => @biases.get(key) == bias)
  }
}

pub fn Snapshot.has_bias_for(self, source: Name) -> Bool {
  @biases.any((key, _) => key.source == source)
}

pub fn Snapshot.has_position_on(self, line: Str) -> Bool {
  @vintages.any((_, vintage) => vintage.line == line and not vintage.positions.is_empty())
}

// Returns a vintage that says this one's source marks some other line. A bias belongs to a source,
// so it can be right for only one line. A vintage with no positions doesn't count, so that one can
// be emptied to take it back.
pub fn Snapshot.conflict_with(self, vintage: Vintage) -> Vintage? {
  claim (result is none) == every name, other in @vintages {
    name == vintage.name or not disagree_on_line(vintage, other)
  }

  claim if result is some(found) {
    disagree_on_line(vintage, found) and any _, other in @vintages { identical(other, found) }
  }

  if vintage.positions.is_empty() { return none }
  for name, other in @vintages {
    stays = name != vintage.name and not other.positions.is_empty()
    if stays and other.source == vintage.source and other.line != vintage.line { return other }
  }

  none
}

// One bias would be applied to positions on two different lines.
pub spec fn disagree_on_line(one: Vintage, other: Vintage) -> Bool {
  one.source == other.source
    and one.line != other.line
    and one.positions.size > 0
    and other.positions.size > 0
}

fn merge(edit biases: Biases, revised: Biases) {
  // Each source and transect has the revised bias if there is one, and otherwise its prior one.
  claim every key: BiasKey {
    biases.get(key) == if revised.has(key) { revised.get(key) } else { (old biases).get(key) }
  }

  for key, bias in revised { biases[key] = bias }
}
