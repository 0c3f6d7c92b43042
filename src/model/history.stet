// Every revision so far. Revision r is the rth change, and revision 0 is the empty start.
pub module

import ./records { BiasKey, BiasMeters, Change, Name, Revision, StatedLine, Vintage }
import ./snapshot { Snapshot, disagree_on_line }

pub type History { pub readonly changes: List<Change> = [] }
  // A revision is never changed or removed.
  claim every method { is_prefix(old @changes, @changes) }

pub fn History.empty() -> History { History {} }

pub fn History.latest(self) -> Size { @changes.size }

pub fn History.add(edit self, take change: Change) {
  claim identical(@changes, old @changes + [old change])

  @changes.push(change)
}

// Returns none if there's no such revision yet.
pub fn History.as_of(self, revision: Revision) -> Snapshot? {
  claim (result is not none) == (revision <= @changes.size)
  claim if result is some(snapshot) { is_state_after(snapshot, @changes[..revision]) }

  if revision > @latest() { return none }
  state_after(@changes[..revision])
}

pub fn History.current(self) -> Snapshot {
  claim is_state_after(result, @changes)

  @as_of(@latest()) else panic("the latest revision exists")
}

// Returns the line of the latest load that gave the source positions, even if that vintage has
// since been emptied or replaced.
pub fn History.line_of(self, source: Name) -> Name? {
  claim result == last_line(@changes, source)

  for at, change in reverse @changes {
    invariant last_line(@changes, source) == last_line(@changes[..at], source)

    :vintage(vintage) = change else continue
    if vintage.source == source and not vintage.positions.is_empty() { return vintage.line }
  }

  none
}

// This isn't given the later changes, so they can't affect even the order of what it returns.
fn state_after(changes: [Change]) -> Snapshot {
  claim is_state_after(result, changes)

  var snapshot = Snapshot.empty()
  for done, change in changes {
    invariant is_state_after(snapshot, changes[..done])

    snapshot.apply(change)
  }

  snapshot
}

pub spec fn is_prefix(earlier: [Change], later: [Change]) -> Bool {
  earlier.size <= later.size and identical(later[..earlier.size], earlier)
}

// The snapshot has the last version of each vintage and bias that these changes record, and no
// more.
pub spec fn is_state_after(snapshot: Snapshot, changes: [Change]) -> Bool {
  (every name: Name {
    identical(snapshot.vintages.get(name), last_vintage(changes, name))
  }) and (every key: BiasKey { snapshot.biases.get(key) == last_bias(changes, key) })
}

// All that the change says is the last word on it in these changes.
pub spec fn is_in_force(change: Change, changes: [Change]) -> Bool {
  match change {
    :vintage(vintage) => last_vintage(changes, vintage.name) == vintage
    :biases(biases) => every key, bias in biases { last_bias(changes, key) == bias }
  }
}

// After these changes, no source has positions on two lines.
pub spec fn has_one_line_per_source(changes: [Change]) -> Bool {
  every first: Name {
    every second: Name {
      not (last_vintage(changes, first) is some(one)
        and last_vintage(changes, second) is some(other)
        and disagree_on_line(one, other))
    }
  }
}

// Each source that had a bias and a line after the earlier changes has a bias and that same line
// after the later ones.
pub spec fn keeps_biased_lines(earlier: [Change], later: [Change]) -> Bool {
  every source: Name {
    if has_bias(earlier, source) and last_line(earlier, source) is some(line) {
      has_bias(later, source) and last_line(later, source) == line
    }
  }
}

// After these changes, each of these sources has the line that's stated, or has never had
// positions.
pub spec fn has_stated_lines(changes: [Change], stated: Set<StatedLine>) -> Bool {
  every one in stated {
    if last_line(changes, one.source) is some(line) { line == one.line }
  }
}

spec fn has_bias(changes: [Change], source: Name) -> Bool {
  any key: BiasKey { key.source == source and last_bias(changes, key) is not none }
}

// The line of the last load that gave the source positions.
spec fn last_line(changes: [Change], source: Name) -> Name? {
  change = try changes.last()
  if change is :vintage(vintage) and vintage.source == source and vintage.positions.size > 0 {
    return vintage.line
  }

  last_line(changes[..changes.size - 1], source)
}

spec fn last_vintage(changes: [Change], name: Name) -> Vintage? {
  change = try changes.last()
  if change is :vintage(vintage) and vintage.name == name { return vintage }
  last_vintage(changes[..changes.size - 1], name)
}

spec fn last_bias(changes: [Change], key: BiasKey) -> BiasMeters? {
  change = try changes.last()
  if change is :biases(biases) and biases.has(key) { return biases.get(key) }
  last_bias(changes[..changes.size - 1], key)
}

// What was published as of a revision can be reproduced, whatever has been recorded since.
pub proof fn the_past_is_fixed(then: History, now: History, revision: Revision) {
  require is_prefix(then.changes, now.changes), revision <= then.changes.size

  claim then.as_of(revision) is some(was)
    and now.as_of(revision) is some(still)
    and identical(was, still)
}
