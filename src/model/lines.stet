// The rules that keep a source on one proxy line, since a bias can be right for only one.
pub module

import ./history { History, has_stated_lines }
import ./records { Name, Request, StatedLine, Vintage }
import ./snapshot { Snapshot }

pub type Conflict =
  | other_line(source: Name, line: Name, vintage: Name)  // The source marks that line already.
  | biased_line(source: Name, line: Name)  // The source's biases are for that line.
  | misstated_line(StatedLine, line: Name)  // The source marks that line, and not the stated one.

// A source marks one line at a time, and once it has a bias, that line is for good. `current` is
// the history's latest state, which is slow to work out again.
pub fn check_vintage(vintage: Vintage, history: History, current: Snapshot) fails Conflict {
  if vintage.positions.is_empty() { return }
  if history.line_of(vintage.source) is some(line)
      and line != vintage.line
      and current.has_bias_for(vintage.source) {
    fail Conflict.biased_line(vintage.source, line)
  }

  if current.conflict_with(vintage) is some(other) {
    fail Conflict.other_line(other.source, other.line, other.name)
  }
}

// A list of biases can't say that it's for a line that its source isn't on.
pub fn check_stated(stated: Set<StatedLine>, history: History) fails Conflict {
  claim succeeds == has_stated_lines(history.changes, stated)

  for one in stated {
    if history.line_of(one.source) is some(line) and line != one.line {
      fail Conflict.misstated_line(one, line)
    }
  }
}

pub spec fn states_no_other_line(request: Request, history: History) -> Bool {
  if request is :revise(_, stated) { has_stated_lines(history.changes, stated) }
}
