# Notes

## Open questions about the spec
- Should a store be refused if its revisions.count says 0, it has no revisions.end, and its log has
  revisions? An earlier version could write that 0 over acknowledged revisions, so this may be an unfinished
  copy that was made then. But a store whose first loads were all killed looks the same, and rule 8 says that
  it answers as it did. So it's read as it stands.

## Rules that must always hold
1. A position is corrected at most once. A revised bias takes the old one's place, and never adds
   to it.
2. A position that has no bias is never reported as datum-based.
3. A query as of revision r sees exactly the vintages and biases recorded at or before r, in their
   state at r, and gives no position twice. Nothing recorded later changes its answer.
4. After biases are merged, each source and transect has one bias, the newest, and none is lost.
5. A crash loses no acknowledged revision, and no revision is ever half-applied.
6. Once a source has a bias and has had positions, no later load gives it positions on another line.
7. No position is recorded under a source, line or year that its own row contradicts.
8. A store that an earlier version wrote opens and answers every query as it did, even if it holds
   something that's now refused. The exception is one with neither revisions.count nor revisions.end,
   which is refused as damaged, since it can't be told from an unfinished copy.
9. No rate mixes corrected with raw positions, or raw positions of two lines, and one that uses a raw
   position is never called `datum`.
10. A rate as of a revision uses just the positions that were asked for, each once, as they stood at
    that revision. Nothing recorded later changes it.
11. Every figure of a rate is exact until its one rounding, for any distances and years that a store
    can hold.
12. A load that succeeds records just the transects and distances in the chosen columns, one pair for
    each row that isn't skipped.
13. When a file is recorded, each line below its header that isn't skipped gives exactly one position
    or bias.
14. No bias is recorded whose own row contradicts its source's line.
15. A refused or interrupted command never makes a lost revision harder to detect.

## Other rules
- A year's position is the latest mapped in or before it, shown with the year it was mapped. Nothing is
  interpolated. If several vintages share that year, all are shown.
- Datum is proxy plus bias, seaward positive. So a bias is how far the datum line lies seaward of the
  proxy line.
- The one revision in flight at a crash may survive, whole, and queries show it. If it's then damaged
  before another load has succeeded, it's dropped and its number is used again.
- A file needn't end with a line break.
- A load or a list of biases that would change nothing records no revision, and prints
  `unchanged at revision N`.
- One bad row refuses a whole file. That includes a blank transect, distance or bias's source, and a
  second row for the same transect, or for the same source and transect in a list of biases.
- A row that's empty, or has only commas, is skipped, wherever it is and however many it has. An empty
  cell may be written `""`. The header is the first row that isn't skipped, and a file with none is
  refused. Line numbers in messages count skipped rows.
- A CR inside a quoted cell is a line break too. A quote that isn't closed on its own line gets the same
  message, whatever follows it.
- Cells and headings are trimmed of spaces and tabs.
- `load` takes its transects and distances from the columns that `--transect-column` and
  `--distance-column` name, and never falls back on `transect` or `proxy_m`. Taking both from one column
  is a wrong command line, even if one of the options was left off. The headings aren't recorded.
- A file that repeats a heading exactly is refused, even if those columns are ignored. A row with a cell
  only in an ignored column isn't empty, so it refuses the file too.
- If a file given to `load` has a column headed `source`, `line` or `year`, each of its cells has to be
  blank or match that option. A year is compared as a whole number, written as `--year` takes it, so
  `01978` matches 1978, and a cell that isn't one, such as `1978.0`, differs. The message names the
  column and the file's line. That holds even if the column is chosen for the transects or distances.
- In a list of biases, every column whose trimmed heading is `line` is checked. The message names the first
  source that's contradicted, the line that it marks, and the cell.
- Other columns are ignored, including `vintage`, and a `transect` or `proxy_m` that wasn't chosen.
  `--distance-column datum_m` is refused in any file, since a copy of the output of `positions` with its
  other columns removed can't be told from another study's file. So loading that output never reads its
  corrected positions.
- A no-break space (U+00A0) anywhere in a transect cell refuses the file, and so does one in a source
  cell of a list of biases. The message names the file's line. `--source` takes one, though no list of
  biases can then name that source.
- A distance is never rounded. One with more than three decimal places, or beyond 10^12 m either
  way, is refused. It may have an exponent, as in 1.305e+02.
- A source marks one line. A vintage is refused if another that has positions gives its source a
  different line, since one bias can't be right for both.
- A source's line is that of the latest load that gave it positions, even if that vintage has since
  been emptied or replaced. Once the source has any bias, a load that has positions and names another
  line is refused, and needs a new source name. A source with no bias can change its line, and one
  that has never had positions takes any.
- A file with only a header is accepted with any line, and changes no source's line.
- Loading a file with only a header empties a vintage, which takes it back from that revision on. If
  no vintage has that name, it records a new, empty one. A bias can be revised, but not removed.
- A bias may be recorded before its source or transect has any vintage. It applies to every vintage
  of that source, whenever it was loaded.
- Revision 0 is the empty start. A query as of a revision that doesn't exist yet is refused, and so
  is any query of a store that has no revisions.
- Positions are listed by transect, year and vintage, and biases by source and transect. In the
  names of transects and sources, T2 comes before T10.
- `rates --line` is refused if no position at that revision, in any year, is on that line. An emptied
  vintage has no positions, so it doesn't count. A span with no positions isn't refused.
- `rates --line` takes a name as `load --line` does. One that's blank, or begins or ends with a space,
  is a wrong command line, and so is a `--from` that's later than `--to`.
- Commands on one store go in the order that they began to wait, by the system's clock, though queries run
  together. So a command that records waits only for the queries that were under way, and for others that
  record. One that's suspended while it waits keeps its place, and holds up those behind it.
- A query changes no file, and can read a store on a read-only disk if its last load finished. Other
  files may share the store's folder.
- A store that has lost or damaged an acknowledged revision is refused, and isn't rolled back or
  written to. That includes a copy that didn't finish. The file revisions.count says how many were
  acknowledged, and if it's gone, only the log's own note of its length can show a loss. Damage to a
  revision that was never acknowledged looks like a torn write, and it's dropped.
- In a store that has revisions.end, and no count or a count of 0, every revision is taken as acknowledged.
  A command that records saves that count before it changes the log, even if it's then refused.
- The store's files can be read only by the user who created them.
