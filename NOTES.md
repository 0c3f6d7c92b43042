# Notes

## Rules that must always hold
1. A position is corrected at most once. A revised bias takes the old one's place, and never adds
   to it.
2. Neither a position that has no bias, nor a rate that uses a raw position, is ever reported as
   datum-based.
3. No rate mixes corrected with raw positions, or raw positions of two lines.
4. A query as of revision r, whether of positions or of rates, sees exactly the vintages and biases
   recorded at or before r, in their state at r. It uses just the positions that were asked for, each
   once, and nothing recorded later changes its answer.
5. Every figure of a rate is exact until its one rounding, for any distances and years that a store
   can hold.
6. After biases are merged, each source and transect has one bias, the newest, and none is lost.
7. Once a source has a bias and has had positions, no later load gives it positions on another line.
8. When a file is recorded, each row below its header that isn't skipped gives exactly one position or
   bias, from the chosen columns. A row is one line of the file, and nothing else is recorded.
9. No position is recorded under a source, line or year that its own row contradicts, and no bias is
   recorded whose own row contradicts its source's line.
10. A crash loses no acknowledged revision, and no revision is ever half-applied.
11. A refused or interrupted command never makes a lost revision harder to detect.
12. A store that an earlier version wrote opens and answers every query as it did, even if it holds
    something that's now refused. The exception is one with neither revisions.count nor revisions.end,
    which is refused as damaged, since it can't be told from an unfinished copy.

## Other rules

### Reading a file
- A row is bad if its transect, its distance or a bias's source is blank. So is a second row for the
  same transect, or for the same source and transect in a list of biases.
- A row that's empty, or has only commas, is skipped, wherever it is and however many it has. An empty
  cell may be written `""`. A row with a cell only in an ignored column isn't empty, so it's a bad row.
- The header is the first row that isn't skipped, and a file with none is refused.
- Line numbers in messages count skipped rows. The exception is a heading that was named by an option
  and appears twice with different padding, which is always reported on line 1.
- Cells and headings are trimmed of spaces and tabs.
- A file that repeats a heading exactly is refused, even if those columns are ignored. Blank headings
  may repeat.
- No cell or heading may hold a line break or a CR, even in a column that's ignored, since two ditto
  marks (`"`) can't be told from one note on two lines. A quote that isn't closed on its own line gets
  the same message, whatever follows it, and the message names the line where the cell begins.
- A no-break space (U+00A0) anywhere in a transect cell refuses the file, and so does one in a source
  cell of a list of biases. The message names the file's line. `--source` takes one, though no list of
  biases can then name that source.
- A distance may have an exponent, as in 1.305e+02.

### Columns
- `load` never falls back on `transect` or `proxy_m`, so a file that lacks a chosen column is refused.
  The headings aren't recorded.
- It's a wrong command line to take the transects and the distances from one column, even if one of the
  options was left off.
- `--distance-column datum_m` is refused in any file, since a copy of the output of `positions` with its
  other columns removed can't be told from another study's file.
- A `year` cell is compared as a whole number, written as `--year` takes it. So `01978` matches 1978,
  and a cell that isn't one, such as `1978.0`, differs.
- A `source`, `line` or `year` column is checked even if it's chosen for the transects or distances. The
  message names the column and the file's line.
- In a list of biases, every column whose trimmed heading is `line` is checked, even if the list would
  change nothing. The message names the first source that's contradicted, the line that it marks, and
  the cell. The cell isn't recorded, so it doesn't keep a later load from giving that source another line.
- Other columns are ignored, including `vintage`, and a `transect` or `proxy_m` that wasn't chosen.

### Vintages, sources and biases
- A vintage is refused if another that has positions gives its source a different line.
- A source's line is that of the latest load that gave it positions, even if that vintage has since
  been emptied or replaced. A source with no bias can change its line, and one that has never had
  positions takes any, in a load or in a list of biases.
- Loading a file with only a header empties a vintage, which takes it back from that revision on. If
  no vintage has that name, it records a new, empty one. Such a file is accepted with any line, and
  changes no source's line.
- A bias may be recorded before its source or transect has any vintage. It applies to every vintage
  of that source, whenever it was loaded. It can be revised, but not removed.
- It's a wrong command line if a name or a heading on it is blank, or begins or ends with a space.

### Queries
- Revision 0 is the empty start. A query as of a revision that doesn't exist yet is refused, and so
  is any query of a store that has no revisions.
- If several vintages share the year that `positions --year` finds for a transect, all are shown.
- Positions are listed by transect, year and vintage, and biases by source and transect. In the
  names of transects and sources, T2 comes before T10.
- `rates --line` is refused if no position at that revision, in any year, is on that line. An emptied
  vintage has no positions, so it doesn't count.
- A span with no positions isn't refused, but a `--from` that's later than `--to` is a wrong command line.

### The store
- A command's turn is set by when it began to wait, by the system's clock. So a command that records waits
  only for the queries that were under way, and for others that record. One that's suspended while it
  waits keeps its place, and holds up those behind it.
- A query changes no file, and can read a store on a read-only disk if its last load finished. Other
  files may share the store's folder. README.md's limits give an exception to each.
- The one revision in flight at a crash may survive, whole, and queries show it. If it's damaged before
  another load has succeeded, that looks like a torn write, so it's dropped and its number is used again.
- A store that has lost or damaged an acknowledged revision is refused, and isn't rolled back or
  written to. That includes a copy that didn't finish. The file revisions.count says how many were
  acknowledged.
- In a store that has revisions.end, and no count or a count of 0, every revision is taken as acknowledged.
  A command that records saves that count before it changes the log, even if it's then refused.
- The store's files can be read only by the user who created them.
