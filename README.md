# Shoreline Vintage Store

Keeps shoreline vintages and their proxy-to-datum biases in a folder, and answers where each
transect stood in any year, and how fast it moved, as of any past revision.

Build it with `stet build -o tmp/shoreline`, and put that file on your PATH.

## Example

```sh
printf 'transect,proxy_m\n1,130\n2,140.5\n' > chart.csv
printf 'transect,proxy_m\n1,110\n2,120.25\n3,90\n' > photo.csv
printf 'source,transect,bias_m\nchart,1,12\nphoto,1,3\n' > biases.csv
printf 'source,transect,bias_m\nchart,1,10.5\n' > revised.csv

shoreline coast load t-1934 chart.csv --source chart --line high-water --year 1934
shoreline coast load air-1978 photo.csv --source photo --line wet-dry --year 1978
shoreline coast revise-biases biases.csv
shoreline coast revise-biases revised.csv
shoreline coast positions --year 1950 --as-of 3
```

The first four commands record revisions 1 to 4. The last prints this, whatever is recorded later:

```
as_of,transect,status,year,vintage,source,line,proxy_m,bias_m,datum_m
3,1,corrected,1934,t-1934,chart,high-water,130.000,12.000,142.000
3,2,uncorrected,1934,t-1934,chart,high-water,140.500,,
3,3,unmapped,,,,,,,
```

Without `--as-of`, transect 1 has the revised bias, and stands at 140.500.

## Commands

Each begins `shoreline STORE`, where STORE is a folder that the first revision creates. To back it
up or restore it, copy all of its files while nothing is being recorded.

| Command | What it does |
|-|-|
| `load VINTAGE FILE --source NAME --line NAME --year YEAR [--transect-column HEADING] [--distance-column HEADING]` | Adds a vintage, or replaces the whole of the one with that name |
| `revise-biases FILE` | Merges biases into the prior ones. Those that it doesn't list stay |
| `positions [--year YEAR] [--as-of REVISION]` | Lists every position, or each transect's latest in or before that year |
| `rates [--from YEAR] [--to YEAR] [--line NAME] [--as-of REVISION]` | Lists each transect's change rates |
| `biases [--as-of REVISION]` | Lists the biases in force |
| `revisions` | Lists what each revision recorded |

Distances are meters seaward of the baseline, to at most three decimal places, and
`datum_m` = `proxy_m` + `bias_m`. A position with no bias is `uncorrected`, and has no `datum_m`. For a
source that already marks the datum, record a bias of 0.

`load` takes the transects from the column headed `transect`, and the distances from `proxy_m`. For a
file with other headings, name its own with `--transect-column`, `--distance-column` or both:

```sh
printf 'OBJECTID,TransectID,Dist (m)\n7,1,130\n8,2,140.5\n' > gis.csv
shoreline coast load t-1934 gis.csv --source chart --line high-water --year 1934 \
  --transect-column TransectID --distance-column 'Dist (m)'
```

The headings aren't recorded, so after the example above, that prints `unchanged at revision 4`. The usual
column is then ignored, and a file that lacks the named one is refused. A HEADING can't be blank, or
begin or end with a space, and one column can't hold both. `--distance-column datum_m` is refused, since
that's where `positions` prints corrected distances, which would get their bias twice.

A source with a bias keeps its line, so give another line a new source name. If a loaded file has its
own `source`, `line` or `year` column, each cell there has to be blank or match that option. Headings
are compared exactly, so a column headed `Year` is ignored.

If a list of biases has a column headed `line`, each cell there has to be blank or be its source's line,
which is that of the latest load that gave the source positions. Otherwise the whole list is refused, even
if it would change nothing. A source that has never had positions takes any cell. The cell isn't recorded,
so it doesn't keep a later load from giving that source another line.

A file is refused if a transect, or a source in a list of biases, has a no-break space (U+00A0). Names
are otherwise compared exactly, so `T1`, `t1` and `T01` are three transects. Any other character that
can't be seen, such as a zero-width space, makes another name too, with no warning.

No cell or heading may hold a line break, even in a column that's ignored. Two ditto marks (`"`) in a
column of notes can't be told from one note on two lines, and would swallow the rows between them. Such
a file is refused, and the message names the line where the cell begins.

A row that's empty or has only commas is skipped, even above the header.

A file needn't end with a line break, so one that was cut off inside its last number, at `14` of
`140.5`, can't be detected. `revisions` shows how many rows were loaded.

The exit code is 1 for a refused request or file, 2 for a wrong command line, and 3 if the store or
the output couldn't be used. If a command that records is interrupted, run it again.

Commands on one store take turns in the order that they arrive, and queries run together. So a load waits
for the queries that are under way, and later ones wait for it.

Each command reads the whole history into memory. With 2 million positions and 500,000 biases, a
load or a query for one year takes about a second and up to 600 MB. If each position is on its own
transect, that query takes about 3 seconds and 800 MB. The rates of a million positions take 1 to
3 seconds and up to 500 MB, and take longest if each transect has few.

## Change rates

This goes on from the example above.

```sh
printf 'transect,proxy_m\n1,101\n2,118\n' > lidar.csv
printf 'source,transect,bias_m\nlidar,1,0\nlidar,2,0\n' > zero.csv

shoreline coast load lidar-2010 lidar.csv --source lidar --line mhw --year 2010
shoreline coast revise-biases zero.csv
shoreline coast rates --from 1930 --as-of 6
```

```
as_of,transect,basis,line,used,left_out,first_year,last_year,net_m,end_point_m_yr,regression_m_yr,std_error_m_yr,r2
6,1,datum,,3,0,1934,2010,-39.500,-0.520,-0.526,0.070,0.983
6,2,datum,,1,2,2010,2010,,,,,
6,3,datum,,0,1,,,,,,,
```

There's a row for each transect that `positions` lists at that revision, in the same order. Only
positions mapped from `--from` to `--to` count, with both years included, and an earlier one isn't
carried forward. Without `--line`, a rate uses only corrected positions, at their `datum_m`. So
transect 2, whose chart and photo have no bias, has no figures. With `--line`, it uses only the
positions on that line, from any source, at their raw `proxy_m`, even if they have a bias. A line that
has no position at that revision is refused.

| Column | What it holds |
|-|-|
| `as_of` | The revision. Give it to `--as-of` to get the same rates again |
| `basis`, `line` | `datum` and a blank, or with `--line`, `proxy` and that line |
| `used` | How many positions were used |
| `left_out` | How many of the transect's other positions are within the span |
| `first_year`, `last_year` | The earliest and latest years used. They're blank if none was |
| `net_m` | The last year's distance minus the first year's. If such a year has several positions, its distance is their mean |
| `end_point_m_yr` | That movement, divided by the years between them |
| `regression_m_yr` | The least-squares slope of distance against year, with a point for each position |
| `std_error_m_yr` | That slope's standard error, √(RSS / ((`used` − 2) × SY)) |
| `r2` | 1 − RSS / SD |

RSS is the sum of the squared residuals. SY and SD are the sums of the squared differences of the years
and of the distances from their means.

Seaward is positive, so erosion is negative. The five figures are blank unless two different years are
used. The last two also need three positions, and `r2` is blank if every distance is the same. Each is
its exact value, rounded once to three decimal places, with a half going away from zero.

## Layers

| Folder in src/ | Its job |
|-|-|
| model | Vintages, biases, and their state at each revision |
| correction | Corrects positions, answers queries, and works out rates |
| storage | The write-ahead log, and the queue for it. Only this layer may change files |
| command | The command line, and CSV in and out |

## What's proved and what's tested

**The compiler enforces** that only src/correction/datum.stet can make a datum position, and that
one can't be passed back to be corrected. But the program can't tell that the numbers in a file were
corrected already. If they're loaded under any heading but `datum_m`, they get their bias again.

**Proved of the answers:**
- A datum position is the recorded raw position plus exactly one bias, that of its own source and
  transect. A position has one just if that bias exists.
- The state as of revision r has the last version of each vintage and bias recorded at or before r,
  and nothing else.
- A query of that state finds just the transects that its vintages cross, and just the positions that
  were asked for, each once.
- Adding revisions changes neither that state nor the query's answer.
- After `revise-biases`, each source and transect has its revised bias if there is one, and otherwise
  its prior one.
- `positions` asks about the year and the revision that it was given. If it succeeds, it has printed a
  header, one row for each position in the answer, and an `unmapped` row for each transect that has
  none. The order of the rows is only tested.
- Each of those rows reads back as CSV, with each value under its own heading. It says `corrected` and
  has a `datum_m` just if the position has a bias, and that number is `proxy_m` + `bias_m`.

**Proved of the rates:**
- `rates` asks about the span, the line and the revision that it was given. If it succeeds, it has
  printed a header, and one row for each transect that a vintage crosses at that revision. Each row
  reads back as CSV, with each value under its own heading. The order of the rows is only tested.
- A rate uses just the positions described above, each once, as they stood at that revision, and its
  counts and years are theirs. Adding revisions doesn't change it.
- A `datum` rate uses only corrected positions, at `proxy_m` + `bias_m`. A `proxy` rate uses only raw
  positions, all on the line that's named.
- Each figure is its exact value, rounded once, and is blank just where that's said above. That the
  arithmetic never panics at the largest years and distances is only tested.
- If all of a transect's corrected positions are at one distance, its `datum` rate shows no movement,
  wherever its uncorrected ones lie.

**Proved of a loaded file:**
- A vintage is recorded with the name, source, line and year that were given.
- A recorded file gives as many positions or biases as it has lines below its header, not counting those
  that are empty or have only commas. So no quote can swallow a line.
- If a file is recorded, so is every position or bias that was read from it, and no others are.
- A load with `--distance-column datum_m` records nothing.
- No row of a vintage's file has a `source`, `line` or `year` cell that contradicts what's recorded.
- No row of a list of biases that's accepted has a `line` cell that contradicts the line of the source in
  its `source` cell.
- No transect or source that's recorded from a file has a no-break space.

Reading the values is only tested: that each transect, distance and bias comes from the right column,
and is what its cell says. So are the refusal of a line break in a cell, and that a row of only commas
never refuses a file.

**Proved of the store:**
- A load or a list of biases is written to the log as one record, which reads back as the same change.
  If it's all in force already, nothing is written, and it's called `unchanged`.
- `recorded revision N` or `unchanged at revision N` is printed only after the log reports that it's on
  disk, and N has been saved as the store's count. N is the number of records that were read from the
  log, plus the new one if there is one.
- Each record that's read from the log becomes one revision, in the order that it was read.
- Nothing is answered or recorded if the log has fewer revisions than the count. If the count's file,
  revisions.count, is lost, this no longer protects the store.
- If a store has revisions.end, and no count or a count of 0, the number of records that were found in its
  log is saved as its count before the log is opened for writing.
- No load gives a source positions on two lines at once.
- Once a source has a bias and has had positions, no load gives it positions on another line.
- Once the log is open, a change that keeps those two rules about lines is accepted, unless the disk
  fails or its `line` cells were read as contradicting a source's line. The rules are checked when a
  change is recorded, and not when a store is read.

These proofs stop at the store's files. That a command reads back every record that earlier ones wrote,
in order, and the count that they saved, is only tested. No proof here rules out a panic, or running out
of memory.

**Only tested:**
- Crash safety as a whole, by simulated kills, power cuts and disk failures at each file operation,
  and by killing the real program.
- Commands that run at once, and the reports of a damaged store, with each byte of a small log changed
  or cut off in turn, any two files harmed together, and a copy stopped at each file.
- That a refused or interrupted command lets no unfinished copy pass that was refused before it, with a
  kill, a power cut or a disk error at each change to the disk.
- That commands go in the order that they arrive, and that a load finishes beside loops of queries.
- Parsing the command line and CSV, opening the files that were named, accepting a valid file or query,
  the messages and the exit codes.
- That a load reads the cells of the chosen columns, or names the column that's missing or bad, on
  generated files with their columns in any order.
- That `rates` refuses a line with no positions, and a span that runs backward.
- The rows that `biases` and `revisions` print.
- That a store from an earlier version answers as it did, though it holds what's now refused. One that
  has neither revisions.count nor revisions.end is refused as damaged.

On generated histories, every receipt, the refusals of a second line or of its bias, and the whole
output of `positions`, `rates`, `biases` and `revisions` are compared with a plain model that numbers
its own revisions. Its figures are worked out in exact fractions, and are also compared on generated
years and distances of every size.
