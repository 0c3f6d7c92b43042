# Shoreline Vintage Store

Coastal scientists measure erosion by comparing shorelines that were mapped in different years, from old
charts, aerial photos and surveys. Those maps mark different features of the beach, so each needs a
correction, and the corrections are themselves revised. This program keeps the maps and their corrections
in a folder. It answers where the shore stood in any year and how fast it moved, and it can give the
answer as it was at any earlier time, so that a published rate can be reproduced.

## Terms

- A **transect** is a fixed line across the shore. A **position** is where a shoreline crosses one, in
  meters seaward of the baseline that the transects start from.
- A **vintage** is one shoreline, as one **source**, such as a series of charts, mapped it in one year.
- A **proxy line**, or just a **line**, is the feature that a source marks as the shore, such as the edge
  of the wet sand or of the vegetation.
- The **datum** is the tidal level, such as mean high water, that all positions are corrected to, so that
  different sources can be compared.
- A **bias** is how far the datum lies seaward of a source's proxy line on one transect. The corrected
  position, `datum_m`, is the raw one, `proxy_m`, plus its bias, `bias_m`.
- A **revision** is one recorded change, which is a vintage or a list of biases. Revisions are numbered
  from 1, and the folder that holds them is the **store**.

## Example

Build the program in the project's folder, and then move to an empty one.

```sh
stet build -o tmp/shoreline
PATH="$PWD/tmp:$PATH"
cd "$(mktemp -d)"
```

These commands load two vintages into a new store called `coast`, give transect 1 its biases, and then
revise one of them. That makes revisions 1 to 4.

```sh
printf 'transect,proxy_m\n1,130\n2,140.5\n' > chart.csv
printf 'transect,proxy_m\n1,110\n2,120.25\n3,90\n' > photo.csv
printf 'source,transect,bias_m\nchart,1,12\nphoto,1,3\n' > biases.csv
printf 'source,transect,bias_m\nchart,1,10.5\n' > revised.csv

shoreline coast load t-1934 chart.csv --source chart --line high-water --year 1934
shoreline coast load air-1978 photo.csv --source photo --line wet-dry --year 1978
shoreline coast revise-biases biases.csv
shoreline coast revise-biases revised.csv
```

Now ask where each transect stood in 1950, as that was known at revision 3.

```sh
shoreline coast positions --year 1950 --as-of 3
```

```
as_of,transect,status,year,vintage,source,line,proxy_m,bias_m,datum_m
3,1,corrected,1934,t-1934,chart,high-water,130.000,12.000,142.000
3,2,uncorrected,1934,t-1934,chart,high-water,140.500,,
3,3,unmapped,,,,,,,
```

Each row has the latest position that was mapped in or before 1950, and nothing is interpolated. Transect 2
has no bias, so it has no `datum_m`, and transect 3 hadn't been mapped yet. This answer stays the same
whatever is recorded later. Without `--as-of`, transect 1 has the revised bias, and stands at 140.500.

Next, add a survey that marks the datum itself, so that its biases are 0, and ask how fast the shore moved.

```sh
printf 'transect,proxy_m\n1,101\n2,118\n' > lidar.csv
printf 'source,transect,bias_m\nlidar,1,0\nlidar,2,0\n' > zero.csv

shoreline coast load lidar-2010 lidar.csv --source lidar --line mhw --year 2010
shoreline coast revise-biases zero.csv
```

```sh
shoreline coast rates --from 1930 --as-of 6
```

```
as_of,transect,basis,line,used,left_out,first_year,last_year,net_m,end_point_m_yr,regression_m_yr,std_error_m_yr,r2
6,1,datum,,3,0,1934,2010,-39.500,-0.520,-0.526,0.070,0.983
6,2,datum,,1,2,2010,2010,,,,,
6,3,datum,,0,1,,,,,,,
```

Transect 1 has eroded by about half a meter a year. The others have too few corrected positions for a rate.

## Commands

Each command begins with `shoreline STORE`, where STORE is a folder that the first revision creates.

| Command | What it does |
|-|-|
| `load VINTAGE FILE --source NAME --line NAME --year YEAR` | Adds a vintage, or replaces the whole of the one with that name |
| `revise-biases FILE` | Merges biases into the prior ones. Those that it doesn't list stay |
| `positions [--year YEAR] [--as-of REVISION]` | Lists every position, or each transect's latest in or before that year |
| `rates [--from YEAR] [--to YEAR] [--line NAME] [--as-of REVISION]` | Lists each transect's change rates |
| `biases [--as-of REVISION]` | Lists the biases in force |
| `revisions` | Lists what each revision recorded |

The first two print `recorded revision N`, or `unchanged at revision N` if there was nothing new to record.
So if one is interrupted, it's safe to run it again. Commands on one store take turns in the order that they
arrive, though queries run together. The exit code is 1 for a refused request or file, 2 for a wrong command
line, and 3 if the store or the output couldn't be used.

### Files

Files are CSV, with the headings that the example shows, and one bad row refuses the whole file. If a
vintage's file has other headings, name them with `--transect-column`, `--distance-column` or both.

```sh
printf 'OBJECTID,TransectID,Dist (m)\n7,1,130\n8,2,140.5\n' > gis.csv
shoreline coast load t-1934 gis.csv --source chart --line high-water --year 1934 \
  --transect-column TransectID --distance-column 'Dist (m)'
```

A bias is right for only one proxy line, so a source marks one line, and keeps it once it has a bias. Give
another line a new source name. If a vintage's file has its own `source`, `line` or `year` column, each cell
there has to be blank or match that option. Likewise, each `line` cell in a list of biases has to be blank
or be its source's line. [NOTES.md](NOTES.md) has the finer rules.

### Change rates

`rates` prints a row for each transect that `positions` lists, in the same order. Only positions mapped from
`--from` to `--to` count, with both years included, and an earlier one isn't carried forward. Without
`--line`, a rate uses only corrected positions, at their `datum_m`. With `--line`, it uses only the positions
on that line, from any source, at their raw `proxy_m`, even if they have a bias.

| Column | What it holds |
|-|-|
| `as_of` | The revision. Give it to `--as-of` to get the same rates again |
| `basis`, `line` | `datum` and a blank, or with `--line`, `proxy` and that line |
| `used` | How many positions were used |
| `left_out` | How many of the transect's other positions are within the span |
| `first_year`, `last_year` | The earliest and latest years used. They're blank if none was |
| `net_m` | The last year's distance minus the first year's. If such a year has several positions, its distance is their mean |
| `end_point_m_yr` | That movement, divided by the years between them |
| `regression_m_yr` | The least-squares slope of distance against year, with a point for each position |
| `std_error_m_yr` | That slope's standard error, √(RSS / ((`used` − 2) × SY)) |
| `r2` | 1 − RSS / SD |

RSS is the sum of the squared residuals. SY and SD are the sums of the squared differences of the years
and of the distances from their means.

Seaward is positive, so erosion is negative. The five figures are blank unless two different years are
used. The last two also need three positions, and `r2` is blank if every distance is the same. Each is
its exact value, rounded once to three decimal places, with a half going away from zero.

## Limits

The program can't catch these mistakes:
- If a vintage's name is used again, the new vintage replaces the old one with the usual receipt. One survey
  that's loaded under two names counts twice in a rate.
- A mark for no data, such as -9999, is loaded as a distance.
- Distances that were corrected already get their bias again. Only `--distance-column datum_m` is refused.
- A mistyped STORE makes a new store, and an option that's repeated takes its last value.
- Names and headings are compared exactly. So `T1`, `t1` and `T01` are three transects, a character that
  can't be seen, such as a zero-width space, makes another, and a column headed `Year` isn't checked.
- A file needn't end with a line break, so one that was cut off at `14` of `140.5` is loaded as it stands.
  `revisions` shows how many rows were loaded.

A store needs this care:
- To back it up, copy all of its files while nothing is being recorded. A backup has to be restored into an
  empty folder.
- Its path can't end in `/.`, its files can't be links to another folder, and it can't be created in a folder
  that holds a store named `from`.
- If its file revisions.count is lost, only the log's own note of its length, revisions.end, can show that
  a revision is missing.
- An earlier version could leave a count of 0 in a store that has revisions. An unfinished copy of that store,
  with no revisions.end, is read as it stands, since it looks like a store whose first loads were killed. Run
  a load on an earlier version's store before you copy it.
- Until its next load, an earlier version's store can't be queried on a disk that refuses a sync.

These are the limits on size:
- A distance is never rounded, so one with more than three decimal places is refused. So is one beyond
  10^12 m either way.
- Each command reads the whole history into memory. With 2 million positions and 500,000 biases, a load or a
  query for one year takes about a second and up to 600 MB. If each position is on its own transect, that
  query takes about 3 seconds and 800 MB. The rates of a million positions take 1 to 3 seconds and up to
  500 MB, and take longest if each transect has few.

## What's proved and what's tested

`stet prove` checks the proofs, and `stet test --scripts` runs the tests. The compiler itself enforces that
only src/correction/datum.stet can make a datum position, and that one can't be corrected again.

These things are proved for every input, though no proof rules out a panic or running out of memory:
- **Corrections.** A position is corrected just if its own source and transect have a bias, and then by
  exactly that one. A list of biases replaces those that it names, and keeps the rest.
- **Revisions.** The state as of a revision has the last version of each vintage and bias recorded by then,
  and nothing else. Later revisions change neither its positions nor its rates.
- **Answers.** `positions` and `rates` use just the positions that were asked for, each once. If they
  succeed, they have printed a row for each position, unmapped transect or rate, with each value under its
  own heading. A rate never mixes corrected with raw positions, or two lines' raw ones. Each of its figures
  is exact until its one rounding, and is blank just where that's said above.
- **Files.** A recorded file gives one position or bias for each line below its header, other than those
  that are empty or have only commas. All that was read is recorded, and nothing else, under the name,
  source, line and year that were given. No row's `source`, `line` or `year` cell contradicts its vintage,
  and no `line` cell in a list of biases contradicts its source's line. No transect or source that's
  recorded from a file has a no-break space, and `--distance-column datum_m` records nothing.
- **Lines.** No load gives a source positions on two lines at once, or moves a source that has a bias off
  its line. Once the log is open, only the rules about lines or a failing disk can refuse a change.
- **The store.** A change is written as one record that reads back the same, unless it's all in force already.
  Its receipt is printed only after the log reports that it's on disk and the count of revisions is saved.
  Each record that's read becomes one revision, in order, and nothing is answered or recorded if there are
  fewer than the count. An earlier version's store is counted before its log is opened for writing.

These things are only tested:
- A command reads back the records and the count that earlier ones wrote. The proofs stop at the store's files.
- A revision survives whole or not at all, under simulated kills, power cuts and disk errors, and real kills.
- A damaged store or an unfinished copy is refused, even after a refused or interrupted command, and an
  earlier version's store answers as it did.
- Commands that run at once act as if they took turns, and go in the order that they arrive.
- Each transect, distance and bias comes from the right file and column, and is what its cell says. A valid
  file or query is accepted, and a cell with a line break is refused.
- The command line, the other refusals, the messages, the exit codes, the order of rows, and the rows that
  `biases` and `revisions` print are right.
- The arithmetic of rates doesn't panic at the largest years and distances.

The tests also compare every receipt and answer with a plain model of the rules, on generated histories.

## The code

| Folder in src/ | Its job |
|-|-|
| model | Vintages, biases, their state at each revision, and the rules about lines |
| correction | Corrects positions, answers queries, and works out rates |
| storage | The write-ahead log, its count of revisions, and the queue for it. Only this layer may change files |
| command | The command line, and CSV in and out |
| scenes | Tests of the whole program on a simulated machine, with a file for each subject |

A module's own tests are beside it, and build their records with model/samples.tests. The scripts in test/
try the built program.
