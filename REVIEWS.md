# Reviews

Since these reviews, the first one's bug 2 and the second one's bugs 1 to 3 have been mended, and so have
ditto marks and the `line` column of a list of biases. The owner has made the first one's bug 1 a rule.

## 2027-01-07, at 4c63d5f

I found no wrong position or rate, no lost revision and no panic. I found four small bugs, each of which
refuses something valid, with an error.

### What I tried
- 300 random histories against a separate model in exact fractions: every receipt, and `positions`,
  `rates` and `biases` as of every revision. They had chosen and swapped columns, odd names, ties, and
  the largest years and distances. All agreed.
- About 160 odd files and options: numbers, quotes, encodings, unseen characters, near-miss and repeated
  headings, and files cut short.
- A kill, an I/O error or a full disk at each file operation of a load (2,310 runs), and 1,800 rounds of
  random signals to one or three loads at once. Each was followed by another load and a restore.
- A store reached by links, inside another, swapped during a load, locked for two minutes, or written by
  an earlier build, and the output of `positions` and `biases` piped back in.
- 12 million positions in one vintage (5 s, 2.1 GB), 2,500 revisions, and 50,000 columns.
- Not tried: a real power cut, a read-only disk, or a second user.

### Bugs, worst first
Below, a.csv is `transect,proxy_m\nT1,130\n`, and OPTIONS is `--source s --line l --year 2000`.

1. **An intact store from an earlier version is called damaged, if it has no revisions.end.**
   - Input: with the build of 2942208, run `coast load v a.csv OPTIONS`, and make the creation of
     revisions.end fail with a full disk (`strace -e inject`). It prints `recorded revision 1` and exits
     with 0. Killing that load at its sync leaves such a store too, and so does removing the file by
     hand. Then run `coast positions` with today's build.
   - Right: T1 at 130.000, as the earlier build answers. NOTES.md's rule 8 says that a store which an
     earlier version wrote opens and answers as it did.
   - Got: `the store is damaged: revisions.count is missing`, and exit code 3. A load is refused too.
2. **A row of only commas refuses the file, unless it has just as many as the header.**
   - Input: load `transect,proxy_m\n1,2\n,,,\n` or `transect,proxy_m,note\n1,2,x\n,\n`. Or give
     `source,transect,bias_m\ns,T1,12\n,\n` to `revise-biases`.
   - Right: one row is recorded. NOTES.md says "A row that's empty, or has only commas, is skipped."
   - Got: `a row has a different number of cells than the header, on line 3`, and exit code 1.
3. **A store's path can't end in `/.`.**
   - Input: `coast/. revisions` or `coast/. load v a.csv OPTIONS`, on a good store.
   - Right: what `coast` gives, since it's the same folder. `coast/`, `coast/./`, `.` and `..` all work.
   - Got: `can't use the store: "(an invalid path, …)"`, and exit code 3.
4. **A store can't be created in a folder that already holds a store named `from`.**
   - Input: `coast/from load v a.csv OPTIONS`, and then `coast load v a.csv OPTIONS`.
   - Right: `recorded revision 1`. NOTES.md says that other files may share the store's folder, and the
     same two commands work in the other order.
   - Got: `this folder holds only the files that an earlier Stet's DATA_MOVE set aside`, and exit code 3.

### For the owner to decide
These follow README.md and NOTES.md, but could hurt. I saw each happen. The first six give no warning.
- **Corrected distances under another heading get their bias twice.** I took T1 at 130 with a bias of 12,
  changed the heading in the output of `positions` to `DATUM_M`, and loaded that column. T1 then stood
  at 154. Meanwhile a raw column that's headed `datum_m` can't be loaded (NOTES.md's open question).
- **A column headed `Year` or `SOURCE` isn't checked.** A row with `Year` 1934 was recorded under
  `--year 2000`. That's likelier now that files from GIS tools load unedited.
- **A revised bias under a name that's slightly off misses its transect.** With a zero-width space
  after `T1`, it's `recorded`, and T1 stays `corrected` by the old bias. No message says that a bias
  matches no position.
- **One survey loaded under two names counts twice in a rate.** Loading v2010 again as V2010 took a
  regression from -0.483 to -0.467, and its standard error from 0.106 to 0.067. A name with a typo does
  that to a vintage that was meant to be replaced.
- **A file that was cut short loads as it stands,** with `14` for `140.5`. One that was cut at the end of
  its header is taken for an empty vintage.
- **If revisions.count is gone and revisions.end is emptied, a lost revision goes unseen,** and the next
  load takes its number.
- **A revision that a query has shown can change.** I killed a load at its sync, read `--as-of 2`, and
  changed a byte of that record. The next load became revision 2, with a remark on standard error.
- **Restoring a backup over a later store can leave it refused as damaged.** That happens if the backup
  has no revisions.count (an earlier version's) or no revisions.end (its only load was killed), since the
  later store's file stays. README.md doesn't say to restore into an empty folder.

NOTES.md says that a repeated heading refuses a file, but several blank headings are accepted. That does
no harm, and suits spreadsheets.

## 2027-01-07, second review, at 4cafff7

The code hasn't changed since the review above, so its bugs are still open. I found four more. One lets a
lost revision go unseen, though only in a store from an earlier version. I found no miscalculated position
or rate, and no panic.

### What I tried
- 20,000 odd files, loaded without the column options by today's build and by the one before that ticket
  (e4b6750). Every receipt, message, exit code and position was the same.
- Faults during the recovery from other faults: 800 histories, each with eight loads in a row, of which
  about 3,900 in all were killed or failed by the disk. No revision that was acknowledged or shown was lost.
- An earlier version's store whose first load under today's build is refused or killed, and which is then
  harmed (1,530 cases with one file harmed, all refused or whole) or copied in part.
- A load beside 2 to 16 loops of queries, and a sync that takes 35 s.
- Closed, slow and non-blocking streams, named pipes, signals during a query, and limits on file size and
  open files. Odd store names and paths, and other files with names like the store's own.
- A revision of 4.4 GB (21 s, 17 GB), 2 million biases, 300,000 columns, and very long names and cells.
- Not tried: a real power cut, a real read-only disk, or a second user.

### Bugs, worst first
Below, a.csv is `transect,proxy_m\nT1,130\n`, and OPTIONS is `--source s --line l --year 2000`.

1. **After a refused load, an unfinished copy of an earlier version's store passes for a whole one, and a
   revision's number is used again.**
   - Input: k.csv has the rows `T1,1` to `T1000,1000`. With the build of 2942208, load it into `coast` as
     a, b and c, with OPTIONS. With today's build, run `coast load z k.csv --source s --line m --year 2000`,
     which is rightly refused. Copy revisions.0, revisions.count and the first 20,000 bytes of revisions.1
     to a new folder, as a copy that stopped there would. Run `revisions` and `load new a.csv OPTIONS` on it.
   - Right: both are refused as damaged, with exit code 3. NOTES.md says so of "a copy that didn't finish",
     and that revisions.count says how many were acknowledged. That's what happens if the refused load is
     left out, or if a load that succeeds takes its place.
   - Got: after the refused load, revisions.count says 0, though three were acknowledged. On the copy,
     `revisions` lists a and b, and exits with 0 and no warning. The load prints `recorded revision 3`, with
     a remark about incomplete lines on standard error. So `--as-of 3` now gives other positions.
2. **A load waits for minutes while queries that began after it go first.**
   - Input: a store of 30 vintages with 100,000 transects each, on four cores. Run `rates --as-of 2` over and
     over in each of eight shells, as a parallel script would. Then run `load x a.csv OPTIONS`.
   - Right: the load waits for the queries that were running, so it takes a few seconds. NOTES.md says that
     commands "wait their turn". Alone, the load and the query each take 0.6 s.
   - Got: it waited 181 s, until I stopped the queries, and over 1,100 of them went ahead of it. Four loops
     of `revisions` did the same, and eight of `positions --as-of 1` held it for 121 s. After 10 s it says
     to "end the run that has" the lock. With a third as much data, the waits were 1 to 67 s.
3. **A row of only commas above the header refuses the file,** even with as many commas as the header.
   That's how a spreadsheet saves a blank first row.
   - Input: load `,\ntransect,proxy_m\nT1,1\n`, or give `,,\nsource,transect,bias_m\ns,T1,1\n` to
     `revise-biases`.
   - Right: one row is recorded, as it is under an empty first line. NOTES.md says "A row that's empty, or
     has only commas, is skipped."
   - Got: `transect: there's no column with this name (no field matches '' or ''), on line 1`, or the same
     of `source`, and exit code 1.
4. **An earlier version's store can't be queried on a read-only disk that refuses a sync.** I simulated
   that disk, and haven't seen this on a real one.
   - Input: make a store with the build of 2942208, and let its loads finish. Run today's `revisions` under
     `strace -f -e inject=fsync,fdatasync:error=EINVAL`, or with `EROFS`.
   - Right: the list. NOTES.md says that a query "can read a store on a read-only disk if its last load
     finished". The same store is read under `EINVAL` once today's build has loaded into it.
   - Got: `can't use the store`, naming revisions.0, and exit code 3.

### For the owner to decide
These follow README.md and NOTES.md, but could hurt. I saw each happen. The first five give no warning.
- **Ditto marks in an ignored column swallow rows.** In
  `transect,proxy_m,note\nT1,130,cliff\nT2,140,"\nT3,150,"\n`, CSV's rules make T3's line part of T2's note.
  It's `recorded` without T3. A list of biases loses rows in the same way.
- **A list of biases isn't checked against its own `line` column,** as a vintage's file is. The row
  `s,T1,vegetation,40`, under `source,transect,line,bias_m`, corrected a position on line `l` by 40 m.
- **A vintage's name that's used again replaces it, whatever its year and source.** Loading `photo` for 1990
  took `photo` of 1978, from another source, out of the answers. The receipt is that of a new vintage.
- **A GIS tool's mark for no data, such as -9999, is loaded as a distance.** It gave a rate of -460 m a year.
  Likewise `--year 78` is the year 78.
- **An option that's given twice takes its last value.** `rates --line x --line l` uses only `l`, and
  `--year 2000 --year 1934` records 1934.
- **A mistyped STORE makes a new store, even for `revise-biases`.** It prints `recorded revision 1`, with a
  remark on standard error, and the real store keeps its old biases.
- **A store whose files are symbolic links to another folder can't be read,** as after `cp -as`. It exits
  with 3, and the message says to change package.stet. A link to the whole folder works.
