# Reviews

## 2027-01-07, at 4c63d5f

I found no wrong position or rate, no lost revision and no panic. I found four small bugs, each of which
refuses something valid, with an error.

### What I tried
- 300 random histories against a separate model in exact fractions: every receipt, and `positions`,
  `rates` and `biases` as of every revision. They had chosen and swapped columns, odd names, ties, and
  the largest years and distances. All agreed.
- About 160 odd files and options: numbers, quotes, encodings, unseen characters, near-miss and repeated
  headings, and files cut short.
- A kill, an I/O error or a full disk at each file operation of a load (2,310 runs), and 1,800 rounds of
  random signals to one or three loads at once. Each was followed by another load and a restore.
- A store reached by links, inside another, swapped during a load, locked for two minutes, or written by
  an earlier build, and the output of `positions` and `biases` piped back in.
- 12 million positions in one vintage (5 s, 2.1 GB), 2,500 revisions, and 50,000 columns.
- Not tried: a real power cut, a read-only disk, or a second user.

### Bugs, worst first
Below, a.csv is `transect,proxy_m\nT1,130\n`, and OPTIONS is `--source s --line l --year 2000`.

1. **An intact store from an earlier version is called damaged, if it has no revisions.end.**
   - Input: with the build of 2942208, run `coast load v a.csv OPTIONS`, and make the creation of
     revisions.end fail with a full disk (`strace -e inject`). It prints `recorded revision 1` and exits
     with 0. Killing that load at its sync leaves such a store too, and so does removing the file by
     hand. Then run `coast positions` with today's build.
   - Right: T1 at 130.000, as the earlier build answers. NOTES.md's rule 8 says that a store which an
     earlier version wrote opens and answers as it did.
   - Got: `the store is damaged: revisions.count is missing`, and exit code 3. A load is refused too.
2. **A row of only commas refuses the file, unless it has just as many as the header.**
   - Input: load `transect,proxy_m\n1,2\n,,,\n` or `transect,proxy_m,note\n1,2,x\n,\n`. Or give
     `source,transect,bias_m\ns,T1,12\n,\n` to `revise-biases`.
   - Right: one row is recorded. NOTES.md says "A row that's empty, or has only commas, is skipped."
   - Got: `a row has a different number of cells than the header, on line 3`, and exit code 1.
3. **A store's path can't end in `/.`.**
   - Input: `coast/. revisions` or `coast/. load v a.csv OPTIONS`, on a good store.
   - Right: what `coast` gives, since it's the same folder. `coast/`, `coast/./`, `.` and `..` all work.
   - Got: `can't use the store: "(an invalid path, …)"`, and exit code 3.
4. **A store can't be created in a folder that already holds a store named `from`.**
   - Input: `coast/from load v a.csv OPTIONS`, and then `coast load v a.csv OPTIONS`.
   - Right: `recorded revision 1`. NOTES.md says that other files may share the store's folder, and the
     same two commands work in the other order.
   - Got: `this folder holds only the files that an earlier Stet's DATA_MOVE set aside`, and exit code 3.

### For the owner to decide
These follow README.md and NOTES.md, but could hurt. I saw each happen. The first six give no warning.
- **Corrected distances under another heading get their bias twice.** I took T1 at 130 with a bias of 12,
  changed the heading in the output of `positions` to `DATUM_M`, and loaded that column. T1 then stood
  at 154. Meanwhile a raw column that's headed `datum_m` can't be loaded (NOTES.md's open question).
- **A column headed `Year` or `SOURCE` isn't checked.** A row with `Year` 1934 was recorded under
  `--year 2000`. That's likelier now that files from GIS tools load unedited.
- **A revised bias under a name that's slightly off misses its transect.** With a zero-width space
  after `T1`, it's `recorded`, and T1 stays `corrected` by the old bias. No message says that a bias
  matches no position.
- **One survey loaded under two names counts twice in a rate.** Loading v2010 again as V2010 took a
  regression from -0.483 to -0.467, and its standard error from 0.106 to 0.067. A name with a typo does
  that to a vintage that was meant to be replaced.
- **A file that was cut short loads as it stands,** with `14` for `140.5`. One that was cut at the end of
  its header is taken for an empty vintage.
- **If revisions.count is gone and revisions.end is emptied, a lost revision goes unseen,** and the next
  load takes its number.
- **A revision that a query has shown can change.** I killed a load at its sync, read `--as-of 2`, and
  changed a byte of that record. The next load became revision 2, with a remark on standard error.
- **Restoring a backup over a later store can leave it refused as damaged.** That happens if the backup
  has no revisions.count (an earlier version's) or no revisions.end (its only load was killed), since the
  later store's file stays. README.md doesn't say to restore into an empty folder.

NOTES.md says that a repeated heading refuses a file, but several blank headings are accepted. That does
no harm, and suits spreadsheets.
