# Notes

## Open questions about the spec
- **What does "where a transect stood in a given year" mean between surveys?** Here it's the
  transect's latest mapped position in or before that year, shown with the year it was mapped.
  Nothing is interpolated. If several vintages share that year, all are shown.
- **Which way does a bias point?** Here a position is in meters seaward of the baseline, a bias is
  how far the datum line lies seaward of the proxy line, and so datum = proxy + bias.
- **May a revision that was never acknowledged survive a crash?** A crash can fall between the write
  and the acknowledgment, so here the one revision in flight may survive, whole. Every acknowledged
  revision survives, which is more than the prefix that the spec asks for.

## Rules that must always hold
1. A position is corrected at most once. A revised bias takes the old one's place, and never adds
   to it.
2. A position that has no bias is never reported as datum-based.
3. A query as of revision r sees exactly the vintages and biases recorded at or before r, in their
   state at r. Nothing recorded later changes its answer.
4. After biases are merged, each source and transect has one bias, the newest, and none is lost.
5. A crash loses no acknowledged revision, and no revision is ever half-applied.
