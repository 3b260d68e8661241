# Notes

## Open questions about the spec
- **May two wide cutters share the empty pocket between them?** The spec only says that a wide
  cutter blocks its neighbors, so they may. On a machine where they'd touch, these plans are unsafe.
- **May a job change to a duplicate partway through?** It may, as with a control's sister tools. All
  the cutters that share the work are in the ring before the job starts.
- **Is one swap fewer worth a night's wait?** The spec asks for fewer swaps, so they come first, and
  the finishing time only settles ties.
- **How many duplicates can be had?** The spec gives no stock, so there are as many as it takes.
- **When is the operator away?** The spec doesn't say who knows, so the input lists the absences.

## Rules that must always hold
1. Every job runs once, and starts with all its tools in the ring and enough life to finish.
2. Nothing sits next to a wide cutter, even across the ring's join. No cutter is in two pockets, or
   in one that's out of service.
3. A cutter's life falls by exactly the minutes that it cuts, and never below zero.
4. No swap happens while the operator is away.
5. The printed swaps are all that I have to do, so the longest unattended stretch really needs nobody.
6. My jobs are refused only if one of them can't fit in the ring, even with new cutters.
7. The chosen order never takes more swaps than the order that I listed.
