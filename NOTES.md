# Notes

## Open questions about the spec
- **What if the host doesn't map the guest's own tables?** Hardware would raise a host fault in the
  middle of the walk, but that result wouldn't be "the guest translation followed by the host
  translation". So the tables are only put in pages that the host lets the guest read, and mappings
  that leave no room for them are refused before any access is tried.
- **Which machine?** The spec names none. Both layers have x86-64's shape: four levels of 512
  entries, with pages of 4K, 2M and 1G.
- **Should the rounded reads per access by level add up, or each be the nearest?** They add up, so a
  row can seem to gain 0.001 from the shortcuts: one read in three accesses may show as 0.333 without
  them and 0.334 with. Rounding each by itself would end that, but the column could miss its total.
- **Should a line's length have a limit?** It has none, so a file with no line ends is read into
  memory whole before it's refused.

## Rules that must always hold
1. Every result is the guest translation followed by the host translation.
2. No shortcut and no choice of page size ever changes a result.
3. An access succeeds only if both layers allow it.
4. A fault names the layer responsible.
5. The reads listed by level add up to the total, and so do those listed by page size.
6. The reads that are counted are the ones that a full walk makes, and a shortcut never adds any.

## Other rules
- If both layers would refuse an access, the fault is the guest's, since it translates first.
- A fault is a result, so it doesn't change the exit code, and its reads count like any others.
- A guest-virtual address that isn't canonical is a guest fault, and costs no reads.
- Only table entries count as reads. The access itself doesn't, and no accessed or dirty bit is set.
- Each permission stands alone, so a page may be writable or executable without being readable.
- Mappings never change during a trace, and a write changes no memory. So the guest's tables may
  share a page with data, and no store is ever flushed.
- The guest's tables are laid out in the order that rising addresses first need them. They skip any
  page whose host frame already holds one. A `tables` address that the host doesn't map as readable
  is refused.
- The host's tables lie from 2^52 up, where no mapping can reach them.
- Stores start empty. A slot is picked by the low bits of the address's prefix at that level.
- The TLB keeps only accesses that succeeded, at the smaller of the two page sizes. An access that
  its entry doesn't allow is walked again. The other stores keep what a faulting walk found.
- Page sizes are ranked by their reads without shortcuts, and then by those with them.
- Rankings keep ties in a fixed order: fewer shortcuts first, and the given or smaller pages first.
- A trace file is read as far as the size that it had when it was opened. If it's cut short
  meanwhile, it counts as a file that can't be read.
- With `--each`, a bad trace line ends the list early. Without it, no report is printed.
