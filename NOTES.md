# Notes

## Open questions about the spec
- **What if the host doesn't map the guest's own tables?** Hardware would raise a host fault in the
  middle of the walk, but that result wouldn't be "the guest translation followed by the host
  translation". So the tables are only put in pages that the host lets the guest read, and mappings
  that leave no room for them are refused before any access is tried.
- **Which machine?** The spec names none. Both layers have x86-64's shape: four levels of 512
  entries, with pages of 4K, 2M and 1G.

## Rules that must always hold
1. Every result is the guest translation followed by the host translation.
2. No shortcut and no choice of page size ever changes a result.
3. An access succeeds only if both layers allow it.
4. A fault names the layer responsible.
5. The reads listed by level add up to the total, and so do those listed by page size.
6. The reads that are counted are the ones that the walk made, and a shortcut never adds any.

## Other rules
- If both layers would refuse an access, the fault is the guest's, since it translates first.
