# Notes

## Open questions about the spec
- **Is a pair hidden by a failure point of another role?** The spec says that a pair is never listed
  if either member is a failure point alone. That is taken across all roles, so a file that takes
  down paging alone is in no pair, even one that would take down mapping. The pair appears once the
  single failure is mended or struck out.
- **Which pipe partners count?** If every process relied on every partner, a supervisor or a logger
  that collects the output of two copies would make each copy a failure point for the other, and
  hide every pair. So those two cases are left out unless `--all-pipes` is given.

## Rules that must always hold
1. If losing one resource, or two, would leave a role short, I'm told.
2. Whatever is listed really would leave a role short, and I'm shown the chain of reliances that
   says so.
3. A pair is never listed if either member is a failure point alone.
4. Every reliance that was read from /proc is marked as an assumption. One that I strike out counts
   for nothing, and the others still count.
5. If the tool couldn't see something that matters, it says so, and doesn't give me an all-clear.
6. Nothing is ever stopped, signaled, started or written to test a finding.
