# Notes

## Open questions
SPEC.md is a brief, so these were decided without the owner.

- **What is the tolerance?** 10% of the two counts' mean, unless `--tolerance` says otherwise.
- **Does a flagged patch stay in the total?** Yes, with a wider range, until the team rejects the count that was wrong.
- **What stands in for a patch that nobody reached?** Its count in the nearest season, scaled by the change on ground counted in both. That season may be a later one, so adding a year's counts can revise an earlier total.
- **What if the patch was empty in that season?** It gets no estimate, since an estimate of 0 would treat it as empty. So an abandoned patch has to be recorded as 0 each season, or the total is marked incomplete.
- **How large are the errors that the data can't show?** One count is taken to be off by 5% (`--count-error`), and a patch to drift from the colony's trend by at least 10% in a year. A biologist should confirm both.

## Rules that must always hold
1. No ground is counted twice, whether alone, in a merged patch or in an estimate for unvisited ground.
2. An unvisited patch is never treated as empty. It gets an estimate above zero, or the total says that it's incomplete.
3. Repeat counts that disagree beyond the tolerance are flagged for recounting, and no others are.
4. Every raw count appears in the report as it was recorded.
5. A count is scaled to the peak by what the reference plots show, and never to fewer pairs than the nests that were seen.
6. Years are compared only on the very same ground, and only where it was really counted in both.
