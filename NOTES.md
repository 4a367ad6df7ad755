# Notes

## Rules that must always hold
1. No ground is counted twice in a total or a subtotal, whether alone, in a merged patch or in an estimate.
2. Unvisited ground is never treated as empty. It gets an estimate above zero that says what it's from, or the ground is unknown. A total or a subtotal that includes an estimate, or lacks any of its ground, says so.
3. Two counts of the same ground that disagree beyond the tolerance are flagged for recounting, whatever their names. So is a count that's that far above what the total has for its ground, or that far below what the total estimates inside it, and a group of left-out counts that's that far above figures that include an estimate. No others are.
4. Every raw count appears in the report as it was recorded.
5. A count is scaled to the peak by what the reference plots show, and never to fewer pairs than the nests that were seen.
6. Years are compared only on the very same ground, and only where it was really counted in both.
7. Rejecting a plot check gives the same figures as deleting its row, and it still appears in the report.
8. Every comparison row or estimate that's taken from a disputed count says so.
9. Warnings, flags and marks never change a figure.
10. Areas only fill ground that would be unknown. They never change a count, a comparison or another estimate, and without `--areas` nothing in the report comes from them or mentions them.
11. `--subtotal` adds its section, and changes nothing else in the report.
12. A range holds its figure, and an estimate never puts its low end below that of the counts alone.
13. No row of a file is silently lost to a ditto mark, unless the mark closes a note that was left open.

## Other rules
These are the ones that neither SPEC.md nor README.md gives.

### Files
- It's a mistake to have a blank `nests`, more than 100,000,000 nests, two checks of one plot on one day that aren't rejected, or one patch twice in a mapping. Two identical rows of counts are two counts.
- A quote with spaces after it, and then a comma or the line's end, is refused as a ditto mark too, but only if the quote that closes it on a later line also stands alone in a row's cell. A ditto mark is reported before any other mistake in its file.
- The report has just the seasons with at least one count, and "the season before" is the last of those. Of any other season it only lists the rejected checks, at the end, under "Seasons with no counts".

### Patches
- After the first season, ground that no row has introduced is refused. Ground that a patch gives up has to be in another row of that season, and a patch with `+` in its name has to list its ground.
- Ground never leaves the colony, and a patch can still be counted under its old name after a merge, a split or a renaming. Ground that the colony spread to isn't part of earlier totals, or of a comparison with an earlier season.

### The peak and the plots
- A tie for the peak goes to the day that more plots span, and then to the earlier. A plot that was only checked before the others began can set the peak, and so can a doubtful check.
- The checks show no rise or no fall if their first or last day is as high as the peak, in all the plots or in those that span the peak. A long gap is judged by the plots that span the peak, and each one gets a line. A gap of any length is interpolated.
- Every plot's checks are judged for being doubtful, even if they don't span the peak. Doubtful and rejected checks are listed by date, plot (ignoring case) and nests, each as its row has it.
- A count is scaled only by the plots whose checks span both the peak and its day. If they held more on that day than at the peak, the count stands as it is.

### Totals and comparisons
- A patch with no count that can be adjusted gives its highest raw count.
- A total prefers an adjusted count, then the patch with more pieces, then the newer boundary, then the first name. It takes patches in that order, and leaves out any that overlaps one already taken. Ground that this leaves with "no usable count" is treated as unvisited.
- Ground on which the totals can't be compared is tried again with all of its adjusted counts, less those that reach onto ground that the other season lacks.

### Recounts
- A recount moves nothing, since either side may be the wrong one. A flagged patch stays in the total until the team rejects a count, and a total that a left-out count contradicts can be below the nests that were seen. A range is only wider if the patch's own adjusted counts disagree.
- A merged patch is compared with the sum of its parts at the peak, and on each day that it was counted, by the mean of each patch's counts on that day. Parts that overlap each other go into separate sums, largest first, until each has been in one.
- Two names for the very same ground are also compared as a whole and its part. Unless one of them is listed for its own repeats or its parts, the worst pair of all their counts is listed under the name that the total prefers, in order of date and then of name.
- Two patches that cross are each grown into a layout, with other counted patches, until both cover the same ground or no more fit. The layouts are compared as a merged patch and its parts are, and a disagreement is listed once, under the first name on the higher side.
- Each count is then checked by itself against the total's figures that overlap it, unless they're only a minimum for its ground. That's at the peak, so rounding can flag a count of a few nests. Estimates from area are among those figures, so `--areas` can add recounts and marks.
- Left-out counts are then taken in the total's order of preference, skipping any that overlaps one already taken, and grouped where they overlap the same figure. A group of two or more is checked for being too high, as one count is, and is listed under its alphabetically first name, ignoring case.
- Neither a single count nor a group is listed against the total if the earlier checks have flagged all of its ground.

### Estimates
- If two seasons or two mappings are equally near, the earlier is tried first. The nearest may be a later one, so adding a year's counts can revise an earlier total.
- Only another season's total gives figures for an estimate, and not the counts that it left out. If it has the gap within a larger patch, this season's counted part is subtracted, so Gully may be Shore less Beach. If that leaves nothing, the next nearest season is tried. The estimate is marked if the count that's scaled or the one that's subtracted is disputed.
- A patch whose adjusted counts come to 0 shows that its ground was empty, even if its total left it out. So an abandoned patch has to be recorded as 0 each season, or the total is incomplete, unless a nearer mapping has it.
  - That season gives no estimate for a gap that it found all empty, and no farther season gives one for a gap with any of that ground. A gap that it found only partly empty is estimated as a whole.
  - A mapped patch gets no estimate if any of its ground was empty in a season at least as near as the mapping's, on either side.
  - A season's own left-out 0 stops an estimate from area, but not one from another season. The 0 is then flagged, for being far below the estimate inside it.
- A mapping gives a season no density if the groups that line up have no pairs.
- An estimate from area is rounded halves up. One above 100,000,000 isn't made, and the next mapping is tried. The density is only rounded where it's printed, also halves up.
- Estimates from area are named as the other estimates are, and follow them in order of name.

### Ranges
- The low end for a patch, a total or a subtotal, complete or not, is the highest of three: that of its log-normal range, the one for its counts without any estimates, and the one for those counts if each adjusted count had been made, as recorded, on the peak day. It stops at the figure, which repeats of a nest or so could otherwise exceed. Comparisons keep their log-normal ranges.
- On any day but the peak's, the relative standard error of a count's scaling is at least 2 divided by the peak nests of the plots that scale it, even if they lost none.
- A count of 0 gives 0 pairs, but its range goes above 0 if the plots were below their peak that day. If they weren't, it's 0 to 0, however small they are.
- A patch is taken to drift from the colony's trend by at least 10% in a year.
- An estimate from area has two standard errors. One is s times its pairs, and is independent. The other is that over √n, and adds in full to the errors that a total's figures share. For n groups, s² is n/(n−1) times their mean of (own density / density − 1)², weighted by area, and s is at least 0.25.

### Subtotals
- The heading has each patch once, however often it's named, and spells it as its earliest row does. The order of the options changes only the heading.
- A season in which none of the patches has any ground gets no row, so the table can be just its header.
- A subtotal says `recount needed` just if one of its counts, adjusted or not, is disputed.
- If the figures that its patches give overlap, they're taken in the total's order of preference, with estimates last. A patch whose own count is left out that way gives the total's figures inside it instead, on ground that's still free.
