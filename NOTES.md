# Notes

## Rules that must always hold
1. No ground is counted twice, whether alone, in a merged patch or in an estimate for unvisited ground. That goes for a subtotal too.
2. An unvisited patch is never treated as empty. It gets an estimate above zero, or the total says that it's incomplete.
3. Two counts of the same ground that disagree beyond the tolerance are flagged for recounting, whatever their names, and so is a count that's that far above what the total has for its ground, or that far below what the total estimates inside it, and a group of left-out counts that's that far above figures that include an estimate. No others are.
4. Every raw count appears in the report as it was recorded.
5. A count is scaled to the peak by what the reference plots show, and never to fewer pairs than the nests that were seen.
6. Years are compared only on the very same ground, and only where it was really counted in both.
7. Rejecting a plot check gives the same figures as deleting its row, and it still appears in the report.
8. Warnings and marks never change a figure.
9. Every comparison row or estimate that's taken from a disputed count says so.
10. Areas only fill ground that would be unknown. They never change the figures of a count, a comparison or another estimate.
11. An estimate from area says so, is above zero, and shares no ground with any other figure in its total.
12. Without `--areas`, nothing in the report comes from areas, or mentions them.
13. `--subtotal` adds its section, and changes nothing else in the report.
14. A subtotal that lacks any of its ground, or includes an estimate, says so.
15. A range holds its figure, and an estimate never puts its low end below that of the counts alone.
16. No row of a file is silently lost to a ditto mark, unless the mark closes a note that was left open.

## Other rules
- The tolerance is 10% of the two counts' mean, unless `--tolerance` says otherwise. One count is taken to be off by 5%, unless `--count-error` does. A patch is taken to drift from the colony's trend by at least 10% in a year.
- The report has the seasons that have at least one count, and "the season before" is the last of those.
- A blank `nests`, more than 100,000,000 nests, or two checks of one plot on one day that aren't rejected, is a mistake in the file. Two identical rows of counts are two counts.
- A quote with spaces after it, and then a comma or the line's end, is refused as a ditto mark too, but only if the quote that closes it on a later line also stands alone in a row's cell. A ditto mark is reported before any other mistake in its file.
- After the first season, ground that no row has introduced is refused, so that a misspelling can't add ground.
- Ground that a patch gives up has to be in another row of that season, and a patch with `+` in its name has to list its ground.
- Patches that get the very same ground in different seasons are two names for it. If both are counted, only one goes into the total, and they're compared as a whole and its part. Any two of their counts are compared as one patch's are, too. Unless one of the names is already listed for repeats or parts, the worst pair is listed under the name that the total prefers, in order of date and then of name.
- Ground never leaves the colony, and a patch can still be counted under its old name after a merge or a split.
- Ground that the colony spread to isn't part of earlier totals, or of a comparison with an earlier season.
- A tie for the peak goes to the day that more plots span, and then to the earlier. If the first or last day of checks is as high as the peak, in all the plots or in those that span the peak, the report warns that the peak may have been missed.
- A plot that was only checked before the others began can set the peak, and so can a doubtful check.
- A gap of any length in a plot's checks is interpolated. The report also warns of a missed peak, with a line for each gap, if the plots that span the peak were last checked more than 7 days before it, or next checked more than 7 days after it.
- Every plot's checks are judged for being doubtful, even if they don't span the peak. Doubtful and rejected checks are listed by date, plot (ignoring case) and nests, each as its row has it.
- A rejected check in a season with no counts is listed at the end, under "Seasons with no counts". Doubtful checks there affect no total, and aren't listed.
- A correction uses only the plots whose checks span both the peak and the count's day. If they held more on that day than at the peak, the count stands as it is.
- A count of 0 gives 0 pairs, but its range goes above 0 if the plots were below their peak that day. If they weren't, it's 0 to 0, however small they are.
- A low end is never above its figure, even where repeats of a nest or so come to more as they were recorded than once they're weighted.
- A patch with no count that can be adjusted adds its highest raw count to the total, which is then incomplete.
- Counts of a patch on the same day are compared raw. Otherwise an unadjusted count is a minimum, so it's flagged only if it's too far above an adjusted one.
- A flagged patch stays in the total until the team rejects the count that was wrong. Its range is wider only if its own adjusted counts disagree.
- A merged patch is compared with the sum of its parts at the peak, and raw on each day that it was counted, using the mean of a patch's counts on that day. Parts that don't cover it are a minimum. If all of those counts are from one day and agree as they are, that settles it.
- Parts that overlap each other go into separate sums, largest first, until each has been in one. Not every combination is tried.
- Two patches that cross are each grown into a layout, with other counted patches, until both cover the same ground or no more fit. The layouts are compared as a merged patch and its parts are, and a disagreement is listed once, under the first name on the higher side. Not every layout is tried.
- Each count is checked, by itself, against the figures in the total that overlap it, unless they're only a minimum for its ground. It isn't listed for that if all of its ground is already flagged. That check is at the peak, so rounding can flag a count of a few nests.
- Left-out counts are also taken in the total's order of preference, skipping any that overlaps one already taken, and grouped where they overlap the same figure of the total. A group of two or more whose figures include an estimate is checked for being too high, as one count is. It's listed under its alphabetically first name, ignoring case, unless all of its ground is already flagged, which it may be for its counts one by one.
- A total that a left-out count contradicts is flagged, but neither it nor its range is moved, since either figure may be the wrong one. So until the recount they can be below the nests that were seen.
- Not every combination of overlapping counts is tried, since that can take exponential time. With three or more layouts of the same ground in one season, a disagreement can go unflagged. Where boundaries cross, a total can estimate some ground, or leave it unknown, though another choice of counts would have covered it.
- Among overlapping patches, an adjusted count comes first, then the patch with more pieces, then the newer boundary, then the name. They're taken in that order with no search for a better fit, so boundaries that cross can leave ground with "no usable count", which is then treated as unvisited. The count that was left out is still checked against the total.
- Ground on which the totals can't be compared is tried again with all of its adjusted counts, less those that reach onto ground that the other season lacks.
- Unvisited ground takes its count in the nearest season, scaled by the change on ground counted in both. If two are equally near, it's the earlier. The nearest may be a later one, so adding a year's counts can revise an earlier total.
- A count that's left out of its total gives no figure for another season's estimate. If one season counted Shore and both of its parts, and the next reached only Beach, then Gully is estimated from Shore less Beach, or is unknown if no other ground gives a trend.
- If the other season's total has unvisited ground within a larger patch, this season's counted part is subtracted. If that leaves nothing, the next nearest season is tried. The estimate is marked as disputed if the count that's subtracted is, as well as if the one that's scaled is.
- A patch whose adjusted counts come to 0 shows that its ground was empty, even if it's left out of its total. That season gives no estimate for a gap that was all empty, and no farther season gives one for a gap that has any of that ground. So an abandoned patch has to be recorded as 0 each season, or the total is marked incomplete, unless a nearer mapping has it.
- A gap that the other season found only partly empty is estimated as a whole. If that had Shore 400, with Gully 0 inside it, and this season reached none of Shore, all of Shore gets an estimate.
- A gap that its own season's left-out count found empty still gets its estimate from another season. A count of 0 with an estimate inside it is flagged, as for any total that's contradicted.
- A season that has a mapping and no counts stays out of the report. A patch that's listed twice in one mapping shares ground with itself, and is refused.
- Mappings are tried nearest season first, and the earlier on a tie. One gives a season nothing if it lines up with the total's adjusted counts in fewer than two groups, or those have no pairs.
- A mapped patch gets no estimate if any of its ground was counted as empty in a season at least as near as the mapping's. That includes a season that's just as near on the other side.
- A season's own left-out count of 0 stops an estimate from area, though it doesn't stop one from another season's counts.
- An estimate from area is rounded to the nearest pair, halves up, and is at least 1. One above 100,000,000 isn't made, and the next mapping is tried. The density is only rounded where it's printed, also halves up.
- An estimate from area has two standard errors. One is s times its pairs, and is independent. The other is that over √n, and adds in full to the errors that a total's figures share. For n groups, s² is n/(n−1) times their mean of (own density / density − 1)², weighted by area, and s is at least 0.25.
- Estimates from area are named as the other estimates are, and follow them in order of name. Left-out counts are checked against them, so `--areas` can add recounts and marks. One is marked as disputed if any count in its groups is.
- A patch that's named twice for a subtotal is in it, and in its heading, once. The heading spells a patch as its earliest season's row does.
- A season in which none of a subtotal's patches has any ground gets no row, so the table can be just its header.
- A subtotal says `recount needed` just if one of its counts, adjusted or not, is disputed. Its two notes about plots are the season's, and its other notes are from its own figures.
- A subtotal gets no figure that reaches outside each of its patches, even if they cover it together. So Beach + Gully is unknown in a season that only counted Shore. Naming Shore gets the figure.
- A subtotal's patches may share ground, as Shore and Beach do. They aren't refused, and that ground is counted once.
- If the figures that a subtotal's patches give overlap, they're taken in the order that a total takes counts, with estimates last, and one that overlaps an earlier one is left out. A patch whose own count is left out that way gives the total's figures inside it instead, on ground that's still free. The order of the options changes only the heading.
