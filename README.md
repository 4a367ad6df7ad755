# Penguin breeding pair census

Turns nest counts made on different dates into a colony total. It scales each count to the season's peak, estimates the patches that nobody reached, flags counts to repeat, and compares equivalent ground across years.

    stet build
    tmp/main example/counts.csv example/patches.csv example/plots.csv

That prints [example/report.txt](example/report.txt), which begins:

    Colony totals
    =============
    Season   Breeding pairs       95% range  Notes
    2023/24           1,759  1,649 to 1,877
    2024/25           1,662  1,502 to 1,839  includes 156 on uncounted ground
    2025/26           1,571  1,452 to 1,699  recount needed

| Option | Meaning | Default |
|-|-|-|
| `--areas FILE` | Measured areas, to estimate ground that would otherwise be unknown | none |
| `--subtotal Stack` | A patch to put in a subtotal. Give it once for each patch | none |
| `--tolerance 5` | How far apart repeat counts may be, as a percentage of their mean | 10 |
| `--count-error 2.5` | The standard error of one count, as a percentage | 5 |
| `--baseline 2023` | Compare every season with this one | the season before |
| `--season-start 1` | The month in which a season starts | 7, so 2024 is July 2024 to June 2025 |

It exits with 0 after a report, even one that asks for recounts, 1 for a mistake in a file, 2 for a bad option or an unreadable file, and 3 if the report couldn't be written.

## The three files
All are UTF-8 CSV with a header. Rows can be in any order, other columns are ignored, and names ignore case.

Don't use ditto marks (`"`), since CSV takes two of them as the quotes around one cell. A cell that runs onto another line is a mistake if its opening quote is followed directly by a comma or the line's end. Other notes of several lines are read.

**Counts** has `date` (as 2024-12-03), `patch` and `nests`, with a row for each count. Write 0 for a patch that was visited and found empty, and no row for one that wasn't visited. When a recount shows that a count was wrong, say why in an optional `reject_reason` column. That count is still shown, but isn't used.

**Patches** says what ground each patch covers. A row holds from its season on, so later seasons list only what changed.

    season,patch,ground,new_ground
    2023,Beach,,
    2023,Gully,,
    2023,Ridge,Ridge East + Ridge West,
    2024,Shore,Beach + Gully,
    2025,Ridge East,,
    2025,Ridge West,,
    2025,Moraine,,Moraine

- A row with no ground, old or new, covers one piece of ground that has the patch's own name.
- To **merge**, list the pieces, as Shore does. The merged patch may keep an old name.
- To **split**, add the new patches, and list their pieces in the old patch's rows, as Ridge does. Two rows of one season can't have the very same ground.
- To **rename**, give the same ground to the new name in a later season.
- If the colony **spreads**, list the piece under the optional `new_ground`. If it joins a patch, list that patch's old pieces under `ground` too.
- Always list pieces, and not patches. A name that could be either is refused, unless both come to the same ground.

**Plots** has `date`, `plot` and `nests`, with a row for each day's check of each reference plot. Leave out the days that were missed. To reject a check, say why in an optional `reject_reason` column. It's still listed, but the figures are as if its row were deleted, and another check of that plot may share its day.

A check is **doubtful** if it's far above its plot's previous and next checks that season, or both are far above it. That means by more than a quarter of the lower figure, and by at least 5 nests. It's listed, and its season's total is marked, but it's used until it's rejected.

## Ground that nobody can reach
Say that the example's colony also has an Arch, on which nobody can land. Then its totals read `1,759 + unknown` and so on. With the areas that were measured from photographs, they're complete:

    tmp/main example/counts.csv example/patches-with-arch.csv example/plots.csv --areas example/areas.csv

    Season   Breeding pairs       95% range  Notes
    2023/24           2,008  1,815 to 2,222  includes 249 on uncounted ground (249 from area)
    2024/25           1,896  1,652 to 2,176  includes 390 on uncounted ground (234 from area)

    Patch  Date         Raw count    Plots  At peak  Pairs       95% range  Notes
    Arch   not visited                                 249      145 to 427  estimated from 300 m² in 2023/24, at 0.83 pairs per m²

**Areas** is CSV like the others, with `season`, `patch` and `area`, in whole square metres from 1 to 100,000,000. One season's rows are a *mapping*. They use that season's boundaries, and no two may share any ground. Empty ground is recorded as a count of 0, and not as an area of 0. Map the patches that are counted too, since they give the density.

## A subtotal for chosen patches
Name each patch, in any case. One that isn't a patch in any season is a bad option.

    tmp/main example/counts.csv example/patches.csv example/plots.csv --subtotal Stack --subtotal Beach

That adds a section after the colony totals, and changes nothing else:

    Subtotal of Stack + Beach
    =========================
    Season   Breeding pairs    95% range  Notes
    2023/24             579   538 to 624
    2024/25             548   481 to 625  includes 156 on uncounted ground
    2025/26   143 + unknown  126 or more  INCOMPLETE

- A patch with an adjusted count gives its own pairs, even if the colony's total leaves it out, as it does Beach in 2024/25.
- Any other gives that total's figures that lie wholly inside it, estimates too. The rest of its ground is unknown. In 2025/26 Beach was only counted as part of Shore, so it's unknown, and would be even if Gully were named as well.
- Before its first row, a patch has that row's ground, less any that the colony hadn't yet spread to. So `--subtotal Shore` gives Beach + Gully in 2023/24.
- Ground that's in two of the patches is counted once, so here naming Beach beside Shore adds nothing.
- The range and the notes are from the subtotal's own figures, but the two notes about plots are the season's.

## The method
1. **The peak** is the day on which the plots together held the most nests. A count is multiplied by their nests at the peak over their nests on its day. Missed checks are interpolated, but nothing is guessed before the first or after the last. The total says that the peak may be missed if the checks show no rise or no fall, or have a gap of more than 7 days next to it.
2. **Repeat counts** are averaged, each weighted by the share of nests still there. They're flagged if any two of the very same ground disagree, even under a patch's old and new names, if a merged patch disagrees with its parts, or if two layouts of patches disagree on the same ground, whether at the peak or as counted on one day.
3. **Where counted patches overlap,** the larger goes into the total, and the other is left out. That one is flagged if it shows far more pairs than the total has for the ground around it, or far fewer than the total has estimated inside it. Left-out counts that overlap the same figures are also added up, if any of those is an estimate, and flagged if together they show far more. They're taken in the total's order of preference, skipping any that overlaps one already taken.
4. **Unvisited ground** takes its count from the nearest season whose total has one, scaled by the change on ground that both totals counted. If that fails, or the ground was last counted as empty, it's unknown, and the total reads `1,234 + unknown`.
5. **With `--areas`,** a mapped patch that's still unknown gets its area times the season's density, from the nearest mapping that gives one. The density is the pairs over the area, on the ground where the total's adjusted counts line up with the mapping, which takes at least two groups of patches. So an old mapping follows the colony's trend. A mapping isn't used for ground that was counted as empty in a season at least as near.
6. **Years are compared** on the smallest groups of patches that cover the same ground in both totals. Where the totals don't line up, counts that were left out of them are used too. Estimates for unvisited ground are never compared.
7. **A count is disputed** if its ground overlaps anything that's named in its season's Recounts rows, in any column. An estimate that's taken from one is marked, and so is its season's total, unless the dispute touches only the trend. An estimate from area is taken from all the counts that set its density. A comparison lists its rows that use one.
8. **The 95% ranges** are log-normal, and allow for counting error, for the plots being a small sample, and for an unvisited patch straying from the trend or the density. On any day but the peak's, the relative standard error of a count's scaling is at least 2 divided by the peak nests of the plots that scale it, even if they lost none. The low end for a patch, a total or a subtotal, complete or not, is the highest of three: that of its log-normal range, the one for its counts without any estimates, and the one for those counts if each adjusted count had been made, as recorded, on the peak day. Comparisons keep their log-normal ranges.

## Limits
**In the files**
- If a note's closing quote is forgotten, a later ditto mark in that column closes it, and the rows in between are lost. That can't be told from a note of several lines that ends in a comma.
- A no-break space after `reject_reason` in a header hides that column. Two columns of one name are refused, even ignored ones.
- A piece that's misspelt in the first season is new ground, so it can be counted twice.
- Small slips in plot checks go unnoticed, and so does any slip in a plot's first or last check.

**In totals and recounts**
- Not every combination of overlapping counts is tried. So a disagreement can go unflagged, and a total can estimate ground, or leave it unknown, though other counts would have covered it.
- Counts from outside the plot checks aren't compared with each other across days, and a 0 there doesn't show that ground was empty.
- A subtotal doesn't say when its ground changes, or when a recount questions its estimate.

**In estimates and ranges**
- Ground that's estimated as a whole less its counted part takes up that part's decline.
- A disputed count can set another season's trend with no mark.
- Ground that's estimated from its area is assumed to be as densely nested as the rest. A mapped patch that's only partly unknown gets no estimate.
- An estimate's range doesn't fully allow for the scaling of the counts that it's taken from, so it can be narrower than theirs. One from another season has that error only through the trend, and one from area doesn't have it at all.
- The ranges assume that the patches lose nests as the plots do, and they haven't been checked against field data.

**In comparisons**
- Where boundaries cross, a patch that both seasons counted can go uncompared, even under `No ground has adjusted counts in both.`
- One poor season stops the comparison across it, unless you give `--baseline`.
- A comparison doesn't repeat its seasons' warnings about plots.

## What's proved, and what's tested
The proofs hold for every input on which the program finishes. They cover the working out, and not the steps on either side of it. Reading the files and the options, the width of the 95% ranges, the marks for disputed counts and the printed report, with its notes, are only tested. A count is *adjusted* if it could be scaled to the peak.

**Raw counts.** Once the file has been read, each row of counts reaches its own season and patch exactly once, with its date and its nests, and gets a line for the report with that patch and that number. Only a `reject_reason` rejects it.

**Scaling.** A count that isn't rejected is scaled by its own season's plots on its own day, whenever they give figures for that day and the peak, and the result is at most 100,000,000. It's scaled to the nearest pair, and never to fewer than the nests seen. Finding the peak and the plots' figures is only tested. So is the step from a patch's scaled counts to its pairs in the total, even if it has just one count.

**Plot checks.** A rejected check is left out of its plot's list of checks, and is passed to the report with its reason. That rejecting a check gives the same figures as deleting it is only tested, and so is finding the doubtful checks and the long gaps.

**Totals.**
- No piece of ground is in two of the figures that a season's total adds up.
- Each figure is a counted patch's own, on that patch's ground, or is marked as an estimate.
- A patch with a count that isn't rejected is only left out for another count that overlaps it. An adjusted count only gives way to an adjusted count of at least as many pieces.
- No estimate for unvisited ground is zero. A total is complete only if it covers all of the colony's ground and has no unadjusted count, and the ground that it lacks is exactly what's listed as unknown.

That the patches and the colony have the ground that the patches file gives them is only tested. So are ties between overlapping patches, which ground gets an estimate from another season, from which season, and how large it is.

**Estimates from area.** What's proved of totals, recounts and comparisons holds with `--areas` too. Besides that:
- Adding these estimates to a total leaves its other figures as they were.
- Each is marked as from area, and is for a patch of the mapping that it names.
- It's that patch's area times the density, to the nearest pair, halves up, and at least 1.
- It has no ground that was found to be empty in a season at least as near as the mapping's.

Finding the density and the empty ground, choosing the mapping, and that a patch gets an estimate whenever it's due are only tested. So is that areas change no comparison, and no other season's estimate.

**Subtotals.**
- No piece of ground is in two of a subtotal's figures. It's complete only if it covers all of the patches' ground and has no unadjusted count.
- Each figure is a named patch's own adjusted count, or is one of the total's figures that lies wholly inside a named patch. An estimate is still marked as one.
- A patch that shares no ground with the others gives its adjusted count if it has one, and otherwise all of the total's figures that lie wholly inside it.

Finding the named patches and their ground in each season, which seasons get a row, the choice of figures where the patches share ground, and that the rest of the report is unchanged are only tested.

**Ranges.** The low end for a patch, a total or a subtotal is never above its figure, and is never below what it would be without the estimates. That the high end is at least the figure is only tested, and so is the low end's size.

**Recounts.** Counts from the same day are compared as they were recorded, and others at the peak. There an unadjusted count is only a minimum, so it's never found too low, and two of them from different days never disagree.
- A patch is listed if two of its counts disagree beyond the tolerance.
- If two counts of the very same ground disagree under different names, one of that ground's names is listed. Which one is only tested.
- A patch is listed if it disagrees with the sum of its counted parts, at the peak or on one day. Parts that don't cover it can only show that it's too low, and counts that are all from one day need only agree on that day. If any of the parts overlap each other, this is only tested.
- If a patch's pairs, or the nests in any of its counts, are too far above the total's figures that cover its ground, all of that ground is listed. So a complete total with no recount is never further below the nests in any one count than the tolerance allows, unless that count was rejected. That says nothing of several left-out counts added together.
- If a patch's pairs are too far below the total's figures inside it, and any of those is an estimate, all of its ground is listed too.
- No patch is listed for anything else, unless it's in a layout of patches with too many pairs for another layout that covers the same ground, or in a group of patches with too many for figures of the total that cover their ground and include an estimate.

Finding such layouts and groups is only tested, and some are missed. The figures that are shown as the reason are only tested too, as is that rounding at the peak doesn't flag a merged patch against parts from the same day.

**Comparisons.** The two sides of a comparison are the very same ground, and are adjusted counts from the two seasons that it names. No ground is in it twice, and it has all the ground on which the two totals' adjusted counts line up. Finding more among the counts that the totals left out is only tested, and where boundaries cross, it can miss a patch that both seasons counted. Which seasons are compared, the list of what's left out, and the percentages are only tested too.

**The tests** compare the plots' figures, the boundaries, the estimates from area and the subtotals with simple versions that were written to check them. They also run made-up colonies of known size, with perfect counts and with wrong ones. In 400 noisy ones the ranges held the true total about 98% of the time. But those had no estimates from area, and their patches strayed from the trend by only about 10%.
