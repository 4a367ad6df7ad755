# Penguin breeding pair census

This command works out how many pairs of penguins bred in a colony, from the nests that a field team counted.

The team counts the colony one *patch* at a time, on whatever days the weather allows. By then some nests have been abandoned, and some patches are never reached. So the team also checks a few small reference *plots* every day. The command uses those to scale each count to the season's *peak*, when the most nests were occupied. It then estimates the patches that nobody reached, lists the counts that should be repeated, and compares the same ground across years.

## An example
The command reads three CSV files. The first, [example/counts.csv](example/counts.csv), has a row for each count of a patch:

    date,patch,nests,reject_reason
    2023-12-01,Beach,412,
    2023-12-06,Beach,371,
    2023-12-02,Gully,188,

The second, [example/patches.csv](example/patches.csv), lists the patches and how their boundaries changed. The third, [example/plots.csv](example/plots.csv), has a row for each day's check of each plot:

    date,plot,nests
    2023-11-27,P1,32
    2023-11-27,P2,29
    2023-11-27,P3,39

Build the program and run it from the top of this project:

    stet build
    tmp/main example/counts.csv example/patches.csv example/plots.csv

That prints [example/report.txt](example/report.txt), which begins:

    Colony totals
    =============
    Season   Breeding pairs       95% range  Notes
    2023/24           1,759  1,649 to 1,877
    2024/25           1,662  1,502 to 1,839  includes 156 on uncounted ground
    2025/26           1,571  1,452 to 1,699  recount needed

The report goes on to list the recounts, compare the seasons, and show each season's raw counts:

    Patch  Date        Raw count    Plots  At peak  Pairs       95% range  Notes
    Beach  2023-12-01        412  128/128      412    414      382 to 448
    Beach  2023-12-06        371  114/128      417

On 6 December the plots held 114 of the 128 nests that they had at the peak, so Beach's 371 nests stand for 417 pairs. Its two counts together give it 414.

## The words that this page uses
- A count is **adjusted** if it could be scaled to the peak. One from a day that the plot checks don't span is **unadjusted**, and is only a minimum.
- An **estimate** stands in for ground that has no usable count. It comes from another season's counts, or from the ground's area.
- A **figure** is the number of pairs for some ground in one season, such as Beach's 414. It's either what a patch's counts come to, or an estimate.
- A season's **total** is the sum of figures that don't overlap. Any other count that overlaps them is **left out** of it.
- A total is **complete** if it covers the whole colony and has no unadjusted count. Otherwise it reads `1,234 + unknown`.
- A **piece** of ground is never divided, and keeps its name. Patches are made of pieces, which is how they can merge and split.

## Options
| Option | Meaning | Default |
|-|-|-|
| `--areas FILE` | Measured areas, to estimate ground that would otherwise be unknown | none |
| `--subtotal Stack` | A patch to put in a subtotal. Give it once for each patch | none |
| `--tolerance 5` | How far apart repeat counts may be, as a percentage of their mean | 10 |
| `--count-error 2.5` | The standard error of one count, as a percentage | 5 |
| `--baseline 2023` | Compare every season with this one | the season before |
| `--season-start 1` | The month in which a season starts | 7, so 2024 is July 2024 to June 2025 |

The command exits with 0 after a report, even one that asks for recounts. It exits with 1 for a mistake in a file, 2 for a bad option or an unreadable file, and 3 if the report couldn't be written.

## The files
Each is a UTF-8 CSV file with a header. Rows can be in any order, other columns are ignored, and names ignore case.

Don't use ditto marks (`"`), since CSV takes two of them as the quotes around one cell. A cell that runs onto another line is a mistake if its opening quote is followed directly by a comma or the line's end. Other notes of several lines are read.

**Counts** has `date` (as 2024-12-03), `patch` and `nests`, with a row for each count. Write 0 for a patch that was visited and found empty, and no row for one that wasn't visited. When a recount shows that a count was wrong, say why in an optional `reject_reason` column. That count is still shown, but isn't used.

**Patches** says what ground each patch covers. A row holds from its season on, so later seasons list only what changed.

    season,patch,ground,new_ground
    2023,Beach,,
    2023,Gully,,
    2023,Ridge,Ridge East + Ridge West,
    2024,Shore,Beach + Gully,
    2025,Ridge East,,
    2025,Ridge West,,
    2025,Moraine,,Moraine

- A row with no ground, old or new, covers one piece of ground that has the patch's own name.
- To **merge**, list the pieces, as Shore does. The merged patch may keep an old name.
- To **split**, add the new patches, and list their pieces in the old patch's rows, as Ridge does. Two rows of one season can't have the very same ground.
- To **rename**, give the same ground to the new name in a later season.
- If the colony **spreads**, list the piece under the optional `new_ground`. If it joins a patch, list that patch's old pieces under `ground` too.
- Always list pieces, and not patches. A name that could be either is refused, unless both come to the same ground.

**Plots** has `date`, `plot` and `nests`, with a row for each day's check of each reference plot. Leave out the days that were missed. To reject a check, say why in an optional `reject_reason` column. It's still listed, but the results are as if its row were deleted, and another check of that plot may share its day.

A check is **doubtful** if it's far above its plot's previous and next checks that season, or both are far above it. That means by more than a quarter of the lower number, and by at least 5 nests. It's listed, and its season's total is marked, but it's used until it's rejected.

## Ground that nobody can reach
Say that the example's colony also has an Arch, on which nobody can land. Then its totals read `1,759 + unknown` and so on. With the areas that were measured from photographs, they're complete:

    tmp/main example/counts.csv example/patches-with-arch.csv example/plots.csv --areas example/areas.csv

The first two totals become:

    Season   Breeding pairs       95% range  Notes
    2023/24           2,008  1,815 to 2,222  includes 249 on uncounted ground (249 from area)
    2024/25           1,896  1,652 to 2,176  includes 390 on uncounted ground (234 from area)

Each season's table then has a row for the Arch:

    Patch  Date         Raw count    Plots  At peak  Pairs       95% range  Notes
    Arch   not visited                                 249      145 to 427  estimated from 300 m² in 2023/24, at 0.83 pairs per m²

**Areas** is CSV like the others, with `season`, `patch` and `area`, in whole square metres from 1 to 100,000,000. One season's rows are a *mapping*. They use that season's boundaries, and no two may share any ground. Empty ground is recorded as a count of 0, and not as an area of 0. Map the patches that are counted too, since they give the density.

## A subtotal for chosen patches
Name each patch, in any case. One that isn't a patch in any season is a bad option.

    tmp/main example/counts.csv example/patches.csv example/plots.csv --subtotal Stack --subtotal Beach

That adds a section after the colony totals, and changes nothing else:

    Subtotal of Stack + Beach
    =========================
    Season   Breeding pairs    95% range  Notes
    2023/24             579   538 to 624
    2024/25             548   481 to 625  includes 156 on uncounted ground
    2025/26   143 + unknown  126 or more  INCOMPLETE

- A patch with an adjusted count gives its own pairs, even if the colony's total leaves it out, as it does Beach in 2024/25.
- Any other gives that total's figures that lie wholly inside it, estimates too. The rest of its ground is unknown. In 2025/26 Beach was only counted as part of Shore, so it's unknown, and would be even if Gully were named as well.
- Before its first row, a patch has that row's ground, less any that the colony hadn't yet spread to. So `--subtotal Shore` gives Beach + Gully in 2023/24.
- Ground that's in two of the patches is counted once, so here naming Beach beside Shore adds nothing.
- The range and the notes are from the subtotal's own figures, but the two notes about plots are the season's.

## The method
1. **The peak** is the day on which the plots together held the most nests. A count is multiplied by their nests at the peak over their nests on its day. Missed checks are interpolated, but nothing is guessed before the first or after the last. The total says that the peak may be missed if the checks show no rise or no fall, or have a gap of more than 7 days next to it.
2. **Repeat counts** are averaged, each weighted by the share of nests still there. They're flagged for a recount if any two of the very same ground disagree, even under a patch's old and new names. So is a merged patch that disagrees with its parts, and so are two *layouts*, or sets of patches that divide the same ground differently. Counts from one day are compared as they were recorded, and others at the peak, where an unadjusted count is never found too low.
3. **Where counted patches overlap,** the larger goes into the total, and the other is left out. That one is flagged if it shows far more pairs than the total has for the ground around it, or far fewer than the total has estimated inside it. Left-out counts that overlap the same figures are also added up, if any of those is an estimate, and flagged if together they show far more.
4. **Unvisited ground** takes its count from the nearest season whose total has one, scaled by the change on ground that both totals counted. That change is the *trend*. If that fails, or the ground was last counted as empty, it's unknown.
5. **With `--areas`,** a mapped patch that's still unknown gets its area times the season's density, from the nearest mapping that gives one. The density is the pairs over the area, on the ground where the total's adjusted counts line up with the mapping, which takes at least two groups of patches. So an old mapping follows the colony's trend. A mapping isn't used for ground that was counted as empty in a season at least as near.
6. **Years are compared** on the smallest groups of patches that cover the same ground in both totals. Where the totals don't line up, counts that were left out of them are used too. Estimates are never compared.
7. **A count is disputed** if its ground overlaps anything that's named in its season's Recounts rows, in any column. An estimate that's taken from one is marked, and so is its season's total, unless the dispute touches only the trend. An estimate from area is taken from all the counts that set its density. A comparison lists its rows that use a disputed count.
8. **The 95% ranges** are log-normal. They allow for counting error, for the plots being a small sample, and for an unvisited patch straying from the trend or the density. Nests that were seen are there whatever else is in doubt, so the range for a patch, a total or a subtotal starts no lower than that of its counts alone, whether they're scaled or as recorded.

## Limits
- If a note's closing quote is forgotten, a later ditto mark in that column closes it, and the rows in between are lost. That can't be told from a note of several lines that ends in a comma.
- A no-break space after `reject_reason` in a header hides that column. Two columns of one name are refused, even ignored ones.
- A piece that's misspelt in the first season is new ground, so it can be counted twice.
- Small slips in plot checks go unnoticed, and so does any slip in a plot's first or last check.
- Not every combination of overlapping counts is tried. So a disagreement can go unflagged, and a total can estimate ground, or leave it unknown, though other counts would have covered it.
- Counts from outside the plot checks aren't compared with each other across days, and a 0 there doesn't show that ground was empty.
- A subtotal doesn't say when its ground changes, or when a recount questions its estimate.
- Ground that's estimated as a whole less its counted part takes up that part's decline.
- A disputed count can set another season's trend with no mark.
- Ground that's estimated from its area is assumed to be as densely nested as the rest. A mapped patch that's only partly unknown gets no estimate.
- An estimate's range doesn't fully allow for the scaling of the counts that it's taken from, so it can be narrower than theirs. One from another season has that error only through the trend, and one from area doesn't have it at all.
- The ranges assume that the patches lose nests as the plots do, and they haven't been checked against field data.
- Where boundaries cross, a patch that both seasons counted can go uncompared, even under `No ground has adjusted counts in both.`
- One poor season stops the comparison across it, unless you give `--baseline`.
- A comparison doesn't repeat its seasons' warnings about plots.

## What's proved, and what's only tested
What's *proved* has been checked by the compiler for every input on which the program finishes. What's *only tested* has been tried on examples, and on made-up colonies.

The proofs cover the working out. Reading the files and the options is only tested, and so is printing the report, with its notes and its marks for disputed counts.

### Counts
It's proved that:
- Each row of counts that's read goes to its own season and patch once, and gets a line for the report with its number unchanged. Only a `reject_reason` rejects it.
- Any other count is scaled by its own season's plots, if they give a share for its day and the result is at most 100,000,000. It's scaled to the nearest pair, and never to fewer than the nests that were seen.
- A rejected plot check is left out of its plot's checks, and is passed to the report with its reason.

Finding the peak, the plots' shares, the doubtful checks and the long gaps is only tested. So is turning a patch's scaled counts into its figure, and that rejecting a check is the same as deleting it.

### Totals
It's proved that:
- No ground is counted twice in a total.
- Each figure is a counted patch's own, or is marked as an estimate. No estimate is zero.
- A patch with a count that isn't rejected is only left out for another count that overlaps it. An adjusted count only gives way to an adjusted count of at least as many pieces.
- A total is only complete if it covers the whole colony and has no unadjusted count. The ground that it lacks is exactly what's listed as unknown.

Working out each patch's ground from the patches file is only tested, and so is breaking a tie between overlapping patches.

### Estimates
It's proved that:
- Adding an estimate leaves the total's other figures as they were.
- An estimate from area is marked as one. It's a mapped patch's area times the density, to the nearest pair, and at least 1.
- It has no ground that was found empty in a season at least as near as its mapping's.

Which ground gets an estimate, and from which season or mapping, is only tested. So are the trend, the density, finding the empty ground, and that areas change no comparison and no other estimate.

### Recounts
Here "too far" and "disagree" mean by more than the tolerance. It's proved that:
- A patch is listed if two of its counts disagree. If they're under different names for the very same ground, one of those names is listed.
- A patch is listed if it disagrees with the sum of its counted parts, so long as those don't overlap each other. Parts that don't cover it can only show that it's too low, and counts that are all from one day need only agree on that day.
- If a patch is too far above the total's figures that cover it, all of its ground is listed. So a complete total with no recount is never too far below any one count that isn't rejected.
- If a patch is too far below the total's figures inside it, and one of those is an estimate, all of its ground is listed too.
- A patch is only listed for one of those reasons, or for being in a layout or a group of patches that really has too many pairs.

Finding such layouts and groups is only tested, and some are missed. So are parts that overlap each other, the choice among a ground's names, the numbers that are shown as the reason, and that rounding doesn't flag parts from one day.

### Comparisons
It's proved that:
- The two sides are the very same ground, and are adjusted counts from the two seasons that it names.
- No ground is in a comparison twice, and it has all the ground on which the two totals' adjusted counts line up.

Finding more ground among the left-out counts is only tested. So are the choice of seasons, the list of what's left out, and the percentages.

### Subtotals
It's proved that:
- No ground is counted twice in a subtotal. It's only complete if it covers all of its patches' ground and has no unadjusted count.
- Each figure is a named patch's own adjusted count, or is one of the total's figures that lies wholly inside a named patch.
- A patch that shares no ground with the others gives its adjusted count if it has one, and otherwise all of the total's figures inside it.

Finding the named patches and their ground is only tested. So are which seasons get a row, the choice of figures where patches share ground, and that the rest of the report is unchanged.

### Ranges
It's proved that the low end for a patch, a total or a subtotal is never above its pairs, and is never below what it would be without the estimates.

Everything else about the ranges is only tested. In 400 noisy colonies of known size, they held the true total about 98% of the time. But those colonies had no estimates from area, and their patches strayed from the trend by only about 10%.

### Running the checks
`stet prove` checks the proofs, and `stet test --scripts` runs the tests. Some tests compare the program with simple versions that were written to check it. Others take a census of made-up colonies, with perfect counts and with wrong ones.
