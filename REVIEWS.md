# Reviews

## 2027-01-07, at a0376c7
Three bugs, all seen in the built program.

**Tried:** odd and damaged CSV, each option's edges, piped files, and merges, splits and crossing boundaries by hand. 6,000 random colonies were run with areas and subtotals, again with their rows shuffled, and with each named patch alone. None panicked, no total depended on the order of rows, and `--subtotal` changed nothing else. 40 seasons of 1,000 crossing or nested patches took under 4 s.

Unless a case says otherwise, each season has one plot, with 90 nests on 28 November, 100 on 1 December and 90 on 5 December. Every count is from 1 December, so it needs no scaling. Each patch is its own piece of ground.

### Bugs
**1. One uncertain estimate drags a total's range far below the nests that were counted.**

In 2024 the patches are Beach, Ridge, Arch and Cave. Beach has 1,000 nests and Ridge 200. `--areas` gives Beach 1,000 m², Ridge 4,000 and Arch 3,000.

| Run | Breeding pairs | 95% range |
|-|-|-|
| Without `--areas` | 1,200 + unknown | 1,104 or more |
| With it | 1,920 + unknown | **363 or more** |
| With it, and no Cave | 1,920 | **363** to 10,152 |
| With it, the subtotal of Beach + Ridge | 1,200 | 1,104 to 1,305 |

The low end should be about 1,104 or higher. The team saw 1,200 nests, no count is disputed, and Arch can't hold fewer than none. As it is, one report gives the colony a low end that's a third of the one for two of its patches.

It happens without areas too. 2023 has Beach 200, Ridge 900 and Stack 500, and 2024 has Beach 400 and Ridge 700. The 2024/25 total is 1,600, from **815** to 3,141, while Beach + Ridge alone are 1,023 to 1,182.

**2. A patch that was counted in both seasons isn't compared, and the report says that none was.**

    season,patch,ground              date,patch,nests
    2023,Shore,Beach + Gully         2023-12-01,Shore,600
    2023,Stack,                      2023-12-01,Stack,100
    2024,Upper,Gully + Stack         2024-12-01,Shore,300
                                     2024-12-01,Upper,200

The comparison should have Shore, 600 to 300, -50.0%, as it does without Upper's count. Shore has the same ground and an adjusted count in both seasons, and README.md (method, 6) says that left-out counts are used where the totals don't line up.

The program prints `No ground has adjusted counts in both.` NOTES.md allows for not trying every combination, but that sentence is false, and it hides a patch that has halved. With a Ridge of 900 in both seasons, the table has only Ridge, and Shore's ground is listed as `Left out, for lack of matching counts in both`.

**3. A file is refused for columns that should be ignored (minor).**

A counts file with the header `date,patch,nests,notes,Notes`, or with `notes` twice, should be read, since README.md says that other columns are ignored. The program exits with 1, and says `line 1: two columns have the same name`, without naming them.

### For the owner to decide
These follow the tickets or NOTES.md, but could mislead.

- **A subtotal doesn't say when its ground changes.** Beach has 400 and Gully 200 in 2023. They merge in 2024 as `2024,Beach,Beach + Gully`, counted at 600. `--subtotal Beach` reads 400 and then 600, with no note, though nothing grew.
- **A subtotal doesn't say when a recount questions its estimate.** Beach has 400, Gully 200 and Stack 200 in 2023. In 2024 Beach and Stack are the same, and Shore (Beach + Gully) has 900 on 9 December. The Recounts row names Gully, but `--subtotal Gully` gives 200 (144 to 277), noted only as an estimate.
- **Naming another patch can shrink a subtotal.** With bug 2's patches, and Shore 900 and Upper 150 in 2024, `--subtotal Shore --subtotal Upper` gives `150 + unknown`, though Shore alone has 900. The colony's total is also `150 + unknown`, with no recount.
- **A subtotal can be unknown when the total has a figure for exactly its ground.** That's the open question about Beach + Gully in NOTES.md. It goes for a joint estimate too, and then there may be no one patch to name for it.
- **Counts outside the plot checks can differ by any amount.** Beach at 900 on 6 December and 90 on the 7th gives `No repeat counts disagree.` The total is marked incomplete, but it has the 900 as a minimum.
- **A count of 0 outside the plot checks doesn't show that ground was empty.** B has 500 in 2022, 0 on 6 December 2023, and no visit in 2024, while A stays at 100. The 2024/25 total is complete, with 500 for B. README.md (method, 4) says that ground that was last counted as empty is unknown.
- **Ditto marks can swallow a row.** If two rows of a hand-typed file end in a bare `"`, as in an `observer` column, CSV makes the second row part of the first one's cell. Its count is lost without a word, and its patch reads `not visited`. A count of 50 became an estimate of 500 that way.

## 2027-01-07, a second review, at f591d4a
Three more bugs, all seen in the built program. Those above are still open.

**Tried:** what the first review didn't. That's plots of uneven size and length, renamed patches, rejected rows, and the gaps that README.md and NOTES.md name.
- 20,000 random colonies with redrawn boundaries and counts on several days. Rejecting a count gave the figures of deleting it, perfect counts were never flagged, and `--baseline` and `--tolerance` moved no total. They also showed bug 2.
- 6,000 noisy colonies of known size, to see how often the ranges of totals, subtotals and comparisons hold the truth. With 120 nests in the plots, that was 93% to 97%. For smaller plots, see bug 1.
- The example's files cut short at every byte, doubled, swapped, linked and piped. None panicked.
- 200 plots checked daily, 216,000 counts, grids of crossing patches, and 80 seasons each took under 8 s. The slowest was 20 seasons of 3,000 patches that were also counted as one, at 20 s.

The cases have the same plot and dates as the first review's, unless they say otherwise.

### Bugs
**1. Plots that happen to lose no nests are taken as exact, however small they are.**

Beach is counted at 600 on 15 December 2024. Plot P has 90 nests on 28 November, 100 on 1 December, 90 on the 5th and 60 on the 14th. Plot Q has 3 on 28 November, and on 1 and 15 December.

| Plots | Breeding pairs | 95% range | Notes |
|-|-|-|-|
| P alone | 600 + unknown | 600 or more | INCOMPLETE |
| P and Q | 600 | **544 to 662** | none |
| P and Q, and P has 60 on the 15th too | 981 | 812 to 1,185 | none |

The second range should be far wider. It rests on 3 nests, and README.md (method, 8) says that the ranges allow for the plots being a small sample. But it's the very range of a count on the peak day, and a lone plot gives the same with 3 nests as with 3,000. If a lone plot of 3 loses one nest, the range is 414 to 1,956.

It doesn't take so tiny a plot. In 1,000 simulated colonies of 20 patches, with three plots of 10 nests, each nest had a 5% chance of being lost before the count. The total's 95% range held the truth **77%** of the time, and no miss had a note. With three plots of 20 and a 3% chance, it was 88%.

**2. Repeat counts that disagree aren't flagged if they're under a patch's old and new names.**

    season,patch,ground        date,patch,nests
    2023,Beach,                2024-12-01,Beach,1000
    2024,Cove,Beach            2024-12-01,Beach,1100
                               2024-12-01,Cove,1150

A recount should be asked for. 1,000 and 1,150 are counts of the same ground on the same day, and are 14.0% apart. NOTES.md says that two names for the same ground are compared as repeats, and SPEC.md that repeats beyond the tolerance are flagged. With all three rows named Cove, they are.

The program prints `No repeat counts disagree.`, and a total of 1,150 with no note. It also passes Beach 1,000 and 1,090 with Cove 1,100 and 1,200, which are up to 18.2% apart, and it happens with counts from different days too.

**3. A no-break space after `reject_reason` in the header makes the rejected rows count (minor).**

The counts file has the header `date,patch,nests,reject_reason`, followed by U+00A0, as pasted text can be. Its rows are `2024-12-01,Beach,100,fog` and `2024-12-01,Ridge,900,`.

The total should be `900 + unknown`, as it is after an ordinary space, or the file should be refused. The header looks just as README.md gives it, and the same character is trimmed from a patch's name. The program prints a complete 1,000, and doesn't mention the fog. A rejected plot check is used in the same way.

### For the owner to decide
These follow the tickets or NOTES.md, but could mislead.

- **A final total can be far below a full set of counts.** 2023 has North (A + B + C) 300 and South (D) 100. In 2024 North has 300, and the new West (A + B) and East (C + D) have 280 and 400. So 680 nests were seen, but the total is 400 (353 to 453), with 100 estimated for South and no recount. Without North's count it would use West and East.
- **A misspelling in the first season counts ground twice.** With `2023,Beach,`, `2023,Gully,` and `2023,Shore,Beech + Gully`, counts of 400, 200 and 600 give a complete 1,000. Only later seasons refuse it.
- **A disputed count can set another season's total, with no mark.** 2023 has Beach at both 400 and 4,000, and Ridge 900. 2024 has only Beach, at 400. Ridge is estimated at 164, and the total is 564 (350 to 907), where about 1,300 is likely.
- **A decline can be turned into pairs next door.** 2023 has Shore 1,000, its parts Beach 990 and Gully 10, and Ridge 500. 2024 has Beach 500 and Ridge 500. Gully is estimated at 500 (255 to 979), so the total stays at 1,500 while the comparison shows -32.9%.
- **A comparison doesn't carry its seasons' doubts.** Beach has 500 in both seasons, and the plot has a slip of 990 on 2 December 2024. The total is marked, but the comparison reads `+890.0%` (+674.6% to +1165.2%) with no mark. And a patch of 40 that's counted at 0, when the plots are down to 2/100, reads `-100.0%` with no range, though its own row says 0 to 169.
- **One poor season stops the comparison across it.** Beach has 400 in 2022 and 200 in 2024. If 2023 has only a rejected count, or no plot checks, the two aren't compared without `--baseline`, and both sections say `No ground has adjusted counts in both.`
- **Rounding can flag a small patch's equal counts.** 9 nests at the peak, and 9 when the plots are at 94/100, are 6.2% apart. They're listed as 9 and 10, at 10.5%.
