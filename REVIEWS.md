# Reviews

## 2027-01-07, at a0376c7
Three bugs, all seen in the built program.

**Tried:** odd and damaged CSV, each option's edges, piped files, and merges, splits and crossing boundaries by hand. 6,000 random colonies were run with areas and subtotals, again with their rows shuffled, and with each named patch alone. None panicked, no total depended on the order of rows, and `--subtotal` changed nothing else. 40 seasons of 1,000 crossing or nested patches took under 4 s.

Unless a case says otherwise, each season has one plot, with 90 nests on 28 November, 100 on 1 December and 90 on 5 December. Every count is from 1 December, so it needs no scaling. Each patch is its own piece of ground.

### Bugs
**1. One uncertain estimate drags a total's range far below the nests that were counted.**

In 2024 the patches are Beach, Ridge, Arch and Cave. Beach has 1,000 nests and Ridge 200. `--areas` gives Beach 1,000 m², Ridge 4,000 and Arch 3,000.

| Run | Breeding pairs | 95% range |
|-|-|-|
| Without `--areas` | 1,200 + unknown | 1,104 or more |
| With it | 1,920 + unknown | **363 or more** |
| With it, and no Cave | 1,920 | **363** to 10,152 |
| With it, the subtotal of Beach + Ridge | 1,200 | 1,104 to 1,305 |

The low end should be about 1,104 or higher. The team saw 1,200 nests, no count is disputed, and Arch can't hold fewer than none. As it is, one report gives the colony a low end that's a third of the one for two of its patches.

It happens without areas too. 2023 has Beach 200, Ridge 900 and Stack 500, and 2024 has Beach 400 and Ridge 700. The 2024/25 total is 1,600, from **815** to 3,141, while Beach + Ridge alone are 1,023 to 1,182.

**2. A patch that was counted in both seasons isn't compared, and the report says that none was.**

    season,patch,ground              date,patch,nests
    2023,Shore,Beach + Gully         2023-12-01,Shore,600
    2023,Stack,                      2023-12-01,Stack,100
    2024,Upper,Gully + Stack         2024-12-01,Shore,300
                                     2024-12-01,Upper,200

The comparison should have Shore, 600 to 300, -50.0%, as it does without Upper's count. Shore has the same ground and an adjusted count in both seasons, and README.md (method, 6) says that left-out counts are used where the totals don't line up.

The program prints `No ground has adjusted counts in both.` NOTES.md allows for not trying every combination, but that sentence is false, and it hides a patch that has halved. With a Ridge of 900 in both seasons, the table has only Ridge, and Shore's ground is listed as `Left out, for lack of matching counts in both`.

**3. A file is refused for columns that should be ignored (minor).**

A counts file with the header `date,patch,nests,notes,Notes`, or with `notes` twice, should be read, since README.md says that other columns are ignored. The program exits with 1, and says `line 1: two columns have the same name`, without naming them.

### For the owner to decide
These follow the tickets or NOTES.md, but could mislead.

- **A subtotal doesn't say when its ground changes.** Beach has 400 and Gully 200 in 2023. They merge in 2024 as `2024,Beach,Beach + Gully`, counted at 600. `--subtotal Beach` reads 400 and then 600, with no note, though nothing grew.
- **A subtotal doesn't say when a recount questions its estimate.** Beach has 400, Gully 200 and Stack 200 in 2023. In 2024 Beach and Stack are the same, and Shore (Beach + Gully) has 900 on 9 December. The Recounts row names Gully, but `--subtotal Gully` gives 200 (144 to 277), noted only as an estimate.
- **Naming another patch can shrink a subtotal.** With bug 2's patches, and Shore 900 and Upper 150 in 2024, `--subtotal Shore --subtotal Upper` gives `150 + unknown`, though Shore alone has 900. The colony's total is also `150 + unknown`, with no recount.
- **A subtotal can be unknown when the total has a figure for exactly its ground.** That's the open question about Beach + Gully in NOTES.md. It goes for a joint estimate too, and then there may be no one patch to name for it.
- **Counts outside the plot checks can differ by any amount.** Beach at 900 on 6 December and 90 on the 7th gives `No repeat counts disagree.` The total is marked incomplete, but it has the 900 as a minimum.
- **A count of 0 outside the plot checks doesn't show that ground was empty.** B has 500 in 2022, 0 on 6 December 2023, and no visit in 2024, while A stays at 100. The 2024/25 total is complete, with 500 for B. README.md (method, 4) says that ground that was last counted as empty is unknown.
- **Ditto marks can swallow a row.** If two rows of a hand-typed file end in a bare `"`, as in an `observer` column, CSV makes the second row part of the first one's cell. Its count is lost without a word, and its patch reads `not visited`. A count of 50 became an estimate of 500 that way.
