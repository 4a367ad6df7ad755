Colony totals
=============
Season   Breeding pairs       95% range  Notes
2023/24           1,759  1,649 to 1,877
2024/25           1,662  1,502 to 1,839  includes 156 on uncounted ground
2025/26           1,571  1,452 to 1,699  recount needed

Recounts (tolerance 10%)
========================
Season   Patch         Gap  Counts
2025/26  Ridge East  19.1%  at peak, 511 from 2025-12-03 and 422 from 2025-12-07

Equivalent ground, 2023/24 to 2024/25
=====================================
Ground                  2023/24  2024/25  Change         95% range
Beach + Gully -> Shore      603      562   -6.8%   -15.8% to +3.1%
Ridge                       991      944   -4.7%  -18.7% to +11.6%
All of this ground        1,594    1,506   -5.5%   -15.7% to +5.9%
Left out, for lack of matching counts in both: Stack

Equivalent ground, 2024/25 to 2025/26
=====================================
Ground                            2024/25  2025/26  Change        95% range
Ridge -> Ridge East + Ridge West      944      862   -8.7%  -23.7% to +9.3%
Shore                                 562      540   -3.9%  -15.2% to +8.8%
All of this ground                  1,506    1,402   -6.9%  -17.9% to +5.6%
Uses disputed counts: Ridge -> Ridge East + Ridge West
Left out, for lack of matching counts in both: Moraine, Stack

Season 2023/24
==============
The peak was on 2023-12-01, with 128 nests in 3 reference plots.

Patch  Date        Raw count    Plots  At peak  Pairs       95% range  Notes
Beach  2023-12-01        412  128/128      412    414      382 to 448
Beach  2023-12-06        371  114/128      417
Gully  2023-12-02        188  127/128      189    189      170 to 210
Ridge  2023-12-05        905  118/128      982    991    907 to 1,082
Ridge  2023-12-05        921  118/128      999
Stack  2023-12-07        143  111/128      165    165      144 to 189
Total                                           1,759  1,649 to 1,877

Season 2024/25
==============
The peak was on 2024-11-30, with 122 nests in 3 reference plots.

Patch  Date         Raw count     Plots  At peak  Pairs       95% range  Notes
Beach  2024-12-01         389   121/122      392                         left out: overlaps Shore
Ridge  2024-12-03         610                                            rejected: fog came in halfway
Ridge  2024-12-06         774   100/122      944    944    827 to 1,078
Shore  2024-11-30         571   122/122      571    562      520 to 607
Shore  2024-12-04         498  ~110/122      552
Stack  not visited                                  156      111 to 218  estimated from 2023/24
Total                                             1,662  1,502 to 1,839

Season 2025/26
==============
The peak was on 2025-12-02, with 116 nests in 3 reference plots.

Patch       Date        Raw count    Plots  At peak  Pairs       95% range  Notes
Moraine     2025-12-06         24  106/116       26     26        22 to 31
Moraine     2025-12-19         17                                           not adjusted: the plot checks don't span this day and the peak
Ridge East  2025-12-03        502  114/116      511    469      386 to 570  RECOUNT
Ridge East  2025-12-07        371  102/116      422
Ridge West  2025-12-05        366  108/116      393    393      351 to 440
Shore       2025-12-02        540  116/116      540    540      489 to 596
Stack       2025-12-06        131  106/116      143    143      126 to 162
Total                                                1,571  1,452 to 1,699

Plots: the reference plots' nests on the day / at the peak. ~ marks a check that was interpolated.
At peak: the raw count, scaled by the plots. Pairs: what goes into the season's total.
