#!/bin/sh
# Runs the built program on far more than any colony has, and on the largest numbers that it takes.
set -eu

top=$(pwd)

# Each case starts in an empty folder, so it has only the files that it writes.
begin() {
  mkdir "$top/$1"
  cd "$top/$1"
}

# 20 plots are checked every day of December for 40 seasons. They peak on the 2nd, at 100 nests, and
# then lose one a day.
write_daily_plots() {
  awk 'BEGIN {
    print "date,plot,nests"
    for (year = 1980; year < 2020; year++)
      for (plot = 0; plot < 20; plot++)
        for (day = 1; day <= 31; day++)
          printf "%d-12-%02d,P%d,%d\n", year, day, plot, (day == 1 ? 90 : 102 - day)
  }' > plots.csv
}

# One plot is checked on 2 December in each of 40 seasons, which makes that day the peak.
write_one_check() {
  awk 'BEGIN {
    print "date,plot,nests"
    for (year = 1980; year < 2020; year++) print year "-12-02,P,100"
  }' > plots.csv
}

# The plot falls from the most nests that are allowed to one, in a day.
write_extreme_plot() {
  printf 'date,plot,nests\n2024-12-01,P,100000000\n2024-12-02,P,1\n' > plots.csv
}

# Prints the table under a heading of a report. It follows the underline, and ends at a blank line.
table_under() {
  sed -n "/^$1/,/^\$/p" "$2" | sed '1,/^==/d'
}

# 40 seasons of 1,000 patches, with three counts each. Patches merge in pairs halfway, and a tenth
# are missed in each season.
begin merges
write_daily_plots
awk 'BEGIN {
  print "season,patch,ground" > "patches.csv"
  for (p = 0; p < 1000; p++) print "1980,A" p "," > "patches.csv"
  for (p = 0; p < 1000; p += 2) print "2000,M" p ",A" p " + A" p + 1 > "patches.csv"
  print "date,patch,nests" > "counts.csv"
  for (year = 1980; year < 2020; year++) {
    for (p = 0; p < 1000; p++) {
      if (int(p / 2) % 10 == year % 10) continue
      for (day = 2; day <= 22; day += 10) {
        printf "%d-12-%02d,A%d,%d\n", year, day, p, 10 * (102 - day) > "counts.csv"
        if (year >= 2000 && p % 2 == 0)
          printf "%d-12-%02d,M%d,%d\n", year, day, p, 20 * (102 - day) > "counts.csv"
      }
    }
  }
}'

"$PROGRAM" counts.csv patches.csv plots.csv > report
[ "$(grep -c '^[0-9/]*  *1,000,000 .*includes 100,000 on uncounted ground$' report)" = 40 ]
grep -q '^No repeat counts disagree' report
[ "$(grep -c '^[AM][0-9]*  *[0-9]*-12-' report)" = "$(($(wc -l < counts.csv) - 1))" ]

# A subtotal of all 1,500 patches, which cover the colony twice over, is the colony's total.
"$PROGRAM" counts.csv patches.csv plots.csv \
  $(awk -F, 'NR > 1 { print "--subtotal", $2 }' patches.csv) > with_subtotal
table_under 'Colony totals' report > totals
table_under 'Subtotal of' with_subtotal | cmp - totals
[ "$(grep -c '^[0-9]' totals)" = 40 ]
sed '/^Subtotal of/,/^$/d' with_subtotal | cmp - report

# Two layouts of 500 patches that interlock all along the shore, and disagree in every season.
begin layouts
write_daily_plots
awk 'BEGIN {
  print "season,patch,ground" > "patches.csv"
  for (p = 0; p < 1000; p++) print "1980,A" p ",g" p " + g" p + 1 > "patches.csv"
  print "date,patch,nests" > "counts.csv"
  for (year = 1980; year < 2020; year++)
    for (p = 0; p < 1000; p++)
      printf "%d-12-02,A%d,%d\n", year, p, (p % 2 ? 1300 : 1000) > "counts.csv"
}'

"$PROGRAM" counts.csv patches.csv plots.csv > report
[ "$(grep -c '^[0-9/]*  *A1  .* 648,700 or more in A1 + .* and 500,000 in A0 + ' report)" = 40 ]
[ "$(wc -c < report)" -lt 10000000 ]

# Every count is disputed, and every plot check is doubtful or rejected, bar the first and last.
begin disputes
awk 'BEGIN {
  print "season,patch,ground" > "patches.csv"
  for (p = 0; p < 1000; p++) print "1980,A" p "," > "patches.csv"
  print "date,plot,nests,reject_reason" > "plots.csv"
  print "date,patch,nests" > "counts.csv"
  for (year = 1980; year < 2020; year++) {
    for (plot = 0; plot < 20; plot++)
      for (day = 1; day <= 31; day++) {
        printf "%d-12-%02d,P%d,%d,\n", year, day, plot, (day % 2 ? 100 : 200) > "plots.csv"
        printf "%d-12-%02d,P%d,9,fog\n", year, day, plot > "plots.csv"
      }
    for (p = 0; p < 1000; p++)
      if (p % 10 != year % 10)
        printf "%d-12-02,A%d,100\n%d-12-02,A%d,200\n", year, p, year, p > "counts.csv"
  }
}'

"$PROGRAM" counts.csv patches.csv plots.csv > report
[ "$(grep -c 'doubtful plot check; estimate uses a disputed count$' report)" = 40 ]
[ "$(grep -c '^Doubtful check' report)" = $((40 * 20 * 29)) ]
[ "$(grep -c '^Rejected check' report)" = $((40 * 20 * 31)) ]
[ "$(grep -c '(disputed)$' report)" = $((40 * 100)) ]
[ "$(grep -c '^Uses disputed counts' report)" = 39 ]

# Half of the patches are never reached, and each season maps them all.
begin areas
write_one_check
awk 'BEGIN {
  print "season,patch,ground" > "patches.csv"
  for (p = 0; p < 1000; p++) print "1980,A" p "," > "patches.csv"
  print "date,patch,nests" > "counts.csv"
  print "season,patch,area" > "areas.csv"
  for (year = 1980; year < 2020; year++) {
    for (p = 0; p < 1000; p++) {
      print year ",A" p ",1250" > "areas.csv"
      if (p % 2) print year "-12-02,A" p ",1000" > "counts.csv"
    }
  }
}'

"$PROGRAM" counts.csv patches.csv plots.csv --areas areas.csv > report
[ "$(grep -c '^[0-9/]*  *1,000,000 .* (500,000 from area)' report)" = 40 ]
[ "$(grep -c 'from 1,250 m² in [0-9/]*, at 0.80 pairs per m²$' report)" = $((40 * 500)) ]

# After the first season, 200 pairs of left-out counts are too many for a total with an estimate,
# and 200 renamed patches have repeats that disagree. Every row has a note of two lines.
begin groups
write_one_check
awk 'BEGIN {
  print "season,patch,ground" > "patches.csv"
  for (p = 0; p < 200; p++) {
    printf "1980,N%d,a%d + b%d + c%d\n1980,S%d,d%d\n1980,Old%d,\n", p, p, p, p, p, p, p > "patches.csv"
    printf "1981,W%d,a%d + b%d\n1981,E%d,c%d + d%d\n", p, p, p, p, p, p > "patches.csv"
    print "1981,New" p ",Old" p > "patches.csv"
  }
  print "date,patch,nests,notes" > "counts.csv"
  for (year = 1980; year < 2020; year++) {
    size = split(year == 1980 ? "N 300 S 100 Old 1150" : "N 300 W 280 E 400 Old 1000 Old 1100 New 1150", row)
    for (p = 0; p < 200; p++)
      for (at = 1; at < size; at += 2)
        printf "%d-12-02,%s%d,%d,\"windy,\nbut clear\"\n", year, row[at], p, row[at + 1] > "counts.csv"
  }
}'

"$PROGRAM" counts.csv patches.csv plots.csv > report
[ "$(grep -c ' 680 or more in E[0-9]* + W[0-9]*, but the total has 400 ' report)" = $((39 * 200)) ]
[ "$(grep -c ' New[0-9]*  *14.0%  1150 and 1000 nests' report)" = $((39 * 200)) ]

# A ditto mark at the end of that file is found on its own line.
line=$(($(wc -l < counts.csv) + 1))
printf '2019-12-02,N0,300,"\n2019-12-02,N1,300,"\n' >> counts.csv
code=0
"$PROGRAM" counts.csv patches.csv plots.csv > report 2> error || code=$?
[ "$code" = 1 ]
grep -q "line $line: .*ditto mark" error

# The largest count that's allowed, scaled by the most extreme plots.
begin largest_count
write_extreme_plot
printf 'season,patch,ground\n2024,A,\n2024,B,\n' > patches.csv
printf 'date,patch,nests\n2024-12-01,A,100000000\n2024-12-02,A,100000000\n2024-12-02,B,1\n' > counts.csv
"$PROGRAM" counts.csv patches.csv plots.csv > report
grep -q '^2024/25  *200,000,000 ' report
grep -q 'not adjusted' report

# The largest estimate from area that's allowed, from the most uneven ground, and one beyond it.
begin largest_area
write_extreme_plot
printf 'season,patch,ground\n2024,A,\n2024,B,\n2024,C,\n2024,D,\n' > patches.csv
printf 'date,patch,nests\n2024-12-01,A,100000000\n2024-12-01,B,0\n' > counts.csv
printf 'season,patch,area\n2024,A,1\n2024,B,99999998\n2024,C,99999999\n2024,D,100000000\n' > areas.csv
"$PROGRAM" counts.csv patches.csv plots.csv --areas areas.csv > report
grep -q '^C  *not visited  *100,000,000 .* from 99,999,999 m²' report
grep -q '^D  *not visited  *unknown$' report

# If the report on those files can't be written, that isn't a success.
if [ -c /dev/full ]; then
  code=0
  "$PROGRAM" counts.csv patches.csv plots.csv > /dev/full 2> error || code=$?
  [ "$code" = 3 ]
fi
