#!/bin/sh
# Checks that the built program prints the report that README.md points to.
set -eu

example=$(dirname "$0")/../example
"$PROGRAM" "$example/counts.csv" "$example/patches.csv" "$example/plots.csv" > report
diff "$example/report.txt" report

# The lines that README.md shows for --areas are in that report.
"$PROGRAM" "$example/counts.csv" "$example/patches-with-arch.csv" "$example/plots.csv" \
  --areas "$example/areas.csv" > report
grep -E '^    .*(from area\)|per m²)$' "$example/../README.md" | cut -c 5- > shown
[ "$(grep -cxFf shown report)" = 3 ]

# So is the section that it shows for --subtotal.
"$PROGRAM" "$example/counts.csv" "$example/patches.csv" "$example/plots.csv" \
  --subtotal Stack --subtotal Beach > report
sed -n '/^    Subtotal of/,/^$/p' "$example/../README.md" | cut -c 5- > shown
sed -n '/^Subtotal of/,/^$/p' report | diff shown -
[ -s shown ]
