#!/bin/sh
# Checks that README.md's examples run as they're shown.
set -eu

top=$(cd "$(dirname "$0")/.." && pwd)
ln -s "$top/example" example

# Runs README.md's command that ends with these words.
run_shown() {
  arguments=$(sed -n "s|^    tmp/main \(.*$1\)\$|\1|p" "$top/README.md")
  "$PROGRAM" $arguments > report
}

# Checks that a file has the lines of README.md's block that begins with $1, together and in order.
expect_block() {
  sed -n "/^    $1/,/^\$/p" "$top/README.md" | sed '/^$/,$d' | cut -c 5- > shown
  [ -s shown ]
  grep -m 1 -xF -A $(($(wc -l < shown) - 1)) "$(head -n 1 shown)" "$2" | diff shown -
}

expect_block 'date,patch' example/counts.csv
expect_block 'date,plot' example/plots.csv

run_shown example/plots.csv
diff example/report.txt report
expect_block 'Colony totals' report
expect_block 'Patch  Date' report

run_shown '--areas example/areas.csv'
grep -E '^    .*(from area\)|per m²)$' "$top/README.md" | cut -c 5- > shown
[ "$(grep -cxFf shown report)" = 3 ]

run_shown '--subtotal Beach'
expect_block 'Subtotal of' report
sed -n '/^Subtotal of/,/^$/p' report | sed '/^$/d' | diff shown -
