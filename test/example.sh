#!/bin/sh
# Checks that the built program prints the report that README.md points to.
set -eu

example=$(dirname "$0")/../example
"$PROGRAM" "$example/counts.csv" "$example/patches.csv" "$example/plots.csv" > report
diff "$example/report.txt" report
