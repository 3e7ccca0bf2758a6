#!/bin/sh
set -e

# Runs requests of up to a million nodes through an optimized build, which replays each plan.
folder=$(mktemp -d)
trap 'rm -r "$folder"' EXIT
stet build bench/main.stet -o "$folder/bench"
"$folder/bench" > "$folder/rows"
cat "$folder/rows"

# README.md has to report the same requests, with the same lower bounds, and with swaps and rounds
# that are within 5%. The requests never vary, so only a change to the planner can move these.
# A quick plan for a 100 × 100 grid also has to be made in under a minute, and each plan for the
# line of 1,000 with a cap of 1 in under ten seconds.
awk -F ' *[|] *' '
  function complain(message) { print message; failed = 1 }
  function number(cell) { gsub(",", "", cell); return cell + 0 }
  function compare(what, column, percent,    found, expected) {
    found = number($column)
    expected = number(reported[column])
    if (100 * found > (100 + percent) * expected || 100 * found < (100 - percent) * expected)
      complain($2 ": " $column " for the " what ", where README.md reports " reported[column])
  }

  FILENAME == "README.md" { if ($3 ~ /^[0-9,]+$/) rows[$2] = $0; next }
  !($2 in rows) { complain($2 ": README.md has no such row"); next }
  {
    split(rows[$2], reported)
    delete rows[$2]
    compare("lower bound", 3, 0)
    compare("ordinary swaps", 4, 5)
    compare("quick swaps", 5, 5)
    compare("lower bound on rounds", 6, 0)
    compare("ordinary rounds", 7, 5)
    compare("quick rounds", 8, 5)
    if ($2 ~ /^100 × 100 grid/ && number($10) >= 60) complain($2 ": the quick plan took " $10)
    if ($2 ~ /^line of 1,000,/ && (number($9) >= 10 || number($10) >= 10))
      complain($2 ": the plans took " $9 " and " $10)
  }

  END {
    for (name in rows) complain(name ": the benchmark has no such request")
    exit failed
  }
' README.md "$folder/rows"
