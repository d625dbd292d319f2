#!/bin/sh
# Bills a lab of 100 projects, which share 20,000 files by folder links, file links and hard links.
set -eu
. "$(dirname "$0")/helpers.sh"

for set in $(seq 20); do
  mkdir -p "lab/data/$set"
  seq 1000 | split -l 1 -a 3 - "lab/data/$set/"
done

for project in $(seq 100); do
  set=$((project % 20 + 1))
  mkdir "lab/$project"
  echo "G$((project % 10)) 2025-01-01 2026-12-31" > "lab/$project/.grant"
  ln -s "$PWD"/lab/data/* "lab/$project"
  cp -al "lab/data/$set" "lab/$project/hard"
  cp -as "$PWD/lab/data/$set" "lab/$project/soft"
done

for day in 2025-12-31 2026-01-31; do
  expect_exit 0 "$PROGRAM" survey lab -s saved --date $day
done

expect_exit 0 "$PROGRAM" bill 2026-01 1000000 -s saved
for grant in $(seq 0 9); do expect_text out "Grant G$grant: 100,000.00"; done
expect_text out 'Unclaimed: 0.00'

# Each project has its own files and 20 datasets, on each of 31 days.
expect_exit 0 "$PROGRAM" daily 2026-01 -s saved
[ "$(wc -l < out)" = $((1 + 100 * 21 * 31)) ]

mv out draft.csv
expect_exit 0 "$PROGRAM" close 2026-01 1000000 -s saved
expect_exit 0 "$PROGRAM" daily 2026-01 -s saved
cmp out draft.csv

# Amendments that start together each get a revision of their own.
for amount in 1 2 3 4; do
  "$PROGRAM" amend 2026-01 $amount -s saved --reason "price $amount" > "amended$amount" &
done
wait
for revision in 2 3 4 5; do cat amended? | grep -qF "revision $revision."; done

expect_exit 0 "$PROGRAM" amend 2026-01 2000000 -s saved --reason 'the final price'
expect_exit 0 "$PROGRAM" account 2026-01 2026-12 -s saved
for grant in $(seq 0 9); do expect_text out "Grant G$grant: 200,000.00"; done
expect_text out 'Total: 2,000,000.00'

# A fallback takes 200 home folders, and the closed month prints as its draft did.
for user in $(seq 200); do
  mkdir "lab/home$user"
  seq 1000 > "lab/home$user/notes"
done

expect_exit 0 "$PROGRAM" survey lab -s saved --date 2026-02-28
expect_exit 0 "$PROGRAM" bill 2026-02 1000000 -s saved
expect_text out 'no project uses it'
expect_exit 0 "$PROGRAM" bill 2026-02 1000000 -s saved --fallback G3
expect_text out 'Unclaimed: 0.00'
{ echo 'Closed, revision 1.'; cat out; } > draft
expect_exit 0 "$PROGRAM" close 2026-02 1000000 -s saved --fallback G3
expect_exit 0 "$PROGRAM" bill 2026-02 1000000 -s saved
cmp out draft
