#!/bin/sh
# Moves projects on a real disk, since the fake one doesn't say when a folder was made.
set -eu
. "$(dirname "$0")/helpers.sh"

survey_december() {
  rm -rf lab saved
  mkdir -p lab/mice lab/done
  echo "NIH 2025-07-01 $1" > lab/mice/.grant
  head -c 100000 /dev/urandom > lab/mice/scans
  expect_exit 0 "$PROGRAM" survey lab -s saved --date 2025-12-31
}

expect_days_paid() {
  expect_exit 0 "$PROGRAM" survey lab -s saved --date 2026-01-31 --replace
  expect_exit 0 "$PROGRAM" daily 2026-01 -s saved
  days=$(grep ,NIH, out | cut -d, -f1 | uniq | wc -l)
  [ "$days" = "$1" ] || { echo "expected NIH to pay for $1 days, but got $days"; exit 1; }
}

survey_december 2026-12-31
mv lab/mice lab/done
echo 'NIH 2025-07-01 2026-01-05' > lab/done/mice/.grant
expect_days_paid 5

case $(stat -c %W lab/done/mice) in
  0 | -) echo "folders have no time of birth here" > "$SKIP_FILE"; exit 0 ;;
esac

# The marker keeps no line.
survey_december 2026-12-31
mv lab/mice lab/done
echo 'NIH 2026-01-03 2026-01-05' > lab/done/mice/.grant
expect_days_paid 3

# The marker is deleted too. The second survey only knows of the project through the first.
survey_december 2026-01-25
mv lab/mice lab/done
rm lab/done/mice/.grant
expect_days_paid 25
expect_days_paid 25

# The new folder usually gets the deleted one's inode.
survey_december 2026-12-31
rm -r lab/mice
sleep 0.1
mkdir lab/rats
echo 'NIH 2025-07-01 2026-01-05' > lab/rats/.grant
expect_days_paid 15
