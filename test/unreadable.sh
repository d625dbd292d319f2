#!/bin/sh
# Has the real kernel deny the program a dataset.
set -eu
. "$(dirname "$0")/helpers.sh"

# Root ignores modes, unless it gives up the two capabilities that let it.
obeying_modes() {
  if [ "$(id -u)" != 0 ]; then "$@"; return; fi
  dropped=-dac_override,-dac_read_search
  setpriv --bounding-set=$dropped --inh-caps=$dropped "$@"
}

mkdir -p lab/mice lab/data/genome
echo 'NIH 2026-01-01 2026-12-31' > lab/mice/.grant
head -c 1000000 /dev/urandom > lab/data/genome/all
ln -s ../data/genome lab/mice/genome
expect_exit 0 "$PROGRAM" survey lab -s saved --date 2025-12-01
size=$(cut -d: -f2 out)

trap 'chmod 700 lab lab/data lab/mice' EXIT
chmod 0 lab/data
if ! obeying_modes true || obeying_modes ls lab/data 2> err; then
  echo "modes can't be enforced here" > "$SKIP_FILE"
  exit 0
fi

for mode in 000 400 100; do
  chmod $mode lab/data
  expect_exit 3 obeying_modes "$PROGRAM" survey lab -s saved --date 2026-01-01 --replace
  expect_text out "$size"
  expect_text err 'is estimated: access is denied'

  expect_exit 0 "$PROGRAM" bill 2026-01 100 -s saved --grant NIH
  expect_text out 'Grant NIH: 100.00'
  grep '^mice  *data' out > dataset
  expect_text dataset 'Jan 1-31'
  expect_text dataset 'estimated: unreadable'
done

chmod 0 lab
expect_exit 1 obeying_modes "$PROGRAM" survey lab -s saved
chmod 700 lab lab/data

# From here on, two projects have one dataset, and mice also has a hard link into it.
mkdir lab/flies
echo 'NSF 2026-01-01 2026-12-31' > lab/flies/.grant
ln -s ../data/genome lab/flies/genome
ln lab/data/genome/all lab/mice/all

expect_even_split() {
  chmod 0 "$1"
  expect_exit 3 obeying_modes "$PROGRAM" survey lab -s saved --date "$2-01"
  chmod 700 "$1"
  expect_exit 0 "$PROGRAM" bill "$2" 1000 -s saved
  expect_text out 'Grant NIH: 500.00'
  expect_text out 'Grant NSF: 500.00'
}

# A copy has other inodes.
rm -r saved
cp -a lab copy
expect_exit 0 "$PROGRAM" survey copy -s saved --date 2025-12-01 --snapshot-of lab
expect_even_split lab/data 2026-01
expect_even_split lab/data 2026-02

# The dataset is renamed twice while mice can't be read.
rm lab/mice/all
expect_exit 0 "$PROGRAM" survey lab -s saved --date 2026-03-01
mv lab/data lab/datasets
ln -s datasets lab/data
expect_even_split lab/mice 2026-04
mv lab/datasets lab/archive
ln -sfn archive lab/data
expect_even_split lab/mice 2026-05
