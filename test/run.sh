#!/bin/sh
# Runs the built program, $PROGRAM, on the odd things that a real disk can hold.
set -eu
. "$(dirname "$0")/helpers.sh"

odd_name=$(printf 'bad\377\033[2J\nname')
mkdir -p lab/mice lab/flies lab/data/genome "lab/$odd_name"
echo 'NIH 2026-01-01 2026-12-31' > lab/mice/.grant
echo 'NSF 2026-01-01 2026-12-31' > lab/flies/.grant
head -c 1000000 /dev/urandom > lab/data/genome/all
head -c 50000 /dev/urandom > "lab/$odd_name/file"
for project in mice flies; do
  ln -s ../data/genome "lab/$project/genome"
  ln -s "../$odd_name" "lab/$project/odd"
done

expect_even_split() {
  expect_exit 0 "$PROGRAM" survey "$@" --surveys saved --date 2026-01-15 --replace
  expect_exit 0 "$PROGRAM" bill 2026-01 1000000 --surveys saved
  expect_text out 'Grant NIH: 500,000.00'
  expect_text out 'Grant NSF: 500,000.00'
}

expect_even_split lab
if grep -q "$(printf '\033')" out; then echo "a name reached the terminal unescaped"; exit 1; fi

# A revision keeps the odd name just as it was printed.
expect_exit 0 "$PROGRAM" bill 2025-12 1000000 --surveys saved
{ echo 'Closed, revision 1.'; cat out; "$PROGRAM" daily 2025-12 --surveys saved; } > draft
expect_exit 0 "$PROGRAM" close 2025-12 1000000 --surveys saved
expect_exit 0 "$PROGRAM" bill 2025-12 1000000 --surveys saved
"$PROGRAM" daily 2025-12 --surveys saved >> out
cmp out draft
expect_exit 2 "$PROGRAM" amend 2025-12 1 --surveys saved --reason "$(printf 'bad\377')"

# None of these takes space that counts, though the long link has a block of its own.
ln -s lab shortcut
ln -s "$PWD/shortcut/data/$(printf './%.0s' $(seq 100))genome" lab/mice/again
cp -al lab/data/genome lab/mice/hard
truncate -s 1G lab/mice/sparse
mkfifo lab/mice/pipe
ln -s loop lab/mice/loop
ln -s .. lab/mice/up
ln -s / lab/mice/outside
mkdir -p "lab/mice/$(printf 'a-deep-folder/%.0s' $(seq 400))"
expect_even_split shortcut

# Only a link with a full path, into the live storage, gives this project its part of the genome.
mv lab snapshot
mkdir lab
rm -r snapshot/mice/genome snapshot/mice/hard
expect_even_split snapshot --snapshot-of lab
mv -T snapshot lab

cp -al lab/flies lab/mice/copy
expect_exit 3 "$PROGRAM" survey lab --surveys saved --date 2026-01-15 --replace
expect_text err 'flies/.grant and mice/copy/.grant are hard links to one marker'
rm lab/mice/copy/.grant
expect_exit 0 "$PROGRAM" survey lab --surveys saved --date 2026-01-15 --replace

# Opening this marker would hang.
mkfifo lab/data/.grant
expect_exit 3 "$PROGRAM" survey lab --surveys saved
expect_text out '3 projects.'
expect_text err "data/.grant is faulty: it isn't a regular file"

expect_exit 1 "$PROGRAM" survey missing --surveys saved --replace
expect_text err 'no such file or folder'

expect_exit 0 "$PROGRAM" --help
expect_text out usage
