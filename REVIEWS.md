# Reviews

## 2027-01-07, at f33209e
I ran the built program on ext4. These went right:
- 400 random labs with nested projects and both kinds of link, against an exact model of my own,
  with and without `--fallback`. Each one closed, printed and added up in an account as its draft did.
- Names that aren't UTF-8 or have a newline, link loops, 3,000 nested folders, the largest amount,
  the first and last months, swapped projects, snapshots, and paths given through links.
- Six surveys, closings or amendments at once, and a survey or a revision that's cut short.

I didn't try mounts, NFS or power cuts. Below, projects `a` and `b` have grants A and B for all of
2026, a bill is for 1,000.00, and a locked folder is one that the survey's user can't read.

### Bugs
**1. A grant is charged for another project's file, which got the inode of one in a locked folder.**

    mkdir a/raw home; echo hi > a/raw/note       # then survey, as 2025-12-01
    rm a/raw/note
    head -c 8192000 /dev/urandom > b/big         # ls -i shows that it got note's inode
    ln b/big home/big
    chmod 0 a/raw home                           # then survey, as 2026-01-01, and bill 2026-01

- Right: A 1.00 and B 999.00, as it prints when `big` gets another inode. Project `a` has never had
  a link to `big`. NOTES.md estimates a locked folder at its old size, here 4 kB, and only takes a
  file to be one of its own if it has "the same inode and size".
- Seen: A 500.00 and B 500.00. The bill lists `big` as 8.192 MB in `a/raw`, half for each grant,
  "estimated: unreadable". The next month's survey and bill repeat it.
- It's the same if `big`'s second name is outside the storage, as in a backup or a package cache.
- It can also lose an estimate. Give `a/raw/x` and `b/x` 8,192,000 bytes each, and survey. Replace
  `a/raw/x` by a rename, let a small `b/note` with a hard link outside the storage get its old inode,
  lock `a/raw`, and survey. A should pay about 500.00, and pays 0.75.

**2. A second link to a locked dataset raises the project's share.**

    mkdir data; head -c 8192000 /dev/urandom > data/x
    ln -s ../data a/l; ln -s ../data b/l         # then survey, as 2025-12-01
    head -c 8192000 /dev/urandom > data/tmp; mv data/tmp data/x
    ln data/x a/x                                # a's second link to the dataset
    chmod 111 data                               # then survey, as 2026-01-01, and bill 2026-01

- Right: A 500.00 and B 500.00, as it prints without the `ln data/x a/x`, or without the lock.
  SPEC.md says that "linking to a dataset twice never increases a project's share", and neither
  README.md nor NOTES.md makes an exception.
- Seen: A 749.88 and B 250.12. The survey has 16,392,192 bytes where there are 8,200,192. A pays for
  all of `x` as its own measured data, and for half of it again as an estimate.
- A hard link to a file that was added to the dataset since it was last read raises the share too.
  With 1,024,000 bytes known and 8,192,000 added, A goes from 500.00 to 944.05.

**3. A bill takes minutes if a widely shared dataset has a symbolic link for each of its files.**
That's how git-annex and DataLad lay a dataset out.
- Input: 300,000 small files in `data/objects/N/`, 500 to a folder, each with a link in `data/subN/`.
  100 projects each have one link to `data`. There are six surveys, from 2025-12-31 to 2026-01-31
  (I copied one, and changed its date).
- Right: seconds. One survey of it takes 6 s. Without the dataset's own links, the bill is the same
  byte for byte, and takes 0.2 s and 13 MB.
- Seen: `bill` takes 105 s and 2.4 GB, and `close` 94 s. Printing one grant's statement of the closed
  month then takes 92 s, each time.

### For the owner to decide
I saw each of these. Most are in README.md or NOTES.md, but they could hurt a user.

With no warning:
- **The fallback's dates can come from a project that's gone.** G is in `mice` and `old` on Dec 31.
  By Jan 31 `old` is deleted, and `mice` says that G ended on Jan 10. `--fallback G` still charges G
  for home folders on Jan 1-30, and there's no marker left to correct.
- **Or from one that didn't exist yet.** G ends on Jan 10, and January is closed with it as the
  fallback. A project made in June gives G the whole year. January goes out of date, and `amend`
  takes G from 286.62 to 888.24.
- **Renewing a grant by rewriting its line unclaims its past.** Changing `G 2025-02-01 2026-01-15` to
  `G 2026-01-16 2027-01-15` took G out of December's draft.
- **A survey with a changed digit isn't noticed,** though NOTES.md says that a damaged one stops a
  command. One digit took A from 500.00 to 897.76, and the month closed. Only revisions have checksums.
- **Folders that are moved while a survey runs are counted twice, or not at all.** Moving 30 folders
  into a project gave totals from 770 to 877 MB for 819 MB, against "every byte is counted once".
- **A survey of an empty folder is saved like any other,** as when the storage isn't mounted. It
  prints "0 bytes, 0 projects" and exits with 0, and the days that go by it cost nothing.
- **Deleting the latest revision** took an account back to the one before it.
- **`amend` without `--fallback` drops the month's fallback,** as the ticket asks. Only the table of
  changes shows it, after the revision is saved.

After a survey that exits with 3:
- **Renaming a project loses the estimates of the locked folders inside it.** Its grant paid 3.97
  where its data came to about 900.00. README.md only speaks of renaming the locked folder itself.
- **A new link to one file of a locked dataset costs nothing,** though the folder's size is known.
  A paid 0.44, and 444.49 once the folder could be read.
- **A typing mistake in a marker hides a correction on its other lines.** G, cut back to Jan 5 beside
  a bad line, paid until Jan 30, and the bill exits with 0.
- **Copying a marked dataset as links leaves the copier paying nothing for it.** After `cp -al` the
  dataset's grant pays for it all. After `cp -as`, which README.md doesn't mention, half is unclaimed.
- **A file that's moved and resized before its folder is locked** counted twice, and **an earlier
  survey that's added afterward** left a locked folder's size unknown, both as README.md says.

And on size: **a revision can be huge if projects each link to their own pick of a dataset's files.**
With 20 projects that each link to a random 30% of 200,000 files, it was 1.9 GB. Printing one grant's
statement or the account then took 17 s and 5.3 GB.

## 2027-01-08, at 01f41fb
The code is the same as in the last review, so its bugs still stand. I looked mainly at labs that
change between surveys. These went right, with the built program on ext4:
- 1,000 random histories of moves, copies, deletions, markers, locks and snapshots, surveyed out of
  order. None crashed, each day added up to its survey, and each closed month printed as its draft.
- 1,000 in which folders were only locked and unlocked, and 1,000 in which they were moved, deleted,
  locked or unmarked after January. No grant's use in January changed.
- Odd amounts, months, time zones, markers and spellings of `--surveys`, stray files among the
  surveys, a full or closed output, and a low limit on open files.
- 5,000 projects, and a 1 MiB marker, each in under a second.

I didn't try mounts, NFS or power cuts either. `a`, `b`, the bill and a locked folder are as above.
Each `x` has 8,192,000 bytes.

### Bugs
**1. A new project that takes a link's name is charged for what that link led to, months before.**
Here `b` doesn't exist at first, and `a` holds `x`.

    ln -s a b                                    # then survey, as 2026-01-31, and close 2026-01
    rm b; mkdir b
    echo 'B 2026-01-01 2026-12-31' > b/.grant    # then survey, as 2026-06-30, and bill 2026-01

- Right: January stays at A 1,000.00, as it does if the link never existed. Project `b` has never
  held or linked to any of `a`'s data. A project is a folder, and in January there was none at `b`.
- Seen: "2026-01 is out of date, and needs amend". `amend` then saves A 500.00 and B 500.00. Both
  surveys exit with 0.
- It also happens when a link is replaced by a copy of its target. `a` links to `data`, which has a
  marker for D. After `rm a/data; cp -r data a/data` in June, A's January goes from 500.25 to 0.50,
  and D's from 499.75 to 999.50.
- And when a project is copied to the place of its shortcut, and the original is deleted, its grant
  pays two shares of a common dataset in earlier months: 666.50 in place of 500.00.

**2. Moving a marker up or down one folder makes a project's second link cost it a second share.**

    mkdir a/work                                 # and data holds x
    ln -s ../data a/l; ln -s ../data b/l
    ln -s ../../data a/work/l                    # then survey, as 2026-01-31, and close 2026-01
    mv a/.grant a/work/                          # then survey, as 2026-06-30, and bill 2026-01

- Right: A 500.00 and B 500.00, as it prints without `a/l`. SPEC.md says that "linking to a dataset
  twice never increases a project's share". A never had more than one marker, and each survey found
  just two projects.
- Seen: January is out of date, and its draft has A 666.50 and B 333.50. Both surveys exit with 0.
  It's the same if the marker moves up, from `a/work` to `a`.
- NOTES.md's rules for a new marker and for a deleted one lead to this when they meet.

**3. A locked folder's hard-linked files count twice if it's estimated from a snapshot that's a copy.**
Unlike in the last review's bug 2, no file or link changes.

    ln -s ../data a/l; ln -s ../data b/l; ln data/x a/x
    cp -a ../lab ../snap                         # then survey snap, as 2025-12-01, --snapshot-of lab
    chmod 111 data                               # then survey lab, as 2026-01-01, and bill 2026-01

- Right: 8,200,192 bytes, A 500.00 and B 500.00, as it prints if the first survey is of `lab` itself.
  NOTES.md says that "every byte is counted once, however many names it has", and that a snapshot's
  survey is taken to be of the same storage.
- Seen: 16,392,192 bytes, A 749.88 and B 250.12. The next month's survey and bill repeat it.
- The bytes double too if the lock is in the snapshot, and the live storage was surveyed first. With
  a copied snapshot and one lock, 522 of 1,000 random labs went wrong, and none without hard links.

**4. A locked project stops paying for a dataset that its link still reaches.**

    ln -s ../data/genome a/l                     # data/genome holds x
    ln -s ../data/genome b/l                     # then survey, as 2025-12-01
    mv data datasets; ln -s datasets data        # so that old links still work
    chmod 0 a                                    # then survey, as 2026-01-01, and bill 2026-01

- Right: A 500.00 and B 500.00, as it prints without the lock, or if the links are to `data` itself.
  NOTES.md says that an unreadable folder gets the links that the nearest survey has for it. `a/l`
  hasn't changed, and the survey can read the whole way from `data/genome` to the dataset.
- Seen: A 0.50 and B 999.50. The survey only says that `a` is estimated.
- Without `b/l`, the dataset is unclaimed, and `--fallback B` charges it all to B.

**5. A bill stops warning of a folder that was never read, once the folder above it is locked too.**

    chmod 0 a/raw                                # a/raw and b each hold x. Survey, as 2026-01-01
    chmod 0 a                                    # then survey, as 2026-02-01, and bill 2026-02

- Right: "Unreadable folders of unknown size: 1", as in January's heading. NOTES.md says that a
  folder that no survey could read is listed with an unknown size, and B still bears its cost.
- Seen: B pays 999.50 in both months, but February has no such line, and nothing is `unknown`.
  It lists `a` as an estimated 0.004 MB, which is its marker.

### For the owner to decide
I saw each of these, and the last review lists none of them. Most follow from a rule in NOTES.md.

With no warning from the survey:
- **A new project at a deleted one's path takes over its past.** `a` was deleted by March. An empty
  `a` that was made in October, with C for all of 2026, moved A's 500.00 for January to C.
- **Deleting a mistaken marker doesn't undo it.** One for B was at the top for a single survey in
  June. B's January went from 0.25 to 749.88, and stayed there after the marker was deleted.
- **Correcting a misspelled grant can leave it in the bill.** After `AA` from Jan 1 was changed to
  `A` from Jan 10, AA still paid 290.32.
- **A backup of a project is a second project.** After `cp -a a a.bak`, A paid 666.67, not 500.00.
- **A snapshot's links with full paths can be dropped in silence,** if it's surveyed without `--date`
  or `--snapshot-of`, or the latter names the wrong folder. A paid 0.50, not 500.00.
- **Grant names that look the same can be two grants,** as with a pasted zero-width space, or an
  accent that's encoded another way. `--grant A` then prints half of A's charge.
- **A grant that's written `#4471` is a comment,** so its project is unclaimed.
- **`close` keeps some typing mistakes for good.** It closed 2016-01 from a survey of 2026, and took
  the amount `1.200` as 1.20, though it refuses `1.234`.

After a survey that exits with 3:
- **`--replace` can lose that day's correction.** A was cut back to Jan 10, `scratch` was emptied, and
  a survey on Jan 31 saw both. Redoing it with `a` and `scratch` locked had A pay until Jan 31, and
  brought the deleted data back.
- **A folder that can be entered but not listed hides what could be read by name,** as home folders
  often do. A correction in its marker was missed, and a readable dataset in it that `a` links to
  cost nothing.
- **Data that's moved into a locked folder is free,** and the bill shows no unknown size. A paid 1.00
  where its data came to about 500.00.
- **A new file with a rewritten file's old inode and size wipes out its estimate,** with no hard link
  involved. A paid 0.50, not 500.00. Files of one size, such as images or checkpoints, invite this.

And on size:
- **Locking a folder slows a survey if its files have very many names.** With 10 files that each have
  50,000 hard links in it and one outside, a survey went from 0.8 s to 12 s.
- **A year's `account` took 23 s** with weekly surveys of 50,000 files, each hard-linked into 10 projects.
