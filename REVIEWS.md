# Reviews

## 2027-01-07, at f33209e
I ran the built program on ext4. These went right:
- 400 random labs with nested projects and both kinds of link, against an exact model of my own,
  with and without `--fallback`. Each one closed, printed and added up in an account as its draft did.
- Names that aren't UTF-8 or have a newline, link loops, 3,000 nested folders, the largest amount,
  the first and last months, swapped projects, snapshots, and paths given through links.
- Six surveys, closings or amendments at once, and a survey or a revision that's cut short.

I didn't try mounts, NFS or power cuts. Below, projects `a` and `b` have grants A and B for all of
2026, a bill is for 1,000.00, and a locked folder is one that the survey's user can't read.

### Bugs
**1. A grant is charged for another project's file, which got the inode of one in a locked folder.**

    mkdir a/raw home; echo hi > a/raw/note       # then survey, as 2025-12-01
    rm a/raw/note
    head -c 8192000 /dev/urandom > b/big         # ls -i shows that it got note's inode
    ln b/big home/big
    chmod 0 a/raw home                           # then survey, as 2026-01-01, and bill 2026-01

- Right: A 1.00 and B 999.00, as it prints when `big` gets another inode. Project `a` has never had
  a link to `big`. NOTES.md estimates a locked folder at its old size, here 4 kB, and only takes a
  file to be one of its own if it has "the same inode and size".
- Seen: A 500.00 and B 500.00. The bill lists `big` as 8.192 MB in `a/raw`, half for each grant,
  "estimated: unreadable". The next month's survey and bill repeat it.
- It's the same if `big`'s second name is outside the storage, as in a backup or a package cache.
- It can also lose an estimate. Give `a/raw/x` and `b/x` 8,192,000 bytes each, and survey. Replace
  `a/raw/x` by a rename, let a small `b/note` with a hard link outside the storage get its old inode,
  lock `a/raw`, and survey. A should pay about 500.00, and pays 0.75.

**2. A second link to a locked dataset raises the project's share.**

    mkdir data; head -c 8192000 /dev/urandom > data/x
    ln -s ../data a/l; ln -s ../data b/l         # then survey, as 2025-12-01
    head -c 8192000 /dev/urandom > data/tmp; mv data/tmp data/x
    ln data/x a/x                                # a's second link to the dataset
    chmod 111 data                               # then survey, as 2026-01-01, and bill 2026-01

- Right: A 500.00 and B 500.00, as it prints without the `ln data/x a/x`, or without the lock.
  SPEC.md says that "linking to a dataset twice never increases a project's share", and neither
  README.md nor NOTES.md makes an exception.
- Seen: A 749.88 and B 250.12. The survey has 16,392,192 bytes where there are 8,200,192. A pays for
  all of `x` as its own measured data, and for half of it again as an estimate.
- A hard link to a file that was added to the dataset since it was last read raises the share too.
  With 1,024,000 bytes known and 8,192,000 added, A goes from 500.00 to 944.05.

**3. A bill takes minutes if a widely shared dataset has a symbolic link for each of its files.**
That's how git-annex and DataLad lay a dataset out.
- Input: 300,000 small files in `data/objects/N/`, 500 to a folder, each with a link in `data/subN/`.
  100 projects each have one link to `data`. There are six surveys, from 2025-12-31 to 2026-01-31
  (I copied one, and changed its date).
- Right: seconds. One survey of it takes 6 s. Without the dataset's own links, the bill is the same
  byte for byte, and takes 0.2 s and 13 MB.
- Seen: `bill` takes 105 s and 2.4 GB, and `close` 94 s. Printing one grant's statement of the closed
  month then takes 92 s, each time.

### For the owner to decide
I saw each of these. Most are in README.md or NOTES.md, but they could hurt a user.

With no warning:
- **The fallback's dates can come from a project that's gone.** G is in `mice` and `old` on Dec 31.
  By Jan 31 `old` is deleted, and `mice` says that G ended on Jan 10. `--fallback G` still charges G
  for home folders on Jan 1-30, and there's no marker left to correct.
- **Or from one that didn't exist yet.** G ends on Jan 10, and January is closed with it as the
  fallback. A project made in June gives G the whole year. January goes out of date, and `amend`
  takes G from 286.62 to 888.24.
- **Renewing a grant by rewriting its line unclaims its past.** Changing `G 2025-02-01 2026-01-15` to
  `G 2026-01-16 2027-01-15` took G out of December's draft.
- **A survey with a changed digit isn't noticed,** though NOTES.md says that a damaged one stops a
  command. One digit took A from 500.00 to 897.76, and the month closed. Only revisions have checksums.
- **Folders that are moved while a survey runs are counted twice, or not at all.** Moving 30 folders
  into a project gave totals from 770 to 877 MB for 819 MB, against "every byte is counted once".
- **A survey of an empty folder is saved like any other,** as when the storage isn't mounted. It
  prints "0 bytes, 0 projects" and exits with 0, and the days that go by it cost nothing.
- **Deleting the latest revision** took an account back to the one before it.
- **`amend` without `--fallback` drops the month's fallback,** as the ticket asks. Only the table of
  changes shows it, after the revision is saved.

After a survey that exits with 3:
- **Renaming a project loses the estimates of the locked folders inside it.** Its grant paid 3.97
  where its data came to about 900.00. README.md only speaks of renaming the locked folder itself.
- **A new link to one file of a locked dataset costs nothing,** though the folder's size is known.
  A paid 0.44, and 444.49 once the folder could be read.
- **A typing mistake in a marker hides a correction on its other lines.** G, cut back to Jan 5 beside
  a bad line, paid until Jan 30, and the bill exits with 0.
- **Copying a marked dataset as links leaves the copier paying nothing for it.** After `cp -al` the
  dataset's grant pays for it all. After `cp -as`, which README.md doesn't mention, half is unclaimed.
- **A file that's moved and resized before its folder is locked** counted twice, and **an earlier
  survey that's added afterward** left a locked folder's size unknown, both as README.md says.

And on size: **a revision can be huge if projects each link to their own pick of a dataset's files.**
With 20 projects that each link to a random 30% of 200,000 files, it was 1.9 GB. Printing one grant's
statement or the account then took 17 s and 5.3 GB.
