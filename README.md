# grantbill

A lab gets one bill for its storage each month, and has to justify how it's charged to several
grants. grantbill surveys the storage from time to time, and divides the bill by the space and time
that each grant's projects used. It prints a statement for each grant, and shows unclaimed space and
estimated days separately.

It runs on Linux. `stet build` writes the program to tmp/main, which you can install as `grantbill`.

## A first bill
A *project* is a folder with a *marker*, which is a file named `.grant`. Each line of a marker has a
grant and the first and last day that it pays for, or is a `#` comment. A marker covers everything
below it, down to the next marker. Data that projects reach by symbolic or hard links is divided
equally among them.

In an empty folder, make a lab whose two projects share a dataset:

    $ mkdir -p lab/mice lab/flies lab/data/genome
    $ echo 'NIH-4471 2025-07-01 2026-01-20' > lab/mice/.grant
    $ echo 'NSF-2045 2026-01-01 2026-12-31' > lab/flies/.grant
    $ head -c 8000000 /dev/urandom > lab/data/genome/all
    $ ln -s ../data/genome lab/mice/genome
    $ ln -s ../data/genome lab/flies/genome

Survey it, and divide a bill of 1,240.00 for January. The size may differ a little on your disk.

    $ grantbill survey lab --surveys surveys --date 2026-01-31
    Saved the survey for 2026-01-31: 8,011,776 bytes, 2 projects.
    $ grantbill bill 2026-01 1240.00 --surveys surveys > january.txt
    $ grep -E '^(Grant [^ ]+|Unclaimed):' january.txt
    Grant NIH-4471: 400.00
    Grant NSF-2045: 620.00
    Unclaimed: 220.00

Each project used half of the storage. NIH-4471 ended on January 20, so the last 11 days of its half
are *unclaimed*, which means that no grant pays for them. When the bill is right, close the month,
so that it always prints as you sent it:

    $ grantbill close 2026-01 1240.00 --surveys surveys
    Closed 2026-01: 1,240.00, revision 1.

## Using it
### Surveying
`survey` measures the storage, and saves what it finds in the folder of surveys. Run it at least
once a month, without `--date`, which is for older snapshots. For those, also name the live storage
with `--snapshot-of FOLDER`, or links with full paths are left out. A survey stays on one file
system unless you add `--cross-mounts`.

### Billing
    grantbill bill 2026-01 1240.00 --surveys surveys --grant NSF-2045
    grantbill daily 2026-01 --surveys surveys > january.csv

- **bill** prints a summary, a statement for each grant, and the unclaimed space with the reason for
  each part. [Here is one](test/january.out). With `--grant`, it prints just that grant's statement.
- **daily** prints the figures behind the bill. A row weighs `bytes / sharers`, and is unclaimed if
  it has no grant.

Until its month is closed, a bill is a *draft*, which is worked out from the surveys each time.
Each day has the sizes of the nearest survey. Each line of a statement lists just its own days, as in
`Jan 2-10,21-30`, and gives its basis:

| Basis | Meaning |
|-|-|
| measured | A survey read this data on that day. |
| estimated: no survey | The nearest survey read it, on another day. |
| estimated: unreadable | That survey couldn't read it. The size is copied from the survey that was then nearest, or is `unknown`. |

To correct a bill, mend the marker and survey again, with `--replace` if you already have today.
A correction follows a project that you've moved or renamed within the storage. Moving just a marker
up or down, past no other project, costs no second share, though it has
[limits](#when-you-move-a-marker). Since later surveys can change a bill, `--as-of DATE` leaves them
out.

### Charging the space that no project uses
    grantbill bill 2026-01 1240.00 --surveys surveys --fallback NSF-2045

With `--fallback GRANT`, `bill`, `daily`, `close` and `amend` charge that grant for the space that's
unclaimed because "no project uses it", such as scratch space and home folders. It takes no share of
any dataset that a project uses. The grant has to be in that month's bill already.

**The fallback only pays within its dates,** which are the days that any marker gives it. On other
days that space stays unclaimed, so look at the bill's last part in a month when it starts or ends.

### Closing and amending a month
    grantbill amend 2026-01 1250.00 --surveys surveys --reason 'The invoice was corrected'
    grantbill account 2026-01 2026-12 --surveys surveys --grant NSF-2045

- **close** keeps a month's bill in the folder of surveys, as revision 1. It needs a survey from the
  month's last day or later, and takes `--as-of`.
- **bill** and **daily** then print the latest revision, whatever happens to the surveys.
  `--revision N` picks another, and `--draft`, `--as-of` or `--fallback` works from the surveys.
- A closed month is *out of date* if a draft would change any payer's charge or the days that a
  grant pays for, or can't be worked out. `bill` and `daily` say so, unless they have `--revision`.
  That draft has the revision's own fallback.
- **amend** keeps today's draft as the next revision, and prints each payer's change. It goes by its
  own command line, so repeat `--fallback` to keep one.
- **account** prints each payer's total over the closed months in a range, with a row for each
  revision that changed its charge. It lists the months that aren't closed or are out of date.

### Exit codes
The exit code is 1 for a failure or a refusal, and 2 for a wrong command line. It's 3 if a survey
was saved, but found an unreadable folder, a faulty marker or hard links to one marker, and if what
was printed has a month that's out of date. A survey or a revision that's saved but can't print its
summary exits with 101. [NOTES.md](NOTES.md) has the finer rules.

## Limits
### When you survey
- **Storage that isn't mounted is surveyed as empty,** with exit code 0, so look at the size that
  `survey` prints. Mount it and survey again with `--replace`, or delete that survey's file.
- **Folders that move during a survey can be counted twice, or not at all.** Survey at a quiet time,
  or survey a snapshot.
- **An added survey doesn't redo another's estimated sizes.** Add snapshots oldest first, or redo
  the other survey from a snapshot of its day, with `--date` and `--replace`.

### When you edit a marker
- **Renewing a grant by changing its first day unclaims its past.** Move its last day or add a line
  instead. If it has happened, put the old line back and survey again.
- **Deleting a mistaken marker or a misspelled grant doesn't undo it.** If only today's survey saw
  it, survey again with `--replace`. Otherwise give the grant a day long ago, as in
  `NHI 2000-01-01 2000-01-01`, and survey before you delete it. It then pays nothing, though the
  folder is still a project in the surveys that saw its marker.

### When you move or copy a project
- **A backup of a project is a second project,** with its own share of each dataset. Keep it outside
  the storage, or delete its marker before you survey.
- **Copying a project and deleting the original makes a new project,** as does `mv` to another file
  system. Its marker doesn't correct the old one's dates, so correct those and survey first.
- **Some surveys can't tell a move from a new folder that got a deleted one's inode number.** That
  takes the folder's time of birth, which older surveys and some file systems lack. It's then a move
  only if the inode and file system are the same, and the marker still has a line with the same
  grant and first day. So keep such a line until you've surveyed the project in its new place.
- **`cp -al` copies a dataset's marker too,** so the dataset's grant pays for the copy, and whoever
  made it doesn't. `survey` names those markers, but can't tell which is the original. Delete the
  copy's marker, and survey again with `--replace`.

### When you move a marker
- **A marker that's moved to another folder doesn't correct its old folder's dates.** Correct those
  and survey first.
- **A marker that's moved into another project's folder reads as a correction of that project,** so
  it can change earlier months. To move a project, move its whole folder.
- **A marker that's moved up out of a folder that the next survey can't read costs two shares,** in
  earlier months too, since the survey takes it to be in both folders. Survey again with
  `--replace`, as a user who can read the old one.
- **A moved marker doesn't take along the lines that were removed from it earlier.** If such a line
  still pays for a day in the outer folder, and the inner gives that day to no grant, both folders
  can count. The inner one's share is then unclaimed.

### When a folder is locked
A folder is *locked* if the user who surveys can't read it. The way around each of these is to
survey as a user who can, with `--replace` if that day already has a survey.
- **Renaming a locked folder, or the project that it's in, loses its estimate.** Its size is unknown,
  and its projects pay nothing for it. You can also give it its old name back, and replace the survey.
- **Data that's moved into a locked folder is free,** and the bill doesn't warn of it.
- **Locking the parent of a folder that was never read can hide the warning of unknown size.**
- **A file that's moved and resized before its folder is locked counts twice,** until that folder
  is read again. Surveying before you lock it avoids that.
- **A hard link to a file that was added or rewritten since its locked dataset was last read can
  cost extra.** The file is only known as the dataset's if two of its inode, its size and one of its
  names still match. Otherwise whoever links to it pays for it, as well as for their share of the
  estimate. The same goes for a new or renamed hard link, if one of the two surveys is of a copy.

### When you bill
- **The fallback's dates can come from a deleted or a later project,** so ending the grant in one
  marker may not stop it. Check the dates on its `-` lines. Correct the later project's marker, or
  make the deleted project's folder again with a corrected one, and then survey.
- **A widely shared dataset with a symbolic link for each file can take minutes to bill.** That's
  how git-annex and DataLad lay one out. Once the month is closed, `--revision N` prints it without
  working out a draft.
- **`account` works out a draft for each closed month,** so it takes as long as all their bills.

### When you look after the folder of surveys
Back it up. Its files such as 2026-01-31.json are the surveys, and those such as
2026-01.revision-1.json are the revisions.
- **Deleting a month's latest revision by hand isn't noticed.** The one before it takes its place,
  or the month is open again.
- **A changed digit in a survey isn't noticed.** Only revisions have checksums, and those catch
  damage but not forgery.

## What's proved, and what's only tested
Each proof covers one stage on the way from the disk to the printed bill. It's only tested that one
stage's figures reach the next unchanged, and the proofs don't rule out a crash. The first four
sections are the promises in [SPEC.md](SPEC.md).

### The charges and the unclaimed share add up to the bill
It's proved that a bill's lines and its unclaimed remainder add up to the amount, to the cent, and
that no line is negative. Each line, and each grant's lines together, are proved to be less than a
cent from their exact share, going by the lines' byte-days and sharers. It's also proved that with no
byte-days at all, the whole bill is unclaimed.

It's only tested that a project's total is as close. Choosing the nearest survey for a day, adding
the days up into lines, and totaling and printing the statements are only tested too.

### No grant pays for a day outside its dates
It's proved that a grant pays for a project only within its dates, even if the project has moved,
and that no line of a bill has any other day. Those dates come from the newest survey that names the
grant in that project's marker. The proofs go by the surveys that a draft is made from, so a closed
month keeps its old dates until it's amended. It's also proved that a marker which gives one day to
two grants is never accepted.

Space that no project uses is proved to go to no grant but the fallback, and only within the dates
that some project's marker last gave it. Any one project is enough, even a deleted one. A fallback
is also proved to change no share of the data that a project uses.

Listing the saved surveys, loading their markers, reading a marker's dates, telling which folders
are one project and printing a line's days are only tested. So are the rules that a copied marker
gives way to a newer reading, and that say which older lines and deleted markers still apply. It's
therefore only tested that a grant or the fallback pays for all the days that it should. It's also
only tested that a fallback moves no other grant's charge by more than a cent, and that one which
isn't in the bill is refused.

### Linking to a dataset twice never increases a project's share
It's proved that another symbolic link to data that a project already uses gives that project no
more data, and no fewer others to share it with. Each byte that a survey lists is proved to be held
once, by just the projects whose branches and links lead to it. It's also proved that shared data is
cut into as many parts as it has users, and that each gets exactly one.

Hard links are only tested, and so is the rule that a second link of either kind moves no money. A
hard link into a locked folder can move some, as the [limits](#when-a-folder-is-locked) say. Walking
the disk, taking paths apart, finding where a link ends and listing each file once are only tested.
So is deciding which folders are projects on a day, and with it the rule that moving a marker costs
no second share.

### Unreadable space is always labeled as estimated
It's proved that data is labeled unreadable just when the survey lists it in a folder that it
couldn't read, and that a share is only labeled measured on its survey's own day. An estimate is
proved to change no marker or symbolic link that was read, and no size of a readable folder, leaving
aside files that are linked to one by one. It's also proved that unreadable space which no project
uses is only listed with no bytes if its folder is among that survey's folders of unknown size.

What an estimate does to the size and users of a file that has hard links, or a symbolic link
straight to it, is only tested, and [can go wrong](#when-a-folder-is-locked). Noticing and sizing
what can't be read, leaving out what has moved away, following an estimated link, listing and
counting the folders of unknown size, and printing the label are only tested too.

### Revisions and accounts add up
It's proved that a revision's payers add up to its amount, that each has the total of its lines, and
that two sets of charges count as different just when a payer's charge or a grant's days are. An
account's totals are proved to add up to its months' latest amounts. Each payer's total, and the sum
of its rows, are proved to equal the sum of its charges in those latest revisions.

It's only tested that a revision prints as its draft did, and that the right draft and fallback are
compared with it. Listing a grant's days, listing and loading the revisions, noticing damage,
choosing the grants to show and printing the account are only tested too.

### What's saved is kept
It's proved that without `--replace`, a survey is only saved if its date wasn't among those listed
after taking the folder's lock. `close` is proved to save only revision 1, of a month that wasn't
listed as closed after taking the lock, and `amend` only the revision after the latest one listed
then. The compiler checks that nothing writes to a file except the code that locks the folder and
saves surveys and revisions, and that a revision is only written by a call that never replaces a
file. The runtime refuses any write outside the folder of surveys.

It's only tested that the lock keeps other commands out, that surveys and revisions are saved whole,
and that no survey has a revision's file name.

## Finding your way in the code
src/main.stet has the command line. These modules beside it do the main jobs:
- **Surveying.** `scan` walks the disk and makes a `Survey`. `sources` chooses the survey to estimate
  from, `estimates` fills the gaps from it, and `matching` says which files are counted already.
- **Billing.** `drafts` loads a month's `timeline`. For that, `projects` follows moves, `corrections`
  merges the markers, `census` finds each day's projects, and `holdings` groups the space by its
  users. `bills` then divides the amount, and `statements` prints it.
- **Keeping.** `history` is the folder of surveys, and `saved_surveys` is their form on disk.
  `closing` closes and amends months, and `accounts` adds them up.

A module's tests are in the .tests file of its name, and their shared helpers and models are in
src/support/. Some try kills, power cuts, disk errors and two commands at once. These span modules:
- changing_labs.tests changes generated labs between surveys, and locks their folders. It compares
  what `daily` prints with a plain model, and works the printed bill out again from those figures.
  It also tries each grant as the fallback, snapshots, and surveys that are saved out of order.
- model.tests tries second links, and late and deleted markers. fallback.tests has worked examples.
- moves.tests compares histories with and without their moves of folders and markers.
- estimates_on_disk.tests and estimates_in_labs.tests lock folders and check their estimates.
- ledgers.tests surveys, closes and amends in generated orders, and compares each revision and the
  account with what the drafts printed.

The scripts in test/ run the built program on a real disk. Other file systems and bind mounts are
only tested with fakes.
