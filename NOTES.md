# Notes

## Rules that must always hold
1. The charges and the unclaimed share add up to the bill, to the cent.
2. No grant pays for a day outside its dates, even as the fallback or after its project is moved,
   and no line of its statement shows one. A closed bill goes by the dates as they were known then,
   and a later correction is reported until it's amended.
3. Linking to a dataset twice never increases a project's share, within README.md's limit on hard
   links into a locked dataset.
4. Space that couldn't be read is always labeled as estimated, and so is a day with no survey.
5. Every byte is counted once, however many names it has, within README.md's limits on locked
   folders and on folders that move during a survey.
6. Nobody pays a cent or more above their exact share.
7. Just moving a marker up or down, past no other project, never costs a second share, within
   README.md's limits on moving a marker.
8. `--fallback` moves no other grant's charge by more than a cent of rounding.
9. A survey changes nothing in the storage.
10. A survey or a revision is saved whole or not at all, and is never lost. A revision never changes.
11. A closed month prints, and adds up in an account, just as its draft did, with any fallback.
12. An account's payers add up, to the cent, to its months' latest amounts, and each payer's total is
    the sum of its charges in those latest revisions.

## Other rules
These are the ones that neither SPEC.md nor README.md gives.

**Space**
- A file weighs its allocated blocks, so a sparse file's holes are free. Only regular files count.
- A folder that's met twice, through a bind mount, is a link to where it was first met.
- A symbolic link to nothing, out of the storage, or to a folder above itself is ignored.
- Links inside linked data are followed too. A link to a folder stops at any project inside it.
- Shares are by project, so a grant with two projects on one dataset pays two shares.
- On a day that a project's marker has no grant for, its branch and its part of any dataset are
  unclaimed. Neither an outer marker nor the dataset's other users pay for them.

**Markers**
- A grant's name is one word, and its case matters. Its dates are those in each branch's marker.
- A marker is faulty if it has a bad line, gives one day to two grants, can't be read, isn't a
  regular file or is over 1 MiB. Its branch is then unclaimed.
- Folders whose markers are hard links to one file are each a project.
- A grant whose line or marker is deleted keeps its old dates until the first survey without it,
  except for days that a newer line takes.

**Which folders are projects on a day**
- A folder whose marker is deleted is still a project on just the days that its grants keep, even
  under an outer marker.
- A new marker applies to an earlier survey on the days that it has a grant for. If it has one for
  that survey's own date, it applies on all the days that go by that survey.
- A marker never applies to a survey that has a symbolic link or a file in its folder's place. That
  place is found by following any moves.
- When a project and the nearest one around it have a grant in common, only the outer counts on a
  day that both give to the same grant, or to none, unless the latest survey by that day, or any
  later one, has both markers. The nearest may itself give way to one around it.

**Moves**
- A moved project's grants pay for the days that they would have with no move. A line shows the path
  in its day's survey.
- It's a move if the folder has the same inode, file system and time of birth. If either survey
  lacks that time, the marker is compared, as README.md says, with its last reading that had no fault.
- A file system is known by the folder where it starts, or by its device number if that has moved.
- Folders that have one path in turn are one project, unless a survey has both, or one of them or a
  project around it was moved in between. So a new folder at a deleted project's path is that
  project, since a snapshot or a restored backup looks just the same.
- A survey finds a project's folder without its marker, if the survey that was then nearest has its
  time of birth. Otherwise the folder is taken to have gone along with the project around it, or
  else to have stayed where it was.

**Surveys**
- A survey is dated by the local day on which it starts. A future date is refused.
- A day that's midway between two surveys goes by the earlier. Any month can be billed, however far
  it is from a survey, and even if it isn't over.
- Surveys in one folder are taken to be of the same storage, even if their roots differ, as those of
  snapshots do. A bill's heading lists each root, for the whole month, even with `--grant`.
- A survey finds the markers and links first, and the sizes afterward. If a folder is renamed in
  between, its markers still count, but links to it are lost for that survey.
- A new folder of surveys is private to its user. `survey`, `close` and `amend` take turns in it.
- A survey is damaged if it's cut short or malformed, has an impossible value, or is under another
  date's name. That stops any command that needs it, until it's restored or removed. Other changes,
  such as one digit for another, aren't noticed.
- A bill needs all the surveys from its month on, and earlier ones back to where their copied
  markers were read.

**Estimates**
- An unreadable folder gets the markers and links that the nearest saved survey has for it, as well
  as its sizes. A file with one name in such a folder is estimated. Readable data that it links to
  isn't.
- With `--replace`, the nearest survey is the one being replaced, unless the next nearest has data
  for the same unreadable folders and more. The storage is then surveyed twice.
- Adding a survey only brings up to date the markers that a later one copied. That one's sizes,
  links and list of projects stay, even an unknown size, and pass on while the folder is locked.
- An estimate leaves out a project whose folder is found elsewhere, with the same time of birth or
  still naming one of its grants.
- It leaves out a file that's found elsewhere with the same inode and size, on the same file system.
  Any other moved file is both measured and estimated until the folder is read again. So is every
  moved file, if the folder was last read by a version that saved no sizes of files.
- A readable file with names that the survey can't find is one of an estimate's files if two of
  these three match: its inode, its size, one of its names. A file's name is only saved if it had a
  link of either kind, and what wasn't saved doesn't match.
- Those files are paired one to one. If inodes and names suggest different pairs, whichever pairs
  more files wins. A tie goes to the inodes, or to the names if the two surveys' roots differ.
- A link through a locked folder is followed through the links that the folder had, even outside the
  storage. If none was ever seen there, the rest of its path is taken as it's written.
- Where an estimated link's old target is now a link, or passes through one, it's followed. Each
  survey starts again from where the link ended when it was last read.
- An unreadable folder with no bytes measured or estimated has an unknown size, and weighs nothing.
  A bill's heading counts each such path once, in any survey that a day of the month goes by. At
  zero, that line is left out.
- Only such a folder gets an `unknown` line as "no project uses it" or for the fallback, or those
  empty rows in `daily`, and only on that survey's days. A project that links to a part of a locked
  folder that has no estimate gets its own `unknown` line.

**Money**
- An amount has at most two decimal places and no currency, and can't be negative.
- Two equal uses can be charged a cent apart. The summary's middle columns just add up lines.

**The fallback**
- The project whose marker gives the fallback a day needn't hold anything on that day.
- Its lines come first in its statement, with `-` as the project, and keep their basis. In `daily`,
  its rows keep their place and their empty project.
- A grant that isn't in the month's bill without the option is refused, as it is by `--grant`. If a
  correction does that to a closed month's fallback, the month is out of date.
- A draft has only the fallback on its own command line, even if the month was closed with one.

**Closed months**
- `amend` needs a survey from the month's last day or later, as `close` does. Months may be closed
  in any order. A refusal saves nothing, and makes no folder.
- Of the two, only `close` takes `--as-of`. The surveys that it leaves out don't count, and `close`
  doesn't say whether they already make the month out of date.
- A grant pays for a day if `daily` has a row for it on that day, even one of no bytes. Which of its
  projects it pays for has no bearing on whether a month is out of date.
- `bill` refuses any amount but the revision's, and a grant that isn't in the revision. It does so
  before it checks whether the month is out of date.
- A revision that doesn't exist is refused, even 0. `--revision` with `--draft`, `--as-of` or
  `--fallback` is a wrong command line.
- `amend` is refused if the month isn't closed, or if it would change no charge and no grant's days,
  even with another fallback. It lists each grant of either revision, even at 0.00, and then
  Unclaimed and Total.
- A reason is one printable line that isn't blank, and is kept as it's typed. Revision 1's is `closed`.
- A revision is damaged if its checksum is wrong, or it's under another's name. That stops any
  command that needs it. `bill` and `daily` need the one that they print, `amend` the latest, and
  `account` all those of its months, with none missing.

**Accounts**
- A payer's rows are in order of month and then revision.
- Grants are in a bill's order. One with no rows is left out, and `--grant` refuses it, but one whose
  rows cancel stays. Unclaimed always appears.
- The heading lists the months that aren't closed, and then those that are out of date, for any
  payer, even with `--grant`. If a month couldn't be checked, standard error says why.
- A backward range is a wrong command line.
