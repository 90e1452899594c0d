# Reviews
These have been fixed since: bug 2 and gaps 1 and 2 of the first review, its gap 3 for `put-tree`
alone, and both bugs and gap 1 of the second. The rest still stand.

## 2027-01-09, of ca8f6b4
Two bugs were found, with the built program.

### Bugs
**1. A file that changes while it's read can be committed as a mix of two versions.**
- Input: `d/big` is 200 MiB of `A`. A process maps it with Python's `mmap`, as `numpy.memmap` would,
  and writes `A` over its first and last bytes. Start `put-tree ds d` on a new store, and pause it
  with SIGSTOP once it has read 10 MiB. Set both bytes to `B` through the map, the first one first,
  and resume it.
- Right: it exits with 2 and commits nothing. README.md says that `put-tree` fails if a file
  changes, and NOTES.md that "an input that changes meanwhile fails the update".
- Seen: `committed ds (files: 1, …)` and exit 0. `get ds/big` begins with `A` and ends with `B`,
  which the file never did.
- The same happens without a map, to `put` too, if the file is overwritten in place with `B`s during
  the pause and its modification time is put back. About 60 MiB of `A` and 140 MiB of `B` were
  stored. A file that's changed in that way just after it was compared is counted as `unchanged`,
  and keeps its old bytes, though NOTES.md says that it fails the update.
- A harmless relative: a file that's removed, or replaced by a rename, while it's being stored
  doesn't fail the update as NOTES.md says. Its old version is stored whole.

**2. With one folder's blocks bad, `put-tree`'s time grows with the square of the files.**
- Input: folders a, b, c and p, and `init --block-size 256`. `put-tree ds d`, where d has N files of
  100 random bytes. Overwrite `b/blocks` with as many random bytes, and run `put-tree ds d` again.
- Right: a few seconds. The ticket and rule 15 say that time grows in step with the files and bytes,
  and a nightly run is likely to be the first command to meet a failing drive.
- Seen: the right line and warnings, after the times below. The store is locked all the while.

  | Files | Before the damage | After it | `repair` of the same damage |
  |-|-|-|-|
  | 25,000 | 0.6 s | 7 s | 0.2 s |
  | 50,000 | 1.5 s | 30 s | 0.3 s |
  | 100,000 | 2.3 s | 114 s | 0.5 s |
  | 200,000 | 4.3 s | stopped after 550 s, on a busy machine | not run |

### Gaps for the owner to decide
Each was tried. They look deliberate, or follow from what NOTES.md says, but could hurt.
1. **A `put-tree` with no change says `committed`, with no warning, of files that one lost folder
   would take.** It used to write all of this anew. Should it warn? In each of these cases it exited
   with 0 and warned of nothing, and then one folder was removed:
   - Only a still had its catalog. Without a, nothing can be read: `every copy of the catalog is
     lost`. NOTES.md doesn't name this case.
   - Only a still had its checksums, or the parity was corrupt. Without a, bytes are lost.
   - An unchanged file shared a group with another file's blocks that `repair` had reported as lost,
     so the store knew that it had no protection. Without its folder, it's lost.
2. **A file with a bad block that can be rebuilt counts as unchanged,** with a warning and exit 0,
   which a nightly job may not notice. Losing another folder then lost the file, though a good copy
   had just been offered. This is the first open question in NOTES.md.
3. **A new file can have no protection from the start.** With three data folders, a corrupt block in
   a and a free slot beside it in c, `put` adjusts the parity and gives no warning. Without c, the
   new file is lost.
4. **Damage to a removed file can lose a live one.** Put m and n in one group, remove n, corrupt n's
   old block, and lose m's folder. m is lost. `check` does report the damage beforehand.
5. **A killed repair can leave rebuilt bytes off every list.** Kill it as it removes its journals.
   Neither it nor the next repair lists the range, though SPEC.md says "exactly what it rebuilt".
6. **Room stays taken after an interruption.** Each `get-tree` that was ended by SIGTERM left a
   hidden copy of the tree, of 300 MB. A killed `put-tree` left 190 MB in a store of 2 bytes, which
   neither `repair` nor a `put-tree` with no change gave back.
7. **One name with an invisible direction mark, such as U+200E or U+200F, gets a whole tree
   refused,** as having "control characters". Names in Arabic or Hebrew may well have them.

### Tried, with nothing found
- Over 600 random histories of `put-tree`, `write`, `remove` and `repair` against a model, with 2 to
  6 folders, tiny blocks and nested trees. Real kills, EIO and ENOSPC were injected at system calls,
  and after each step the store was read with each folder gone in turn. Uninterrupted runs had the
  right counts, and those with no change left the store's bytes and times as they were. An update
  that was stopped between its two journals came and went with that folder, as NOTES.md says.
- Odd names, a path 1,500 folders deep, odd outputs, a folder reached through a link, the store as
  its own input, and a pipe from `get` to `put`. Files that became a pipe or a link before their
  turn, or were overwritten in the ordinary way, failed the update.
- The largest block and batch sizes, killed with a journal of 1.2 GB. An unchanged file of 1.5 GB
  took 13 MB of memory with the default sizes.
- Three `put-tree` and `get-tree` loops at once, and 1,100 runs with no change, after which an old
  copy of a folder was still taken in.

Not tried: a real power cut, a really full drive, and a user without permissions.

## 2027-01-09, a second review, of 1110dbd
Two more bugs were found, with the built program. The code is the same as in the review above, so
its bugs and gaps still stand. The folders are a, b, c and p unless others are named.

### Bugs
**1. A read error in a folder's label or journal gets that folder's intact blocks reported as lost.**
- Input: `init`, `seq 50000 > f` and `put f f`. Remove b. Run `get f out` while reads of `a/label`,
  and of no other file, fail as a bad sector would make them:

      strace -f -o /dev/null -P $PWD/a/label -e inject=preadv2:error=EIO parity $store get f out

- Right: all of f, and exit 0. Each group has just one bad block, which is b's, and c and p have
  their labels. Rule 5 allows no other range to be reported as lost. With `a/label` deleted instead,
  or with the same error in a's catalog and checksums, `get` does give all of f.
- Seen: four lines like `lost bytes 0-65535 of f (a: unreadable, b: missing)`, then `f has lost
  223,358 bytes`, and exit 3. `check` lists the same four ranges as lost.
- The same bytes are "lost" if b is there and its label can't be read either, when no block is bad.
- After a kill, one unreadable journal does it too. Kill `put g f` at its first write to `a/blocks`,
  remove a, and fail the reads of `c/journal`. `get f out` says that 131,072 bytes are lost. With
  junk in that journal instead, it gives all of f.
- With only `a/label` unreadable and every folder there, `check` exits with 1, for damage that can
  be repaired. But `repair` exits with 2, and says `to replace a lost folder, make an empty one`.
- The bytes are still on the drives, and deleting the unreadable label gets them back. Nothing says
  so, and a user who believes these reports would discard the folder that has them.

**2. Files that are moved while `put-tree` lists its folder are removed from the store.**
- Input: `init --block-size 256`. d has three files in `incoming/run7`, 100,000 small ones below
  `raw`, and an empty folder `sorted`. Run `put-tree ds d`. Start it again, and 0.3 s later run
  `mv d/incoming/run7 d/sorted/`. No pause or injected fault is needed.
- Right: it exits with 2 and commits nothing, or else it stores the three under one of their paths.
  README.md says that it fails if a file vanishes, and the three were in d the whole time.
- Seen, in three tries of three: `committed ds (files: 100000, bytes: 1000000, removed: 3,
  unchanged: 100000)`, no warning, and exit 0. `list` has the three under neither path, so the store
  has no copy of them until the next run.

### Gaps for the owner to decide
Each was tried. They look deliberate, or follow from what NOTES.md says, but could hurt.
1. **A repair can erase an intact file and report `0 lost`.** In a mirror of m and q, put `one`,
   back up q, and put `two`. Damage one byte of m's label, and restore q from the backup. `repair`
   prints `rebuilt label` and `rebuilt catalog`, and exits with 0. `two` is gone, and its 5 MB are
   cut from m, though m had it whole and an intact catalog that named it. NOTES.md says that a
   damaged label's list of files is forgotten, but rule 10 says never "without saying so".
2. **`every copy of the catalog is lost` can be untrue.** In that mirror, damage one byte of m's
   label and one of q's catalog. m's catalog and every block are intact, but `get`, `check` and
   `repair` all exit with 2. Restoring q from an older backup then leads to gap 1.
3. **Readers can hold off an update for as long as they overlap.** Three loops of `get`, each
   taking a second, kept a `put-tree` waiting for 38 s, until they ended. A `get` that starts later
   goes ahead of it, so on a busy store a nightly run may never get its turn.
4. **A `put-tree` that waits for the lock stores the folder that had the name when it started.**
   During the wait, run `mv d d.old; mv e d`. It prints `unchanged: 1`, and the store keeps the old
   bytes. NOTES.md says that it "lists its folder once it has the store's lock".
5. **A user's files are deleted if they're named like the store's.** `repair` took a folder with
   only `journal`, `checksums`, `catalog.2026` and `.env` for an empty one, and destroyed the first
   three. A `put` silently removed a spare copy of the catalog that was kept as `catalog.20270109`.

### Tried, with nothing found
- 2,900 random histories with 2 to 6 folders, of two kinds. Half mixed flipped bytes, cut or deleted
  files, empty folders and old backups. `get`, `check` and `repair` listed exactly the ranges that a
  separate model did, and good copies that turned up after further updates saved every lost one. In
  the others, a drive and its stand-ins took turns between killed updates and killed repairs.
- EIO and EACCES at each call that lists, opens, reads, writes, syncs or renames, in `put-tree`,
  `get` and `get-tree`: nearly 3,900 runs, with no wrong success and no partial output.
- Every allowed character in a file's name, a path of 6,000 bytes, output names of 215 to 255 bytes,
  names that look like options, odd offsets, far-off file times, and a lost folder's path as output.
- Closed, full and non-blocking standard output, and a limit on the size of files.
- A file of 4.3 GiB with a `write` across 4 GiB, and a store of 40 folders. With 100,000 files in
  scattered slots, no command took over 4 s after a kill, or with one or two folders lost.

Still not tried: a real power cut, a really full drive, and a user without permissions. Read errors
were injected by strace, and didn't come from a real bad sector.
