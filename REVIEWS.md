# Reviews

## 2027-01-09, of ca8f6b4
Two bugs were found, with the built program.

### Bugs
**1. A file that changes while it's read can be committed as a mix of two versions.**
- Input: `d/big` is 200 MiB of `A`. A process maps it with Python's `mmap`, as `numpy.memmap` would,
  and writes `A` over its first and last bytes. Start `put-tree ds d` on a new store, and pause it
  with SIGSTOP once it has read 10 MiB. Set both bytes to `B` through the map, the first one first,
  and resume it.
- Right: it exits with 2 and commits nothing. README.md says that `put-tree` fails if a file
  changes, and NOTES.md that "an input that changes meanwhile fails the update".
- Seen: `committed ds (files: 1, …)` and exit 0. `get ds/big` begins with `A` and ends with `B`,
  which the file never did.
- The same happens without a map, to `put` too, if the file is overwritten in place with `B`s during
  the pause and its modification time is put back. About 60 MiB of `A` and 140 MiB of `B` were
  stored. A file that's changed in that way just after it was compared is counted as `unchanged`,
  and keeps its old bytes, though NOTES.md says that it fails the update.
- A harmless relative: a file that's removed, or replaced by a rename, while it's being stored
  doesn't fail the update as NOTES.md says. Its old version is stored whole.

**2. With one folder's blocks bad, `put-tree`'s time grows with the square of the files.**
- Input: folders a, b, c and p, and `init --block-size 256`. `put-tree ds d`, where d has N files of
  100 random bytes. Overwrite `b/blocks` with as many random bytes, and run `put-tree ds d` again.
- Right: a few seconds. The ticket and rule 15 say that time grows in step with the files and bytes,
  and a nightly run is likely to be the first command to meet a failing drive.
- Seen: the right line and warnings, after the times below. The store is locked all the while.

  | Files | Before the damage | After it | `repair` of the same damage |
  |-|-|-|-|
  | 25,000 | 0.6 s | 7 s | 0.2 s |
  | 50,000 | 1.5 s | 30 s | 0.3 s |
  | 100,000 | 2.3 s | 114 s | 0.5 s |
  | 200,000 | 4.3 s | stopped after 550 s, on a busy machine | not run |

### Gaps for the owner to decide
Each was tried. They look deliberate, or follow from what NOTES.md says, but could hurt.
1. **A `put-tree` with no change says `committed`, with no warning, of files that one lost folder
   would take.** It used to write all of this anew. Should it warn? In each of these cases it exited
   with 0 and warned of nothing, and then one folder was removed:
   - Only a still had its catalog. Without a, nothing can be read: `every copy of the catalog is
     lost`. NOTES.md doesn't name this case.
   - Only a still had its checksums, or the parity was corrupt. Without a, bytes are lost.
   - An unchanged file shared a group with another file's blocks that `repair` had reported as lost,
     so the store knew that it had no protection. Without its folder, it's lost.
2. **A file with a bad block that can be rebuilt counts as unchanged,** with a warning and exit 0,
   which a nightly job may not notice. Losing another folder then lost the file, though a good copy
   had just been offered. This is the first open question in NOTES.md.
3. **A new file can have no protection from the start.** With three data folders, a corrupt block in
   a and a free slot beside it in c, `put` adjusts the parity and gives no warning. Without c, the
   new file is lost.
4. **Damage to a removed file can lose a live one.** Put m and n in one group, remove n, corrupt n's
   old block, and lose m's folder. m is lost. `check` does report the damage beforehand.
5. **A killed repair can leave rebuilt bytes off every list.** Kill it as it removes its journals.
   Neither it nor the next repair lists the range, though SPEC.md says "exactly what it rebuilt".
6. **Room stays taken after an interruption.** Each `get-tree` that was ended by SIGTERM left a
   hidden copy of the tree, of 300 MB. A killed `put-tree` left 190 MB in a store of 2 bytes, which
   neither `repair` nor a `put-tree` with no change gave back.
7. **One name with an invisible direction mark, such as U+200E or U+200F, gets a whole tree
   refused,** as having "control characters". Names in Arabic or Hebrew may well have them.

### Tried, with nothing found
- Over 600 random histories of `put-tree`, `write`, `remove` and `repair` against a model, with 2 to
  6 folders, tiny blocks and nested trees. Real kills, EIO and ENOSPC were injected at system calls,
  and after each step the store was read with each folder gone in turn. Uninterrupted runs had the
  right counts, and those with no change left the store's bytes and times as they were. An update
  that was stopped between its two journals came and went with that folder, as NOTES.md says.
- Odd names, a path 1,500 folders deep, odd outputs, a folder reached through a link, the store as
  its own input, and a pipe from `get` to `put`. Files that became a pipe or a link before their
  turn, or were overwritten in the ordinary way, failed the update.
- The largest block and batch sizes, killed with a journal of 1.2 GB. An unchanged file of 1.5 GB
  took 13 MB of memory with the default sizes.
- Three `put-tree` and `get-tree` loops at once, and 1,100 runs with no change, after which an old
  copy of a folder was still taken in.

Not tried: a real power cut, a really full drive, and a user without permissions.
