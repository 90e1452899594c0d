# Notes

README.md explains the words that are used here, and gives the limits of these rules.

## Rules that must always hold
1. After a kill or a power cut, and the loss of any one folder, every committed file comes back byte
   for byte. The update that was interrupted, even a whole tree's, has happened completely or not at
   all, and has touched no other file. So an update writes only slots that no file uses, no two
   blocks share a slot, and no group in use is cut off.
2. No block is overwritten until the new blocks are journaled in two different folders.
3. The parity is the same whether it was adjusted or recalculated.
4. Stale parity is never used for rebuilding, and wrong bytes are never passed off as a file's, even
   if every surviving copy of their checksum is out of date.
5. If two blocks of a group are bad, the affected ranges are reported as lost, and no others. A
   label or a journal that can't be read costs no more bytes than a damaged one.
6. A repair that ends lists exactly what it rebuilt. Wherever one is stopped, what it has listed
   stays rebuilt, and a folder that had a label and a catalog still has both.
7. Bringing folders together never drops a committed file without saying so. Folders that were
   updated apart are refused, and `repair` refuses one whose label is damaged and whose catalog is
   later than the others'. But a folder that has only missed updates is taken in, and neither a
   crash nor the loss of one folder gets a store's own folders refused.
8. A folder whose label is in format 1 is refused, and never changed.
9. When `put-tree` exits with 0, its tree has every file that was somewhere below its folder
   throughout the run, and survives the loss of any one folder, whatever damage the store had.
10. `put-tree` never takes a file for unchanged if it differs in its size or in any byte, even if
    its times and its checksums are the same.
11. `put-tree`'s time grows in step with the files and bytes, even on a damaged store, and its
    memory doesn't grow with the bytes.
12. No stored name makes `get-tree` write outside the folder that it's making, and that folder
    appears complete or not at all.

## Other rules
**Folders**
- A store has at least two folders, and none may be inside another. `init` makes them, and they have
  to be empty. If it's interrupted after the first label, `repair` finishes it.
- `get`, `get-tree`, `list` and `check` never change the store, and share a lock. `list` lets go
  before it prints, but a pipe from any other command mustn't wait on an update.
- A label or a journal that can't be read counts as damaged when reading. Updates fail on it, and
  `repair` refuses and says to remove it, one file at a time. A file of blocks or checksums that
  can't be opened stops them too, and reading uses the rest of its folder.
- If every surviving label and catalog is old, the store shows that old list of files, and reports
  as lost the blocks that have been overwritten since.
- Copies that were updated apart only in format 2 may be merged, and the longer history wins.
  They're told apart once this program has updated the shorter one.
- Only its label says which store a folder is from, and its format. So a folder in format 1 that
  has lost its label is refused beside its own store's folders, but not another's.
- A release that wrote format 1 or 2 takes a label in format 3 for damaged. So it mustn't be run on
  a store that this program has made, updated or repaired.

**Updates**
- A name is any text that isn't empty, is UTF-8 and has no control characters. An input has to be a
  regular file, since a pipe whose writer died looks complete. One whose size isn't its length, as
  in /proc, fails the update.
- An update reads only the blocks that it needs, and warns if one is bad. Only `check` and `repair`
  read them all. So `put` and `write` may put a new block beside a bad one, where it has no
  protection until a repair.
- A removed file's block counts in its group, and so as one of two bad blocks, until the parity is
  next recalculated. Its bytes aren't erased.
- Every update begins by finishing an interrupted one, and by making an empty file in place of a
  folder's missing checksums or blocks.
- An update that was killed between its two journals may appear or not, depending on which folders
  are there, until the next update or repair settles it. If two different drives go away before
  then, a folder may be left with an update that the rest never see, and be refused.
- Replacing a file, or a tree's changed files, takes room for both versions. `put`, `put-tree` and
  `write` leave about twice the batch size free on each drive, so that a repair or a removal has
  room for its journal. `put-tree` also leaves as much as it adds to the catalog.
- The room that a killed update took comes back with the next new list of files. A `put-tree` or a
  `repair` that writes nothing leaves it taken.

**Trees**
- `put-tree` lists its folder once it has the store's lock. A file fails the update, even if it had
  been found unchanged, if its size or time changes between then and the end of its turn to be
  stored, or if it vanishes or is replaced before that turn. Files are told apart by their inodes.
  One that's added after the listing isn't stored. Hard links are stored as separate files.
- `put-tree` stops comparing a file at its first group with a bad block, so it may not warn of the
  rest. It puts no new block in a group where its comparing met a bad one.
- `put-tree` and `get-tree` name only the first path at fault.
- Any signal that ends `get-tree`, even Ctrl-C, may leave its hidden folder, which no later command
  removes. It exits with 2 and makes nothing if the output's drive can't take a name, as when a part
  is over 255 bytes.

**Fetching**
- The output of `get` can't be inside one of the store's folders, or be a link that leads nowhere.
- Without `--salvage`, `get` saves no file if any of it is lost, and prints only up to the first
  loss.
- Ranges include both ends, and each block gets its own line. Groups are numbered from 0.

**Repairs**
- `repair` refuses an unlabeled folder that has a visible file whose name isn't one of the store's.
- Its warning of a shared drive is for each folder that has no intact label. It names that folder
  and the first other on its drive, in the order given, so two such folders may give the same line
  twice. A missing folder is on no drive.
- A folder that a repair has begun on is labeled `unfinished`. It has the list of files, so the
  store can still be read if the other folders fail. Updates are refused until a repair has ended.
- Blocks that a killed repair had rebuilt, but not yet listed, may not be listed by the next one.
- A repair uses the blocks of a folder whose label is missing or damaged where they're right, and
  forgets its list of files, unless rule 7 stops it. A later catalog that can't be read stops it
  too. `check` doesn't foresee that refusal, and lists the label as rebuildable.
- A repair leaves a group with lost blocks as it is, so a folder that turns up can still save them.
  The group's other blocks have no protection until its damaged files are replaced or removed, and
  `repair` has run again. No new block is put there meanwhile.
- A block whose checksum is out of date in every folder is lost, with the cause `no checksum`, and
  its group's parity isn't used. The group's other blocks are still read. A folder that turns up
  with the right checksum saves it. If some copy of the checksums can't be read, a repair reports
  the loss but changes none, so it can be run again.
