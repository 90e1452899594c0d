# Notes

## Rules that must always hold
1. After a kill or a power cut, and the loss of any one folder, every committed file comes back byte
   for byte.
2. An interrupted update happens completely or not at all. So it writes only slots that no file
   uses, no two blocks share a slot, and no group in use is cut off.
3. No block is overwritten until the new blocks are journaled in two different folders.
4. Stale parity is never used for rebuilding, and wrong bytes are never passed off as a file's, even
   if every surviving copy of their checksum is out of date.
5. If two blocks of a group are bad, the affected ranges are reported as lost, and no others.
6. The parity is the same whether it was adjusted or recalculated.
7. A repair lists exactly what it rebuilt.
8. Wherever a repair is stopped, a folder that had a label and a catalog still has both.
9. A folder whose label says that the first release made it is refused, and never changed.
10. Bringing folders together never drops a committed file without saying so. Folders that were
    updated apart are refused, and one that has only missed updates is taken in. `repair` refuses a
    folder whose label is damaged and whose catalog is later than the others'. README.md gives what
    that can't detect.
11. A crash, or the loss of one folder, never gets a store's own folders refused.
12. After a kill or a power cut, and the loss of any one folder, a tree is wholly as it was, or
    wholly as it was put or removed. Every other file is untouched.
13. No stored name makes `get-tree` write outside the folder that it's making, and that folder
    appears complete or not at all.
14. `put-tree` never takes a file for unchanged if it differs in its size or in any byte, even if
    its times and its checksums are the same.
15. `put-tree`'s time grows in step with the files and bytes, even on a damaged store, and its
    memory doesn't grow with the bytes.
16. When `put-tree` exits with 0, its whole tree survives the loss of any one folder, whatever
    damage the store had before.
17. A label or journal that can't be read costs no more bytes than a damaged one.
18. A successful `put-tree` leaves out no file that was somewhere below its folder throughout the
    run. README.md gives the limit.

## Other rules
- A store has at least two folders, and none may be inside another. `init` makes them, and they have
  to be empty. If it's interrupted after the first label, `repair` finishes it.
- `repair` never makes a folder, since its drive may just be unmounted. It refuses an unlabeled
  folder that has a visible file whose name isn't one of the store's own.
- For each folder that has no intact label and shares a drive with another, `repair` first gives
  `init`'s warning. It names that folder and the first other on its drive, in the order given, so
  two such folders may give the same line twice. A missing folder is on no drive.
- Updates are refused while a folder is lost, until `repair` has run. Reading works.
- A label or journal that can't be read counts as damaged when reading. Updates fail on it, and
  `repair` refuses and says to remove it, one file at a time. A file of blocks or checksums that
  can't be opened stops them too, and reading uses the rest of its folder.
- A file's blocks are spread over all the data folders, so it can't be read without this program.
- `get`, `get-tree`, `list` and `check` never change the store. They share a lock, and an update
  waits for them. `list` lets go before it prints, but a pipe from any other command mustn't wait on
  an update.
- A name is any text that isn't empty and has no control characters. Input has to be a regular file,
  since a pipe whose writer died looks complete. An input whose size or modification time changes
  meanwhile fails the update, and so does one whose size isn't its length, as in /proc.
- `put-tree` opens its folder first, and lists it once it has the store's lock. A file fails the
  update, even if it had been found unchanged, if its size or time changes between then and the end
  of its turn to be stored, or if it vanishes or is replaced before that turn. Files are told apart
  by their inodes. One that's added after the listing isn't stored. Hard links are stored as
  separate files. A name that isn't UTF-8 is refused, as by `put`.
- `put-tree` stops comparing a file at its first group with a bad block, so it may not warn of the
  rest. It puts no new block in a group where its comparing met a bad one.
- Even a `put-tree` that changes nothing first finishes an interrupted update, as rule 1 needs: what
  it found stored may be in just one journal. Like any update, it also makes an empty file in place
  of a folder's missing checksums or blocks.
- The room that a killed update took comes back with the next new list of files. A `put-tree` or a
  `repair` that writes nothing leaves it taken.
- `put-tree` and `get-tree` name only the first path at fault.
- `get-tree` fills a hidden folder beside its output, and then renames it. Any signal that ends it,
  even Ctrl-C, is a kill and may leave that folder, which no later command removes. It exits with 2
  and makes nothing if the output's drive can't take a name, as when a part is over 255 bytes.
- Blocks that a killed repair had rebuilt, but not yet listed, may not be listed by the next one.
- Ranges include both ends, and each block gets its own line. Groups are numbered from 0.
- The output of `get` can't be inside one of the store's folders, or be a link that leads nowhere.
- Without `--salvage`, `get` saves no file if any of it is lost, and prints only up to the first loss.
- A folder that a repair has begun on is labeled `unfinished`. It has the list of files, so the
  store can still be read if the other folders fail. Updates are refused until a repair has ended.
- A repair leaves a group with lost blocks as it is, so a folder that turns up can still save them.
  The group's other blocks have no protection until its damaged files are replaced or removed, and
  `repair` has run again. No new block is put there meanwhile.
- A block whose checksum is out of date in every folder is lost, with the cause `no checksum`, and
  its group's parity isn't used. The group's other blocks are still read. A folder that turns up
  with the right checksum saves it. If some copy of the checksums can't be read, a repair reports
  the loss but changes none, so it can be run again.
- If every surviving label and catalog is old, the store shows that old list of files, and reports
  as lost the blocks that have been overwritten since.
- A repair that writes anything counts as an update, so a mirror's halves or two copies that were
  just repaired apart are refused together too. To keep one side, name an empty folder in place of
  each of the other's. Or remove their labels, and a repair will use their blocks where they're
  right, and forget their list of files. It does the same with a folder whose label is damaged,
  unless rule 10 stops it. A later catalog that can't be read stops it too. `check` doesn't foresee
  that refusal, and lists the label as rebuildable.
- Copies that only an earlier release updated apart may still be merged, and the longer history
  wins. They're told apart once this release has updated the shorter one.
- Only its label says which store a folder is from, and which release made it. So a first-release
  folder that has lost its label is refused beside its own store's folders, but not another's.
- An earlier release can't read the labels that this one writes, and takes them for damaged. So it
  mustn't be run on a store that this one has made, updated or repaired.
- A removed file's block counts in its group, and so as one of two bad blocks, until the parity is
  next recalculated. Its bytes aren't erased.
- An update reads only the blocks that it needs, and warns if one is bad. Only `check` and `repair`
  read them all. So `put` and `write` may put a new block beside a bad one, where it has no
  protection until a repair.
- Replacing a file, or a tree's changed files, takes room for both versions. `put`, `put-tree` and
  `write` leave about twice the batch size free on each drive, so that a repair or a removal has
  room for its journal. `put-tree` also leaves as much as it adds to the catalog.
- Each file takes whole blocks, and each command reads the whole catalog, so the store suits large
  files better than millions of small ones.
- An update that was killed between its two journals may appear or not, depending on which folders
  are there, until the next update or repair settles it. If two different drives go away
  before then, a folder may be left with an update that the rest never see, and be refused.
