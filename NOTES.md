# Notes

## Open questions
- **May a store be updated while a folder is lost?** The spec doesn't say. Such a file couldn't
  survive the loss of one more folder, so updates are refused until `repair` has run. Reading works.
- **Are the files meant to be readable on the drives without this program?** The spec speaks of
  blocks and groups, so this assumes not. A file's blocks are spread over all the data folders.

## Rules that must always hold
1. After a kill or a power cut, and the loss of any one folder, every committed file comes back byte
   for byte.
2. An interrupted update happens completely or not at all.
3. No block is overwritten until the new blocks are journaled in two different folders.
4. Stale parity is never used for rebuilding, and wrong bytes are never passed off as a file's.
5. If two blocks of a group are bad, the affected ranges are reported as lost, and no others.
6. The parity is the same whether it was adjusted or recalculated.
7. A repair lists exactly what it rebuilt.
