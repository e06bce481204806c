# Reviews

## 2027-01-09, at e222cb4
One bug, which NOTES.md already has as its open question. No wrong byte, lost block or unexpected
panic was found. Blocks are 4 KiB and regions are 2 MiB, unless a case says otherwise.

### What was tried
- 60 million random calls on small volumes of 1 to 70 blocks a region, against a model written for
  this review. Half began with pins in most regions. It checked bytes, mappings, refusals, free
  space, pinned regions, that pinned files stay put, and that a drop keeps a file's large pieces.
- 900,000 random steps on paths, against a list of them, with names whose hashes crowd together, odd
  and long names, renames of folders, and full volumes.
- Drops from a 5 GiB file, with regions of 2 MiB and of 6 GiB, and a full volume of 2^32 - 1 blocks.
- The ticket's case 6 with other sizes of log, and with up to 5,000 logs side by side.

### Bugs
**1. A small drop from a log of 2 MiB or more copies each full region's worth that it keeps.**
- **Input:** On a new 64 MiB volume, make a log, append 5 MiB and drop 4,096 bytes.
- **Right answer:** The kept bytes start at address 2 MiB + 4 KiB, and `moved_bytes` is 0. TICKET.md
  says "The blocks that are kept stay where they are, so nothing counts as moved", and the call is
  there so that losing a few kilobytes doesn't copy the rest.
- **What it did:** They start at address 6 MiB, and `moved_bytes` is 4 MiB.
- **At size:** Case 6 (100,000 appends of 4 KiB, dropping 4 KiB when over the limit) takes 16 ms
  with its limit of 1 MiB. It takes 5 s with 2 MiB, and 32 s with 16 MiB. With 100 MiB, on a 256 MiB
  volume, it takes **349 s** and moves 7.8 TB to write 410 MB.
- README.md warns of this, and NOTES.md says that rule 7 forces it. The ticket and rule 7 can't both
  hold here, so the owner has to say which gives way.

### For the owner to decide
1. **A log that's kept just under a region is copied on every append.** With a limit of 2 MiB less 4
   KiB, case 6 takes 5 s and moves 208 GB. With 4 KiB less again, it takes 14 ms and moves nothing.
   The drops move nothing, as README.md says, but each append fills a region's worth and is
   promoted. README.md's advice covers only logs that keep a region's worth or more.
2. **Logs that drop their starts side by side can end up with a piece for each block.** On 512 MiB,
   make 400 logs. Two million times, append 0 to 8,999 bytes to a random one, and drop the whole
   blocks by which it's over 1 MiB. They average 255 pieces each, with 55 regions whole. Taking
   turns with 4 KiB each, they average 16. SPEC.md asks for few pieces, but rule 2 may force this. A
   pin gathers such a log.
3. **Small drops from a file of many pieces are slow, though nothing moves.** On a volume that's one
   region of 1 GiB, make 250,000 files of 4 KiB, remove every other one, and make a 500 MiB log,
   which has 116,058 pieces. Dropping all of it 4 KiB at a time takes 49 s.
4. **A drop can move other files, if its own file had missed a promotion.** On 512 MiB, make 16,000
   files of 32 KiB, remove the odd ones, give plain pins to s0, s32, s64 and so on, and make a 201
   MiB table. Undo the pins, and drop 4 KiB from the table. That clears 94 regions, and moves 3,046
   other files and 308 MB in all. Their bytes are right, but the ticket says that nothing moves.
5. **Limits that were already chosen, and behave as described:**
   - Two volumes that are both made without an id take each other's files. A write through the wrong
     one overwrote another file, with no error.
   - If the table in 4 is pinned while the others are, it has 6,052 pieces. A second pin still gives
     those after the others are undone. Undoing all of its pins and pinning it again gives 101.
   - On a full volume, renaming `y` to `w` is refused if the folder's last block is full.
   - A volume of 2^50 bytes ends the program, and so does `view` of a piece outside the volume.
