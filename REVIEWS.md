# Reviews

## 2027-01-09, at e222cb4
One bug, which NOTES.md already has as its open question. No wrong byte, lost block or unexpected
panic was found. Blocks are 4 KiB and regions are 2 MiB, unless a case says otherwise.

### What was tried
- 60 million random calls on small volumes of 1 to 70 blocks a region, against a model written for
  this review. Half began with pins in most regions. It checked bytes, mappings, refusals, free
  space, pinned regions, that pinned files stay put, and that a drop keeps a file's large pieces.
- 900,000 random steps on paths, against a list of them, with names whose hashes crowd together, odd
  and long names, renames of folders, and full volumes.
- Drops from a 5 GiB file, with regions of 2 MiB and of 6 GiB, and a full volume of 2^32 - 1 blocks.
- The ticket's case 6 with other sizes of log, and with up to 5,000 logs side by side.

### Bugs
**1. A small drop from a log of 2 MiB or more copies each full region's worth that it keeps.**
- **Input:** On a new 64 MiB volume, make a log, append 5 MiB and drop 4,096 bytes.
- **Right answer:** The kept bytes start at address 2 MiB + 4 KiB, and `moved_bytes` is 0. TICKET.md
  says "The blocks that are kept stay where they are, so nothing counts as moved", and the call is
  there so that losing a few kilobytes doesn't copy the rest.
- **What it did:** They start at address 6 MiB, and `moved_bytes` is 4 MiB.
- **At size:** Case 6 (100,000 appends of 4 KiB, dropping 4 KiB when over the limit) takes 16 ms
  with its limit of 1 MiB. It takes 5 s with 2 MiB, and 32 s with 16 MiB. With 100 MiB, on a 256 MiB
  volume, it takes **349 s** and moves 7.8 TB to write 410 MB.
- README.md warns of this, and NOTES.md says that rule 7 forces it. The ticket and rule 7 can't both
  hold here, so the owner has to say which gives way.

### For the owner to decide
1. **A log that's kept just under a region is copied on every append.** With a limit of 2 MiB less 4
   KiB, case 6 takes 5 s and moves 208 GB. With 4 KiB less again, it takes 14 ms and moves nothing.
   The drops move nothing, as README.md says, but each append fills a region's worth and is
   promoted. README.md's advice covers only logs that keep a region's worth or more.
2. **Logs that drop their starts side by side can end up with a piece for each block.** On 512 MiB,
   make 400 logs. Two million times, append 0 to 8,999 bytes to a random one, and drop the whole
   blocks by which it's over 1 MiB. They average 255 pieces each, with 55 regions whole. Taking
   turns with 4 KiB each, they average 16. SPEC.md asks for few pieces, but rule 2 may force this. A
   pin gathers such a log.
3. **Small drops from a file of many pieces are slow, though nothing moves.** On a volume that's one
   region of 1 GiB, make 250,000 files of 4 KiB, remove every other one, and make a 500 MiB log,
   which has 116,058 pieces. Dropping all of it 4 KiB at a time takes 49 s.
4. **A drop can move other files, if its own file had missed a promotion.** On 512 MiB, make 16,000
   files of 32 KiB, remove the odd ones, give plain pins to s0, s32, s64 and so on, and make a 201
   MiB table. Undo the pins, and drop 4 KiB from the table. That clears 94 regions, and moves 3,046
   other files and 308 MB in all. Their bytes are right, but the ticket says that nothing moves.
5. **Limits that were already chosen, and behave as described:**
   - Two volumes that are both made without an id take each other's files. A write through the wrong
     one overwrote another file, with no error.
   - If the table in 4 is pinned while the others are, it has 6,052 pieces. A second pin still gives
     those after the others are undone. Undoing all of its pins and pinning it again gives 101.
   - On a full volume, renaming `y` to `w` is refused if the folder's last block is full.
   - A volume of 2^50 bytes ends the program, and so does `view` of a piece outside the volume.

## 2027-01-09, again, at f9da348
One new bug, in the number of pieces. No wrong byte, lost block or panic was found. The code hasn't
changed since the review above, so its findings stand. Blocks are 4 KiB and regions are 2 MiB,
unless a case says otherwise.

### What was tried
- Where pins put things: 24 million random calls on small volumes of 2 to 149 blocks a region,
  against a new model of NOTES.md. It checked each of the four ways of both kinds of pin, rules 2,
  10 and 11, the region that `clear_region` picks, and `moved_bytes` and `cleared_regions`.
- 500 lasting files, replaced at random 300,000 times. With files of up to 64 KiB, at most 11
  regions were pinned, and each 101 MiB table had its fewest pieces.
- As an importer: releasing README.md's example, `stet prove deps`, eight tasks appending to one
  shared volume, and changing a volume and its copy. Writing while holding a `view` doesn't compile.
- 3 million names in a folder, folders 10,000 deep, 2 million renames over one file, and offsets,
  sizes and counts up to 2^56.
- The demo, bench/main.stet, and logs that grow past a region, with and without pins.

### Bugs
**1. Logs that grow side by side get a piece for each block once they pass a region.**
- **Input:** On a new 64 MiB volume, make two logs. Append 4 KiB to each in turn, 1,000 times.
  Nothing is dropped, removed or pinned.
- **Right answer:** One large piece each, and a few small ones. SPEC.md says to keep the number of
  pieces low, and README.md gives "about 4 pieces" for logs that grow side by side, and warns only
  of logs that drop their starts. Rule 2 doesn't force more: at 500 blocks, the same two logs have
  46 and 40 pieces.
- **What it did:** Each log has **489 pieces**. That's one large piece and 488 of one block, which
  is the most that the remainder could have. Appends of 100 bytes give the same.
- **On a worn volume:** After 300,000 small files have come and gone on 512 MiB, with 200 MiB free,
  16 such logs have 7 to 42 pieces at 500 blocks, and about 477 each at 1,000.
- The bytes aren't affected, and a pin gathers such a log into 2 pieces. It depends on the order of
  the appends: in one random order, the two logs had 3 pieces each.

### For the owner to decide
1. **Pinning logs as they grow copies their remainders over and over.** On 2 GiB, make 16 logs. For
   25,000 rounds, append 4 KiB to each, pin it and unpin it. That takes 81 s, moves 555 GB to write
   1.6 GB, and clears 130,351 regions. As many appends and pins on one log take 2 s. Rule 8 asks for
   one piece at each pin, and README.md doesn't say what that can cost.
2. **A file that's cut back and grown across a region's edge can be copied each time.** On 64 MiB,
   make a file of 2 MiB less 4 KiB. 100,000 times, append 4 KiB, cut it off again, and remove and
   remake a file of one byte. That takes 16 s and moves 209 GB. Without the small file, it takes 35
   ms. Like the first point in the review above, it follows from promoting at once.
3. **A lasting pin can be slow among many plain ones, if regions are very large.** On a volume
   that's one region of 1 GiB, make 100,000 files of 4 KiB and give every other one a plain pin. A
   lasting pin and unpin of one more takes 6.5 ms, though with regions of 2 MiB it takes 22 µs.
4. **A copy of a volume takes memory for its whole size.** A 4 GiB volume that holds five bytes
   needs 13 MiB. Copying it takes 3 s and 4 GiB. README.md says that a volume takes up memory only
   as it first fills.
