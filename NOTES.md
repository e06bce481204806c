# Notes

## Open questions
None.

## Rules that must always hold
README.md explains the terms. A *live* block is one that's in use, and a *first pin* is a pin of a
file that has none.

1. A file reads back what was written to it, and zeros elsewhere. After a drop, it reads exactly as
   the bytes that were kept. Clearing, promotion, pins and calls on other files never change it.
2. A small allocation never breaks a whole region while a broken one has room, which is one free
   block. So it's split across holes first.
3. Clearing picks the movable region with the fewest live blocks. Only a pinned file's block makes a
   broken region unmovable.
4. Every piece reported as large is exactly aligned and contiguous, and a mapping shows where the
   file's bytes really are.
5. A pinned file never moves.
6. No space is lost. A write lacks room only if it needs more blocks than are free, and a drop never
   does. A drop frees just the blocks that the file no longer needs. A call that's refused changes
   nothing.
7. However worn the volume is, each full region's worth of a file is one large piece, unless pins
   left no region to clear. Such a part is tried again when its file is next pinned. This rule may
   wait for a shifted file, until its next first pin or until it's emptied.
8. A first pin of either kind promotes first. It then leaves the file's remainder in one piece if a
   hole that's left can hold it or any broken region is still movable, even with no block free. So
   if no other file is pinned, it gives as few pieces as the file's size allows. Placing a remainder
   leaves no fewer whole regions.
9. A `File` never reads or changes a folder's names, or anything on a volume with a different id.
10. A lasting pin never pins one more region for a remainder while a stretch is long enough for it.
    A *lasting region* is a broken one that has a block of a lasting file. A *stretch* is all the
    blocks there, free or live, from one pinned block or edge of the region to the next. The blocks
    of the file that's being pinned don't count as pinned yet.
11. A lasting first pin gives no more pieces than a plain one would have.
12. A drop moves no block of any file, and clears no region.
13. Keeping a log at any limit, by appends and drops, moves only a few bytes for each one written.
    All but its newest region's worth or two stays in long pieces, unless pins left no region for
    it. But rule 3 comes first. A shifted log's regions count as broken, so clearing may choose any
    of them, most likely the one with its oldest piece, and may then split the piece that's there.

## Other rules
- The region and block sizes needn't be powers of two. A volume has fewer than 2^32 blocks. One
  that's too big for the machine to reserve ends the program, and so does `view` of a piece that's
  outside the volume.
- A volume takes memory an eighth ahead of what it has used, up to 64 MiB, and does that on all
  cores. So a program starts threads once a volume holds about 16 MiB.
- `wrong_volume` comes before any other refusal, even for a write of no bytes. Files from volumes
  with different ids are never equal. A `File` from another volume with the same id is refused as
  `missing` unless it happens to match a file.
- Files have no gaps: zeros take up blocks too. A write of no bytes never extends a file.
- A piece is large only if the file fills it to its last byte. Large pieces are never joined, and no
  piece crosses a region's edge.
- A growing remainder's last runs may be copied into one, wherever a hole has room and that doubles
  each of them. `moved_bytes` counts that.
- When a region is cleared for a part of a file, that part's own blocks don't count as live if it's
  being promoted, or is a remainder whose blocks are needed as holes. Otherwise they do.
- Cutting a file short inside a large piece leaves the rest there, in what's now a broken region.
  So does dropping part of one.
- A drop takes the whole file if its count is the file's size or more, and otherwise the whole
  blocks in its count. One that comes to no bytes changes nothing, and is allowed on a pinned file.
- A shifted file's newest blocks are copied to a region each time that they come to a region's
  worth. As in a promotion, that takes a whole region if there is one, but its piece there isn't
  large. A log that was smaller than a region at its last drop may instead grow into large pieces,
  before rule 7 says that it has to.
- A plain first pin gathers a scattered remainder in the first of these ways that it can, and
  otherwise leaves it as it is. Only a region that had blocks moved out until it was empty counts in
  `cleared_regions`.
  1. It takes a hole that's big enough.
  2. If the holes add up to a region, it clears one.
  3. If they do with the remainder's own blocks, it lifts those out and then clears one.
  4. It lifts them out, and clears just enough of the movable region that then has the fewest live
     blocks, which may be one that the remainder was in. That moves no more blocks of other files
     and folders than the remainder has, and may split their pieces. `moved_bytes` counts both.
- A lasting first pin places the remainder in the first of these ways that it can. Ways 2 and 3 move
  the unpinned blocks that are in the way, as way 4 above does, and never count as clearing a
  region.
  1. If it's one piece in a lasting region, it stays.
  2. It goes to the start of the shortest stretch that's long enough, or the lowest of several.
  3. It goes to the start of the movable region with the fewest live blocks, not counting its own.
     If it's exactly at the start of one that ties for that, it stays.
  4. If no region is movable, it's treated as a plain pin would treat it.
- A full part that missed its promotion may have blocks at the start of way 2's stretch. If moving
  those would break rule 11, the pin goes on to way 4, and tries no longer stretch. It finds that
  out on a copy of the allocator, which is about 1 MiB for each GiB of 4 KiB blocks.
- A file can have several pins. The first decides whether it's lasting, until the last is undone,
  and the others move nothing. Nor does an unpin, so to pack lasting files again, unpin them all and
  pin them again.
- A pinned file can be overwritten and renamed, but not replaced.
- A folder's names take up blocks, so making or renaming something can be refused on a full volume.
  Removing never is. A removed name's bytes are reused once over half of the folder's are dead.
- Paths start at the root, extra slashes are ignored, and `.` and `..` are refused. A rename
  replaces only a file, and only with a file.
