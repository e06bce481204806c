# Notes

## Open questions
- **If a pin has room for a file's full part or its remainder, but not both, which comes first?**
  We promote first, as rule 7 asks, and then judge rule 8 by the holes and regions that are left. So
  if promotion uses up the last movable region and the last big hole, the remainder stays scattered.
  That takes other pinned files, and a part that missed its promotion.

## Rules that must always hold
1. A file reads back what was written to it, and zeros elsewhere. Clearing, promotion and other
   files never change it.
2. A small allocation never breaks a whole region while a broken one has room, which is one free
   block. So it's split across holes first.
3. Clearing picks the movable region with the fewest live blocks. Only a pinned file's block makes a
   broken region unmovable.
4. Every piece reported as large is exactly aligned and contiguous, and a mapping shows where the
   file's bytes really are.
5. A pinned file never moves.
6. No space is lost: a write lacks room only if it needs more blocks than are free. A call that's
   refused changes nothing.
7. However worn the volume is, each full region's worth of a file is one large piece, unless pins
   left no region to clear. Such a part is tried again when its file is next pinned.
8. A first pin leaves a file's remainder in one piece if a hole can hold it or any broken region is
   movable, even with no block free. So if no other file is pinned, it gives as few pieces as the
   file's size allows. Gathering changes no file's contents, moves no pinned file and breaks no
   whole region.
9. A `File` never reads or changes a folder's names, or anything on a volume with a different id.

## Other rules
- The volume lives in memory only. There's no format to mount, and nothing to recover after a crash.
- The region and block sizes are the caller's choice, and needn't be powers of two. A volume has
  fewer than 2^32 blocks. One that's too big for the machine to reserve ends the program.
- `wrong_volume` comes before any other refusal, even for a write of no bytes. Files from volumes
  with different ids are never equal. A `File` from another volume with the same id is refused as
  `missing` unless it happens to match a file.
- Files have no gaps: zeros take up blocks too. A write of no bytes never extends a file.
- A piece is large only if the file fills it to its last byte. Large pieces are never joined, and no
  piece crosses a region's edge.
- A growing file is promoted each time that it fills a region's worth of blocks.
- When a region is cleared for a part of a file, that part's own blocks don't count as live if it's
  being promoted, or is a remainder whose blocks are needed as holes. Otherwise they do.
- Cutting a file short inside a large piece leaves the rest there, in what's now a broken region.
- A file's first pin promotes its full parts, and then gathers its remainder in the first of these
  ways that it can. Only a region that had blocks moved out until it was empty counts in
  `cleared_regions`.
  1. It takes a hole that's big enough.
  2. If the holes add up to a region, it clears one.
  3. If they do with the remainder's own blocks, it lifts those out and then clears one.
  4. It lifts them out, and clears just enough of the movable region that then has the fewest live
     blocks, which may be one that the remainder was in. That moves no more blocks of other files
     and folders than the remainder has, and may split their pieces. `moved_bytes` counts both.
- A file can have several pins. A pinned file can be overwritten and renamed, but not replaced.
- A folder's names take up blocks, so making or renaming something can be refused on a full volume.
  Removing never is. A removed name's bytes are reused once over half of the folder's are dead.
- Paths start at the root, extra slashes are ignored, and `.` and `..` are refused. A rename
  replaces only a file, and only with a file.
