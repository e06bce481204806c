# Notes

## Open questions
- **Does the volume have to outlive the program?** SPEC.md speaks of a simulated volume, so it's
  held in memory. There's no format to mount, and nothing to recover after a crash.
- **When does a broken region "have room"?** We take the strictest reading: when it has one free
  block. So a small allocation is split across holes before it may break a whole region.
- **What makes a region unmovable?** SPEC.md doesn't say. Here it's a block of a pinned file, which
  is one whose mapping a program is using.
- **When is a growing file promoted?** Each time that it fills another region's worth of blocks.
  Promoting it sooner would spend a whole region on a small allocation.

## Rules that must always hold
1. A file reads back what was written to it, and zeros elsewhere. Clearing, promotion and other
   files never change it.
2. A small allocation never breaks a whole region while a broken one has room.
3. Clearing picks the movable region with the fewest live blocks.
4. Every piece reported as large is exactly aligned and contiguous, and a mapping shows where the
   file's bytes really are.
5. A pinned file never moves.
6. No space is lost: a write is refused only if it needs more blocks than are free, and a call that's
   refused changes nothing.
7. However worn the volume is, each full region's worth of a file is one large piece, unless pins
   left no region to clear.
