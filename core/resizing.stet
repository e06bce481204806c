// Gives a file the blocks for a new size, by growing it or shrinking it.

part of store

// Takes a file from `held` blocks to `needed`, and gives it its new size. Both count its head.
inline fn Store.place_blocks(edit self, file: File, size: Int, held: Int, needed: Int) {
  proved require @is_valid() and size >= 0
  proved require held == @all_blocks(file.number) and needed == size.ceil_div(@geometry.block_size)
  claim @has_resized(old self, file.number, size)

  @touch_ahead()
  if @files.find(file) is :short(short) and u32.of(size) is some(short_size) {
    if @resize_short(file.number, short.start, short_size, held, needed) { return }
  }

  @resize_long(file.number, size, held, needed)
}

// Does what `resize_long` would, in the common cases that leave a file short. Otherwise it changes
// nothing, and returns false.
inline fn Store.resize_short(
  edit self,
  file: u32,
  old_start: u32,
  size: u32,
  held: Int,
  needed: Int,
) -> Bool {
  proved require @is_valid() and @files.body_of(file) is :short(short) and short.start == old_start
  proved require held == @all_blocks(file) and needed == Int(size).ceil_div(@geometry.block_size)
  claim if result { @has_resized(old self, file, size) } else { identical(self, old self) }

  proof {
    looks_at_chunk(self, file, head_index)
    looks_at_chunk(self, file, 0)
    looks_at_run(self, file, 0, 0)
    ledger.finds_places(@ledger, file, 0)
    prove held == @ledger.count(file, 0) and held < @space.region_blocks
    if held > 0 {
      space.bounds_of_region(region_at(old_start, @space.region_blocks), @space.region_blocks)
    }
  }

  var start = old_start
  if needed <= held {
    if needed < held {
      @space.release_small(Run { start: start + needed, size: held - needed })
    }

    @ledger = proof_only(@ledger.cut_to(file, 0, needed))
  } else {
    if held > 0 or needed >= @space.region_blocks { return false }
    run = @space.take_unsplit(needed) else return false
    @space.set_owner(run.start, file)
    start = u32(run.start)
    @ledger = proof_only(@ledger.with_run(file, 0, start, needed, false))
  }

  prove @is_balanced() and @space.crowds(old @space)
  @files.set_short(file, Short { start, size })
  proof describes_short(old self, self, file, Short { start, size })
  true
}

inline fn Store.resize_long(edit self, file: u32, size: Size, held: Int, needed: Int) {
  proved require @is_valid()
  proved require held == @all_blocks(file) and needed == size.ceil_div(@geometry.block_size)
  claim before Space.break_whole_region(allocator, _) { not allocator.has_room() }
  claim @has_resized(old self, file, size)

  @lengthen(file)
  spec ready = self
  proof looks_at_chunk(self, file, head_index)
  head = @files.layout(file).head.blocks()
  if needed > held {
    @grow(file, held - head, needed - head)
  } else if needed < head {
    @trim_chunk(file, 0, 0)
    @trim_chunk(file, head_index, needed)
  } else if needed < held {
    @shrink(file, needed - head)
  }

  prove @resizes(ready, file) and @is_ready(file) and @head_blocks(file) == min(head, needed)
  prove @has_blocks(file, max(needed - head, 0)) and @promotes(old self, file)
  spec placed = self
  @files.layout(file).size = size
  proof keeps_the_chunks(placed, self, file)
  @shorten(file)
  prove @all_blocks(file) == needed and @head_blocks(file) == min(head, needed)
  prove @resizes(old self, file) and @has_blocks(file, @blocks_after_head(file))
  proof stays_valid(old self, self, file)
}
