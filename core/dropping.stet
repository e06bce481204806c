// Drops the start of a file, by handing the blocks that are kept to earlier chunks.

part of store

// Returns how many bytes were dropped, which is all of the file or else whole blocks.
pub fn Store.drop_start(edit self, file: File, count: Size) -> Size {
  proved require @is_valid()

  size = @size(file)
  if count >= size {
    @resize(file, 0)
    return size
  }

  blocks = count / @geometry.block_size
  if blocks == 0 { return 0 }
  if @is_pinned(file) { fail Error.pinned }

  chunks = blocks / @space.region_blocks
  rest = blocks % @space.region_blocks
  @lengthen(file.number)
  if chunks > 0 { @drop_chunks(file.number, chunks) }
  if rest > 0 {
    @drop_blocks(file.number, rest)

    // A full chunk has to be large, and any that's kept now starts partway through a region.
    @promote_full_chunks(file.number)
  }

  @shorten(file.number)
  blocks * @geometry.block_size
}

// Frees the file's first `count` chunks. The others stay as they are, under lower indexes.
fn Store.drop_chunks(edit self, file: u32, count: Int) {
  for index in 0..@files.layout(file).full.size + 1 {
    to = index - count
    match @take_region(file, index) {
      some(region) => if to < 0 {
        @space.release_large(region)
      } else {
        @put_region(file, to, region)
      }
      none => @hand_back(file, index, to, @space.region_blocks)
    }
  }

  @reduce_size(file, count * @geometry.region_size)
}

// Frees the file's first `count` blocks, which are fewer than a chunk's. Each later chunk hands as
// many to the one before, so none is left large.
fn Store.drop_blocks(edit self, file: u32, count: Int) {
  for index in 0..@files.layout(file).full.size + 1 {
    if @take_region(file, index) is some(region) {
      @push_run(file, index, @space.make_small(region))
    }

    @hand_back(file, index, index - 1, count)
  }

  @reduce_size(file, count * @geometry.block_size)
}

// Puts up to `count` of a small chunk's first blocks on the end of the earlier chunk `to`. If that
// would be before the file's start, they're freed.
fn Store.hand_back(edit self, file: u32, index: Int, to: Int, count: Int) {
  for run in @take_runs(file, index, 0) {
    leaving = Run { start: run.start, size: (count - run.first).clamp(0, run.size) }
    if leaving.size > 0 {
      if to < 0 { @space.release_small(leaving) } else { @push_run(file, to, leaving) }
    }

    if leaving.size < run.size {
      @push_run(file, index, Run { start: leaving.end(), size: run.size - leaving.size })
    }
  }
}

// Takes the dropped bytes off a file's size, and forgets the chunks that it no longer reaches.
fn Store.reduce_size(edit self, file: u32, dropped: Int) {
  size = @files.layout(file).size - dropped
  @reopen_as_tail(file, @blocks_for(size) / @space.region_blocks)
  @files.layout(file).size = size
}
