// Moves blocks into a file's head, and out again. None of this copies any.
//
// A head lets a log drop its start without shifting its chunks. The log's tail is still promoted
// each time that it fills, and then joins the head, so a block is promoted once and stays in a long
// run. Between calls, a file that has a head has no full chunks.

part of store

inline fn Store.has_head(self, file: u32) -> Bool {
  not @files.is_short(file) and @files.layout(file).head.blocks() > 0
}

inline fn Store.has_new_head(self, file: u32) -> Bool {
  @has_head(file) and @files.layout(file).is_head_new
}

// The regions of the large ones are then broken, so they can be cleared.
fn Store.add_full_chunks_to_head(edit self, file: u32) {
  full = @files.layout(file).full.size
  if full == 0 { return }
  for index in 0..full {
    match @take_region(file, index) {
      some(region) => @push_run(file, head_index, @space.make_small(region))
      none => @hand_back(file, index, head_index, @space.region_blocks)
    }
  }

  @hand_back(file, full, 0, @space.region_blocks)
  @reopen_as_tail(file, 0)
  @files.layout(file).is_head_new = false
}

// Leaves the file with no head, so that its chunks are counted from its start again.
fn Store.cut_head_into_chunks(edit self, file: u32) {
  if @files.layout(file).head.blocks() == 0 { return }
  region_blocks = @space.region_blocks
  @hand_back(file, 0, head_index, region_blocks)
  blocks = @files.layout(file).head.blocks()
  for index in 0..blocks / region_blocks {
    @close_tail(file)
    @shift_head(file, region_blocks, to: index)
  }

  @shift_head(file, blocks % region_blocks, to: blocks / region_blocks)
}

// Puts the head's first `count` blocks on the end of the small chunk `to`, or else frees them.
fn Store.shift_head(edit self, file: u32, count: Int, to: Int?) {
  var left = count
  while left > 0 {
    run = @take_from_head(file, left)
    if to is some(index) { @push_run(file, index, run) } else { @space.release_small(run) }
    left -= run.size
  }
}

// Takes up to `limit` blocks from the head's first run.
fn Store.take_from_head(edit self, file: u32, limit: Int) -> Run {
  edit head = @files.layout(file).head
  first = head.run(0)
  run = Run { start: first.start, size: min(first.size, limit) }
  head.drop_blocks(u32(run.size))
  if run.size < first.size { @space.set_owner(run.end(), file) }
  run
}
