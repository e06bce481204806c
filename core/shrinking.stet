// Frees the blocks at the end of a file.

part of store

// Frees all but the first `wanted` of the blocks after a file's head.
fn Store.shrink(edit self, file: u32, wanted: Int) {
  spec had = (old self).blocks_after_head(file)

  proved require @has_sound_parts() and @is_balanced() and @is_ready(file)
  proved require @has_blocks(file, had) and 0 <= wanted < had
  claim @is_resizing(old self, file) and @has_blocks(file, wanted)
  claim @full_chunks(file) <= (old self).full_chunks(file)
    and @space.keeps_whole_regions(old @space)

  index = wanted / @space.region_blocks
  kept = wanted % @space.region_blocks
  prove index <= @full_chunks(file) and kept < @ledger.count(file, index)
  @free_chunks(file, if kept == 0 { index } else { index + 1 })
  @make_tail(file, index)
  if kept > 0 { @trim_chunk(file, index, kept) }
}

// Frees the file's chunks from this one on.
fn Store.free_chunks(edit self, file: u32, first: Int) {
  proved require @has_sound_parts() and @is_balanced() and @is_ready(file) and first >= 0
  claim @follows(old self) and @is_balanced() and @space.keeps_whole_regions(old @space)
  claim every f: Int {
    every c: Int {
      if f == file and c >= first {
        @ledger.count(f, c) == 0
      } else {
        @ledger.held(f, c) == (old @ledger).held(f, c)
      }
    }
  }

  proof has_no_later_chunks(self, file)
  proof looks_at_chunk(self, file, 0)
  for index in first..@files.layout(file).full.size + 1 {
    invariant @follows(old self) and @is_balanced() and @space.keeps_whole_regions(old @space)
    invariant every f: Int {
      every c: Int {
        if f == file and first <= c < index {
          @ledger.count(f, c) == 0
        } else {
          @ledger.held(f, c) == (old @ledger).held(f, c)
        }
      }
    }

    match @take_region(file, index) {
      some(region) => @space.release_large(region)
      none => @trim_chunk(file, index, 0)
    }
  }
}

// Makes a chunk the tail, and breaks its region if it has one. The ones after it have no blocks.
fn Store.make_tail(edit self, file: u32, index: Int) {
  proved require @has_sound_parts() and @is_balanced() and @is_ready(file)
  proved require index >= 0
  proved require every later: Int { later <= index or @ledger.count(file, later) == 0 }
  claim @recounts(old self, file, index)
    and @is_balanced()
    and @space.keeps_whole_regions(old @space)
  claim @ledger.differs_in(old @ledger, file, index)
    and @ledger.count(file, index) == (old @ledger).count(file, index)
  claim every i in 0..@ledger.count(file, index) {
    @ledger.block(file, index, i) == (old @ledger).block(file, index, i)
  }

  region = @take_region(file, index)
  @reopen_as_tail(file, index)
  if region is some(broken) { @push_run(file, index, @space.make_small(broken)) }
}

// Frees all but the first `kept` blocks of a small chunk.
fn Store.trim_chunk(edit self, file: u32, index: Int, kept: Int) {
  spec all = (old self).runs_in(file, index)

  proved require @has_sound_parts() and @is_balanced() and @is_ready(file)
  proved require 0 <= kept <= @ledger.count(file, index)
  claim @trims(old self, file, index, kept)

  proof looks_at_chunk(self, file, index)
  proof ledger.finds_places(@ledger, file, index)
  at = @files.layout(file).runs_of(index).count_within(kept)
  proof looks_at_run(self, file, index, at)
  prove if @runs_in(file, index).get(at) is some(run) { run.first <= kept < run.first + run.size }

  runs = @take_runs(file, index, at)
  for freed, run in runs {
    spec done = blocks_before(all, at + freed)
    spec count = min(done, kept)

    invariant @follows(old self) and @has_freed(old self, file, index, kept, done)
    invariant (freed == 0 and done <= kept) or (freed > 0 and done > kept)
    invariant @ledger.differs_in(old @ledger, file, index) and @ledger.count(file, index) == count
    invariant every i in 0..count {
      @ledger.block(file, index, i) == (old @ledger).block(file, index, i)
    }

    invariant every block: Int {
      @ledger.use_of(block)
        == if (old @ledger).is_in(block, file, index, count) {
          :free
        } else {
          (old @ledger).use_of(block)
        }
    }

    proof looks_at_run(old self, file, index, at + freed)
    proof space.bounds_of_region(region_at(run.start, @space.region_blocks), @space.region_blocks)
    size = max(kept - run.first, 0)
    @space.release_small(Run { start: run.start + size, size: run.size - size })
    if size > 0 { @push_run(file, index, Run { start: run.start, size }) }
  }

  proof looks_at_run(old self, file, index, all.size)
}
