// Gives blocks to a chunk, and takes them away. None of this chooses, frees or copies any.

part of store

// Readies a file to be resized, moved or pinned.
inline fn Store.lengthen(edit self, file: u32) {
  proved require @has_sound_parts()
  claim @follows(old self) and @is_ready(file)

  @files.lengthen(file, @geometry.block_size)
}

inline fn Store.shorten(edit self, file: u32) {
  proved require @has_sound_parts()
  proved require @full_chunks(file) > 0 or @ledger.count(file, 0) == @blocks_after_head(file)
  claim @keeps_outlines(old self)
  claim if @head_blocks(file) > 0 { identical(self, old self) }
  claim every other: Int {
    other == file or @is_ready(other) == (old self).is_ready(other)
  }

  @files.shorten(file)
  proof {
    looks_at_chunk(old self, file, head_index)
    looks_at_chunk(old self, file, 0)
    files.finds_layout(@files, file, @geometry.block_size)
  }
}

// Adds a run to the end of a small chunk.
fn Store.push_run(edit self, file: u32, index: Int, run: Run) {
  proved require @has_sound_parts() and @is_ready(file)
  proved require is_in_one_region(run.start, run.size, @space.region_blocks)
  proved require @ledger.is_unheld(run.start, run.size) and @space.use_of(run.start) != :free
  claim @follows(old self) and @space.is_like(old @space)
  claim @ledger.added(old @ledger, file, index, run.start, run.size, false)
  claim if (old @ledger).count(file, index) == 0 { @runs_in(file, index).size == 1 }

  proof looks_at_chunk(self, file, index)
  proof looks_at_run(self, file, index, 0)
  edit layout = @files.layout(file)
  if layout.runs_of(index).add(u32(run.start), u32(run.size), @space.region_blocks) {
    @space.set_owner(run.start, file)
    if 0 <= index < layout.full.size { @missed_chunks[run.start] = u32(index) }
  }

  @ledger = proof_only(@ledger.with_run(file, index, run.start, run.size, false))
  proof {
    runs = runs_of_chunk(chunk_in(@stored_layout(file), index))
    blocks = @ledger.held(file, index).blocks
    prove every i in 0..blocks.size { blocks[i] == @ledger.block(file, index, i) }
    lists_one_more(
      (old self).runs_in(file, index),
      (old @ledger).held(file, index).blocks,
      runs,
      blocks,
      run.start,
      run.size,
      @space.region_blocks,
    )
    edits_one_chunk(old self, self, file, index)
  }
}

// Takes a small chunk's runs, from the one at `at` on.
fn Store.take_runs(edit self, file: u32, index: Int, at: Int) -> List<Extent> {
  spec runs = (old self).runs_in(file, index)

  proved require @has_sound_parts() and @is_ready(file)
  claim @follows(old self) and not (old self).is_large(file, index)
  claim 0 <= at <= runs.size and result == runs[at..]
  claim @ledger.dropped(old @ledger, file, index, blocks_before(runs, at))

  proof looks_at_chunk(self, file, index)
  taken = @files.layout(file).runs_of(index).split_off(at)
  proof looks_at_run(old self, file, index, at)
  @ledger = proof_only(@ledger.cut_to(file, index, blocks_before(runs, at)))
  proof {
    blocks = @ledger.held(file, index).blocks
    prove every i in 0..blocks.size { blocks[i] == @ledger.block(file, index, i) }
    lists_fewer(runs, (old @ledger).held(file, index).blocks, at, blocks, @space.region_blocks)
    edits_one_chunk(old self, self, file, index)
  }

  taken
}

// Puts up to `count` of a small chunk's first blocks on the end of the earlier chunk `to`.
fn Store.hand_back(edit self, file: u32, index: Int, to: Int, count: Int) {
  spec held = (old @ledger).count(file, index)

  proved require @has_sound_parts() and @is_balanced() and @is_ready(file)
  proved require head_index <= to < index and count > 0
  claim @has_handed_back(old self, file, index, to, count, held) and @is_balanced()
  claim @space.is_like(old @space)

  proof ledger.finds_places(@ledger, file, index)
  runs = @take_runs(file, index, 0)
  for at, run in runs {
    spec done = blocks_before(runs, at)

    invariant done >= 0 and @has_handed_back(old self, file, index, to, count, done)
    invariant every block: Int {
      if (old @ledger).is_in(block, file, index, done) {
        @space.use_of(block) == :small and @ledger.place_of(block) is none
      } else {
        @space.use_of(block) == @ledger.use_of(block)
      }
    }

    proof looks_at_run(old self, file, index, at)
    proof space.bounds_of_region(region_at(run.start, @space.region_blocks), @space.region_blocks)
    leaving = Run { start: run.start, size: (count - run.first).clamp(0, run.size) }
    if leaving.size > 0 { @push_run(file, to, leaving) }
    if leaving.size < run.size {
      @push_run(file, index, Run { start: leaving.end(), size: run.size - leaving.size })
    }
  }

  proof looks_at_run(old self, file, index, runs.size)
}

// Gives a region to a full chunk that has no blocks.
fn Store.put_region(edit self, file: u32, index: Int, region: Int) {
  spec start = region * (old @space).region_blocks

  proved require @has_sound_parts() and @is_ready(file) and @ledger.count(file, index) == 0
  proved require @ledger.is_unheld(start, @space.region_blocks)
    and could_be_region(region, @space.region_blocks)
  claim @follows(old self)
  claim @ledger.added(old @ledger, file, index, start, @space.region_blocks, true)

  @files.layout(file).full[index] = :large(u32(region))
  @ledger = proof_only(@ledger.with_run(file, index, start, @space.region_blocks, true))

  proof edits_one_chunk(old self, self, file, index)
}

// Takes a chunk's region if it has one, and leaves it with no blocks.
fn Store.take_region(edit self, file: u32, index: Int) -> Int? {
  proved require @has_sound_parts() and @is_ready(file)
  claim if result is some(region) {
    start = region * @space.region_blocks
    @follows(old self)
      and (old self).is_large(file, index)
      and could_be_region(region, @space.region_blocks)
      and (old @ledger).use_of(start) == :large
      and (old @ledger).count(file, index) == @space.region_blocks
      and (every i in 0..@space.region_blocks { (old @ledger).block(file, index, i) == start + i })
      and (every block: Int {
        (old @ledger).is_in(block, file, index, 0)
          == (start <= block < start + @space.region_blocks)
      })
      and @ledger.dropped(old @ledger, file, index, 0)
  } else {
    identical(self, old self) and not @is_large(file, index)
  }

  proof looks_at_chunk(self, file, index)
  some(:large(region)) = @files.layout(file).full.get(index) else return none
  spec start = region * @space.region_blocks
  prove every block in start..start + @space.region_blocks {
    @ledger.is_in(block, file, index, 0)
  } by {
    prove @ledger.block(file, index, block - start) == block
  }

  @files.layout(file).full[index] = :small(RunList.new())
  @ledger = proof_only(@ledger.cut_to(file, index, 0))
  proof edits_one_chunk(old self, self, file, index)
  region
}

// Makes the tail a full chunk, and starts another.
fn Store.close_tail(edit self, file: u32) {
  proved require @has_sound_parts() and @is_ready(file)
  claim @recounts(old self, file, (old self).full_chunks(file) + 1)

  edit layout = @files.layout(file)
  layout.full.push(:small(replace(edit layout.tail, RunList.new())))
  proof keeps_the_chunks(old self, self, file)
}

// Makes a small chunk the tail. The ones after it have no blocks.
fn Store.reopen_as_tail(edit self, file: u32, index: Int) {
  proved require @has_sound_parts() and @is_ready(file)
  proved require every later: Int { later <= index or @ledger.count(file, later) == 0 }
  proved require index >= 0
  claim @recounts(old self, file, index)

  proof looks_at_chunk(self, file, index)
  edit layout = @files.layout(file)
  if index == layout.full.size { return }
  layout.tail = replace(edit layout.runs_of(index), RunList.new())
  layout.full.truncate(index)
  prove every other: Int {
    chunk_in(@stored_layout(file), other) == chunk_in((old self).stored_layout(file), other)
  } by {
    looks_at_chunk(old self, file, other)
  }

  proof keeps_the_chunks(old self, self, file)
}

fn run_of(extent: Extent) -> Run { Run { start: extent.start, size: extent.size } }
