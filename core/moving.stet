// Copies a small chunk to blocks that the caller has chosen, and counts the bytes as moved.

part of store

// Replaces a small chunk's runs from the one at `at` on with a spare run, which may be longer.
fn Store.move_tail(edit self, file: u32, index: Int, at: Int, run: Run) {
  spec kept = blocks_before((old self).runs_in(file, index), at)
  spec moved = (old @ledger).count(file, index) - kept

  proved require @has_sound_parts() and @is_ready(file) and not @is_large(file, index)
  proved require @has_spare(:small, run.start, run.size) and moved <= run.size
  proved require is_in_one_region(run.start, run.size, @space.region_blocks)
  claim @extends(old self, file, index, run.size - moved) and not @is_large(file, index)
  claim @space.keeps_whole_regions(old @space)
  claim if at == 0 { @runs_in(file, index).size == 1 }

  @move_runs(file, index, at, run.start)
  proof spares_held_blocks(old self, self)

  @push_run(file, index, run)
  prove @keeps_data(old self, file, index, kept)
  prove every i in kept..kept + moved { @ledger.block(file, index, i) == run.start + i - kept }
}

// Takes a chunk's runs from the one at `at` on, copies them to consecutive blocks, and releases
// them.
fn Store.move_runs(edit self, file: u32, index: Int, at: Int, to: Int) {
  spec all = (old self).runs_in(file, index)
  spec kept = blocks_before(all, at)
  spec count = (old @ledger).count(file, index)

  proved require @has_sound_parts() and @is_ready(file) and @has_small_blocks(file, index)
  proved require @ledger.is_unheld(to, count - kept)
  claim 0 <= at <= all.size
    and @follows(old self)
    and @ledger.dropped(old @ledger, file, index, kept)
  claim @has_freed(old self, file, index, kept, count)
    and @has_moved(old self, file, index, kept, count, to)
  claim every block: Int { not (old @ledger).is_in(block, file, index, count) }

  var next = to
  runs = @take_runs(file, index, at)
  proof ledger.finds_places(old @ledger, file, index)
  for moved, run in runs {
    spec done = blocks_before(all, at + moved)

    invariant @follows(old self) and next == to + done - kept and done >= kept
    invariant @has_freed(old self, file, index, kept, done)
      and @has_moved(old self, file, index, kept, done, to)

    proof looks_at_run(old self, file, index, at + moved)
    @copy_blocks(run.start, next, run.size)
    @space.release_small(run_of(run))
    next += run.size
  }

  proof looks_at_run(old self, file, index, all.size)
}

fn Store.copy_blocks(edit self, from: Int, to: Int, count: Int) {
  claim every block: Int {
    @block(block)
      == (old self).block(if to <= block < to + count { from + block - to } else { block })
  }

  block_size = @geometry.block_size
  @image.copy_items(from * block_size, to * block_size, count * block_size)
  @moved_bytes += count * block_size
}

// What a chunk's blocks held. If the chunk had a region to itself, that's now whole, and is the
// next to be handed out.
data Lifted { bytes: List<u8>, has_emptied_region: Bool }

// Frees a small chunk's blocks, so that they can be used to make room for it.
fn Store.lift_chunk(edit self, file: u32, index: Int) -> Lifted {
  spec count = (old @ledger).count(file, index)

  proved require @has_sound_parts() and @is_balanced() and @is_ready(file)
  claim @follows(old self) and @is_balanced() and @ledger.dropped(old @ledger, file, index, 0)
  claim result.bytes.size == count * @geometry.block_size and @space.stacks_on(old @space)
  claim @space.keeps_whole_regions(old @space)
  claim result.has_emptied_region == (@space.whole_regions() > (old @space).whole_regions())
  claim every i in 0..count {
    block_in(result.bytes, @geometry.block_size, i) == (old self).data(file, index, i)
  }

  block_size = @geometry.block_size
  whole = @space.whole_regions()
  var saved = List<u8>()
  runs = @take_runs(file, index, 0)
  proof ledger.finds_places(old @ledger, file, index)
  for at, run in runs {
    spec done = blocks_before(runs, at)

    invariant @follows(old self) and @has_freed(old self, file, index, 0, done)
    invariant done >= 0 and saved.size == done * block_size and @space.stacks_on(old @space)
    invariant every i in 0..done {
      block_in(saved, block_size, i) == (old self).data(file, index, i)
    }

    proof looks_at_run(old self, file, index, at)
    spec earlier = saved
    saved.extend(@image[run.start * block_size..run.end() * block_size])
    proof copies_blocks(earlier, saved, block_size, 0, 0, run.first)
    proof copies_blocks(@image, saved, block_size, run.start, run.first, run.size)
    @space.release_small(run_of(run))
  }

  proof looks_at_run(old self, file, index, runs.size)
  Lifted { bytes: saved, has_emptied_region: @space.whole_regions() > whole }
}

// Writes what was lifted to consecutive blocks, which no file holds yet.
fn Store.put_back(edit self, saved: [u8], start: Int) {
  spec count = saved.size / (old @geometry).block_size

  proved require @has_sound_parts() and start >= 0 and @ledger.is_unheld(start, count)
  proved require saved.size == count * @geometry.block_size
  claim @follows(old self) and @keeps_chunks(old self)
  claim every i in 0..count {
    @block(start + i) == block_in(saved, @geometry.block_size, i)
  }

  @image[start * @geometry.block_size..][..saved.size].copy_from(saved)
  @moved_bytes += saved.size
  proof {
    copies_blocks(saved, @image, @geometry.block_size, 0, start, count)
    spares_held_blocks(old self, self)
  }
}
