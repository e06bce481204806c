// How the files' layouts, the ledger and the allocator fit together.

part of store

spec fn Store.layout_of(self, file: Int) -> Layout { @files.layout_of(file, @geometry.block_size) }

spec fn Store.size_of(self, file: Int) -> Int { @layout_of(file).size }

spec fn Store.full_chunks(self, file: Int) -> Int { @layout_of(file).full.size }

spec fn Store.head_blocks(self, file: Int) -> Int { @ledger.count(file, head_index) }

// A chunk, with its runs as a plain list.
spec type Listing = large(u32) | small(List<Extent>)

// The chunks after the tail have no blocks.
spec fn chunk_in(layout: Layout, index: Int) -> Listing {
  if index == head_index { return :small(layout.head.runs()) }
  if index == layout.full.size { return :small(layout.tail.runs()) }
  match layout.full.get(index) {
    some(:large(region)) => :large(region)
    some(:small(list)) => :small(list.runs())
    none => :small([])
  }
}

spec fn runs_of_chunk(chunk: Listing) -> [Extent] {
  if chunk is :small(runs) { runs } else { [] }
}

spec fn Store.runs_in(self, file: Int, index: Int) -> [Extent] {
  runs_of_chunk(chunk_in(@layout_of(file), index))
}

spec fn Store.is_large(self, file: Int, index: Int) -> Bool { @ledger.held(file, index).is_large }

// Is what follows the file's full chunks in one run at most?
spec fn Store.is_gathered(self, file: Int) -> Bool { @layout_of(file).tail.runs().size <= 1 }

// Can the file's blocks be changed? `lengthen` makes it so.
spec fn Store.is_ready(self, file: Int) -> Bool {
  @files.body_of(file) is :long(_) and @layout_of(file).room.size == 0
}

spec fn blocks_before(runs: [Extent], at: Int) -> Int {
  if 0 < at <= runs.size { runs[at - 1].first + runs[at - 1].size } else { 0 }
}

// Are these runs, in order, just these blocks?
spec fn lists(runs: [Extent], blocks: [Int], region_blocks: Int) -> Bool {
  opaque

  blocks.size == blocks_before(runs, runs.size)
    and (every at, run in runs {
      run.first == blocks_before(runs, at)
        and is_in_one_region(run.start, run.size, region_blocks)
        and run.first + run.size <= blocks.size
        and every i in run.first..run.first + run.size { blocks[i] == run.start + i - run.first }
    })
    and every at, run in runs {
      every earlier in 0..at { runs[earlier].first + runs[earlier].size <= run.first }
    }
}

spec fn describes(chunk: Listing, held: Held, region_blocks: Int) -> Bool {
  match chunk {
    :small(runs) => not held.is_large and lists(runs, held.blocks, region_blocks)
    :large(region) => held.is_large
      and could_be_region(region, region_blocks)
      and held.blocks.size == region_blocks
      and every i, block in held.blocks { block == region * region_blocks + i }
  }
}

// A file's room is the rest of its last block.
spec fn has_true_room(layout: Layout, block_size: Int) -> Bool {
  layout.room.size == 0
    or (0 < layout.room.size < block_size
      and layout.size + layout.room.size == layout.size.ceil_div(block_size) * block_size
      and layout.tail.runs().last() is some(last)
      and layout.room.address + layout.room.size == (last.start + last.size) * block_size)
}

spec fn records_agree(files: Files, ledger: Ledger, block_size: Int, region_blocks: Int) -> Bool {
  opaque

  files.is_valid()
    and ledger.is_valid()
    and (every file: Int { has_true_room(files.layout_of(file, block_size), block_size) })
    and every file: Int {
      every index: Int {
        describes(
          chunk_in(files.layout_of(file, block_size), index),
          ledger.held(file, index),
          region_blocks,
        )
      }
    }
}

// This holds even while blocks are on their way from the allocator to a file, or back.
spec fn Store.has_sound_parts(self) -> Bool {
  @geometry.region_size == @space.region_blocks * @geometry.block_size
    and @image.size == @space.region_count() * @geometry.region_size
    and @space.is_valid()
    and @files.is_valid()
    and @ledger.is_valid()
    and records_agree(@files, @ledger, @geometry.block_size, @space.region_blocks)
}

// The allocator has handed out just the blocks that the files hold.
spec fn Store.is_balanced(self) -> Bool {
  every block: Int { @space.use_of(block) == @ledger.use_of(block) }
}

// The same, but these blocks have been handed out too, and are on their way to a file.
spec fn Store.has_spare(self, use: Use, start: Int, size: Int) -> Bool {
  start >= 0 and every block: Int {
    if start <= block < start + size {
      @space.use_of(block) == use and @ledger.place_of(block) is none
    } else {
      @space.use_of(block) == @ledger.use_of(block)
    }
  }
}

// The same, but `size` blocks from `first` on have been handed out, and small runs have yet to
// leave them. They're large if that's a whole region.
spec fn Store.is_clearing(self, first: Int, size: Int) -> Bool {
  every block: Int {
    if first <= block < first + size {
      @space.use_of(block) == (if size == @space.region_blocks { :large } else { :small })
        and @ledger.use_of(block) != :large
    } else {
      @space.use_of(block) == @ledger.use_of(block)
    }
  }
}

// Does the chunk have none of those blocks?
spec fn Store.is_out_of(self, file: Int, index: Int, first: Int, size: Int) -> Bool {
  every block: Int {
    if @ledger.is_in(block, file, index, 0) { not first <= block < first + size }
  }
}

// Does the block start a region, or come straight after one of another file's?
spec fn Store.follows_another_file(self, block: Int, file: Int) -> Bool {
  block % @space.region_blocks == 0
    or (@ledger.place_of(block - 1) is some(place) and place.file != file)
}

// Has the chunk lost its blocks, and is what they held at the start of this spare region?
spec fn Store.has_chunk_in(self, region: Int, before: Store, file: Int, index: Int) -> Bool {
  start = region * @space.region_blocks
  @follows(before)
    and could_be_region(region, @space.region_blocks)
    and @keeps_chunks_but(before, file, index)
    and @ledger.count(file, index) == 0
    and @has_spare(:large, start, @space.region_blocks)
    and every i in 0..before.ledger.count(file, index) {
      @block(start + i) == before.data(file, index, i)
    }
}

// Has the allocator taken back the chunk's blocks at `from..to`, and changed no others?
spec fn Store.has_freed(self, before: Store, file: Int, index: Int, from: Int, to: Int) -> Bool {
  @space.keeps_whole_regions(before.space) and every block: Int {
    @space.use_of(block)
      == if before.ledger.is_in(block, file, index, from)
          and not before.ledger.is_in(block, file, index, to) {
            :free
          } else {
            before.space.use_of(block)
          }
  }
}

// Are the blocks from `first` on being cleared, with just these left there?
spec fn Store.has_left(self, first: Int, is_live: [Bool]) -> Bool {
  @is_clearing(first, is_live.size)
    and first >= 0
    and is_live.size <= @space.region_blocks
    and @space.hole_blocks >= 0
    and every at, flag in is_live { flag == (@ledger.place_of(first + at) is not none) }
}

// Have the blocks that are no longer flagged as live gone to holes, as far as there were any?
spec fn Store.has_pushed_out(self, before: Store, was_live: [Bool], is_live: [Bool]) -> Bool {
  count_of(is_live) <= count_of(was_live)
    and @space.uses_holes(before.space, count_of(was_live) - count_of(is_live))
}

// Has a small chunk got its first `done` blocks back, with copies for those being cleared?
spec fn Store.has_replaced(
  self,
  before: Store,
  file: Int,
  index: Int,
  first: Int,
  size: Int,
  done: Int,
) -> Bool {
  @follows(before)
    and @ledger.differs_in(before.ledger, file, index)
    and not @is_large(file, index)
    and @ledger.count(file, index) == done
    and @keeps_data(before, file, index, done)
    and every block: Int {
      if before.space.use_of(block) == :free {
        @space.use_of(block) == @ledger.use_of(block)
      } else {
        has_gone = before.ledger.is_in(block, file, index, 0)
          and (before.ledger.is_in(block, file, index, done) or first <= block < first + size)
        @space.use_of(block) == before.space.use_of(block)
          and @ledger.use_of(block) == (if has_gone { :free } else { before.ledger.use_of(block) })
          and @block(block) == before.block(block)
      }
    }
}

// Has a small chunk gained a copy of these blocks, in ones that were free?
spec fn Store.has_copied(
  self,
  before: Store,
  file: Int,
  index: Int,
  start: Int,
  size: Int,
) -> Bool {
  count = before.ledger.count(file, index)
  @follows(before)
    and @ledger.differs_in(before.ledger, file, index)
    and not @is_large(file, index)
    and @ledger.count(file, index) == count + size
    and (every i in 0..count {
      @ledger.block(file, index, i) == before.ledger.block(file, index, i)
    })
    and (every i in count..count + size {
      @data(file, index, i) == before.block(start + i - count)
    })
    and every block: Int {
      if before.space.use_of(block) == :free {
        @space.use_of(block) == @ledger.use_of(block)
      } else {
        @space.use_of(block) == before.space.use_of(block)
          and @ledger.use_of(block) == before.ledger.use_of(block)
          and @block(block) == before.block(block)
      }
    }
}

spec fn Store.has_small_blocks(self, file: Int, index: Int) -> Bool {
  every block: Int {
    if @ledger.is_in(block, file, index, 0) { @space.use_of(block) == :small }
  }
}

spec fn Store.all_blocks(self, file: Int) -> Int { @size_of(file).ceil_div(@geometry.block_size) }

spec fn Store.blocks_after_head(self, file: Int) -> Int { @all_blocks(file) - @head_blocks(file) }

// Is it valid, except that this file may have both a head and full chunks?
spec fn Store.is_valid_but(self, file: Int) -> Bool {
  @is_laid_out() and every other: Int { other == file or not @has_head_and_full_chunks(other) }
}

// What stays true as blocks are moved about.
spec fn Store.follows(self, before: Store) -> Bool {
  @keeps_outlines(before) and every file: Int { @is_ready(file) or not before.is_ready(file) }
}

spec fn Store.keeps_outlines(self, before: Store) -> Bool {
  @has_sound_parts() and (before.space.has_pins() or not @space.has_pins()) and every file: Int {
    @files.generation_of(file) == before.files.generation_of(file)
      and @size_of(file) == before.size_of(file)
      and @full_chunks(file) == before.full_chunks(file)
  }
}

// The same, but one file now has this many full chunks.
spec fn Store.recounts(self, before: Store, file: Int, full_chunks: Int) -> Bool {
  @has_sound_parts()
    and (before.space.has_pins() or not @space.has_pins())
    and @is_ready(file)
    and every other: Int {
      @files.generation_of(other) == before.files.generation_of(other)
        and @size_of(other) == before.size_of(other)
        and @full_chunks(other)
          == if other == file { full_chunks } else { before.full_chunks(other) }
    }
}

// Is each chunk before the tail full, with this many blocks in all?
spec fn Store.has_blocks(self, file: Int, count: Int) -> Bool {
  full = @full_chunks(file)
  (every index in 0..full { @ledger.count(file, index) == @space.region_blocks })
    and @ledger.count(file, full) < @space.region_blocks
    and full * @space.region_blocks + @ledger.count(file, full) == count
}

// Has a small chunk gained this many blocks, while all else is as it was?
spec fn Store.extends(self, before: Store, file: Int, index: Int, count: Int) -> Bool {
  @follows(before)
    and @is_balanced()
    and @keeps_chunks_but(before, file, index)
    and @ledger.count(file, index) == before.ledger.count(file, index) + count
    and @keeps_data(before, file, index, before.ledger.count(file, index))
}

// Has a chunk lost all but its first blocks, while all else is as it was?
spec fn Store.trims(self, before: Store, file: Int, index: Int, kept: Int) -> Bool {
  @follows(before)
    and @is_balanced()
    and @space.keeps_whole_regions(before.space)
    and @ledger.differs_in(before.ledger, file, index)
    and @ledger.count(file, index) == kept
    and every i in 0..kept {
      @ledger.block(file, index, i) == before.ledger.block(file, index, i)
    }
}

spec fn Store.keeps_other_files(self, before: Store, file: Int) -> Bool {
  (before.space.has_pins() or not @space.has_pins())
    and (every other: Int {
      other == file
        or (@files.generation_of(other) == before.files.generation_of(other)
          and @size_of(other) == before.size_of(other)
          and @full_chunks(other) == before.full_chunks(other))
    })
    and every other: Int {
      every index: Int { other == file or @keeps_chunk(before, other, index) }
    }
}

// Is everything as it was, but for the blocks that this file has gained or lost at its end?
spec fn Store.resizes(self, before: Store, file: Int) -> Bool {
  @has_sound_parts()
    and @is_balanced()
    and @keeps_other_files(before, file)
    and @files.generation_of(file) == before.files.generation_of(file)
    and (every index in 0..min(@full_chunks(file), before.full_chunks(file)) {
      @is_large(file, index) or not before.is_large(file, index)
    })
    and every index: Int {
      @keeps_data(
        before,
        file,
        index,
        min(@ledger.count(file, index), before.ledger.count(file, index)),
      )
    }
}

// The same, and the file's size is still to be set.
spec fn Store.is_resizing(self, before: Store, file: Int) -> Bool {
  @resizes(before, file)
    and @is_ready(file)
    and @size_of(file) == before.size_of(file)
    and @head_blocks(file) == before.head_blocks(file)
}

spec fn Store.has_resized(self, before: Store, file: Int, size: Int) -> Bool {
  @is_valid_but(file)
    and @size_of(file) == size
    and @head_blocks(file) == min(before.head_blocks(file), @all_blocks(file))
    and (@head_blocks(file) == 0 or @is_ready(file))
    and @resizes(before, file)
    and @promotes(before, file)
    and (@full_chunks(file) > before.full_chunks(file) or @space.crowds(before.space))
}

// Has the file got this size, and kept the bytes that it had up to there?
spec fn Store.has_set_size(self, before: Store, file: File, size: Int) -> Bool {
  @edits(before, file)
    and @crowds(before)
    and @keeps_promoted(before, file.number)
    and @size_of(file.number) == size
    and every at in 0..min(size, before.size_of(file.number)) {
      @contents(file.number)[at] == before.contents(file.number)[at]
    }
}

// Each chunk that the file has filled is large unless there were pins, and the first is unless
// those left no region to give.
spec fn Store.promotes(self, before: Store, file: Int) -> Bool {
  every index in before.full_chunks(file)..@full_chunks(file) {
    @is_large(file, index)
      or (before.space.has_pins()
        and (index > before.full_chunks(file) or before.space.has_no_region_to_give()))
  }
}

proof fn has_no_later_chunks(store: Store, file: Int) {
  require store.has_sound_parts()
  claim every index: Int {
    head_index <= index <= store.full_chunks(file) or store.ledger.count(file, index) == 0
  }

  claim every index: Int {
    0 <= index < store.full_chunks(file) or not store.is_large(file, index)
  }
}

proof fn looks_at_chunk(store: Store, file: Int, index: Int) {
  require store.has_sound_parts()
  claim describes(
    chunk_in(store.layout_of(file), index),
    store.ledger.held(file, index),
    store.space.region_blocks,
  )
  claim has_true_room(store.layout_of(file), store.geometry.block_size)
  claim store.is_large(file, index)
    or store.ledger.count(file, index)
      == blocks_before(store.runs_in(file, index), store.runs_in(file, index).size)
  claim match store.files.body_of(file) {
    :vacant => store.layout_of(file) == Layout {}
    :short(short) => store.layout_of(file) == short.layout(store.geometry.block_size)
    :long(at) => store.files.layouts.get(at) == store.layout_of(file)
  }
}

proof fn edits_one_file(before: Store, after: Store, file: Int) {
  spec block_size = before.geometry.block_size
  spec region_blocks = before.space.region_blocks

  require before.has_sound_parts() and after.geometry == before.geometry
  require after.files.differs_in(before.files, file, block_size) and after.ledger.is_valid()
  require every other: Int {
    every index: Int {
      other == file or after.ledger.held(other, index) == before.ledger.held(other, index)
    }
  }

  require has_true_room(after.layout_of(file), block_size)
  require every index: Int {
    describes(chunk_in(after.layout_of(file), index), after.ledger.held(file, index), region_blocks)
  }

  claim records_agree(after.files, after.ledger, block_size, region_blocks)
}

// What a file's layout holds, if it has one.
spec fn Store.stored_layout(self, file: Int) -> Layout {
  if @files.body_of(file) is :long(at) { @files.layouts.get(at) else Layout {} } else { Layout {} }
}

proof fn edits_one_chunk(before: Store, after: Store, file: Int, index: Int) {
  spec was = before.stored_layout(file)
  spec now = after.stored_layout(file)

  require before.has_sound_parts() and before.is_ready(file)
  require after.geometry == before.geometry and after.image.size == before.image.size
  require after.space.is_valid() and after.space.region_blocks == before.space.region_blocks
  require after.space.region_count() == before.space.region_count()
  require before.space.has_pins() or not after.space.has_pins()
  require after.files.is_edit_of(before.files, file)
  require after.ledger.is_valid() and after.ledger.differs_in(before.ledger, file, index)
  require now.size == was.size and now.room == was.room and now.full.size == was.full.size
  require index == now.full.size or now.tail == was.tail
  require index == head_index or now.head == was.head
  require every other in 0..now.full.size { other == index or now.full[other] == was.full[other] }
  require describes(
    chunk_in(now, index),
    after.ledger.held(file, index),
    before.space.region_blocks,
  )

  claim after.follows(before) and after.layout_of(file) == now

  files.edits_one_layout(before.files, after.files, file, before.geometry.block_size)
  files.finds_layout(before.files, file, before.geometry.block_size)
  prove every other: Int {
    describes(chunk_in(now, other), after.ledger.held(file, other), before.space.region_blocks)
  }
}

// A layout may change in any way that leaves each chunk as it was.
proof fn keeps_the_chunks(before: Store, after: Store, file: Int) {
  spec now = after.stored_layout(file)

  require before.has_sound_parts() and after.files.is_edit_of(before.files, file)
  require after.geometry == before.geometry and identical(after.ledger, before.ledger)
  require every index: Int {
    chunk_in(now, index) == chunk_in(before.stored_layout(file), index)
  }

  require has_true_room(now, before.geometry.block_size)

  claim after.files.differs_in(before.files, file, before.geometry.block_size)
  claim after.layout_of(file) == now and before.layout_of(file) == before.stored_layout(file)
  claim records_agree(
    after.files, after.ledger, before.geometry.block_size, before.space.region_blocks,
  )
}

// `fewer` is `runs` without the first run's first `count` blocks.
proof fn lists_later(
  runs: [Extent],
  blocks: [Int],
  fewer: [Extent],
  later: [Int],
  count: Int,
  region_blocks: Int,
) {
  require lists(runs, blocks, region_blocks) and lacks_first_blocks(fewer, runs, count)
  require runs.first() is some(front) and 0 < count <= front.size
  require later.size == blocks.size - count
  require every i in 0..later.size { blocks.get(i + count) == later[i] }
  claim lists(fewer, later, region_blocks)
}

// Each of a file's lists of runs can be searched.
proof fn orders_runs(store: Store, file: Int) {
  spec layout = store.layout_of(file)

  require store.has_sound_parts()

  claim are_in_order(layout.head.runs()) and are_in_order(layout.tail.runs())
  claim every chunk in layout.full {
    if chunk is :small(runs) { are_in_order(runs.runs()) }
  }

  looks_at_chunk(store, file, head_index)
  looks_at_chunk(store, file, layout.full.size)
  prove every index, chunk in layout.full {
    if chunk is :small(runs) { are_in_order(runs.runs()) }
  } by {
    looks_at_chunk(store, file, index)
  }
}

// A run comes after all of the first one's blocks.
proof fn follows_first_run(runs: [Extent], blocks: [Int], region_blocks: Int) {
  require lists(runs, blocks, region_blocks)
  claim every at in 1..runs.size { runs[at].first >= runs[0].size }
}

// `longer` is `runs` with a run on the end, which may have been joined to the last one.
proof fn lists_one_more(
  runs: [Extent],
  blocks: [Int],
  longer: [Extent],
  more: [Int],
  start: Int,
  size: Int,
  region_blocks: Int,
) {
  require lists(runs, blocks, region_blocks) and is_in_one_region(start, size, region_blocks)
  require more.size == blocks.size + size
  require every i in 0..more.size {
    more[i] == if i < blocks.size { blocks[i] } else { start + i - blocks.size }
  }

  require runs.size <= longer.size
    and every at in 0..longer.size - 1 { at < runs.size and longer[at] == runs[at] }
  require longer.last() is some(last)
    and if longer.size > runs.size {
      last.first == blocks.size and last.start == start and last.size == size
    } else {
      runs.last() is some(was)
        and was.start + was.size == start
        and start % region_blocks != 0
        and last.first == was.first
        and last.start == was.start
        and last.size == was.size + size
    }

  claim lists(longer, more, region_blocks)
}

proof fn lists_fewer(runs: [Extent], blocks: [Int], at: Int, fewer: [Int], region_blocks: Int) {
  require lists(runs, blocks, region_blocks) and 0 <= at <= runs.size
  require fewer.size == blocks_before(runs, at)
  require every i in 0..fewer.size { blocks.get(i) == fewer[i] }
  claim lists(runs[..at], fewer, region_blocks)
}

// What's known of one of a small chunk's runs.
proof fn looks_at_run(store: Store, file: Int, index: Int, at: Int) {
  spec runs = store.runs_in(file, index)

  require store.has_sound_parts() and 0 <= at <= runs.size

  claim 0 <= blocks_before(runs, at) <= store.ledger.count(file, index)
  claim if at == runs.size and not store.is_large(file, index) {
    blocks_before(runs, at) == store.ledger.count(file, index)
  }

  claim if runs.get(at) is some(run) {
    not store.is_large(file, index)
      and run.first == blocks_before(runs, at)
      and run.first + run.size <= store.ledger.count(file, index)
      and is_in_one_region(run.start, run.size, store.space.region_blocks)
      and (every i in run.first..run.first + run.size {
        store.ledger.block(file, index, i) == run.start + i - run.first
      })
      and (every block in run.start..run.start + run.size {
        store.ledger.place_of(block)
          == Place { file, chunk: index, position: run.first + block - run.start }
      })
      and every block: Int {
        if store.ledger.is_in(block, file, index, run.first)
            and not store.ledger.is_in(block, file, index, run.first + run.size) {
          run.start <= block < run.start + run.size
        }
      }
  }

  looks_at_chunk(store, file, index)
  if runs.get(at) is some(run) {
    prove every block in run.start..run.start + run.size {
      store.ledger.place_of(block)
        == Place { file, chunk: index, position: run.first + block - run.start }
    } by {
      prove store.ledger.block(file, index, run.first + block - run.start) == block
    }
  }
}

// If a small chunk's first `count` runs avoid `first..end`, its blocks there are in the others.
proof fn passes_runs(store: Store, file: Int, index: Int, count: Int, first: Int, end: Int) {
  spec runs = store.runs_in(file, index)

  require store.has_sound_parts() and 0 <= count <= runs.size
  require every at in 0..count {
    runs[at].start >= end or runs[at].start + runs[at].size <= first
  }

  claim every block in first..end {
    store.ledger.is_in(block, file, index, 0)
      == store.ledger.is_in(block, file, index, blocks_before(runs, count))
  }

  if count > 0 {
    passes_runs(store, file, index, count - 1, first, end)
    looks_at_run(store, file, index, count - 1)
  }
}

proof fn stays_valid(before: Store, after: Store, file: Int) {
  require before.is_valid_but(file) and after.has_sound_parts() and after.is_balanced()
  require after.geometry == before.geometry
    and after.space.region_blocks == before.space.region_blocks
  require after.keeps_other_files(before, file)
    and after.has_blocks(file, after.blocks_after_head(file))
  claim after.is_valid_but(file)
}

// Do they differ only in their file tables, their ledgers, their allocators and what their images
// hold?
spec fn Store.has_shape_of(self, before: Store) -> Bool {
  @geometry == before.geometry
    and @image.size == before.image.size
    and @space.region_blocks == before.space.region_blocks
    and @space.region_count() == before.space.region_count()
    and @space.is_valid()
}

// A file with no bytes may come or go.
proof fn stays_empty(before: Store, after: Store, file: Int) {
  require before.is_valid() and after.has_shape_of(before)
  require identical(after.space, before.space)
    and identical(after.ledger, before.ledger)
    and after.image == before.image
  require after.files.differs_in(before.files, file, before.geometry.block_size)
  require before.files.body_of(file) is :vacant or before.size_of(file) == 0
  require after.files.body_of(file) is :vacant or after.files.body_of(file) == :short(Short {})
  require 0 <= file <= u32.max_value()
  claim after.is_valid() and after.keeps_other_files(before, file)
  claim after.size_of(file) == 0 and before.size_of(file) == 0

  looks_at_chunk(before, file, head_index)
  prove before.has_blocks(file, 0) and before.full_chunks(file) == 0

  edits_one_file(before, after, file)
  stays_valid(before, after, file)
}

proof fn describes_short(before: Store, after: Store, file: u32, short: Short) {
  spec count = Int(short.size).ceil_div(before.geometry.block_size)

  require before.is_valid() and before.full_chunks(file) == 0 and after.has_shape_of(before)
  require before.head_blocks(file) == 0
  require after.is_balanced() and (before.space.has_pins() or not after.space.has_pins())
  require after.image == before.image
  require after.files.differs_in(before.files, file, before.geometry.block_size)
  require after.files.body_of(file) == :short(short)
  require after.ledger.is_valid() and after.ledger.differs_in(before.ledger, file, 0)
  require not after.is_large(file, 0)
    and after.ledger.count(file, 0) == count
    and count < before.space.region_blocks
  require every i in 0..count { after.ledger.block(file, 0, i) == short.start + i }
  require count == 0 or is_in_one_region(short.start, count, before.space.region_blocks)

  claim after.is_valid() and after.keeps_other_files(before, file)
  claim after.size_of(file) == short.size and after.full_chunks(file) == 0

  has_no_later_chunks(before, file)

  edits_one_file(before, after, file)
  stays_valid(before, after, file)
}

// A long file's room is set to the rest of its last block.
proof fn finds_room(before: Store, after: Store, file: u32) {
  spec was = before.stored_layout(file)
  spec now = after.stored_layout(file)
  spec block_size = before.geometry.block_size

  require before.is_valid()
    and after.has_shape_of(before)
    and after.files.is_edit_of(before.files, file)
  require identical(after.space, before.space)
    and identical(after.ledger, before.ledger)
    and after.image == before.image
  require now.size == was.size
    and now.full == was.full
    and now.tail == was.tail
    and now.head == was.head
  require was.tail.runs().last() is some(last)
    and now.room.size
      == was.full.size * before.geometry.region_size
        + (before.head_blocks(file) + last.first + last.size) * block_size
        - was.size
    and now.room.address + now.room.size == (last.start + last.size) * block_size

  claim after.is_valid() and after.keeps_outlines(before)

  looks_at_chunk(before, file, was.full.size)
  prove before.has_blocks(file, before.blocks_after_head(file))
  keeps_the_chunks(before, after, file)
}

// A long file grows into its room.
proof fn uses_room(before: Store, after: Store, file: u32, size: Int) {
  spec was = before.stored_layout(file)
  spec now = after.stored_layout(file)

  require before.is_valid()
    and after.has_shape_of(before)
    and after.files.is_edit_of(before.files, file)
  require identical(after.space, before.space) and identical(after.ledger, before.ledger)
  require 0 <= size <= was.room.size
    and now.size == was.size + size
    and now.full == was.full
    and now.tail == was.tail
    and now.head == was.head
  require now.room.size == was.room.size - size and now.room.address == was.room.address + size

  claim after.is_valid() and after.size_of(file) == before.size_of(file) + size
  claim after.full_chunks(file) == before.full_chunks(file)
    and after.layout_of(file).tail == before.layout_of(file).tail
  claim after.files.differs_in(before.files, file, before.geometry.block_size)

  looks_at_chunk(before, file, 0)
  prove now.size.ceil_div(before.geometry.block_size)
    == was.size.ceil_div(before.geometry.block_size)
  keeps_the_chunks(before, after, file)
}
