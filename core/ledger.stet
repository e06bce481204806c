// Lists each chunk's blocks one by one, for proofs. None of this is built into a program.

import ./space { Use, max_blocks }

pub spec data Place { file: Int, chunk: Int, position: Int }

pub spec data Held { blocks: List<Int> = [], is_large: Bool = false }

pub spec type Ledger { chunks: SpecMap<(Int, Int), Held>, places: List<Place?> }

pub spec fn Ledger.empty() -> Ledger {
  opaque

  claim result.is_valid()
  claim every file: Int {
    every chunk: Int { result.held(file, chunk) == Held {} }
  }

  claim every block: Int { result.place_of(block) is none }

  Ledger { chunks: SpecMap<(Int, Int), Held>(), places: [] }
}

pub spec fn Ledger.held(self, file: Int, chunk: Int) -> Held {
  opaque

  @chunks.get((file, chunk)) else Held {}
}

pub spec fn Ledger.place_of(self, block: Int) -> Place? {
  opaque

  claim result is none or 0 <= block < max_blocks

  if 0 <= block < min(@places.size, max_blocks) { @places[block] } else { none }
}

pub spec fn Ledger.count(self, file: Int, chunk: Int) -> Int { @held(file, chunk).blocks.size }

// Returns -1 if the chunk has no such block.
pub spec fn Ledger.block(self, file: Int, chunk: Int, position: Int) -> Int {
  @held(file, chunk).blocks.get(position) else -1
}

pub spec fn Ledger.use_of(self, block: Int) -> Use {
  place = @place_of(block) else return :free
  if @held(place.file, place.chunk).is_large { :large } else { :small }
}

// No block is in two places.
pub spec fn Ledger.is_valid(self) -> Bool {
  opaque

  (every file: Int {
    every chunk: Int {
      every position, block in @held(file, chunk).blocks {
        @place_of(block) == Place { file, chunk, position }
      }
    }
  })
    and every block: Int {
      if @place_of(block) is some(place) {
        block >= 0 and @block(place.file, place.chunk, place.position) == block
      }
    }
}

// Is the block in this chunk, at `from` or later?
pub spec fn Ledger.is_in(self, block: Int, file: Int, chunk: Int, from: Int) -> Bool {
  @place_of(block) is some(place)
    and place.file == file
    and place.chunk == chunk
    and place.position >= from
}

pub spec fn Ledger.is_unheld(self, start: Int, size: Int) -> Bool {
  every block in start..start + size { @place_of(block) is none }
}

pub spec fn Ledger.differs_in(self, before: Ledger, file: Int, chunk: Int) -> Bool {
  every f: Int {
    every c: Int {
      (f == file and c == chunk) or @held(f, c) == before.held(f, c)
    }
  }
}

// Is it like `before`, but with these blocks on the end of the chunk?
pub spec fn Ledger.added(
  self,
  before: Ledger,
  file: Int,
  chunk: Int,
  start: Int,
  size: Int,
  is_large: Bool,
) -> Bool {
  count = before.count(file, chunk)
  @differs_in(before, file, chunk)
    and @held(file, chunk).is_large == is_large
    and @count(file, chunk) == count + size
    and (every i in 0..count + size {
      @block(file, chunk, i)
        == if i >= count { start + i - count } else { before.block(file, chunk, i) }
    })
    and (every block: Int {
      if start <= block < start + size {
        @place_of(block) == Place { file, chunk, position: count + block - start }
      } else {
        @place_of(block) == before.place_of(block) and @use_of(block) == before.use_of(block)
      }
    })
}

// Is it like `before`, but with only the chunk's first `kept` blocks, as small ones?
pub spec fn Ledger.dropped(self, before: Ledger, file: Int, chunk: Int, kept: Int) -> Bool {
  @differs_in(before, file, chunk)
    and not @held(file, chunk).is_large
    and @count(file, chunk) == kept
    and (every i in 0..kept { @block(file, chunk, i) == before.block(file, chunk, i) })
    and (every block: Int {
      if before.is_in(block, file, chunk, kept) {
        @place_of(block) is none
      } else {
        @place_of(block) == before.place_of(block) and @use_of(block) == before.use_of(block)
      }
    })
}

// Is it like `before`, but without a small chunk's first `count` blocks?
pub spec fn Ledger.lost_first(self, before: Ledger, file: Int, chunk: Int, count: Int) -> Bool {
  @differs_in(before, file, chunk)
    and not @held(file, chunk).is_large
    and @count(file, chunk) == before.count(file, chunk) - count
    and (every i in 0..@count(file, chunk) {
      @block(file, chunk, i) == before.block(file, chunk, i + count)
    })
    and (every block: Int {
      if before.is_in(block, file, chunk, 0) and not before.is_in(block, file, chunk, count) {
        @place_of(block) is none
      } else {
        @use_of(block) == before.use_of(block)
      }
    })
}

// Numbers in a proof have no limit, but those in a map's key do.
pub spec fn could_be_chunk(file: Int, chunk: Int) -> Bool {
  0 <= file <= u32.max_value() and Int.min_value() <= chunk <= Int.max_value()
}

pub spec fn Ledger.with_run(
  self,
  file: Int,
  chunk: Int,
  start: Int,
  size: Int,
  is_large: Bool,
) -> Ledger {
  opaque

  require could_be_chunk(file, chunk)
  require @is_valid()
    and start >= 0
    and size >= 0
    and start + size <= max_blocks
    and @is_unheld(start, size)
  require @count(file, chunk) == 0 or is_large == @held(file, chunk).is_large
  claim result.is_valid() and result.added(self, file, chunk, start, size, is_large)

  count = @count(file, chunk)
  blocks = @held(file, chunk).blocks + range_list(start, start + size)
  Ledger {
    chunks: @chunks.with_entry((file, chunk), Held { blocks, is_large }),
    places: range_list(0, max(@places.size, start + size))
      .map(block => if start <= block < start + size {
        some(Place { file, chunk, position: count + block - start })
      } else {
        @place_of(block)
      }),
  }
}

pub spec fn Ledger.cut_to(self, file: Int, chunk: Int, kept: Int) -> Ledger {
  opaque

  require could_be_chunk(file, chunk)
  require @is_valid() and 0 <= kept <= @count(file, chunk)
  require kept == 0 or not @held(file, chunk).is_large
  claim result.is_valid() and result.dropped(self, file, chunk, kept)

  Ledger {
    chunks: @chunks.with_entry((file, chunk), Held { blocks: @held(file, chunk).blocks[..kept] }),
    places: range_list(0, @places.size)
      .map(block => if @is_in(block, file, chunk, kept) { none } else { @place_of(block) }),
  }
}

pub spec fn Ledger.without_first(self, file: Int, chunk: Int, count: Int) -> Ledger {
  opaque

  require could_be_chunk(file, chunk)
  require @is_valid() and 0 <= count <= @count(file, chunk) and not @held(file, chunk).is_large
  claim result.is_valid() and result.lost_first(self, file, chunk, count)

  Ledger {
    chunks: @chunks.with_entry((file, chunk), Held { blocks: @held(file, chunk).blocks[count..] }),
    places: range_list(0, @places.size).map(block => match @place_of(block) {
      some(place) if place.file == file and place.chunk == chunk => if place.position < count {
        none
      } else {
        some(Place { ..place, position: place.position - count })
      }
      else => @place_of(block)
    }),
  }
}

// Each block that's held is where its place says, and each of a chunk's blocks has its place.
pub proof fn finds_places(ledger: Ledger, file: Int, chunk: Int) {
  require ledger.is_valid()
  claim every position in 0..ledger.count(file, chunk) {
    ledger.block(file, chunk, position) >= 0
      and ledger.place_of(ledger.block(file, chunk, position)) == Place { file, chunk, position }
  }

  claim every block: Int {
    if ledger.place_of(block) is some(place) and place.file == file and place.chunk == chunk {
      0 <= place.position < ledger.count(file, chunk)
        and ledger.block(file, chunk, place.position) == block
    }
  }
}
