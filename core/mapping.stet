// Reports where a file's bytes are, and keeps them there while they're in use.

part of store

// The file's `size` bytes from `offset` on are together in the volume, from `address` on. A large
// piece fills a region, and its offset and address are both multiples of its size.
pub data Piece { offset: Int, address: Int, size: Int, is_large: Bool }

// Returns pieces that cover the file, in order. None crosses the edge of a region.
pub fn Store.mapping(self, file: File) -> List<Piece> {
  proved require @is_valid()
  claim fails == (@files.find(file) is :vacant)
  claim if succeeds {
    large_pieces_are_aligned(result, @region_size()) and @is_mapping_of(file.number, result)
  }

  claim if succeeds and @is_promoted(file.number) and @is_gathered(file.number) {
    result.size == @fewest_pieces(file.number)
  }

  Geometry { block_size, region_size } = @geometry
  proof looks_at_chunk(self, file.number, 0)
  layout = match @files.find(file) {
    :vacant => fail Error.missing
    :short(Short { size: 0, .. }) => return []
    :short(Short { start, size }) => {
      proof finds_short_span(self, file.number, Short { start, size })
      proof reads_span(self, file.number, 0, start * block_size, size)
      return [Piece { offset: 0, address: start * block_size, size, is_large: false }]
    }
    :long(at) => @files.layouts[at]
  }

  var pieces = List<Piece>(), offset = 0
  proof looks_at_chunk(self, file.number, head_index)
  for index in head_index..layout.full.size + 1 {
    spec start = @start_of(file.number, index)

    invariant large_pieces_are_aligned(pieces, region_size) and @maps_start_of(file.number, pieces)
    invariant offset == end_of(pieces, pieces.size) and offset == min(start, layout.size)
    invariant if @is_promoted(file.number) {
      pieces.size
        == if index <= layout.full.size { max(index, 0) } else { index - 1 + layout.tail.count() }
    }

    proof if index >= 0 { measures_chunk(self, file.number, index) }
    if layout.full.get(index) is some(:large(region)) {
      // The file may end inside the region's last block, and then it doesn't fill the region.
      size = min(region_size, layout.size - offset)
      address = region * region_size
      proof finds_large_span(self, file.number, index, region)
      proof reads_span(self, file.number, offset, address, size)
      pieces.push(Piece { offset, address, size, is_large: size == region_size })
      offset += size
      continue
    }

    proof looks_at_chunk(self, file.number, index)
    runs = layout.runs_of(index)
    for at in 0..runs.count() {
      invariant large_pieces_are_aligned(pieces, region_size)
        and @maps_start_of(file.number, pieces)
      invariant if @is_promoted(file.number) { pieces.size == max(index, 0) + at }
      invariant offset == end_of(pieces, pieces.size)
      invariant offset == min(start + blocks_before(runs.runs(), at) * block_size, layout.size)

      proof finds_run_span(self, file.number, index, at)
      run = runs.run(at)
      size = min(run.size * block_size, layout.size - offset)
      proof reads_span(self, file.number, offset, run.start * block_size, size)
      pieces.push(Piece { offset, address: run.start * block_size, size, is_large: false })
      offset += size
    }
  }

  proof measures_chunk(self, file.number, layout.full.size)
  proof if @head_blocks(file.number) == 0 { counts_chunks(self, file.number) }
  pieces
}

// Returns the file's mapping, which stays true until each pin has been undone.
pub fn Store.pin(edit self, file: File, is_lasting: Bool = false) -> List<Piece> {
  proved require @is_valid()
  claim @is_valid() and @keeps_contents(old self)
  claim succeeds == (old self).has(file)
  claim if fails { identical(self, old self) }
  claim if (old self).needs_no_region(file.number) { @keeps_whole_regions(old self) }
  claim if succeeds {
    large_pieces_are_aligned(result, @region_size()) and @is_mapping_of(file.number, result)
  }

  claim if succeeds and (old self).would_promote(file.number) { @is_promoted(file.number) }
  claim if succeeds and (old self).would_gather(file.number) {
    result.size == @fewest_pieces(file.number)
  }

  proof looks_at_chunk(self, file.number, 0)
  if not @is_pinned(file) {
    @settle(file.number, is_lasting)
    @count_region_pins(file.number, 1, is_lasting)
  }

  @count_pins(file.number, 1)
  @mapping(file)
}

// Moves a file into large pieces and one remainder, as far as there are regions for them.
fn Store.settle(edit self, file: u32, is_lasting: Bool) {
  proved require @is_valid()
  claim @is_valid() and @keeps_contents(old self)
  claim if (old self).needs_no_region(file) { @keeps_whole_regions(old self) }
  claim if (old self).needs_no_region(file) or not (old @space).has_pins() { @is_promoted(file) }
  claim if (old self).would_gather(file) { @is_gathered(file) }

  @lengthen(file)
  proof keeps_other_contents(old self, self, -1)
  @cut_head_into_chunks(file)
  spec cut = self
  prove @keeps_contents(old self) and @has_blocks(file, @blocks_after_head(file))
  prove if (old self).needs_no_region(file) { @is_promoted(file) }
  @promote_full_chunks(file)
  if is_lasting { @place_lasting_remainder(file) } else { @gather_remainder(file) }
  proof keeps_other_contents(cut, self, -1)
}

pub fn Store.unpin(edit self, file: File) {
  proved require @is_valid()
  claim @is_valid() and @keeps_contents(old self)
  claim if not (old self).has(file) { fails and identical(self, old self) }

  if not @is_pinned(file) { fail Error.not_pinned }
  @count_pins(file.number, -1)
  if not @is_pinned(file) {
    @count_region_pins(file.number, -1)
    @shorten(file.number)
  }
}

fn Store.count_pins(edit self, file: u32, change: Int) {
  proved require @is_valid()
  claim @is_valid() and @follows(old self) and @keeps_contents(old self)
  claim @is_gathered(file) == (old self).is_gathered(file)

  proof looks_at_chunk(self, file, 0)
  @files.layout(file).pins += change
}

pub inline fn Store.is_pinned(self, file: File) -> Bool {
  match @files.find(file) {
    :vacant => fail Error.missing
    :short(_) => false
    :long(at) => @files.layouts[at].pins > 0
  }
}

// Large chunks never move, so only small ones need their regions pinned.
fn Store.count_region_pins(edit self, file: u32, change: Int, is_lasting: Bool = false) {
  proved require @space.is_valid()
  claim @space.is_valid()
    and @space.is_like(old @space)
    and @space.region_count() == (old @space).region_count()

  layout = @files.layout(file)
  for index in 0..layout.full.size + 1 {
    if layout.full.get(index) is some(:large(_)) { continue }
    runs = layout.runs_of(index)
    for at in 0..runs.count() {
      run = run_of(runs.run(at))
      @space.count_pins(@space.region_of(run.start), change)
      if change > 0 { @pins.add(run, is_lasting) } else { @pins.remove(run) }
    }
  }
}
