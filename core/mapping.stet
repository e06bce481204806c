// Reports where a file's bytes are.

part of store

// The file's `size` bytes from `offset` on are together in the volume, from `address` on. A large
// piece fills a region, and its offset and address are both multiples of its size.
pub data Piece { offset: Int, address: Int, size: Int, is_large: Bool }

// Returns pieces that cover the file, in order. None crosses the edge of a region.
pub fn Store.mapping(self, file: File) -> List<Piece> {
  proved require @is_valid()
  claim fails == (@files.find(file) is :vacant)
  claim if succeeds {
    large_pieces_are_aligned(result, @region_size()) and @is_mapping_of(file.number, result)
  }

  claim if succeeds and @is_promoted(file.number) and @is_gathered(file.number) {
    result.size == @fewest_pieces(file.number)
  }

  // A head has no large piece, even if it fills a region.
  claim if succeeds and @head_blocks(file.number) > 0 {
    every piece in result { not piece.is_large }
  }

  Geometry { block_size, region_size } = @geometry
  proof looks_at_chunk(self, file.number, 0)
  layout = match @files.find(file) {
    :vacant => fail Error.missing
    :short(Short { size: 0, .. }) => return []
    :short(Short { start, size }) => {
      proof finds_short_span(self, file.number, Short { start, size })
      proof reads_span(self, file.number, 0, start * block_size, size)
      return [Piece { offset: 0, address: start * block_size, size, is_large: false }]
    }
    :long(at) => @files.layouts[at]
  }

  var pieces = List<Piece>(), offset = 0

  // This is exact unless a chunk missed its promotion. Looking for those would slow a big table.
  pieces.reserve_exact(layout.head.count() + layout.full.size + layout.tail.count())
  proof looks_at_chunk(self, file.number, head_index)
  for index in head_index..layout.full.size + 1 {
    spec start = @start_of(file.number, index)

    invariant large_pieces_are_aligned(pieces, region_size) and @maps_start_of(file.number, pieces)
    invariant offset == end_of(pieces, pieces.size) and offset == min(start, layout.size)
    invariant if @is_promoted(file.number) {
      pieces.size
        == if index <= layout.full.size { max(index, 0) } else { index - 1 + layout.tail.count() }
    }

    proof if index >= 0 { measures_chunk(self, file.number, index) }
    if layout.full.get(index) is some(:large(region)) {
      // The file may end inside the region's last block, and then it doesn't fill the region.
      size = min(region_size, layout.size - offset)
      address = region * region_size
      proof finds_large_span(self, file.number, index, region)
      proof reads_span(self, file.number, offset, address, size)
      pieces.push(Piece { offset, address, size, is_large: size == region_size })
      offset += size
      continue
    }

    proof looks_at_chunk(self, file.number, index)
    runs = layout.runs_of(index)
    for at in 0..runs.count() {
      invariant large_pieces_are_aligned(pieces, region_size)
        and @maps_start_of(file.number, pieces)
      invariant if @is_promoted(file.number) { pieces.size == max(index, 0) + at }
      invariant offset == end_of(pieces, pieces.size)
      invariant offset == min(start + blocks_before(runs.runs(), at) * block_size, layout.size)

      proof finds_run_span(self, file.number, index, at)
      run = runs.run(at)
      size = min(run.size * block_size, layout.size - offset)
      proof reads_span(self, file.number, offset, run.start * block_size, size)
      pieces.push(Piece { offset, address: run.start * block_size, size, is_large: false })
      offset += size
    }
  }

  proof measures_chunk(self, file.number, layout.full.size)
  proof if @head_blocks(file.number) == 0 { counts_chunks(self, file.number) }
  pieces
}
