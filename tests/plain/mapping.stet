// Reports where a file's bytes are, and keeps them there while they're in use.

part of store

// The file's `size` bytes from `offset` on are together in the volume, from `address` on. A large
// piece fills a region, and its offset and address are both multiples of its size.
pub data Piece { offset: Int, address: Int, size: Int, is_large: Bool }

// Returns pieces that cover the file, in order. None crosses the edge of a region.
pub fn Store.mapping(self, file: File) -> List<Piece> {
  contents = @files.get(file) else fail Error.missing
  Geometry { block_size, region_size } = @geometry
  var pieces = List<Piece>(), offset = 0
  for chunk in [Chunk.small(contents.head)] + contents.chunks {
    match chunk {
      // The file may end inside the region's last block, and then it doesn't fill the region.
      :large(region) => {
        size = min(region_size, contents.size - offset)
        address = region * region_size
        pieces.push(Piece { offset, address, size, is_large: size == region_size })
        offset += size
      }
      :small(runs) => for run in runs {
        size = min(run.size * block_size, contents.size - offset)
        pieces.push(Piece { offset, address: run.start * block_size, size, is_large: false })
        offset += size
      }
    }
  }

  pieces
}

// Returns the file's mapping, which stays true until each pin has been undone.
pub fn Store.pin(edit self, file: File, is_lasting: Bool) -> List<Piece> {
  if not @is_pinned(file) {
    @cut_head_into_chunks(file)
    @promote_full_chunks(file)
    if is_lasting { @place_lasting_remainder(file) } else { @gather_remainder(file) }
    @files.at(file).is_lasting = is_lasting
    @count_region_pins(file, 1)
  }

  @files.at(file).pins += 1
  @mapping(file)
}

pub fn Store.unpin(edit self, file: File) {
  if not @is_pinned(file) { fail Error.not_pinned }
  @files.at(file).pins -= 1
  if not @is_pinned(file) {
    @files.at(file).is_lasting = false
    @count_region_pins(file, -1)
  }
}

pub fn Store.is_pinned(self, file: File) -> Bool {
  (@files.get(file) else fail Error.missing).pins > 0
}

// Large chunks never move, so only small ones need their regions pinned.
fn Store.count_region_pins(edit self, file: File, change: Int) {
  for chunk in @files.at(file).chunks {
    :small(runs) = chunk else continue
    for run in runs { @space.count_pins(@space.region_of(run.start), change) }
  }
}
