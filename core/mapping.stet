// Reports where a file's bytes are.

part of store

// The file's `size` bytes from `offset` on are together in the volume, from `address` on. A large
// piece fills a region, and its offset and address are both multiples of its size.
pub data Piece { offset: Int, address: Int, size: Int, is_large: Bool }

// Returns pieces that cover the file, in order. None crosses the edge of a region.
pub fn Store.mapping(self, file: File) -> List<Piece> {
  claim if succeeds {
    every piece in result {
      if piece.is_large {
        piece.size == @geometry.region_size
          and piece.address % piece.size == 0
          and piece.offset % piece.size == 0
      }
    }
  }

  contents = @files.get(file) else fail Error.missing
  Geometry { block_size, region_size } = @geometry
  var pieces = List<Piece>()
  for index, chunk in contents.chunks {
    var offset = index * region_size
    match chunk {
      // The file may end inside the region's last block, and then it doesn't fill the region.
      :large(region) => {
        size = min(region_size, contents.size - offset)
        address = region * region_size
        pieces.push(Piece { offset, address, size, is_large: size == region_size })
      }
      :small(runs) => for run in runs {
        size = min(run.size * block_size, contents.size - offset)
        pieces.push(Piece { offset, address: run.start * block_size, size, is_large: false })
        offset += size
      }
    }
  }

  pieces
}
