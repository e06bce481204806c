// Holds the volume's bytes, and the contents of files that have no names.

part clearing, lasting, mapping, placement

import idmap { Id, IdMap }
import /core/error { Error }
import ./space { Run, Space, max_blocks }

// A file is cut into chunks of a region's size, of which only the last can be short. A large
// chunk has a region to itself, and a small one has runs in broken regions.
type Chunk = large(Int) | small(List<Run>)

// A file has exactly the blocks that its size needs. The rest of its last block is arbitrary.
// The head has the blocks that come before the chunks, after a drop that wasn't whole regions.
pub type Contents {
  size: Size = 0,
  head: List<Run> = [],
  head_awaits_promotion: Bool = false,
  chunks: List<Chunk> = [],
  pins: Size = 0,
  is_lasting: Bool = false,
}

pub type File = Id<Contents>

// The head counts as a small chunk before the first.
const head_index = -1

type Owner { file: File, chunk: Int }

// These are in bytes.
type Geometry { block_size: Size, region_size: Size } where block_size > 0 and region_size > 0

pub type Store {
  geometry: Geometry,
  pub readonly image: List<u8>,
  space: Space,
  files: IdMap<Contents>,
  // The chunk that each small run belongs to, at the run's first block. The rest are out of date.
  owners: List<Owner>,
  cleared_regions: Int = 0,
  moved_bytes: Int = 0,
}

// `cleared_regions` and `moved_bytes` count the work that has been done since the volume was made.
// `pinned_regions` counts the broken regions that have a block of a pinned file.
pub data Usage {
  free_bytes: Int,
  whole_regions: Int,
  cleared_regions: Int,
  moved_bytes: Int,
  pinned_regions: Int,
}

pub fn Store.new(size: Size, block_size: Size, region_size: Size) -> Store {
  if block_size == 0 or region_size == 0 { fail Error.bad_geometry }
  if region_size % block_size != 0 or size % region_size != 0 { fail Error.bad_geometry }
  if size == 0 or size / block_size > max_blocks { fail Error.bad_geometry }

  Store {
    geometry: Geometry { block_size, region_size },
    image: List.filled(size, u8(0)),
    space: Space.new(size / region_size, region_size / block_size),
    files: IdMap.new(),
    owners: List.filled(size / block_size, Owner { file: Id.from_number(0), chunk: 0 }),
  }
}

pub fn Store.region_size(self) -> Size { @geometry.region_size }

pub fn Store.usage(self) -> Usage {
  Usage {
    free_bytes: @space.free_blocks() * @geometry.block_size,
    whole_regions: @space.whole_regions(),
    cleared_regions: @cleared_regions,
    moved_bytes: @moved_bytes,
    pinned_regions: @space.pinned_regions(),
  }
}

pub fn Store.create(edit self) -> File { @files.add(Contents {}) }

pub fn Store.remove(edit self, file: File) {
  if @is_pinned(file) { fail Error.pinned }
  @resize(file, 0)
  _ = @files.remove(file)
}

pub fn Store.size(self, file: File) -> Size { (@files.get(file) else fail Error.missing).size }

// Fills as much of `buffer` as the file has from `offset` on, and returns how much that was.
pub fn Store.read(self, file: File, offset: Size, edit buffer: [u8]) -> Size {
  contents = @files.get(file) else fail Error.missing
  if offset >= contents.size { return 0 }
  count = min(buffer.size, contents.size - offset)
  contents.each_span(@geometry, offset, offset + count, (at, address, size) => {
    buffer[at - offset..][..size].copy_from(@image[address..][..size])
  })

  count
}

pub fn Store.read_all(self, file: File) -> List<u8> {
  contents = @files.get(file) else fail Error.missing
  var bytes = List<u8>()
  bytes.reserve_exact(contents.size)
  contents.each_span(@geometry, 0, contents.size, (_, address, size) => {
    bytes.extend(@image[address..][..size])
  })

  bytes
}

pub fn Store.write(edit self, file: File, offset: Size, bytes: [u8]) {
  old_size = @size(file)
  if bytes.is_empty() { return }
  end = offset + bytes.size
  if end > old_size {
    @set_size(file, end)
    @fill_with_zeros(file, old_size, offset)
  }

  @files.at(file).each_span(@geometry, offset, end, (at, address, size) => {
    @image[address..][..size].copy_from(bytes[at - offset..][..size])
  })
}

pub fn Store.resize(edit self, file: File, size: Size) {
  old_size = @size(file)
  if size == old_size { return }
  @set_size(file, size)
  @fill_with_zeros(file, old_size, size)
}

// Returns how many bytes were dropped.
pub fn Store.drop_start(edit self, file: File, count: Size) -> Size {
  size = @size(file)
  dropped = if count >= size { size } else { count - count % @geometry.block_size }
  if dropped == 0 { return 0 }
  if @is_pinned(file) { fail Error.pinned }
  if dropped % @geometry.region_size == 0 and dropped < size and @files.at(file).head.is_empty() {
    @drop_chunks(file, dropped / @geometry.region_size)
  } else {
    @drop_blocks(file, dropped.ceil_div(@geometry.block_size))
  }

  @files.at(file).size -= dropped
  dropped
}

// Gives a file the blocks for a new size, and leaves any new bytes for the caller to set.
fn Store.set_size(edit self, file: File, size: Int) {
  if @is_pinned(file) { fail Error.pinned }
  held = @files.at(file).size.ceil_div(@geometry.block_size)
  needed = size.ceil_div(@geometry.block_size)
  if needed - held > @space.free_blocks() { fail Error.no_space }
  if needed >= @space.region_blocks and @files.at(file).head_awaits_promotion {
    @cut_head_into_chunks(file)
  }

  head = blocks_in(@files.at(file).head)
  if needed > held { @grow(file, held - head, needed - head) }
  if needed < held { @shrink(file, max(needed - head, 0)) }
  if needed < head { @trim_chunk(file, head_index, needed) }
  @files.at(file).size = size
  if head > 0 { @add_full_chunks_to_head(file) }
}

fn Store.fill_with_zeros(edit self, file: File, from: Int, to: Int) {
  @files.at(file)
    .each_span(@geometry, from, to, (_, address, size) => { @image[address..][..size].fill(0) })
}

// Visits each contiguous part of the bytes `from..to`, in order, with its offset in the file, its
// address in the volume and its size.
fn Contents.each_span(self, geometry: Geometry, from: Int, to: Int, visit: fn(Int, Int, Int)) {
  Geometry { block_size, region_size } = geometry
  head = Chunk.small(@head)
  var at = from
  while at < to {
    in_chunks = at - blocks_in(@head) * block_size
    var skip = if in_chunks < 0 { at } else { in_chunks % region_size }
    match if in_chunks < 0 { head } else { @chunks[in_chunks / region_size] } {
      :large(region) => {
        size = min(region_size - skip, to - at)
        visit(at, region * region_size + skip, size)
        at += size
      }
      :small(runs) => for run in runs {
        run_size = run.size * block_size
        if skip >= run_size {
          skip -= run_size
          continue
        }

        size = min(run_size - skip, to - at)
        visit(at, run.start * block_size + skip, size)
        at += size
        if at == to { return }
        skip = 0
      }
    }
  }
}
