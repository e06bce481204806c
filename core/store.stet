// Holds the volume's bytes, and the contents of files that have no names.

part chunks
part clearing
part dropping
part gathering
part growing
part head
part lasting
part mapping
part memory
part moving
part pinning
part promotion
part proofs/contents
part proofs/dropping
part proofs/image
part proofs/store
part resizing
part shrinking
part terms/store

import ./error { Error }
import ./files { File, Files, Layout, Room, Short, head_index }
import ./ledger { Held, Ledger, Place }
import ./run_list { Extent, RunList, are_in_order, is_last_to_start, lacks_first_blocks }
import ./space {
  Run, Space, Use, clear_live_flags, could_be_region, count_of, is_in_one_region, max_blocks,
  region_at,
}
import ./stretches { Stretches }

// These are in bytes.
type Geometry { block_size: Size, region_size: Size } where block_size > 0 and region_size > 0

pub type Store {
  geometry: Geometry,
  pub readonly image: List<u8>,
  space: Space,
  files: Files,
  stretches: Stretches,
  // If a run is in a chunk that missed its promotion, that chunk's index is at its first block. The
  // rest are out of date. Few volumes ever write to this list, so it seldom takes up memory.
  missed_chunks: List<u32>,
  // The image has been given memory up to here.
  touched_bytes: Int = 0,
  cleared_regions: Int = 0,
  moved_bytes: Int = 0,
  ledger: ProofOnly<Ledger> = proof_only(Ledger.empty()),
}

// `cleared_regions` and `moved_bytes` count the work that has been done since the volume was made.
// `pinned_regions` counts the broken regions that have a block of a pinned file.
pub data Usage {
  free_bytes: Int,
  whole_regions: Int,
  cleared_regions: Int,
  moved_bytes: Int,
  pinned_regions: Int,
}

pub fn Store.new(size: Size, block_size: Size, region_size: Size) -> Store {
  claim if succeeds { result.is_valid() and result.region_size() == region_size }

  if block_size == 0 or region_size == 0 { fail Error.bad_geometry }
  if region_size % block_size != 0 or size % region_size != 0 { fail Error.bad_geometry }
  if size == 0 or size / block_size > max_blocks { fail Error.bad_geometry }
  prove (size / region_size) * (region_size / block_size) * block_size == size

  Store {
    geometry: Geometry { block_size, region_size },
    image: List.filled(size, u8(0)),
    space: Space.new(size / region_size, region_size / block_size),
    files: Files.new(),
    stretches: Stretches.new(size / region_size, region_size / block_size),
    missed_chunks: List.filled(size / block_size, u32(0)),
  }
}

pub fn Store.region_size(self) -> Size { @geometry.region_size }

pub fn Store.usage(self) -> Usage {
  Usage {
    free_bytes: @space.free_blocks() * @geometry.block_size,
    whole_regions: @space.whole_regions(),
    cleared_regions: @cleared_regions,
    moved_bytes: @moved_bytes,
    pinned_regions: @space.pinned_regions,
  }
}

pub fn Store.create(edit self, is_folder: Bool = false) -> File {
  proved require @is_valid()
  claim result.is_folder() == is_folder
  claim every other: u32 { @full_chunks(other) == (old self).full_chunks(other) }
  claim @is_valid() and @keeps_contents_but(old self, result.number)
  claim @has(result)
    and @contents(result.number) == []
    and (old @files).generation_of(result.number) == -1

  file = @files.add(is_folder)
  proof stays_empty(old self, self, file.number)
  file
}

pub fn Store.remove(edit self, file: File) {
  proved require @is_valid()
  claim if fails {
    identical(self, old self)
  } else {
    @is_valid()
      and @keeps_contents_but(old self, file.number)
      and @files.generation_of(file.number) == -1
      and (old self).has(file)
  }

  if @is_pinned(file) { fail Error.pinned }
  @set_size(file, 0)
  spec emptied = self
  @files.remove(file.number)
  proof stays_empty(emptied, self, file.number)
  proof keeps_other_contents(emptied, self, file.number)
}

pub fn Store.file_at(self, number: u32) -> File { @files.file_at(number) }

pub fn Store.size(self, file: File) -> Size {
  proved require @is_valid()
  claim if @has(file) { succeeds and result == @size_of(file.number) } else { fails }

  @files.size(file)
}

// Fills as much of `buffer` as the file has from `offset` on, and returns how much that was.
//
// A lookup in a large chunk is inlined, and kept to few instructions. Its time is a cache miss, and
// the processor overlaps as many of those as it can see ahead.
pub inline fn Store.read(self, file: File, offset: Size, edit buffer: [u8]) -> Size {
  proved require @is_valid()
  claim if @has(file) { succeeds and @has_read(file.number, offset, buffer, result) } else { fails }

  region_size = @geometry.region_size
  if @files.find(file) is :long(at) {
    layout = @files.layouts[at]
    index = offset / region_size
    skip = offset - index * region_size
    if offset + buffer.size <= layout.size and skip + buffer.size <= region_size {
      if layout.full.get(index) is some(:large(region)) {
        proof looks_at_chunk(self, file.number, index)
        proof finds_large_span(self, file.number, index, region)
        buffer.copy_from(@image[region * region_size + skip..][..buffer.size])
        return buffer.size
      }
    }
  }

  @read_spans(file, offset, edit buffer)
}

fn Store.read_spans(self, file: File, offset: Size, edit buffer: [u8]) -> Size {
  proved require @is_valid()
  claim if @has(file) { succeeds and @has_read(file.number, offset, buffer, result) } else { fails }

  count = min(buffer.size, max(@size(file) - offset, 0))
  var done = 0
  while done < count {
    Span { address, size } = @span_at(file, offset + done, count - done)
    buffer[done..][..size].copy_from(@image[address..][..size])
    done += size
  }

  count
}

pub fn Store.read_all(self, file: File) -> List<u8> {
  proved require @is_valid()
  claim if @has(file) { succeeds and result == @contents(file.number) } else { fails }

  file_size = @size(file)
  var bytes = List<u8>()
  bytes.reserve_exact(file_size)
  while bytes.size < file_size {
    Span { address, size } = @span_at(file, bytes.size, file_size)
    bytes.extend(@image[address..][..size])
  }

  bytes
}

// Returns the file's bytes from `offset` to the end of their run, without copying them. The file
// has to have a byte there.
pub inline fn Store.bytes_from(self, file: File, offset: Size) -> [u8] {
  proved require @is_valid()

  Span { address, size } = @span_at(file, offset, @image.size)
  @image[address..][..size]
}

pub fn Store.write(edit self, file: File, offset: Size, bytes: [u8]) {
  proved require @is_valid()
  claim succeeds == (old self).can_write(file, offset, bytes.size)
  claim if fails {
    identical(self, old self)
  } else {
    @edits(old self, file)
      and @crowds(old self)
      and @keeps_promoted(old self, file.number)
      and @has_written(old self, file, offset, bytes)
  }

  @reach(file, offset, bytes.size)
  spec reached = self
  var done = 0
  while done < bytes.size {
    invariant every at, byte in @contents(file.number) {
      byte
        == if offset <= at < offset + done {
          bytes[at - offset]
        } else {
          reached.contents(file.number)[at]
        }
    }

    spec before = self
    Span { address, size } = @span_at(file, offset + done, bytes.size - done)
    @image[address..][..size].copy_from(bytes[done..][..size])
    proof writes_span(before, self, file.number, offset + done, address, size)
    done += size
  }
}

// Most appends to a log fit in its last block, and go straight to where the last one ended.
// Returns false, and does nothing, if this one can't.
pub inline fn Store.append_in_room(edit self, file: File, bytes: [u8]) -> Bool {
  proved require @is_valid()
  claim if result {
    @edits(old self, file)
      and @crowds(old self)
      and @keeps_promoted(old self, file.number)
      and @contents(file.number) == (old self).contents(file.number) + bytes
  } else {
    identical(self, old self)
  }

  if @files.find(file) is :long(at) {
    edit layout = @files.layouts[at]
    Room { address, size } = layout.room
    if bytes.size <= size {
      layout.room = Room { address: address + bytes.size, size: size - bytes.size }
      layout.size += bytes.size
      spec grown = self
      @prefetch(address + bytes.size + cache_line, lines: 6)  // For the next append.
      @image[address..][..bytes.size].copy_from(bytes)
      proof {
        uses_room(old self, grown, file.number, bytes.size)
        keeps_other_contents(old self, grown, file.number)
        if bytes.size > 0 {
          finds_room_span(old self, grown, file.number, bytes.size)
          writes_span(
            grown,
            self,
            file.number,
            (old self).size_of(file.number),
            address,
            bytes.size,
          )
        }
      }

      return true
    }
  }

  false
}

pub fn Store.append(edit self, file: File, bytes: [u8]) {
  proved require @is_valid()
  claim succeeds == (old self).can_write(file, (old self).size_of(file.number), bytes.size)
  claim if fails {
    identical(self, old self)
  } else {
    @edits(old self, file)
      and @crowds(old self)
      and @keeps_promoted(old self, file.number)
      and @contents(file.number) == (old self).contents(file.number) + bytes
  }

  @write(file, @size(file), bytes)
  @note_room(file)
}

inline fn Store.note_room(edit self, file: File) {
  proved require @is_valid()
  claim @is_valid() and @keeps_contents(old self) and @keeps_outlines(old self)

  :long(at) = @files.find(file) else return
  edit layout = @files.layouts[at]
  last = layout.tail.last() else return
  if layout.pin_count > 0 { return }
  proof looks_at_chunk(old self, file.number, head_index)
  block_size = @geometry.block_size
  size = layout.full.size * @geometry.region_size
    + (layout.head.blocks() + last.first + last.size) * block_size
    - layout.size
  layout.room = Room { address: last.end() * block_size - size, size }
  proof finds_room(old self, self, file.number)
}

// Writes `count` bytes by passing each contiguous part of them to `fill`, with its position among
// them. If they're past the file's end, the gap is filled with zeros.
pub inline fn Store.edit_bytes(
  edit self,
  file: File,
  offset: Size,
  count: Size,
  fill: fn(Int, edit [u8]),
) {
  proved require @is_valid()
  claim if fails { identical(self, old self) } else { @edits(old self, file) and @crowds(old self) }

  @reach(file, offset, count)
  var done = 0
  while done < count {
    invariant 0 <= done <= count and @keeps_contents_but(old self, file.number)

    spec before = self
    Span { address, size } = @span_at(file, offset + done, count - done)
    fill(done, edit @image[address..][..size])
    proof writes_span(before, self, file.number, offset + done, address, size)
    done += size
  }
}

// Extends a file for a write of `count` bytes at `offset`, and fills any gap before them with
// zeros.
inline fn Store.reach(edit self, file: File, offset: Size, count: Size) {
  spec was = (old self).contents(file.number)

  proved require @is_valid()
  claim succeeds == (old self).can_write(file, offset, count)
  claim if fails {
    identical(self, old self)
  } else {
    @edits(old self, file)
      and @crowds(old self)
      and @keeps_promoted(old self, file.number)
      and @size_of(file.number)
        == (if count == 0 { was.size } else { max(was.size, offset + count) })
      and every at, byte in @contents(file.number) {
        offset <= at < offset + count or byte == (was.get(at) else 0)
      }
  }

  old_size = @size(file)
  if count == 0 { return }
  if offset + count > old_size { @set_size(file, offset + count) }
  if offset > old_size { @fill_with_zeros(file, old_size, offset) }
}

pub fn Store.resize(edit self, file: File, size: Size) {
  proved require @is_valid()
  claim succeeds == (old self).can_have_size(file, size)
  claim if fails {
    identical(self, old self)
  } else {
    @edits(old self, file)
      and @crowds(old self)
      and @keeps_promoted(old self, file.number)
      and @has_resized_to(old self, file, size)
  }

  old_size = @size(file)
  if size == old_size { return }
  @set_size(file, size)
  @fill_with_zeros(file, old_size, size)
}

// Gives a file the blocks for a new size, and leaves any new bytes for the caller to set.
fn Store.set_size(edit self, file: File, size: Int) {
  proved require @is_valid() and size >= 0
  claim before Space.break_whole_region(allocator, _) { not allocator.has_room() }
  claim succeeds
    == ((old self).can_have_size(file, size) and (old self).layout_of(file.number).pin_count == 0)
  claim if fails { identical(self, old self) } else { @has_set_size(old self, file, size) }

  proof looks_at_chunk(self, file.number, 0)
  proof space.counts_the_room(@space)
  if @is_pinned(file) { fail Error.pinned }
  held = @blocks_for(@size(file))
  needed = @blocks_for(size)
  if needed - held > @space.free_blocks() { fail Error.no_space }

  if @has_head(file.number) { return @resize_with_head(file, size, held, needed) }
  @place_blocks(file, size, held, needed)
  proof keeps_other_contents(old self, self, file.number)
  proof keeps_bytes(old self, self, file.number)
}

fn Store.blocks_for(self, size: Int) -> Int { size.ceil_div(@geometry.block_size) }

fn Store.fill_with_zeros(edit self, file: File, from: Int, to: Int) {
  proved require @is_valid() and from >= 0 and to <= @size_of(file.number)
  claim @keeps_contents_but(old self, file.number)
  claim every i, byte in @contents(file.number) {
    byte == if from <= i < to { 0 } else { (old self).contents(file.number)[i] }
  }

  var at = from
  while at < to {
    invariant from <= at <= max(from, to) and @keeps_contents_but(old self, file.number)

    spec before = self
    Span { address, size } = @span_at(file, at, to - at)
    @image[address..][..size].fill(0)
    proof writes_span(before, self, file.number, at, address, size)
    at += size
  }
}

// Bytes that are together in the image.
data Span { address: Int, size: Int }

// Returns where the file's bytes are from `offset` to the end of their run, up to `limit` of them.
// The file has to have a byte there.
inline fn Store.span_at(self, file: File, offset: Size, limit: Int) -> Span {
  proved require @is_valid()
  claim if offset < @size_of(file.number) and limit > 0 {
    result.size <= limit and @is_span(file.number, offset, result.address, result.size)
  }

  Geometry { block_size, region_size } = @geometry
  layout = match @files.find(file) {
    :vacant => panic("the caller has found the file")
    :short(short) => {
      proof finds_short_span(self, file.number, short)
      return Span {
        address: short.start * block_size + offset,
        size: min(short.size - offset, limit),
      }
    }
    :long(at) => @files.layouts[at]
  }

  most = min(layout.size - offset, limit)
  in_chunks = offset - layout.head.blocks() * block_size
  proof looks_at_chunk(self, file.number, head_index)
  proof orders_runs(self, file.number)

  // Searching in each branch takes fewer instructions than one search of what `runs_of` returns.
  skip = if in_chunks < 0 { Int(offset) } else { in_chunks % region_size }
  run = if in_chunks < 0 {
    layout.head.run_at_byte(skip, block_size)
  } else {
    index = in_chunks / region_size
    match layout.full.get(index) {
      some(:large(region)) => {
        proof finds_large_span(self, file.number, index, region)
        return Span { address: region * region_size + skip, size: min(region_size - skip, most) }
      }
      some(:small(runs)) => runs.run_at_byte(skip, block_size)
      none => layout.tail.run_at_byte(skip, block_size)
    }
  }

  proof finds_run_of_byte(self, file.number, offset, run)
  in_run = skip - run.first * block_size
  Span { address: run.start * block_size + in_run, size: min(run.size * block_size - in_run, most) }
}
