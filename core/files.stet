// Records each file's size and where its blocks are. It never chooses blocks or touches data.
//
// Nearly all files are small and in one run. Such a file is short, and is described by its slot
// alone, so that using it misses the cache once. Any other file is long, and has a layout as well.

import ./error { Error }

// A slot is used again after its file is removed, and then has another generation.
pub data File { number: u32, generation: u32 }

// A file that isn't pinned, and whose `size` bytes are in one run from block `start` on. It doesn't
// fill a region. If it's empty, it has no blocks.
pub data Short { start: u32 = 0, size: u32 = 0 }

// A long file has its layout's position.
pub type Body = vacant | short(Short) | long(u32)

// A run that holds a chunk's blocks from the `first` on.
pub data Extent { first: u32, start: u32, size: u32 }

pub fn Extent.end(self) -> Int { Int(@start) + @size }

// A file is cut into chunks of a region's size. A full one is large and has a region to itself,
// unless it missed its promotion.
pub type Chunk = large(u32) | small(List<Extent>)

// Bytes at the end of a file's last block, which an append can use without asking.
pub data Room { address: Int = 0, size: Int = 0 }

// A file has exactly the blocks that its size needs. The rest of its last block is arbitrary.
pub data Layout {
  size: Size = 0,
  pins: Size = 0,
  room: Room = Room {},
  full: List<Chunk> = [],
  // The blocks that follow the full chunks, and are too few to make another.
  tail: List<Extent> = [],
}

// Returns the runs of a small chunk. The tail counts as the chunk after the full ones.
pub fn Layout.runs_of(self, index: Int) -> edit List<Extent> {
  if index == @full.size { return @tail }
  match edit @full[index] {
    :small(runs) => runs
    :large(_) => panic("the caller knows that this chunk is small")
  }
}

data Slot { generation: u32, body: Body }

pub type Files {
  slots: List<Slot> = [],
  vacant_slots: List<u32> = [],
  pub layouts: List<Layout> = [],
  vacant_layouts: List<u32> = [],
}

pub fn Files.new() -> Files { Files {} }

// Adds an empty file.
pub fn Files.add(edit self) -> File {
  number = @vacant_slots.pop() else {
    @slots.push(Slot { generation: 0, body: :vacant })
    u32(@slots.size - 1)
  }

  @slots[number].body = :short(Short {})
  @file_at(number)
}

// The file has to be short. A slot that has run out of generations is never used again.
pub fn Files.remove(edit self, number: u32) {
  edit slot = @slots[number]
  slot.body = :vacant
  if slot.generation == u32.max_value() { return }
  slot.generation += 1
  @vacant_slots.push(number)
}

pub fn Files.file_at(self, number: u32) -> File {
  File { number, generation: @slots[number].generation }
}

// Returns :vacant if the file has been removed.
pub inline fn Files.find(self, file: File) -> Body {
  slot = @slots.get(file.number) else return :vacant
  if slot.generation == file.generation { slot.body } else { :vacant }
}

pub inline fn Files.size(self, file: File) -> Size {
  match @find(file) {
    :vacant => fail Error.missing
    :short(short) => short.size
    :long(at) => @layouts[at].size
  }
}

pub fn Files.is_short(self, number: u32) -> Bool { @slots[number].body is :short(_) }

pub fn Files.set_short(edit self, number: u32, short: Short) { @slots[number].body = :short(short) }

pub fn Files.layout(self, number: u32) -> edit Layout {
  :long(at) = @slots[number].body else panic("the caller has lengthened the file")
  @layouts[at]
}

// Readies a file to be resized, moved or pinned. It gets a layout if it hasn't got one, and it
// loses its room, which would be out of date.
pub fn Files.lengthen(edit self, number: u32, block_size: Int) {
  :short(short) = @slots[number].body else {
    @layout(number).room = Room {}
    return
  }

  at = @vacant_layouts.pop() else {
    @layouts.push(Layout {})
    u32(@layouts.size - 1)
  }

  edit layout = @layouts[at]
  layout.size = short.size
  blocks = Int(short.size).ceil_div(block_size)
  if blocks > 0 {
    layout.tail.push(Extent { first: 0, start: short.start, size: u32(blocks) })
  }

  @slots[number].body = :long(at)
}

// Drops a file's layout, if the file can do without it.
pub fn Files.shorten(edit self, number: u32) {
  :long(at) = @slots[number].body else return
  layout = @layouts[at]
  if layout.pins > 0 or not layout.full.is_empty() or layout.tail.size > 1 { return }
  size = u32.of(layout.size) else return
  @set_short(number, Short { start: layout.tail.first()?.start else 0, size })
  @layouts[at] = Layout {}
  @vacant_layouts.push(at)
}
