// Records each file's size and where its blocks are. It never chooses blocks or touches data.
//
// Nearly all files are small and in one run. Such a file is short, and is described by its slot
// alone, so that using it misses the cache once. Any other file is long, and has a layout as well.

import ./error { Error }
import ./run_list { RunList }

// A slot is used again after its file is removed, and then has another generation.
pub data File { number: u32, generation: u32 }

// A file that holds a folder's names has an odd generation, and any other has an even one. So the
// test that a file is still there also keeps the two kinds apart, and a lookup needs no other.
pub fn File.is_folder(self) -> Bool { @generation % 2 == 1 }

// A file that isn't pinned, and whose `size` bytes are in one run from block `start` on. It doesn't
// fill a region. If it's empty, it has no blocks.
pub data Short { start: u32 = 0, size: u32 = 0 }

// A long file has its layout's position.
pub type Body = vacant | short(Short) | long(u32)

// A file is cut into chunks of a region's size. A full one is large and has a region to itself,
// unless it missed its promotion.
pub type Chunk = large(u32) | small(RunList)

// Bytes at the end of a file's last block, which an append can use without asking.
pub data Room { address: Int = 0, size: Int = 0 }

// A file has exactly the blocks that its size needs. The rest of its last block is arbitrary.
pub data Layout {
  size: Size = 0,
  // The pins that have yet to be undone.
  pin_count: Size = 0,
  room: Room = Room {},
  // A shifted file's oldest blocks, however many there are. core/head.stet says why they're here.
  head: RunList = RunList.new(),
  // Whether the head's blocks came straight from the tail, and so were never in a full chunk.
  head_awaits_promotion: Bool = false,
  full: List<Chunk> = [],
  // The blocks that follow the full chunks, and are too few to make another.
  tail: RunList = RunList.new(),
}

// Chunks are numbered in the file's order. The full ones count from 0, with the head just before
// them and the tail just after. Those two count as small chunks.
pub const head_index = -1

// Returns the runs of a small chunk.
pub fn Layout.runs_of(self, index: Int) -> edit RunList {
  if index == @full.size { return @tail }
  if index == head_index { return @head }
  match edit @full[index] {
    :small(runs) => runs
    :large(_) => panic("the caller knows that this chunk is small")
  }
}

data Slot { generation: u32, body: Body }

pub type Files {
  slots: List<Slot> = [],
  vacant_slots: List<u32> = [],
  pub layouts: List<Layout> = [],
  vacant_layouts: List<u32> = [],
}

// No two files share a layout, and what's listed as vacant is.
pub spec fn Files.is_valid(self) -> Bool {
  opaque

  (every number, slot in @slots {
    if slot.body is :long(at) {
      at < @layouts.size and every other in 0..number { @slots[other].body != slot.body }
    }
  })
    and (every number in @vacant_slots {
      @slots.get(number) is some(slot) and slot.body is :vacant
    })
    and (every at in @vacant_layouts {
      @layouts.get(at) == Layout {} and every slot in @slots { slot.body != :long(at) }
    })
    and has_no_repeats(@vacant_slots)
    and has_no_repeats(@vacant_layouts)
}

spec fn has_no_repeats(numbers: [u32]) -> Bool {
  every j, later in numbers {
    every i in 0..j { numbers[i] != later }
  }
}

pub spec fn Files.body_of(self, number: Int) -> Body { @slots.get(number)?.body else :vacant }

// Returns -1 if no file has this number.
pub spec fn Files.generation_of(self, number: Int) -> Int {
  if @slots.get(number) is some(slot) and slot.body is not :vacant { slot.generation } else { -1 }
}

// Returns the layout that a file has, or would have if it were long.
pub spec fn Files.layout_of(self, number: Int, block_size: Int) -> Layout {
  opaque

  match @body_of(number) {
    :vacant => Layout {}
    :short(short) => short.layout(block_size)
    :long(at) => @layouts.get(at) else Layout {}
  }
}

pub spec fn Short.layout(self, block_size: Int) -> Layout {
  if @size == 0 or block_size <= 0 { return Layout {} }
  Layout { size: @size, tail: RunList.of(@start, u32(Int(@size).ceil_div(block_size))) }
}

pub spec fn Files.differs_in(self, before: Files, number: Int, block_size: Int) -> Bool {
  @is_valid() and every other: Int {
    other == number
      or (@layout_of(other, block_size) == before.layout_of(other, block_size)
        and @body_of(other) == before.body_of(other)
        and @generation_of(other) == before.generation_of(other))
  }
}

// Is it like `before`, but for what this file's layout holds?
pub spec fn Files.is_edit_of(self, before: Files, number: Int) -> Bool {
  before.body_of(number) is :long(at)
    and @slots == before.slots
    and @vacant_slots == before.vacant_slots
    and @vacant_layouts == before.vacant_layouts
    and @layouts.size == before.layouts.size
    and every other in 0..@layouts.size { other == at or @layouts[other] == before.layouts[other] }
}

pub proof fn edits_one_layout(before: Files, after: Files, number: Int, block_size: Int) {
  require before.is_valid() and after.is_edit_of(before, number)
  claim after.differs_in(before, number, block_size)
}

pub proof fn finds_layout(files: Files, number: Int, block_size: Int) {
  require files.is_valid()
  claim match files.body_of(number) {
    :vacant => files.layout_of(number, block_size) == Layout {}
    :short(short) => files.layout_of(number, block_size) == short.layout(block_size)
    :long(at) =>
      at < files.layouts.size and files.layout_of(number, block_size) == files.layouts[at]
  }
}

pub fn Files.new() -> Files {
  claim result.is_valid() and every number: Int { result.body_of(number) is :vacant }

  Files {}
}

// Adds an empty file.
pub fn Files.add(edit self, is_folder: Bool = false) -> File {
  proved require @is_valid()
  claim every block_size: Int { @differs_in(old self, result.number, block_size) }
  claim (old self).body_of(result.number) is :vacant and @body_of(result.number) == :short(Short {})
  claim @generation_of(result.number) == result.generation and result.is_folder() == is_folder

  number = @vacant_slots.pop() else {
    @slots.push(Slot { generation: 0, body: :vacant })
    u32(@slots.size - 1)
  }

  edit slot = @slots[number]
  slot.body = :short(Short {})
  slot.generation = slot.generation / 2 * 2 + u32(is_folder)
  @file_at(number)
}

// The file has to be short. A slot that has run out of generations is never used again.
pub fn Files.remove(edit self, number: u32) {
  proved require @is_valid() and @body_of(number) is not :vacant
  claim every block_size: Int { @differs_in(old self, number, block_size) }
  claim @body_of(number) is :vacant

  edit slot = @slots[number]
  slot.body = :vacant
  slot.generation = slot.generation.checked_add(2) else return
  @vacant_slots.push(number)
}

pub fn Files.file_at(self, number: u32) -> File {
  File { number, generation: @slots[number].generation }
}

// Returns :vacant if the file has been removed.
pub inline fn Files.find(self, file: File) -> Body {
  slot = @slots.get(file.number) else return :vacant
  if slot.generation == file.generation { slot.body } else { :vacant }
}

pub inline fn Files.size(self, file: File) -> Size {
  match @find(file) {
    :vacant => fail Error.missing
    :short(short) => short.size
    :long(at) => @layouts[at].size
  }
}

pub fn Files.is_short(self, number: u32) -> Bool { @slots[number].body is :short(_) }

pub fn Files.set_short(edit self, number: u32, short: Short) {
  proved require @is_valid() and @body_of(number) is not :vacant
  claim every block_size: Int { @differs_in(old self, number, block_size) }
  claim @body_of(number) == :short(short)
    and @generation_of(number) == (old self).generation_of(number)

  @slots[number].body = :short(short)
}

pub fn Files.layout(self, number: u32) -> edit Layout {
  :long(at) = @slots[number].body else panic("the caller has lengthened the file")
  @layouts[at]
}

// Readies a file to be resized, moved or pinned. It gets a layout if it hasn't got one, and it
// loses its room, which would be out of date.
pub inline fn Files.lengthen(edit self, number: u32, block_size: Int) {
  proved require @is_valid() and block_size > 0
  claim @differs_in(old self, number, block_size) and @body_of(number) is :long(_)
  claim @generation_of(number) == (old self).generation_of(number)
  claim @layout_of(number, block_size)
    == Layout { ..(old self).layout_of(number, block_size), room: Room {} }

  :short(short) = @slots[number].body else {
    @layout(number).room = Room {}
    return
  }

  at = @vacant_layouts.pop() else {
    @layouts.push(Layout {})
    u32(@layouts.size - 1)
  }

  edit layout = @layouts[at]
  layout.size = short.size
  blocks = Int(short.size).ceil_div(block_size)
  if blocks > 0 { layout.tail = RunList.of(short.start, u32(blocks)) }
  @slots[number].body = :long(at)
}

// Drops a file's layout, if the file can do without it.
pub inline fn Files.shorten(edit self, number: u32) {
  proved require @is_valid()
  claim every block_size: Int { @differs_in(old self, number, block_size) }
  claim @generation_of(number) == (old self).generation_of(number)
  claim identical(self, old self)
    or ((old self).body_of(number) is :long(at)
      and (old @layouts).get(at) is some(was)
      and was.full.is_empty()
      and was.head.blocks() == 0
      and was.tail.runs().size <= 1
      and @body_of(number) is :short(short)
      and short.size == was.size
      and every run in was.tail.runs() { short.start == run.start })

  :long(at) = @slots[number].body else return
  layout = @layouts[at]
  if layout.pin_count > 0 or not layout.full.is_empty() or layout.tail.count() > 1 { return }
  if layout.head.blocks() > 0 { return }
  size = u32.of(layout.size) else return
  @slots[number].body = :short(Short { start: layout.tail.only()?.start else 0, size })
  @layouts[at] = Layout {}
  @vacant_layouts.push(at)
}
