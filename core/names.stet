// A hash table of a folder's names that doesn't hold the names. It says where each one is in the
// folder's file, so a lookup reads one slot, where a Map would follow three pointers.
//
// The hash has no secret seed, so someone could choose names that collide. The table refuses a name
// that would be far from its first slot, and the folder keeps those in a Map.

const max_probes = 48
const min_slots = 4

// What a name refers to. Files and folders are numbered separately.
pub data Target { number: u32, is_folder: Bool }

// A name's hash.
pub type Tag = u32 where it < 1 << 31

// The tag shares its word with `is_folder`, so that a slot is 16 bytes.
pub type Slot { kind_and_tag: u32, number: u32, pub readonly offset: u32, pub readonly hint: u32 }

pub fn Slot.new(tag: Tag, offset: u32, target: Target) -> Slot {
  Slot { kind_and_tag: (tag << 1) | u32(target.is_folder), number: target.number, offset, hint: 0 }
}

fn Slot.tag(self) -> Tag { @kind_and_tag >> 1 }

pub fn Slot.target(self) -> Target {
  Target { number: @number, is_folder: (@kind_and_tag & 1) == 1 }
}

const blank = Slot { kind_and_tag: 0, number: 0, offset: 0, hint: 0 }

pub type Names {
  // A byte of each slot's tag, or 0 if it's empty. These tend to stay in the cache, so a search for
  // a new name seldom waits for memory.
  marks: List<u8> = [],
  pub readonly slots: List<Slot> = [],
  pub readonly count: Size = 0,
}

pub fn Names.new() -> Names { Names {} }

pub inline fn tag_of(name: [u8]) -> Tag {
  var hash = u64(name.size), rest = name
  while rest.size > 8 {
    hash = scramble(hash ^ rest.load_le64(0))
    rest = rest[8..]
  }

  u32(scramble(scramble(hash ^ rest.load_le64_padded())) >> 33)
}

fn scramble(word: u64) -> u64 {
  odd: u64 = 0x9e37_79b9_7f4a_7c15
  (word *% odd) ^ word.mul_high(odd)
}

fn mark_of(tag: Tag) -> u8 { u8.wrap(tag) | 1 }

// Returns the position of the slot that has this tag and passes the test.
pub inline fn Names.find(self, tag: Tag, is_match: fn(Slot) -> Bool) -> Int? {
  if @count == 0 { return none }
  var at = @first_position(tag)
  @slots.prefetch(at)
  for _ in 0..max_probes {
    if @marks[at] == mark_of(tag) and @slots[at].tag() == tag and is_match(@slots[at]) { return at }
    if @marks[at] == 0 { break }
    at = @after(at)
  }

  none
}

// Returns the slot's position, or none if no empty one is near enough. The table mustn't be
// crowded.
pub fn Names.add(edit self, slot: Slot) -> Int? {
  var at = @first_position(slot.tag())
  for _ in 0..max_probes {
    if @marks[at] == 0 {
      @marks[at] = mark_of(slot.tag())
      @slots[at] = slot
      @count += 1
      return at
    }

    at = @after(at)
  }

  none
}

// Empties a slot, and moves later ones back so that no search stops short of them.
pub fn Names.remove(edit self, position: Int) {
  var gap = position, at = @after(position)
  while @marks[at] != 0 and @distance(gap, at) < max_probes {
    if @distance(@first_position(@slots[at].tag()), at) >= @distance(gap, at) {
      @marks[gap] = @marks[at]
      @slots[gap] = @slots[at]
      gap = at
    }

    at = @after(at)
  }

  @marks[gap] = 0
  @slots[gap] = blank
  @count -= 1
}

pub fn Names.repoint(edit self, position: Int, number: u32) { @slots[position].number = number }

// Does nothing if the file is no longer in that slot.
pub fn Names.set_hint(edit self, position: Int, number: u32, hint: u32) {
  if edit @slots.get(position) is some(slot) and slot.number == number { slot.hint = hint }
}

pub inline fn Names.move_offsets(edit self, new_offset: fn(Size) -> u32) {
  for edit slot in @slots { slot.offset = new_offset(slot.offset) }
}

pub fn Names.is_crowded(self) -> Bool { 2 * (@count + 1) > @slots.size }

pub fn Names.is_sparse(self) -> Bool { 8 * @count < @slots.size and @slots.size > min_slots }

// Makes the table a third full, and returns the slots that it refused.
pub fn Names.resize(edit self) -> List<Slot> {
  size = max(3 * @count, min_slots)
  marks = replace(edit @marks, List.filled(size, u8(0)))
  slots = replace(edit @slots, List.filled(size, blank))
  @count = 0
  var refused = List<Slot>()
  for at, slot in slots {
    if marks[at] != 0 and @add(slot) is none { refused.push(slot) }
  }

  refused
}

fn Names.first_position(self, tag: Tag) -> Int { Int((u64(tag) << 33).mul_high(u64(@marks.size))) }

fn Names.after(self, position: Int) -> Int {
  if position + 1 == @marks.size { 0 } else { position + 1 }
}

fn Names.distance(self, from: Int, to: Int) -> Int {
  if to < from { to - from + @marks.size } else { to - from }
}
