// A hash table of a folder's names that doesn't hold the names. It says where each one is in the
// folder's file, so a lookup reads one slot, where a Map would follow three pointers.
//
// The hash has no secret seed, so someone could choose names that collide. The table refuses a name
// that would be far from its first slot, and the folder keeps those in a Map.

const max_probes = 48
const min_slots = 4

// `tag` is the name's hash, and is 0 if the slot is empty.
pub data Slot {
  tag: u32 = 0,
  offset: u32 = 0,
  number: u32 = 0,
  is_folder: Bool = false,
  hint: u32 = 0,
}

pub type Names { pub readonly slots: List<Slot> = [], pub readonly count: Size = 0 }

pub fn Names.new() -> Names { Names {} }

// This is never 0.
pub inline fn tag_of(name: [u8]) -> u32 {
  var hash = u64(name.size), rest = name
  while rest.size > 8 {
    hash = scramble(hash ^ rest.load_le64(0))
    rest = rest[8..]
  }

  max(u32.wrap(scramble(hash ^ rest.load_le64_padded())), 1)
}

fn scramble(word: u64) -> u64 {
  odd: u64 = 0x9e37_79b9_7f4a_7c15
  (word *% odd) ^ word.mul_high(odd)
}

// Returns the position of the slot that has this tag and passes the test.
pub inline fn Names.find(self, tag: u32, is_match: fn(Slot) -> Bool) -> Int? {
  if @count == 0 { return none }
  for probe in 0..max_probes {
    at = @wrap(tag + probe)
    slot = @slots[at]
    if slot.tag == tag and is_match(slot) { return at }
    if slot.tag == 0 { break }
  }

  none
}

// Returns the slot's position, or none if no empty one is near enough. The table mustn't be
// crowded.
pub fn Names.add(edit self, slot: Slot) -> Int? {
  for probe in 0..max_probes {
    at = @wrap(slot.tag + probe)
    if @slots[at].tag != 0 { continue }
    @slots[at] = slot
    @count += 1
    return at
  }

  none
}

// Empties a slot, and moves later ones back so that no search stops short of them.
pub fn Names.remove(edit self, position: Int) {
  var gap = position, distance = 1
  while distance < max_probes {
    at = @wrap(gap + distance)
    slot = @slots[at]
    if slot.tag == 0 { break }
    if @wrap(at - slot.tag) >= distance {
      @slots[gap] = slot
      (gap, distance) = (at, 0)
    }

    distance += 1
  }

  @slots[gap] = Slot {}
  @count -= 1
}

pub fn Names.repoint(edit self, position: Int, number: u32) { @slots[position].number = number }

pub fn Names.set_hint(edit self, position: Int, hint: u32) { @slots[position].hint = hint }

pub inline fn Names.move_offsets(edit self, new_offset: fn(Size) -> u32) {
  for edit slot in @slots { slot.offset = new_offset(slot.offset) }
}

pub fn Names.is_crowded(self) -> Bool { 4 * @count >= 3 * @slots.size }

pub fn Names.is_sparse(self) -> Bool { 8 * @count < @slots.size and @slots.size > min_slots }

// Makes the table between a quarter and a half full, and returns the slots that it refused.
pub fn Names.resize(edit self) -> List<Slot> {
  var size = min_slots
  while size < 2 * @count { size *= 2 }
  before = replace(edit @slots, List.filled(size, Slot {}))
  @count = 0
  before.filter(slot => slot.tag != 0 and @add(slot) is none)
}

// The number of slots is a power of two.
fn Names.wrap(self, position: Int) -> Int { position & (@slots.size - 1) }
