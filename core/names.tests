// These tags crowd the end of the table, so that searches wrap round, and some are equal.
const tags: [Tag; 6] = [0, 1, 0x4000_0000, 0x7000_0000, 0x7000_0000, 0x7fff_ffff]
const target = Target { number: 0, is_folder: false }
type Name = Int where 0 <= it < 24

fn Names.position_of(self, name: Name) -> Int? {
  @find(tags[name % 6], slot => slot.offset == name)
}

test "it finds the names that a plain list has" (steps: List<Name>) {
  var index = Names.new(), present = List.filled(24, false)
  for name in steps {
    if index.position_of(name) is some(at) {
      index.remove(at)
      if index.is_sparse() { expect index.resize().is_empty() }
    } else {
      if index.is_crowded() { expect index.resize().is_empty() }
      expect index.add(Slot.new(tags[name % 6], u32(name), target)) is not none
    }

    present[name] = not present[name]
    expect List.filled_by(24, other => index.position_of(other) is not none) == present
    expect index.count == present.count(is_present => is_present)
  }
}

test "it refuses a name that it would take too long to find" {
  var index = Names.new()
  for offset in 0..=max_probes {
    if index.is_crowded() { expect index.resize().is_empty() }
    expect (index.add(Slot.new(1, u32(offset), target)) is none) == (offset == max_probes)
  }

  index.remove(0)
  expect index.find(1, slot => slot.offset == max_probes - 1) == max_probes - 2
}
