// Gets the image's memory ready before it's needed. Nothing here changes an answer.

part of store

const cache_line = 64
const page = 4096
const huge_page = 2 << 20
const most_bytes_ahead = 64 << 20

// The image takes up memory only as it's used. When a filling volume reaches the end of what it
// has, this takes an eighth more, on all cores.
//
// The runtime puts a list of zeros in huge pages only if the program has a parallel loop. So
// without this one, most reads would also miss the TLB.
inline fn Store.touch_ahead(edit self) {
  proved require @has_sound_parts() and @is_balanced()
  claim @keeps_chunks(old self)

  from = @space.regions_ever_used * @geometry.region_size
  if from <= @touched_bytes { return }
  @touched_bytes = min(from + min(from / 8, most_bytes_ahead), @image.size)
  touch_zeros(edit @image[from..@touched_bytes])
  proof {
    space.unused_regions_are_free(@space)
    first = @space.regions_ever_used * @space.region_blocks
    keeps_blocks_outside(old @image, @image, @geometry.block_size, first, first + @image.size)
    spares_held_blocks(old self, self)
  }
}

fn touch_zeros(edit zeros: [u8]) {
  zeros.parallel_chunks(huge_page, (_, edit part) => {
    for at in 0..part.size by page { part[at] = 0 }
  })
}

// Returns a hint of where a file starts. A wrong or stale one only wastes a prefetch.
pub fn Store.hint_for(self, file: File) -> u32 {
  match @files.find(file) {
    :vacant => 0
    :short(short) => short.start
    :long(at) => @files.layouts[at].tail.first()?.start else 0
  }
}

pub inline fn Store.prefetch_file(self, hint: u32) {
  @prefetch(hint * @geometry.block_size, lines: 8)
}

inline fn Store.prefetch(self, address: Int, lines: Int) {
  for line in 0..lines { @image.prefetch(address + line * cache_line) }
}
