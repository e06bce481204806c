import wholefs { File, Piece, Volume }
import ./units { kib, mib }

// No two blocks of this are alike.
pub fn numbered_bytes(size: Size) -> List<u8> {
  var bytes = List<u8>()
  for word in 0..size / 4 { bytes.put_le32(u32(word)) }
  bytes
}

// Returns a full volume of three regions, and a file that has three blocks apart. Without it, they
// have 7, 6 and 8 live blocks. The first holds a to g, the second h to o, and the third p to w.
pub fn three_regions(pinned: [Str]) -> (Volume, File) {
  var volume = Volume.new(1536, block_size: 64, region_size: 512)
  file = volume.create("T")
  for letter in "abcdefghijklmnopqrstuvw".chars {
    volume.write(volume.create("{letter}"), 0, "{letter}".repeat(64))
  }

  for name in ["c", "j", "m"] { volume.remove(name) }
  for name in pinned { _ = volume.pin(volume.open(name)) }
  volume.write(file, 0, numbered_bytes(192))
  expect volume.mapping(file).size == 3 and volume.usage().free_bytes == 0
  (volume, file)
}

// Returns a volume of 512 MiB, and the 16,000 files of 32 KiB that were made on it. The odd ones
// have been removed, and every 32nd is pinned.
pub fn pinned_clutter(is_lasting: Bool) -> (Volume, List<File>) {
  var volume = Volume.new(512 * mib)
  files = List.filled_by(16_000, n => {
    file = volume.create("s{n}")
    volume.append(file, clutter_text(n))
    file
  })

  for n in 1..files.size by 2 { volume.remove("s{n}") }
  for n in 0..files.size by 32 { _ = volume.pin(files[n], is_lasting) }
  (volume, files)
}

pub fn clutter_text(number: Int) -> Text { number.zero_pad(8).repeat(4 * kib) }

pub fn contents_of(volume: Volume) -> List<(Text, List<u8>)> {
  volume.list("").map(name => (copy name, volume.read_all(volume.open(name))))
}

pub fn mapping_of(volume: Volume, name: Str) -> List<Piece> { volume.mapping(volume.open(name)) }
