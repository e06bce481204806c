// Times 50,000 lasting pins on a volume of 1 GiB. They may take two seconds, and need far less.

import wholefs { Volume }

fn main() {
  var volume = Volume.new(1 << 30)
  files = List.filled_by(200_000, n => {
    file = volume.create("s{n}")
    volume.resize(file, 4096)
    file
  })

  start = Clock.monotonic()
  for n in 0..files.size by 4 { _ = volume.pin(files[n], is_lasting: true) }
  taken = Clock.monotonic() - start
  if taken >= 2s { panic("the pins took {taken}") }
}
