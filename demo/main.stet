// Clutters every region of a small volume, and then maps a lookup table on it.

import wholefs { Volume }

fn main() {
  var volume = Volume.new(16 << 20)  // Eight regions of 2 MiB, in blocks of 4 KiB.

  // Logs fill the volume, and three in four are then removed.
  volume.make_folder("logs")
  for n in 0..1000 {
    volume.append(volume.create("logs/{n}"), "bid\n".repeat(4096))
  }

  for n in 0..1000 {
    if n % 4 != 0 { volume.remove("logs/{n}") }
  }

  Console.print("whole regions left: {volume.usage().whole_regions}")

  prices = volume.create("prices")
  volume.append(prices, "0.25\n".repeat(1 << 20))

  // While the table is pinned, its pieces stay where they are.
  for piece in volume.pin(prices) {
    kind = if piece.is_large { "large" } else { "small" }
    lines = volume.view(piece).count(byte => byte == '\n')
    Console.print("{kind}: {piece.size >> 10} KiB at {piece.address >> 10} KiB, {lines} prices")
  }

  volume.unpin(prices)
  Console.print("regions cleared: {volume.usage().cleared_regions}")
}
