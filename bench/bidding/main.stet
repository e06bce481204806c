// Times 60 days of a bidding server's work on a volume of 2 GiB.

import io
import ./load { Server }

fn main() {
  start = Clock.monotonic()
  var server = Server.new(seed: 1)
  filled = Clock.monotonic()
  for _ in 0..60 { server.run_day() }
  end = Clock.monotonic()

  usage = server.volume.usage()
  Console.print(
    "{server.files_made} small files made, {server.files_removed} removed, "
      + "{usage.moved_bytes >> 20} MiB moved, {usage.cleared_regions} regions cleared, "
      + "digest {server.digest}"
  )

  // The times go to standard error, so that every run prints the same output.
  times = server.times
  io.print_error(
    "{(end - start).ms()} ms: first filling {(filled - start).ms()}, making {times.making.ms()}, "
      + "removing {times.removing.ms()}, logs {times.logging.ms()}, "
      + "tables {times.streaming.ms()}, lookups {times.looking_up.ms()}"
  )
}
