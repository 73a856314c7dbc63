// Puts ten minutes of a note in one buffer, and reads it out in blocks until it has settled. That
// has to take only seconds.

import doorbell { Buffer, clock_rate }

const sample_rate = 48_000
const seconds = 600

fn main() -> u8 {
  start = Clock.monotonic()
  var buffer = Buffer.new(clock_rate, sample_rate, capacity: seconds * sample_rate)
  for clock in 0..seconds * clock_rate by 4068 {
    buffer.add_edge(clock, if buffer.level == 0 { 9000 } else { -9000 })
  }

  var block = [i16(0); 800], count = 0
  while not buffer.is_settled() and Clock.monotonic() - start < 20s {
    buffer.advance(buffer.clocks_until(block.size))
    count += buffer.read(edit block)
  }

  Console.print("read {count} samples in {Clock.monotonic() - start}")
  is_all_read = seconds * sample_rate <= count <= seconds * sample_rate + block.size
  if buffer.is_settled() and is_all_read and block.last() == i16(buffer.level) { 0 } else { 1 }
}
