// Grows a buffer to record ten minutes of a note, reads that out, and shrinks the buffer again. The
// process has to get its memory back each time, and it all has to take only seconds.

import doorbell { Buffer, clock_rate }
import runtime
import tasks
import ./support/long_note { add_long_note }

const sample_rate = 48_000
const seconds = 600
const recorded = seconds * sample_rate
const leeway = 4 << 20  // In bytes, for the allocator's own use.

fn resident_bytes() -> Int {
  _ = tasks.sleep(50ms)  // The runtime only measures every 10 ms.
  runtime.read(:resident) else panic("a native build knows its resident memory")
}

fn main() -> u8 {
  start = Clock.monotonic()
  var buffer = Buffer.new(clock_rate, sample_rate, capacity: 1024), block = [i16(0); 800]
  at_first = resident_bytes()
  for _ in 0..3 {
    buffer.set_capacity(recorded)
    add_long_note(edit buffer, seconds)
    buffer.advance(seconds * clock_rate)

    // Moving the recording mustn't write the new room, or the half that's only for leaps.
    buffer.set_capacity(2 * recorded)
    held = resident_bytes() - at_first
    var count = 0
    while buffer.ready() > 0 { count += buffer.read(edit block) }

    buffer.set_capacity(1024)
    left = resident_bytes() - at_first
    Console.print("{count} samples took {held} bytes, and left {left}")
    if count != recorded or (held - 4 * recorded).abs() > leeway or left > leeway { return 1 }
  }

  if Clock.monotonic() - start < 20s { 0 } else { 1 }
}
