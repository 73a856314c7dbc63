// Feeds a busy chip by scanlines for ten minutes, reads once a frame, and asks whether the sound
// has settled after each line, or after each edge. Either has to take a few seconds at most.

import doorbell { Buffer, clock_rate }

const line = 228
const time_limit = 40s  // The gate doesn't optimize scripts, so each takes up to 10 s there.

fn is_quick(asks_after_edges: Bool) -> Bool {
  start = Clock.monotonic()
  var buffer = Buffer.new(clock_rate, 48_000, capacity: 1024), block = [i16(0); 1024]
  var next_flip = 0, count = 0, times_settled = 0
  for _ in 0..36_000 {
    for _ in 0..262 {
      while next_flip < line {
        target = if buffer.level > 0 { -8000 } else { 8000 }
        buffer.add_edge(next_flip, target - buffer.level)
        next_flip += 54
        if asks_after_edges { times_settled += Int(buffer.is_settled()) }
      }

      buffer.advance(line)
      next_flip -= line
      times_settled += Int(buffer.is_settled())
    }

    count += buffer.read(edit block)
    if Clock.monotonic() - start > time_limit { break }
  }

  Console.print("{count} samples, settled {times_settled} times, in {Clock.monotonic() - start}")
  count == 28_837_130 and times_settled == 0
}

fn main() -> u8 {
  passed = [is_quick(asks_after_edges: false), is_quick(asks_after_edges: true)]
  if passed.has(false) { 1 } else { 0 }
}
