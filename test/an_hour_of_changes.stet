// Changes the rates in every frame for an hour. That has to keep exact time, keep a device's queue
// filled, and take only seconds, even in a large buffer.

import doorbell { Buffer, choose_sample_rate }

const clock_rate = 1_789_773
const frame = 29_781
const frames = 216_000

fn samples_made(capacity: Int) -> Int {
  var buffer = Buffer.new(clock_rate, 48_000, capacity), samples = [i16(0); 1024], total = 0
  for number in 0..frames {
    buffer.set_rates(clock_rate, [47_760, 48_240, 48_001][number % 3])
    buffer.advance(frame)
    total += buffer.read(edit samples)
  }

  total
}

data Queue { least: Int, most: Int, last: Int }

fn feed_device() -> Queue {
  var buffer = Buffer.new(clock_rate, 48_000, capacity: 1024), samples = [i16(0); 1024]
  var queued = 2048, least = queued, most = queued
  for _ in 0..frames {
    buffer.set_rates(clock_rate, choose_sample_rate(48_000, queued, wanted: 2048))
    buffer.advance(frame)
    queued += buffer.read(edit samples) - 800
    least = min(least, queued)
    most = max(most, queued)
  }

  Queue { least, most, last: queued }
}

fn main() -> u8 {
  start = Clock.monotonic()
  totals = [1024, 1 << 24].map(capacity => samples_made(capacity))
  queue = feed_device()
  took = Clock.monotonic() - start
  Console.print("made {totals} samples, and kept {queue}, in {took}")
  keeps_time = totals.all(total => total == 172_519_952)
  if keeps_time and queue == Queue { least: 1373, most: 2048, last: 1374 } and took < 20s {
    0
  } else {
    1
  }
}
