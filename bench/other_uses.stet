// Times the uses that README.md gives a cost for, and that the other two benchmarks leave out.

import doorbell { Buffer, clock_rate }
import random

const sample_rate = 48_000
const seconds = 600

fn report<E>(name: Str, work: fn() -> Int fails E) fails E {
  start = Clock.monotonic()
  checksum = work()
  Console.print("{name}: {Clock.monotonic() - start} (checksum {checksum})")
}

// Two busy voices in opposite phase, fed in scanlines of 228 clocks and read once a frame.
fn opposite_voices() -> Int {
  var buffer = Buffer.new(clock_rate, sample_rate, capacity: 1024), block = [i16(0); 1024]
  var next_flip = 0, delta = 9000, checksum = 0
  for _ in 0..60 * seconds {
    for _ in 0..262 {
      flips = (228 - next_flip).ceil_div(54)
      for first in [delta, -delta] {
        for flip in 0..flips {
          buffer.add_edge(next_flip + 54 * flip, if flip % 2 == 0 { first } else { -first })
        }
      }

      if flips % 2 == 1 { delta = -delta }
      next_flip += 54 * flips - 228
      buffer.advance(228)
    }

    checksum += buffer.read(edit block)
  }

  checksum
}

fn scattered_edges() -> Int {
  var buffer = Buffer.new(clock_rate, sample_rate, capacity: seconds * sample_rate)
  var rng = random.new(1), block = [i16(0); 800], checksum = 0
  for _ in 0..5_000_000 {
    buffer.add_edge(rng.below(seconds * clock_rate), rng.between(-9, 9))
  }

  buffer.advance(seconds * clock_rate)
  while buffer.read(edit block) > 0 { checksum += block[0] }
  checksum
}

fn changes_of_rates() -> Int {
  var buffer = Buffer.new(clock_rate, sample_rate, capacity: 1024), checksum = 0
  for change in 0..10_000_000 {
    buffer.set_rates(clock_rate, sample_rate + change % 100)
    checksum += buffer.room()
  }

  checksum
}

fn changes_of_capacity() -> Int {
  var buffer = Buffer.new(clock_rate, sample_rate, capacity: 1_000_000)
  buffer.add_edge(buffer.room(), 1)
  for change in 1..=100 { buffer.set_capacity(1_000_000 + change) }
  buffer.room()
}

fn main() {
  report("ten minutes of two voices that cancel", opposite_voices)
  report("five million edges, scattered over ten minutes", scattered_edges)
  report("ten million changes of rates", changes_of_rates)
  report("a hundred changes of capacity, with an edge a million samples ahead", changes_of_capacity)
}
