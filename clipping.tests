// Checks the level that README.md says is safe from clipping.

import ./buffer { Buffer }

const safe_level = 25_000

fn is_clipped(sample: i16) -> Bool { sample == i16.min_value() or sample == i16.max_value() }

fn play(edit buffer: Buffer, count: Size) -> List<i16> {
  var samples = List.filled(count, i16(0))
  buffer.advance(buffer.clocks_until(count))
  _ = buffer.read(edit samples)
  samples
}

// A note of 12.4 kHz with a duty of a quarter, which ends by staying low.
fn pulses(level: Int) -> List<i16> {
  var buffer = Buffer.new(1_789_773, 48_000, capacity: 1024)
  for period in 0..139 {
    buffer.add_edge(144 * period, level - buffer.level)
    buffer.add_edge(144 * period + 36, -2 * level)
  }

  play(edit buffer, 600)
}

test "narrow pulses at the safe level don't clip" {
  expect pulses(safe_level).count(is_clipped) == 0
}
