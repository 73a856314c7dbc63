// Checks the level that README.md says is safe from clipping.

import random
import ./buffer { Buffer }
import ./helpers { play }
import ./response { phases, taps }

const safe_level = 18_000

fn is_clipped(sample: i16) -> Bool { sample == i16.min_value() or sample == i16.max_value() }

// A note of 12.4 kHz with a duty of a quarter, which ends by staying low.
fn pulses(level: Int) -> List<i16> {
  var buffer = Buffer.new(1_789_773, 48_000, capacity: 1024)
  for period in 0..139 {
    buffer.add_edge(144 * period, level - buffer.level)
    buffer.add_edge(144 * period + 36, -2 * level)
  }

  play(edit buffer, 600)
}

test "narrow pulses at the safe level don't clip" {
  samples = pulses(safe_level)
  expect samples.count(is_clipped) == 0
  expect samples.max() == 9861 and samples.min() == -25_829
}

test "louder pulses may clip" {
  expect pulses(23_000).count(is_clipped) == 1 and pulses(25_000).count(is_clipped) == 77
}

// The loudest sample that any wave within a level can make, or with a negative level the lowest.
//
// A sample is the sum, over each phase before it, of the wave there times how far the step climbs
// in that phase. So it's loudest if the wave is high wherever the step climbs, and low wherever it
// falls. Here a clock lasts one phase, and the sample in question is the last that's returned.
fn worst_wave(level: Int) -> List<i16> {
  var buffer = Buffer.new(48_000 * phases, 48_000, capacity: 100)
  for clock in 0..taps * phases {
    climb = step_height(clock) - step_height(clock + 1)
    if climb != 0 { buffer.add_edge(clock, level * climb.sign() - buffer.level) }
  }

  play(edit buffer, taps)
}

// How far a step that starts on this clock has risen by that sample.
fn step_height(clock: Int) -> Int {
  response.at(clock % phases)[..taps - clock / phases].sum(rise => Int(rise))
}

test "the worst of all waves at the safe level doesn't clip" {
  sign = each(1, -1)
  samples = worst_wave(sign * safe_level)
  expect not samples.any(is_clipped)
  expect samples.last() == i16(sign * 31_588) and samples.all(sample => Int(sample).abs() <= 31_588)
}

// Flips about 1.25 samples apart are in step with the filter's ripple.
test "no wave within the safe level clips, at any sample rates and a steady clock" (seed: u32) {
  var rng = random.new(seed), buffer = Buffer.new(rng.between(1_000_000, 8_000_000), 48_000, 100)
  var samples = [i16(0); 100]
  for _ in 0..300 {
    if rng.chance(0.05) {
      buffer.set_rates(buffer.clock_rate(), rng.between(8000, 96_000))
    }

    flipped = if buffer.level > 0 { -safe_level } else { safe_level }
    target = if rng.chance(0.9) { flipped } else { rng.between(-safe_level, safe_level) }
    buffer.add_edge(0, target - buffer.level)
    buffer.advance(rng.below(3 * buffer.clock_rate() / buffer.sample_rate()))
    count = buffer.read(edit samples)
    expect not samples[..count].any(is_clipped)
  }
}
