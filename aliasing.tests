// Listens for false tones. A square wave should come out as just its odd harmonics below half the
// sample rate, so these tests take those away and measure all that's left.

import math { tau }
import ./buffer { Buffer }

const clock_rate = 3_579_545
const amplitude = 20_000
const length = 4096
const settling = 64

fn band_limited(half_period: Int, sample_rate: Int) -> List<F64> {
  var buffer = Buffer.new(clock_rate, sample_rate, settling + length), level = 0
  clocks = buffer.clocks_until(settling + length)
  for edge in 0..clocks / half_period + 1 {
    target = if edge % 2 == 0 { amplitude } else { -amplitude }
    buffer.add_edge(edge * half_period, target - level)
    level = target
  }

  var samples = List.filled(settling + length, i16(0))
  buffer.advance(clocks)
  _ = buffer.read(edit samples)
  samples[settling..].map(sample => F64(sample))
}

fn simply_sampled(half_period: Int, sample_rate: Int) -> List<F64> {
  List.filled_by(length, at => {
    F64(if at * clock_rate / sample_rate / half_period % 2 == 0 { amplitude } else { -amplitude })
  })
}

// A Hann window cubed, which keeps one harmonic from leaking into the measurement of another.
const window: List<F64> =
  List.filled_by(length, at => { (0.5 - 0.5 * (tau * F64(at) / F64(length)).cos()).powi(3) })

// Subtracts the tone that turns by this angle in each sample, and returns its amplitude.
fn remove_tone(edit samples: [F64], angle: F64) -> F64 {
  scale = 2.0 / math.sum(window)
  var cosine = 0.0, sine = 0.0
  for at, sample in samples {
    cosine += scale * window[at] * sample * (angle * F64(at)).cos()
    sine += scale * window[at] * sample * (angle * F64(at)).sin()
  }

  for at in 0..length {
    samples[at] -= cosine * (angle * F64(at)).cos() + sine * (angle * F64(at)).sin()
  }

  (cosine * cosine + sine * sine).sqrt()
}

fn fundamental(half_period: Int, sample_rate: Int) -> F64 {
  tau * F64(clock_rate) / F64(2 * half_period * sample_rate)
}

// The power of all the false tones together, in decibels relative to the square wave's own.
fn false_tones(take samples: List<F64>, half_period: Int, sample_rate: Int) -> F64 {
  for harmonic in 1..=half_period * sample_rate / clock_rate by 2 {
    _ = remove_tone(edit samples, F64(harmonic) * fundamental(half_period, sample_rate))
  }

  10.0 * (math.dot(samples, samples) / F64(length * amplitude * amplitude)).log10()
}

fn leftovers(half_period: Int, sample_rate: Int) -> F64 {
  false_tones(band_limited(half_period, sample_rate), half_period, sample_rate)
}

test "simply sampling a 1 kHz note gives loud false tones, which this measurement finds" {
  expect false_tones(simply_sampled(1709, 48_000), 1709, 48_000) > -20.0
}

test "from 110 Hz to the top of a piano, all false tones together are 80 dB down" {
  expect leftovers(each(16_271, 4068, 1709, 853, 428), each(44_100, 48_000, 96_000)) < -80.0
}

test "from there to 20 kHz they're 75 dB down" {
  expect leftovers(each(301, 211, 149, 113, 90), each(44_100, 48_000, 96_000)) < -75.0
}

// The half periods are a loop, since each run of a test spends a while on the tested claims.
test "a wave that's too high to be sampled at all leaves something 55 dB down" {
  set_time_limit(120s)
  sample_rate = each(44_100, 48_000, 96_000)
  for half_period in 1..=37 { expect leftovers(half_period, sample_rate) < -55.0 }
}

test "the note itself comes through at its own pitch and at full strength" {
  half_period = each(4068, 853, 149)
  var samples = band_limited(half_period, 48_000)
  strength = remove_tone(edit samples, fundamental(half_period, 48_000))
  expect (strength / (4.0 / math.pi * F64(amplitude)) - 1.0).abs() < 0.001
}
