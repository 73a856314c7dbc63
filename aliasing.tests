// Listens for false tones. A square wave should come out as just its odd harmonics below half the
// sample rate, so these tests take those away and measure all that's left.

import math { tau }
import random
import ./buffer { Buffer }
import ./chip { max_volume }
import ./doorbell { Doorbell, Note, Tone }
import ./helpers { play }
import ./response { phases }

data Wave {
  half_period: Int,
  sample_rate: Int,
  clock_rate: Int = 3_579_545,
  amplitude: Int = 20_000,
  length: Size = 4096,  // How many samples are measured.
}

fn Wave.hertz(self) -> F64 { F64(@clock_rate) / F64(2 * @half_period) }

const settling = 64

fn Wave.band_limited(self) -> List<F64> {
  var buffer = Buffer.new(@clock_rate, @sample_rate, settling + @length)
  @played(edit buffer, skipped: settling)
}

fn Wave.played(self, edit buffer: Buffer, skipped: Size) -> List<F64> {
  clocks = buffer.clocks_until(skipped + @length)
  for edge in 0..clocks / @half_period + 1 {
    target = if edge % 2 == 0 { @amplitude } else { -@amplitude }
    buffer.add_edge(edge * @half_period, target - buffer.level)
  }

  play(edit buffer, skipped + @length)[skipped..].map(sample => F64(sample))
}

// The wave as a doorbell plays it, on as many voices at full volume as its amplitude takes.
fn Wave.rung(self) -> List<F64> {
  tone = Tone { half_period: @half_period, volume: max_volume }
  var bell = Doorbell.new(@sample_rate), samples = List.filled(settling + @length, i16(0))
  bell.ring(List.filled_by(@amplitude / max_volume, voice => Note { voice, tone, wait_ms: 0 }))
  bell.render(edit samples)
  samples[settling..].map(sample => F64(sample))
}

fn Wave.simply_sampled(self) -> List<F64> {
  List.filled_by(@length, at => {
    is_high = at * @clock_rate / @sample_rate / @half_period % 2 == 0
    F64(if is_high { @amplitude } else { -@amplitude })
  })
}

// A Hann window cubed, which keeps one harmonic from leaking into the measurement of another.
fn Wave.window(self) -> List<F64> {
  List.filled_by(@length, at => { (0.5 - 0.5 * (tau * F64(at) / F64(@length)).cos()).powi(3) })
}

// Subtracts the tone that turns by this angle in each sample, and returns its amplitude.
fn remove_tone(edit samples: [F64], angle: F64, window: [F64]) -> F64 {
  scale = 2.0 / math.sum(window)
  var cosine = 0.0, sine = 0.0
  for at, sample in samples {
    cosine += scale * window[at] * sample * (angle * F64(at)).cos()
    sine += scale * window[at] * sample * (angle * F64(at)).sin()
  }

  for at in 0..samples.size {
    samples[at] -= cosine * (angle * F64(at)).cos() + sine * (angle * F64(at)).sin()
  }

  (cosine * cosine + sine * sine).sqrt()
}

fn Wave.fundamental(self) -> F64 { tau * @hertz() / F64(@sample_rate) }

// The power of all the false tones together, in decibels relative to the square wave's own.
fn Wave.false_tones(self, take samples: List<F64>) -> F64 {
  window = @window()
  for harmonic in 1..=@half_period * @sample_rate / @clock_rate by 2 {
    _ = remove_tone(edit samples, F64(harmonic) * @fundamental(), window)
  }

  10.0 * (math.dot(samples, samples) / F64(@length * @amplitude * @amplitude)).log10()
}

fn Wave.leftovers(self) -> F64 { @false_tones(@band_limited()) }

// The most that README.md allows, at any rates.
fn Wave.limit(self) -> F64 {
  if @hertz() <= 4000.0 { -80.0 } else { -75.0 + 20.0 * max(@hertz() / 20_000.0, 1.0).log10() }
}

const usual_rates = [44_100, 48_000, 96_000]

test "simply sampling a 1 kHz note gives loud false tones, which this measurement finds" {
  wave = Wave { half_period: 1709, sample_rate: 48_000 }
  expect wave.false_tones(wave.simply_sampled()) > -20.0
}

test "from 110 Hz to the top of a piano, all false tones together are 80 dB down" {
  half_period = each(16_271, 4068, 1709, 853, 428)
  wave = Wave { half_period, sample_rate: each(usual_rates), amplitude: each(20_000, max_volume) }
  expect wave.leftovers() < -80.0
}

test "from there to 20 kHz they're 75 dB down" {
  half_period = each(301, 211, 149, 113, 107, 92, 90)
  wave = Wave { half_period, sample_rate: each(usual_rates), amplitude: each(20_000, max_volume) }
  expect wave.leftovers() < -75.0
}

// The half periods are a loop, since each run of a test spends a while on the tested claims.
test "at the usual rates, each wave from 20 kHz to 1.79 MHz leaves something 55 dB down" {
  set_time_limit(120s)
  sample_rate = each(usual_rates)
  for half_period in 1..=89 { expect Wave { half_period, sample_rate }.leftovers() < -55.0 }
}

// The errors of picking a phase add up to one tone if a period is nearly a whole number of phases.
// This moves the sample rate up to the next such rate.
fn Wave.at_worst_rate(self) -> Wave {
  phases_in_period = (2 * @half_period * @sample_rate * phases).ceil_div(@clock_rate)
  Wave { ..self, sample_rate: (phases_in_period * @clock_rate).ceil_div(2 * @half_period * phases) }
}

test "false tones keep to their limit at any rates, even those that suit a wave worst" (seed: u32) {
  var rng = random.new(seed)
  clock_rate = rng.between(1_000_000, 8_000_000)
  half_period = 1 + (rng.below(clock_rate / 2000) >> rng.below(12))
  any_rate = 44_100 + (rng.below(150_000) >> rng.below(8))
  drawn = Wave { half_period, sample_rate: any_rate, clock_rate }
  wave = each(drawn, drawn.at_worst_rate())
  expect wave.leftovers() < wave.limit()
}

test "32 samples after a change of rates, false tones keep to the new rates' limit" {
  (clock_rate, sample_rate) = each((3_579_545, 47_760), (1_789_773, 48_000), (8_000_000, 8000))
  earlier = Wave { half_period: 777, sample_rate, clock_rate, length: 100 }
  wave = Wave { half_period: each(4068, 448, 90, 9), sample_rate: each(usual_rates) }
  var buffer = Buffer.new(clock_rate, sample_rate, 32 + wave.length)
  _ = earlier.played(edit buffer, skipped: 0)
  buffer.set_rates(wave.clock_rate, wave.sample_rate)
  expect wave.false_tones(wave.played(edit buffer, skipped: 32)) < wave.limit()
}

test "no note on the chip is so high that its false tones are less than 55 dB down" (seed: u32) {
  var rng = random.new(seed)
  drawn = Wave {
    half_period: 1 + (rng.below(89) >> rng.below(6)),
    sample_rate: 44_100 + (rng.below(1_000_000) >> rng.below(14)),
    amplitude: rng.between(1, 4) * max_volume,
  }

  wave = each(drawn, drawn.at_worst_rate())
  expect wave.false_tones(wave.rung()) < -55.0
}

// So what's measured here of a buffer's waves goes for the chip's notes too.
test "up to 200 kHz, the chip plays just the square wave that was asked for" (seed: u32) {
  var rng = random.new(seed)
  wave = Wave {
    half_period: 9 + (rng.below(20_000) >> rng.below(18)),
    sample_rate: 44_100 + (rng.below(1_000_000) >> rng.below(14)),
    amplitude: rng.between(1, 4) * max_volume,
  }

  expect wave.rung() == wave.band_limited()
}

// These were the worst in a search of millions of pairs. Where a clock is nearly a whole number of
// phases, the error of picking one drifts slowly, so a short stretch can be worse than the average.
test "one voice meets its limit over five seconds at the unluckiest rates, and nearly does at once" {
  (half_period, sample_rate) = each((105, 49_813), (110, 48_232), (448, 44_195), (451, 44_689))
  brief = Wave { half_period, sample_rate, amplitude: max_volume }
  held = Wave { ..brief, length: 1 << 18 }
  expect held.false_tones(held.rung()) < held.limit()
  expect brief.false_tones(brief.rung()) < brief.limit() + 1.3
}

test "four voices on the chip's highest note are about 59 dB down at an unlucky rate" {
  wave = Wave { half_period: 9, sample_rate: 44_327, amplitude: 4 * max_volume }
  expect (wave.false_tones(wave.rung()) + 59.0).abs() < 0.5
}

// The chip mutes these waves, but a caller's own chip can put them in a buffer.
test "at an unlucky rate, a megahertz wave leaves more than at the usual ones" {
  expect Wave { half_period: 1, sample_rate: 44_133 }.leftovers() < -40.0
  expect Wave { half_period: 1, sample_rate: 48_000, clock_rate: 1 << 22 }.leftovers() < -51.0
}

// Only its offset and its fundamental lie below half the sample rate.
test "a 12.4 kHz note with a duty of a quarter, at the safe level, is about 78 dB down" {
  wave = Wave { half_period: 72, sample_rate: 48_000, clock_rate: 1_789_773, amplitude: 18_000 }
  var buffer = Buffer.new(wave.clock_rate, wave.sample_rate, 2 * wave.length)
  count = settling + wave.length
  for clock in 0..buffer.clocks_until(count) by 144 {
    buffer.add_edge(clock, wave.amplitude - buffer.level)
    buffer.add_edge(clock + 36, -2 * wave.amplitude)
  }

  samples = play(edit buffer, count)
  centered = samples[settling..].map(sample => F64(sample) + F64(wave.amplitude) / 2.0)
  expect (wave.false_tones(centered) + 78.0).abs() < 1.0
}

test "the note itself comes through at its own pitch and at full strength" {
  wave = Wave { half_period: each(4068, 853, 149), sample_rate: 48_000 }
  var samples = wave.band_limited()
  strength = remove_tone(edit samples, wave.fundamental(), wave.window())
  expect (strength / (4.0 / math.pi * F64(wave.amplitude)) - 1.0).abs() < 0.001
}
