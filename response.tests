import math { tau }
import ./helpers { tabulated_step }

test "every response adds up to exactly one unit" {
  for phase in 0..phases { expect at(phase).sum(tap => Int(tap)) == unit }
}

// A whole response, with no use of the filter's symmetry.
fn plain_response(heights: [Int], phase: Phase) -> Response {
  var response = [i16(0); taps], previous = 0
  for tap in 0..taps {
    height = if tap == taps - 1 { unit } else { heights[(tap + 1) * phases - phase] }
    response[tap] = i16(height - previous)
    previous = height
  }

  response
}

test "every response that's put together from two halves equals the plain one" {
  heights = step_heights()
  for phase in 0..phases { expect at(phase) == plain_response(heights, phase) }
}

const slices_per_sample = 32

// The step's mean height in each slice of a sample, in units. Picking one height from each slice
// would exaggerate the table's rounding, by folding all of it into the band that's measured.
fn coarse_step() -> List<F64> {
  size = phases / slices_per_sample
  tabulated_step()[1..].chunks(size).map(slice => F64(slice.sum()) / F64(size * unit))
}

// The filter's gain in decibels, at a frequency that's given as a share of the sample rate.
fn gain(step: [F64], frequency: F64) -> F64 {
  var real = 0.0, imaginary = 0.0
  for slice in 1..step.size {
    rise = step[slice] - step[slice - 1]
    angle = tau * frequency * F64(slice) / F64(slices_per_sample)
    real += rise * angle.cos()
    imaginary += rise * angle.sin()
  }

  10.0 * (real * real + imaginary * imaginary).log10()
}

test "the filter is flat up to a third of the sample rate" {
  step = coarse_step()
  for percent in 0..=33 { expect gain(step, F64(percent) / 100.0).abs() < 0.1 }
}

test "the filter takes 80 dB off everything from half the sample rate to one and a half times it" {
  step = coarse_step()
  for frequency in 250..=750 { expect gain(step, F64(frequency) / 500.0) < -80.0 }
}

// Further up, what gets through is the table's rounding, which grows with frequency just as fast as
// a square wave's harmonics shrink.
test "the higher harmonics of even the highest audible note are left 90 dB below it" {
  step = coarse_step()
  for hundredths in 150..=800 {
    frequency = F64(hundredths) / 100.0
    expect gain(step, frequency) + 20.0 * (0.5 / frequency).log10() < -90.0
  }
}

test "a step is halfway up in the middle of its span" {
  expect tabulated_step()[span * phases / 2] == unit / 2
}
