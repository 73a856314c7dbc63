// The table of band-limited steps, which is worked out when the package is built.
//
// An ideal step holds every frequency. Low-pass filtered, it becomes a smooth rise with a little
// ripple on each side, which can be sampled without aliasing. A response lists how much that curve
// climbs from each sample to the next.

import math { pi }

// How many samples one edge is spread over.
pub const taps = 32

// How many places between two samples have their own response. Moving an edge to one of them is the
// largest source of false tones, and each doubling makes those 6 dB quieter.
pub const phases = 4096

// Responses are in fixed point, and each one adds up to exactly one unit.
pub const unit_bits = 15
pub const unit = 1 << unit_bits

// The filter's length in samples. It's one short of taps, so that a step has finished rising by the
// last tap, however late in the first sample it starts.
const span = taps - 1

// The frequency that the filter halves, as a share of the sample rate, and how hard its window
// tapers. Together they stop everything from half the sample rate upward.
const cutoff = 0.4
const taper = 9.2

pub type Phase = Int where 0 <= it < phases
pub type Response = [i16; taps]

const half_taps = taps / 2
type Half = [i16; half_taps]

// The filter is symmetric, so a response's second half is the first half of the opposite phase's,
// backward. The table is most of a program's memory, and so it only holds first halves.
const first_halves: List<Half> = tabulate()

// The response to an edge that comes phase / phases of the way through a sample.
pub inline fn at(phase: Phase) -> Response {
  claim result.sum() == unit
  claim every tap in 0..taps { result[tap] == slope(phase, tap) }

  front = first_halves[phase]
  back = first_halves[phases - phase]
  proof halves_make_a_unit(phase)
  var response = [i16(0); taps]
  for tap in 0..half_taps { response[tap] = front[tap] }
  for tap in 0..half_taps { response[half_taps + tap] = back[half_taps - 1 - tap] }
  response
}

// This is checked for each phase of the table, which is much quicker outside the proof of `at`.
proof fn halves_make_a_unit(phase: Phase) {
  claim first_halves[phase].sum() + first_halves[phases - phase].sum() == unit
}

// How far a response climbs at one tap. It's flat before its first, and after its last.
pub spec fn slope(phase: Phase, tap: Int) -> Int {
  opaque

  claim -32_768 <= result <= 32_767
  claim if not (0 <= tap < taps) { result == 0 }

  if not (0 <= tap < taps) { return 0 }
  if tap < half_taps {
    first_halves[phase][tap]
  } else {
    first_halves[phases - phase][taps - 1 - tap]
  }
}

// How far a response has climbed after its first few taps.
pub spec fn climbed(phase: Phase, count: Int) -> Int {
  if count <= 0 { 0 } else { climbed(phase, count - 1) + slope(phase, count - 1) }
}

// A step has finished rising by its last tap, and then stays at exactly one unit.
pub proof fn settles(phase: Phase, count: Int) {
  require count >= taps
  claim climbed(phase, count) == unit

  if count > taps {
    settles(phase, count - 1)
  } else {
    prove every tap in 0..taps + 1 { climbed(phase, tap) == at(phase)[..tap].sum() }
  }
}

// The filter has no area, or a tap that's too large. That stops the build, and can't reach a
// caller.
data BadFilter {}

fn tabulate() -> List<Half> {
  heights = step_heights()
  List.filled_by(phases + 1, phase => first_half(heights, phase))
}

// Takes the differences of heights that are already rounded, so they add up to the last height.
// That and the opposite phase's make one unit. Rounding each difference by itself would leave an
// error in the total.
fn first_half(heights: [Int], phase: Int) -> Half {
  require heights.size > half_taps * phases and 0 <= phase <= phases

  var half = [i16(0); half_taps], previous = 0
  for tap in 0..half_taps {
    height = heights[(tap + 1) * phases - phase]
    half[tap] = i16.of(i128(height) - previous) else fail BadFilter {}
    previous = height
  }

  half
}

// The height of the filtered step at each phase of its span, from 0 to one unit. It's the area
// under the filter's impulse response so far.
fn step_heights() -> List<Int> {
  claim if succeeds { result.size == span * phases + 1 }

  var areas: List<F64> = [0.0], total = 0.0
  for slice in 0..span * phases {
    total += impulse((F64(slice) + 0.5) / F64(phases) - F64(span) / 2.0)
    areas.push(total)
  }

  areas.map(area => (area / total * F64(unit)).round().to_int() else fail BadFilter {})
}

// A windowed sinc, at a distance in samples from its middle. That's never 0, since each slice is
// measured at its own middle. The window is the exponential of a semicircle, a near twin of
// Kaiser's that needs no Bessel function.
fn impulse(distance: F64) -> F64 {
  across = distance / (F64(span) / 2.0)
  window = (taper * ((1.0 - across * across).sqrt() - 1.0)).exp()
  window * (2.0 * pi * cutoff * distance).sin() / distance
}
