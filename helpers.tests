// What the tests of several modules share.

import ./buffer { Buffer }
import ./response { phases, taps }

pub fn read_up_to(edit buffer: Buffer, most: Size) -> List<i16> {
  var samples = List.filled(most, i16(0))
  samples.truncate(buffer.read(edit samples))
  samples
}

// Advances until this many samples are ready, and reads them.
pub fn play(edit buffer: Buffer, count: Size) -> List<i16> {
  buffer.advance(buffer.clocks_until(count))
  read_up_to(edit buffer, count)
}

// The table, read as one curve: the step's height at each phase of each sample, in order of time.
pub fn tabulated_step() -> List<Int> {
  var heights = List.filled(taps * phases + 1, 0)
  for phase in 0..phases {
    var height = 0
    for tap, rise in response.at(phase) {
      height += rise
      heights[(tap + 1) * phases - phase] = height
    }
  }

  heights
}
