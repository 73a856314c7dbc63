// The sound that the scripts fill a large buffer with.

import doorbell { Buffer, clock_rate }

// Adds some seconds of 440 Hz, between 0 and 9,000, and doesn't advance.
pub fn add_long_note(edit buffer: Buffer, seconds: Int) {
  for clock in 0..seconds * clock_rate by 4068 {
    buffer.add_edge(clock, if buffer.level == 0 { 9000 } else { -9000 })
  }
}
