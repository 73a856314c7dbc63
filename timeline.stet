// Keeps the time of a buffer, and converts exactly between a chip's clocks and audio samples.
//
// Time is counted in ticks, of which a second has clock_rate * sample_rate. A clock and a sample
// are each a whole number of ticks, so no rounding is ever carried from one stretch of time to the
// next.

import ./response { Phase, phases }

// These two limits keep a full buffer's ticks within an Int.
pub type Rate = Int where 1 <= it <= 1 << 32
pub type Capacity = Int where 1 <= it <= 1 << 30

pub type Timeline {
  pub readonly clock_rate: Rate,
  pub readonly sample_rate: Rate,
  pub readonly capacity: Capacity,
  pub readonly now: Int,  // In ticks since the start of the oldest unread sample.
} where 0 <= now < (capacity + 1) * clock_rate

// Where an edge falls. The sample is counted from the oldest unread one.
pub data Place { sample: Size, phase: Phase }

pub fn Timeline.new(clock_rate: Rate, sample_rate: Rate, capacity: Capacity) -> Timeline {
  Timeline { clock_rate, sample_rate, capacity, now: 0 }
}

// How many samples lie wholly in the past.
pub fn Timeline.ready(self) -> Size {
  claim result <= @capacity

  @now / @clock_rate
}

// The most clocks that can pass before a sample has to be read.
pub fn Timeline.room(self) -> Int {
  claim @fits(result) and not @fits(result + 1)

  (@end() - 1 - @now) / @sample_rate
}

// The fewest clocks that have to pass for this many samples to be ready.
pub fn Timeline.clocks_until(self, samples: Size) -> Int {
  require samples <= @capacity
  claim result >= 0 and @ready_after(result) >= samples
  claim result == 0 or @ready_after(result - 1) < samples

  max(samples * @clock_rate - @now, 0).ceil_div(@sample_rate)
}

// Where a time falls, given in clocks from now, or none if it doesn't fit.
pub inline fn Timeline.place(self, clocks: Int) -> Place? {
  claim (result is not none) == @fits(clocks)
  claim if result is some(place) { @ready() <= place.sample <= @capacity }
  claim if result is some(place) {
    place.sample * phases + place.phase == (@now + clocks * @sample_rate) * phases / @clock_rate
  }

  ticks = try @ticks_at(clocks)
  Place { sample: ticks / @clock_rate, phase: ticks % @clock_rate * phases / @clock_rate }
}

// The timeline some clocks later, or none if they don't fit.
pub fn Timeline.after(self, clocks: Int) -> Timeline? {
  claim (result is not none) == @fits(clocks)
  claim if result is some(later) {
    later.has_settings_of(self) and later.now == @now + clocks * @sample_rate
  }

  Timeline { ..self, now: try @ticks_at(clocks) }
}

// Forgets the oldest samples, once they have been read.
pub fn Timeline.drop(edit self, samples: Size) {
  require samples <= @ready()
  claim @ready() == (old self).ready() - samples

  @now -= samples * @clock_rate
}

inline fn Timeline.ticks_at(self, clocks: Int) -> Int? {
  ticks = try clocks.checked_mul(@sample_rate)
  if 0 <= ticks < @end() - @now { @now + ticks } else { none }
}

// The first tick at which more samples would be ready than the buffer holds.
fn Timeline.end(self) -> Int { (@capacity + 1) * @clock_rate }

pub spec fn Timeline.ready_after(self, clocks: Int) -> Int {
  (@now + clocks * @sample_rate) / @clock_rate
}

// A time fits if it isn't in the past, and the buffer can hold every sample that comes before it.
pub spec fn Timeline.fits(self, clocks: Int) -> Bool {
  clocks >= 0 and @ready_after(clocks) <= @capacity
}

pub spec fn Timeline.has_settings_of(self, other: Timeline) -> Bool {
  @clock_rate == other.clock_rate
    and @sample_rate == other.sample_rate
    and @capacity == other.capacity
}
