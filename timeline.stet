// Keeps the time of a buffer, and converts exactly between a chip's clocks and audio samples.
//
// Time is counted in ticks, of which a second has clock_rate * sample_rate. A clock and a sample
// are each a whole number of ticks, so no rounding is ever carried from one stretch of time to the
// next. A sample is clock_rate ticks at any sample rate, so only a new clock rate has to round.

import ./response { phases }

// These two limits keep a full buffer's ticks within an Int.
pub type Rate = Int where 1 <= it <= 1 << 32
pub type Capacity = Int where 1 <= it <= 1 << 30

// Where an edge falls, in phases since the start of the oldest unread sample.
pub type Place = Int where 0 <= it < ((1 << 30) + 1) * phases

pub type Timeline {
  pub readonly clock_rate: Rate,
  pub readonly sample_rate: Rate,
  pub readonly capacity: Capacity,
  pub readonly now: Int,  // In ticks since the start of the oldest unread sample.
  spare: Int,             // The room, which every edge is checked against.
  phases_per_tick: Ratio,
} where 0 <= now and 0 <= spare and now + spare * sample_rate < (capacity + 1) * clock_rate
  claim @now + (@spare + 1) * @sample_rate >= (@capacity + 1) * @clock_rate
  claim @phases_per_tick == Ratio.new(@clock_rate)

// The ratio phases / clock_rate, rounded up to 64 binary places so that an edge takes no division.
// Multiplying by it overshoots by at most ticks / 2^64, and a true product is at least
// 1 / clock_rate short of the next whole phase. So it gives the right place until
// ticks * clock_rate reaches 2^64, which is never before the place `exact_below`.
data Ratio { fraction: u64, exact_below: Place }

fn Ratio.new(clock_rate: Rate) -> Ratio {
  if clock_rate <= phases { return Ratio { fraction: 0, exact_below: 0 } }

  (fraction, _) = u64(phases).div_wide(0, u64(clock_rate))
  samples = u64.max_value() / u64(clock_rate) / u64(clock_rate)
  Ratio { fraction: fraction + 1, exact_below: Int(min(samples, 1 << 30)) * phases }
}

data MayBeInexact {}

// The compiler takes a failure to be rare, and so moves what handles it out of a caller's hot loop.
inline fn Ratio.times(self, ticks: Int) -> Place fails MayBeInexact {
  estimate = u64(ticks).mul_high(@fraction)
  if estimate >= u64(@exact_below) { fail MayBeInexact {} }
  Int(estimate)
}

// An estimate that's below a Ratio's `exact_below` is the true place.
proof fn is_exact(ticks: Int, clock_rate: Rate, fraction: u64, estimate: u64) {
  require ticks >= 0
  require phases * (1 << 64) < fraction * clock_rate <= phases * (1 << 64) + clock_rate
  require estimate == ticks * fraction / (1 << 64)
  require estimate < ((1 << 64) - 1) / clock_rate / clock_rate * phases
  claim estimate == ticks * phases / clock_rate

  samples = ((1 << 64) - 1) / clock_rate / clock_rate

  // Both of those divisions round down.
  prove samples * clock_rate * clock_rate < 1 << 64

  is_in_phase(ticks, clock_rate, fraction, estimate, samples)

  // What's left over is less than a phase.
  division_is_unique(ticks * phases, clock_rate, estimate, ticks * phases - estimate * clock_rate)
}

// The same with no division, which is much quicker to prove.
proof fn is_in_phase(ticks: Int, clock_rate: Int, fraction: Int, estimate: Int, samples: Int) {
  require ticks >= 0, clock_rate >= 1
  require phases * (1 << 64) < fraction * clock_rate <= phases * (1 << 64) + clock_rate
  require estimate * (1 << 64) <= ticks * fraction < (estimate + 1) * (1 << 64)
  require estimate < samples * phases, samples * clock_rate * clock_rate < 1 << 64
  claim estimate * clock_rate <= ticks * phases < (estimate + 1) * clock_rate

  // The fraction was rounded up, so the estimate isn't too small.
  prove ticks * phases < (estimate + 1) * clock_rate by {
    // The estimate dropped less than one.
    mul_monotonic(ticks * fraction + 1, (estimate + 1) * (1 << 64), clock_rate)
  }

  // That limits the ticks.
  prove ticks * clock_rate < 1 << 64 by {
    // They come to fewer than `samples` samples.
    mul_monotonic(estimate + 1, samples * phases, clock_rate)

    // So their product with the rate is within that one's.
    mul_monotonic(ticks, samples * clock_rate, clock_rate)
  }

  // So the overshoot can't reach the next phase.
  prove estimate * clock_rate <= ticks * phases by {
    // The estimate was rounded down.
    mul_monotonic(estimate * (1 << 64), ticks * fraction, clock_rate)

    // The fraction is at most one too large.
    mul_monotonic(fraction * clock_rate, phases * (1 << 64) + clock_rate, ticks)
  }
}

pub fn Timeline.new(clock_rate: Rate, sample_rate: Rate, capacity: Capacity) -> Timeline {
  Timeline {
    clock_rate,
    sample_rate,
    capacity,
    now: 0,
    spare: ((capacity + 1) * clock_rate - 1) / sample_rate,
    phases_per_tick: Ratio.new(clock_rate),
  }
}

// How many samples lie wholly in the past.
pub fn Timeline.ready(self) -> Size {
  claim result == @ready_after(0) and result <= @capacity

  @now / @clock_rate
}

// The most clocks that can pass before a sample has to be read.
pub fn Timeline.room(self) -> Int {
  claim @fits(result) and not @fits(result + 1)

  @spare
}

// The fewest clocks that have to pass for this many samples to be ready.
pub fn Timeline.clocks_until(self, samples: Size) -> Int {
  require samples <= @capacity
  claim result >= 0 and @ready_after(result) >= samples
  claim result == 0 or @ready_after(result - 1) < samples

  max(samples * @clock_rate - @now, 0).ceil_div(@sample_rate)
}

// The least capacity in which a time, given in clocks from now, would still fit.
pub fn Timeline.capacity_for(self, clocks: Int) -> Capacity {
  require 0 <= clocks <= @room()
  claim result == max(@ready_after(clocks), 1)
  claim @ready() <= result <= @capacity

  max((@now + clocks * @sample_rate) / @clock_rate, 1)
}

// Where a time falls, given in clocks from now, or none if it doesn't fit.
pub inline fn Timeline.place(self, clocks: Int) -> Place? {
  claim (result is not none) == @fits(clocks)
  claim if result is some(place) { @ready() <= place / phases <= @capacity }
  claim if result is some(place) { place == @exact_place(clocks) }
  claim if result is some(place) { place / phases == @ready_after(clocks) }

  ticks = try @ticks_at(clocks)
  prove ticks * phases / @clock_rate / phases == ticks / @clock_rate
  prove @ready() <= ticks / @clock_rate <= @capacity
  place = @phases_per_tick.times(ticks) catch _ {
    return ticks / @clock_rate * phases + ticks % @clock_rate * phases / @clock_rate
  }

  proof is_exact(ticks, @clock_rate, @phases_per_tick.fraction, u64(place))
  place
}

// The timeline some clocks later, or none if they don't fit.
pub fn Timeline.after(self, clocks: Int) -> Timeline? {
  claim (result is not none) == @fits(clocks)
  claim if result is some(later) {
    later.has_settings_of(self) and later.now == @now + clocks * @sample_rate
  }

  Timeline { ..self, now: try @ticks_at(clocks), spare: @spare - clocks }
}

// The same moment at other rates. The part of a sample that has passed is rounded down to a tick.
pub fn Timeline.at_rates(self, clock_rate: Rate, sample_rate: Rate) -> Timeline {
  claim result.clock_rate == clock_rate and result.sample_rate == sample_rate
  claim result.capacity == @capacity and result.ready() == @ready()
  claim result.now == @now * clock_rate / @clock_rate

  // The product can take all 64 bits.
  part = u64(@now % @clock_rate) * u64(clock_rate) / u64(@clock_rate)
  now = @ready() * clock_rate + Int(part)
  start = Timeline.new(clock_rate, sample_rate, @capacity)
  Timeline { ..start, now, spare: (start.end() - 1 - now) / sample_rate }
}

// The same moment, with room for another number of samples.
pub fn Timeline.with_capacity(self, capacity: Capacity) -> Timeline {
  require @ready() <= capacity
  claim result.is_moment_of(self) and result.capacity == capacity

  start = Timeline.new(@clock_rate, @sample_rate, capacity)
  Timeline { ..start, now: @now, spare: (start.end() - 1 - @now) / @sample_rate }
}

// Forgets the oldest samples, once they have been read.
pub fn Timeline.drop(edit self, samples: Size) {
  require samples <= @ready()
  claim @ready() == (old self).ready() - samples

  now = @now - samples * @clock_rate
  self = Timeline { ..self, now, spare: (@end() - 1 - now) / @sample_rate }
}

inline fn Timeline.ticks_at(self, clocks: Int) -> Int? {
  if 0 <= clocks <= @spare { @now + clocks * @sample_rate } else { none }
}

// The first tick at which more samples would be ready than the buffer holds.
fn Timeline.end(self) -> Int { (@capacity + 1) * @clock_rate }

pub spec fn Timeline.ready_after(self, clocks: Int) -> Int {
  (@now + clocks * @sample_rate) / @clock_rate
}

// Where a time falls, in phases since the start of the oldest unread sample.
pub spec fn Timeline.exact_place(self, clocks: Int) -> Int {
  ((@now + clocks * @sample_rate) * phases).floor_div(@clock_rate)
}

// A time fits if it isn't in the past, and the buffer can hold every sample that comes before it.
pub spec fn Timeline.fits(self, clocks: Int) -> Bool {
  clocks >= 0 and @ready_after(clocks) <= @capacity
}

pub spec fn Timeline.has_settings_of(self, other: Timeline) -> Bool {
  @clock_rate == other.clock_rate
    and @sample_rate == other.sample_rate
    and @capacity == other.capacity
}

// Whether the two have the same rates and time, whatever their capacities.
pub spec fn Timeline.is_moment_of(self, other: Timeline) -> Bool {
  @clock_rate == other.clock_rate and @sample_rate == other.sample_rate and @now == other.now
}

// Whether this is what the other becomes, once some clocks have passed and some samples are read.
pub spec fn Timeline.is_later(self, other: Timeline, clocks: Int, samples: Int) -> Bool {
  @has_settings_of(other) and @now == other.now + clocks * @sample_rate - samples * @clock_rate
}

pub proof fn later_place(later: Timeline, time: Timeline, clocks: Int, samples: Int, more: Int) {
  require later.is_later(time, clocks, samples), clocks >= 0, more >= 0
  claim time.exact_place(clocks + more) == later.exact_place(more) + samples * phases
  claim time.ready_after(clocks + more) == later.ready_after(more) + samples
  claim later.ready_after(0) <= later.capacity

  ticks = later.now + more * later.sample_rate
  prove time.now + (clocks + more) * time.sample_rate == ticks + samples * time.clock_rate
  adds_multiple(ticks * phases, samples * phases, time.clock_rate)
}

proof fn adds_multiple(n: Int, count: Int, divisor: Int) {
  require n >= 0, n + count * divisor >= 0, divisor >= 1
  claim (n + count * divisor) / divisor == n / divisor + count

  // The remainder is the same.
  division_is_unique(n + count * divisor, divisor, n / divisor + count, n % divisor)
}

// A time's place is in the first sample that isn't ready by then.
pub proof fn place_is_in_sample(time: Timeline, clocks: Int) {
  require clocks >= 0
  claim time.exact_place(clocks).floor_div(phases) == time.ready_after(clocks)
}

// A later time has at least as many samples before it, and the buffer can hold them if it fits.
pub proof fn ready_in_order(time: Timeline, clocks: Int, more_clocks: Int) {
  require 0 <= clocks <= more_clocks
  claim time.ready_after(clocks) <= time.ready_after(more_clocks)
  claim if more_clocks <= time.room() { time.ready_after(more_clocks) <= time.capacity }
}

// The rest of a timeline follows from its settings and its time.
pub proof fn equal_at_same_time(one: Timeline, other: Timeline) {
  require one.has_settings_of(other), one.now == other.now
  claim one == other
}

// Only the part of a sample is rounded, so it doesn't matter how many whole ones have been read.
pub proof fn rounds_alike(
  later: Timeline,
  time: Timeline,
  samples: Int,
  clock_rate: Rate,
  sample_rate: Rate,
) {
  require later.is_later(time, 0, samples)
  claim later.at_rates(clock_rate, sample_rate).now
    == time.at_rates(clock_rate, sample_rate).now - samples * clock_rate

  prove later.now * clock_rate == time.now * clock_rate - samples * clock_rate * time.clock_rate
}
