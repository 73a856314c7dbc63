// Turns the edges of a fast chip's output into audio without aliasing.
//
// The buffer doesn't hold samples, but how far the sound rises from each one to the next. An edge
// adds one scaled response to those rises, and reading sums them. It's all integer addition until a
// sample leaves, so the order and grouping of the calls can't change the sound.

import ./response { Response, phases, taps, unit, unit_bits }
import ./timeline { Capacity, Rate, Timeline }

// How far the level jumps at an edge. The largest goes from one end of a sample's range to the
// other.
pub type Delta = Int where -65_535 <= it <= 65_535

// The time was in the past, or more than `room` clocks away.
pub data DoesNotFit { clocks: Int, room: Int }

DoesNotFit is Shown {
  fn text(self) -> Text {
    "the buffer has room for 0 to {@room} clocks, and not for {@clocks}"
  }
}

// The rises are a ring of capacity + taps cells, so a read costs nothing for the samples that it
// leaves. Past the ring's end is an overhang of taps more, which lets a response be added in one
// piece. The overhang joins the start of the ring when reading comes round.
pub type Buffer {
  timeline: Timeline,
  rises: List<Int>,
  head: Size,  // The cell of the oldest unread sample.
  height: Int,  // The sum of every rise that has been read, before rounding and clipping.
  pub readonly level: Int,  // The sum of every edge, which is where the sound will settle.
} where rises.size == timeline.capacity + 2 * taps and head < timeline.capacity + taps
  // No drift: what has been read and what's waiting always add up to exactly the edges' sum.
  claim @height + @rises.sum() == @level * unit

// Makes a silent buffer that holds up to `capacity` unread samples. The rates are in hertz.
pub fn Buffer.new(clock_rate: Rate, sample_rate: Rate, capacity: Capacity) -> Buffer {
  claim result.level == 0 and result.ready() == 0 and result.is_settled()

  Buffer {
    timeline: Timeline.new(clock_rate, sample_rate, capacity),
    rises: List.filled(capacity + 2 * taps, 0),
    head: 0,
    height: 0,
    level: 0,
  }
}

// How many samples can be read.
pub fn Buffer.ready(self) -> Size { @timeline.ready() }

// The most clocks that `add_edge` and `advance` will accept. Reading makes more room.
pub fn Buffer.room(self) -> Int { @timeline.room() }

// The fewest clocks to advance by for this many samples to be ready, up to the buffer's capacity.
pub fn Buffer.clocks_until(self, samples: Size) -> Int {
  require samples <= @timeline.capacity

  @timeline.clocks_until(samples)
}

// Whether every edge has been read out in full, so that each sample from here on is just the level.
// It looks through the whole buffer.
pub fn Buffer.is_settled(self) -> Bool { @rises.all(rise => rise == 0) }

// Records that the level jumps by delta, some clocks from now. Edges can be added in any order.
pub simd fn Buffer.add_edge(edit self, clocks: Int, delta: Delta) fails DoesNotFit {
  claim fails == not (0 <= clocks <= (old self).room())
  claim if fails { identical(self, old self) } else { @level == old @level + delta }
  claim @timeline == old @timeline
  claim never allocates

  place = @timeline.place(clocks) else fail DoesNotFit { clocks, room: @room() }
  ahead = @head + place / phases
  cell = if ahead < @ring_size() { ahead } else { ahead - @ring_size() }
  add_scaled(edit @rises[cell..cell + taps], response.at(place % phases), delta)
  @level += delta
}

// Moves "now" on by some clocks, which makes the samples before it ready.
pub fn Buffer.advance(edit self, clocks: Int) fails DoesNotFit {
  claim fails == not (0 <= clocks <= (old self).room())
  claim if fails { identical(self, old self) } else { @timeline == (old @timeline).after(clocks) }
  claim identical(self, Buffer { ..old self, timeline: @timeline })
  claim never allocates

  @timeline = @timeline.after(clocks) else fail DoesNotFit { clocks, room: @room() }
}

// Moves as many ready samples as will fit to the start of out, and returns how many that was.
pub fn Buffer.read(edit self, edit out: [i16]) -> Size {
  claim result == min(out.size, (old self).ready()) and @ready() == (old self).ready() - result
  claim @timeline.now == old @timeline.now - result * @timeline.clock_rate
  claim @timeline.has_settings_of(old @timeline)
  claim @level == old @level
  claim if (old self).is_settled() {
    @is_settled() and every at in 0..result { out[at] == @level.clamp(-32_768, 32_767) }
  }

  claim never allocates

  prove if @is_settled() {
    is_flat(@rises) and nearest(@height) == @level.clamp(-32_768, 32_767)
  }

  count = min(out.size, @ready())
  to_end = @ring_size() - @head
  if count < to_end {
    drain(edit @rises[@head..@head + count], edit @height, edit out[..count])
    @head += count
  } else {
    drain(edit @rises[@head..@head + to_end], edit @height, edit out[..to_end])
    fold_overhang(edit @rises)
    drain(edit @rises[..count - to_end], edit @height, edit out[to_end..count])
    @head = count - to_end
  }

  @timeline.drop(count)
  count
}

fn Buffer.ring_size(self) -> Int { @rises.size - taps }

inline fn add_scaled(edit rises: [Int], response: Response, delta: Delta) {
  require rises.size == taps
  claim rises.sum() == (old rises).sum() + response.sum() * delta

  for tap in 0..taps {
    invariant rises.sum() == (old rises).sum() + response[..tap].sum() * delta

    rises[tap] += Int(response[tap]) * delta
  }
}

// The running sum, which leaves the cells empty for the next time round.
fn drain(edit rises: [Int], edit height: Int, edit out: [i16]) {
  require out.size == rises.size
  claim height == old height + (old rises).sum() and is_flat(rises)
  claim every at in 0..out.size { out[at] == nearest(old height + (old rises)[..at + 1].sum()) }
  claim if is_flat(old rises) {
    every sample in out { sample == nearest(old height) }
  }

  var sum = height
  for at in 0..rises.size {
    sum += rises[at]
    rises[at] = 0
    out[at] = to_sample(sum)
  }

  height = sum
}

fn fold_overhang(edit rises: [Int]) {
  require rises.size >= 2 * taps
  claim rises.sum() == (old rises).sum()
  claim if is_flat(old rises) { is_flat(rises) }

  overhang = rises.size - taps
  for tap in 0..taps {
    rises[tap] += rises[overhang + tap]
    rises[overhang + tap] = 0
  }
}

// Rounds and clips. Neither is fed back into the sum, so neither can shift the level.
fn to_sample(height: Int) -> i16 {
  claim result == nearest(height)

  i16((height.clamp(-32_768 * unit, 32_767 * unit) + unit / 2) >> unit_bits)
}

// The sample that's nearest to a height.
spec fn nearest(height: Int) -> Int {
  max(-32_768, min((height + unit / 2).floor_div(unit), 32_767))
}

spec fn is_flat(rises: [Int]) -> Bool {
  every rise in rises { rise == 0 }
}
