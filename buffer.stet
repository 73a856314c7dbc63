// Turns the edges of a fast chip's output into audio without aliasing.
//
// The buffer doesn't hold samples, but how far the sound rises from each one to the next. An edge
// adds one scaled response to those rises, and reading sums them. It's all integer addition until a
// sample leaves, so the order and grouping of the calls can't change the sound.

import ./batch { Batch, max_batch }
import ./edge {
  Delta, Edge, is_end_of_one, step, step_settles, steps, steps_settle, steps_start_flat,
}
import ./overflow { too_loud }
import ./response { phases, taps, unit }
import ./ring { ends_at_total }
import ./rises { Rises }
import ./running_sum { nearest }
import ./timeline { Capacity, Rate, Timeline, later_place, ready_in_order }
import ./watch { Watch, edge_misses, everywhere }

// The time was in the past, or more than `room` clocks away.
pub data DoesNotFit { clocks: Int, room: Int }

DoesNotFit is Shown {
  fn text(self) -> Text {
    "the buffer has room for 0 to {@room} clocks, and not for {@clocks}"
  }
}

// The rates can't change until the buffer has advanced by this many clocks, to its last edge.
pub data EdgesAhead { clocks: Int }

EdgesAhead is Shown {
  fn text(self) -> Text {
    "the rates can't change until the last edge, which is {@clocks.with_noun("clock", "clocks")} away"
  }
}

// The ready samples and the edges that are ahead need a capacity of at least this many samples.
pub data CapacityTooSmall { needed: Capacity }

CapacityTooSmall is Shown {
  fn text(self) -> Text {
    "the sound that's waiting needs a capacity of at least {@needed}"
  }
}

// Edges wait in a batch until it's full or samples are read. They're also added to the rises as
// soon as they may have settled the sound, so that `is_settled` never has to sum them.
pub type Buffer {
  timeline: Timeline,
  rises: Rises,
  batch: Batch,
  watch: Watch,
  internal readonly lead: Int,  // The clocks until the last edge of any size, or 0 if it's past.
  pub readonly level: Int,      // The sum of every edge, which is where the sound will settle.
}
  // The capacity alone decides how much memory the ring and the batch take.
  claim @rises.ring.size() == @timeline.capacity + 2 * taps
  claim @batch.slot_count() == min(2 * @timeline.capacity, max_batch)
  // Every edge fits.
  claim @rises.ring.has_room_for(@batch.edges())
  claim 0 <= @lead <= @timeline.room()
  // No edge lies past the lead, so a capacity that has room for the lead holds all of the sound.
  claim @rises.reach <= @timeline.ready_after(@lead) + taps
  claim every edge in @batch.edges() { edge.place() / phases <= @timeline.ready_after(@lead) }
  // No drift: what has been read and what's waiting always add up to exactly the edges' sum.
  claim @rises.ring.height + @rises.ring.total() + @batch.edges().sum(edge => edge.delta()) * unit
    == @level * unit
  // Edges only wait while something shows that the sound hasn't settled.
  claim @watch.holds(@rises.ring, @batch.edges(), @level)

// Makes a silent buffer that holds up to `capacity` unread samples. The rates are in hertz.
pub fn Buffer.new(clock_rate: Rate, sample_rate: Rate, capacity: Capacity) -> Buffer {
  claim result.level == 0 and result.ready() == 0 and result.is_settled()
  claim result.timeline.clock_rate == clock_rate and result.timeline.sample_rate == sample_rate
  claim result.timeline.capacity == capacity and result.timeline.now == 0 and result.lead == 0

  Buffer {
    timeline: Timeline.new(clock_rate, sample_rate, capacity),
    rises: Rises.new(capacity),
    batch: Batch.new(capacity),
    watch: everywhere,
    lead: 0,
    level: 0,
  }
}

pub fn Buffer.clock_rate(self) -> Rate { @timeline.clock_rate }

pub fn Buffer.sample_rate(self) -> Rate { @timeline.sample_rate }

// Counts later clocks at new rates, and leaves the sound that has been added as it is. A new clock
// rate rounds the part of a sample that has passed down to a multiple of 1 / clock_rate. A change
// is refused while any edge lies later than now, since that edge's clock and place would disagree.
pub fn Buffer.set_rates(edit self, clock_rate: Rate, sample_rate: Rate) fails EdgesAhead {
  spec is_same = clock_rate == (old self).clock_rate() and sample_rate == (old self).sample_rate()
  claim fails == (not is_same and old @lead > 0)
  claim if fails EdgesAhead { clocks } { clocks == @lead }
  claim if fails or is_same { identical(self, old self) }
  claim if succeeds {
    @clock_rate() == clock_rate
      and @sample_rate() == sample_rate
      and @timeline == (old @timeline).at_rates(clock_rate, sample_rate)
  }

  // No sound is dropped, repeated or moved.
  claim identical(self, Buffer { ..old self, timeline: @timeline })
  claim @ready() == (old self).ready() and @is_settled() == (old self).is_settled()
  claim every samples: Size { @height_after(samples) == (old self).height_after(samples) }

  claim never allocates
  claim never panics

  if clock_rate == @clock_rate() and sample_rate == @sample_rate() { return }
  if @lead > 0 { fail EdgesAhead { clocks: @lead } }
  @timeline = @timeline.at_rates(clock_rate, sample_rate)
}

pub fn Buffer.capacity(self) -> Capacity { @timeline.capacity }

// Holds up to `capacity` unread samples from now on, in the memory that a new buffer would take.
// The time and the sound stay as they are, so a capacity is refused if it's too small for the ready
// samples or for an edge that's ahead. Growing is never refused.
pub fn Buffer.set_capacity(edit self, capacity: Capacity) fails CapacityTooSmall {
  // It's refused exactly when the ready samples and those up to the last edge wouldn't fit.
  claim fails == (capacity < (old @timeline).ready_after(old @lead))
  claim if fails CapacityTooSmall { needed } { needed == @timeline.ready_after(@lead) }
  claim if capacity >= (old self).capacity() { succeeds }
  claim if fails or capacity == (old self).capacity() { identical(self, old self) }
  claim if succeeds { @capacity() == capacity }

  // No time or sound is dropped, repeated or moved.
  claim @timeline.is_moment_of(old @timeline) and @level == old @level and @lead == old @lead
  claim every samples: Size { @height_after(samples) == (old self).height_after(samples) }
  claim @ready() == (old self).ready() and @is_settled() == (old self).is_settled()

  claim never panics except [too_loud]

  if capacity == @capacity() { return }
  needed = @timeline.capacity_for(@lead)
  if capacity < needed { fail CapacityTooSmall { needed } }

  // The waiting edges are added first, since the new batch may be too short for them.
  @batch.empty_into(edit @rises)
  self = Buffer {
    timeline: @timeline.with_capacity(capacity),
    rises: @rises.with_capacity(capacity),
    batch: Batch.new(capacity),
    watch: everywhere,
    lead: @lead,
    level: @level,
  }
}

// How many samples can be read.
pub fn Buffer.ready(self) -> Size {
  claim result == @timeline.ready_after(0)

  @timeline.ready()
}

// The most clocks that `add_edge` and `advance` will accept. Reading makes more room.
pub fn Buffer.room(self) -> Int {
  claim @timeline.fits(result) and not @timeline.fits(result + 1)

  // A buffer that holds the samples of one clock can't get stuck.
  claim if @ready() == 0 and @timeline.sample_rate <= @timeline.capacity * @timeline.clock_rate {
    result >= 1
  }

  @timeline.room()
}

// The fewest clocks to advance by for this many samples to be ready, up to the buffer's capacity.
// If a clock makes several samples, those of the last one may not all fit.
pub fn Buffer.clocks_until(self, samples: Size) -> Int {
  require samples <= @timeline.capacity
  claim result >= 0 and @timeline.ready_after(result) >= samples
  claim result == 0 or @timeline.ready_after(result - 1) < samples
  claim if @timeline.sample_rate <= @timeline.clock_rate { result <= @room() }

  @timeline.clocks_until(samples)
}

// Whether every edge has been read out in full, so that each sample from here on is just the level.
pub fn Buffer.is_settled(self) -> Bool {
  claim result == @is_settled_after(0)
  claim never panics
  claim terminates

  prove @height_after(0) == @rises.ring.height by { steps_start_flat(@batch.edges()) }

  // A waiting edge, or any other state of the watch, shows that the sound goes on.
  @batch.size == 0 and @watch == everywhere and @rises.is_flat()
}

// Records that the level jumps by delta, some clocks from now. Edges can be added in any order.
pub inline fn Buffer.add_edge(edit self, clocks: Int, delta: Delta) fails DoesNotFit {
  claim fails == not (0 <= clocks <= (old self).room())
  claim if fails { identical(self, old self) } else { @level == old @level + delta }
  claim @timeline == old @timeline
  claim if succeeds { @lead == max(old @lead, clocks) }

  // The sound to come gains one step, of this size and at this time, and doesn't otherwise change.
  claim if succeeds {
    every samples: Size {
      @height_after(samples)
        == (old self).height_after(samples) + step(@timeline.exact_place(clocks), delta, samples)
    }
  }

  // That step is over 32 samples after the start of the one that it falls in.
  claim if succeeds {
    every samples: Size {
      if samples >= @timeline.ready_after(clocks) + taps and (old self).is_settled_after(samples) {
        @is_settled_after(samples)
      }
    }
  }

  claim never allocates
  claim never panics except [too_loud]

  place = @timeline.place(clocks) else fail DoesNotFit { clocks, room: @room() }

  // The reach and the waiting edges stay within the lead, if this edge moves it on.
  proof ready_in_order(@timeline, min(@lead, clocks), max(@lead, clocks))
  @batch.check_room() catch _ { @batch.empty_into(edit @rises) }

  // Making room hasn't changed the sound.
  spec earlier = @batch.edges()
  prove every samples: Size {
    @rises.ring.height_after(samples) + steps(earlier, samples) == (old self).height_after(samples)
  }

  @batch.push(Edge.new(place, delta))
  @lead = max(@lead, clocks)
  @level = @level.checked_add(delta) else too_loud()
  prove every samples: Size {
    samples < place / phases + taps or step(place, delta, samples) == delta * unit
  } by {
    step_settles(place, delta, samples)
  }

  // The waiting edges have gained this one's step.
  prove every samples: Size {
    steps(@batch.edges(), samples) == steps(earlier, samples) + step(place, delta, samples)
  }

  proof edge_misses(@watch, @rises.ring, earlier, old @level, Edge.new(place, delta))
  @watch.check_unwatched(place) catch _ {
    drop_keep_or_add(edit @batch, edit @rises, edit @watch, @level)
  }
}

// Deals with the batch when its newest edge is in a watched place, and so may have settled the
// sound. That edge is dropped if it makes no sound, and kept if the sound plainly goes on.
// Otherwise the whole batch is added. This is `simd` only so that it isn't inlined into a caller's
// loop.
simd fn drop_keep_or_add(edit batch: Batch, edit rises: Rises, edit watch: Watch, level: Int) {
  spec edges = (old batch).edges()
  spec earlier = edges[..max(edges.size - 1, 0)]
  proved require edges.last() is some(last)
    and watch.holds(rises.ring, earlier, level - last.delta())
  proved require rises.ring.has_room_for(edges)
  claim batch.slot_count() == (old batch).slot_count()
  claim batch.size <= edges.size and identical(batch.edges(), edges[..batch.size])
  claim watch.holds(rises.ring, batch.edges(), level)

  // The rises and the edges that are still waiting make the same sound as before.
  claim rises.ring.size() == (old rises).ring.size() and rises.ring.height == old rises.ring.height
  claim rises.ring.total() + batch.edges().sum(edge => edge.delta()) * unit
    == (old rises).ring.total() + edges.sum(edge => edge.delta()) * unit
  claim every samples: Size {
    rises.ring.height_after(samples) + steps(batch.edges(), samples)
      == (old rises).ring.height_after(samples) + steps(edges, samples)
  }

  claim rises.reach == old rises.reach or is_end_of_one(edges, rises.reach)
  claim never panics except [too_loud]

  last = batch.edges()[batch.size - 1]
  if last.delta() == 0 { return batch.drop_last(1) }

  // An edge waits for a second one if it can, since two that cancel needn't be added at all.
  watch = everywhere
  if batch.size == 1 and rises.ring.height != i128(level) * unit { return }
  if batch.size == 2 and last.cancels(batch.edges()[0]) { return batch.drop_last(2) }

  batch.empty_into(edit rises)
  watch = Watch.after_adding(rises, last)
}

// Moves "now" on by some clocks, which makes the samples before it ready.
pub fn Buffer.advance(edit self, clocks: Int) fails DoesNotFit {
  claim fails == not (0 <= clocks <= (old self).room())
  claim if fails { identical(self, old self) } else { @timeline == (old @timeline).after(clocks) }
  claim if succeeds { @lead == max(old @lead - clocks, 0) }

  claim identical(self, Buffer { ..old self, timeline: @timeline, lead: @lead })
  claim never allocates
  claim never panics

  @timeline = @timeline.after(clocks) else fail DoesNotFit { clocks, room: @room() }
  @lead = max(@lead - clocks, 0)
}

// Moves as many ready samples as will fit to the start of out, and returns how many that was.
pub fn Buffer.read(edit self, edit out: [i16]) -> Size {
  claim result == min(out.size, (old self).ready()) and @ready() == (old self).ready() - result
  claim @timeline.now == old @timeline.now - result * @timeline.clock_rate
  claim @timeline.has_settings_of(old @timeline)
  claim @level == old @level and @lead == old @lead

  // Each sample is the nearest to its height, and the sound that's left is as it was.
  claim every at in 0..out.size {
    out[at] == if at < result { nearest((old self).height_after(at + 1)) } else { old out[at] }
  }

  claim every samples: Size {
    @height_after(samples) == (old self).height_after(result + samples)
  }

  claim if (old self).is_settled_after(result) { @is_settled() }
  claim if (old self).is_settled() {
    @is_settled() and every at in 0..result { out[at] == @level.clamp(-32_768, 32_767) }
  }

  claim never allocates
  claim never panics except [too_loud]

  count = min(out.size, @ready())
  if count == 0 { return 0 }

  // An edge's place is counted from the oldest unread sample, which is about to change.
  if @batch.size > 0 { @batch.empty_into(edit @rises) }
  @rises.read(edit out[..count])
  @watch = Watch.after_reading(@rises.ring.height)
  @timeline.drop(count)

  // The lead has come as many samples nearer as the reach has.
  proof later_place(@timeline, old @timeline, 0, count, @lead)

  prove if (old self).is_settled_after(count) {
    every samples: Size { @height_after(samples) == @level * unit }
  } by {
    prove every samples: Size { (old self).height_after(count + samples) == @level * unit } by {
      if count + samples >= @rises.ring.size() { ends_at_level(old self, count + samples) }
    }
  }

  count
}

internal spec fn Buffer.time(self) -> Timeline { @timeline }

// The exact height of the sound, in units, once some more samples have been read. With the time,
// the level and the lead, that's all that decides what a buffer does.
internal spec fn Buffer.height_after(self, samples: Int) -> Int {
  @rises.ring.height_after(samples) + steps(@batch.edges(), samples)
}

// Whether the sound is exactly the level, from some samples ahead on.
internal spec fn Buffer.is_settled_after(self, first: Int) -> Bool {
  every samples: Size { samples < first or @height_after(samples) == @level * unit }
}

// Whether two buffers have the same rates, time, level, lead and sound to come, however they
// store them.
internal spec fn Buffer.sounds_like_except_capacity(self, other: Buffer) -> Bool {
  @timeline.is_moment_of(other.timeline)
    and @level == other.level
    and @lead == other.lead
    and every samples: Size { @height_after(samples) == other.height_after(samples) }
}

// Whether their capacities are the same too, so that no call can tell them apart.
internal spec fn Buffer.sounds_like(self, other: Buffer) -> Bool {
  @timeline == other.timeline and @sounds_like_except_capacity(other)
}

// Whatever has been done to a buffer, its sound ends on exactly the sum of its edges.
pub proof fn ends_at_level(buffer: Buffer, samples: Int) {
  require samples >= buffer.time().capacity + 2 * taps
  claim buffer.height_after(samples) == buffer.level * unit

  ends_at_total(buffer.rises.ring, samples)
  steps_settle(buffer.batch.edges(), samples)
}

// Two buffers only have to be compared as far as the larger one holds sound.
pub proof fn alike_throughout(small: Buffer, large: Buffer) {
  spec size = large.capacity() + 2 * taps

  require small.time().is_moment_of(large.time()), small.capacity() <= large.capacity()
  require small.level == large.level, small.lead == large.lead
  require every samples in 0..size { small.height_after(samples) == large.height_after(samples) }

  claim small.sounds_like_except_capacity(large)

  prove every samples: Size { small.height_after(samples) == large.height_after(samples) } by {
    if samples >= size { ends_at_level(small, samples) }
  }
}
