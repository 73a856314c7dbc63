import random
import sim
import ./helpers { play, read_up_to }
import ./response { taps }

// A buffer in which a sample lasts 100 clocks.
fn small_buffer(capacity: Capacity = 100) -> Buffer { Buffer.new(1_000_000, 10_000, capacity) }

test "an edge rises smoothly, is halfway up 14.5 samples later, and settles on its level" {
  var buffer = small_buffer()
  buffer.add_edge(1050, 10_000)
  samples = play(edit buffer, 100)
  expect samples[..10].all(sample => sample == 0)
  expect samples[24] < 2000 and samples[25] == 5000 and samples[26] > 8000
  expect samples[10 + taps - 1..].all(sample => sample == 10_000)
}

test "only samples that lie wholly in the past can be read" {
  var buffer = small_buffer(), out = [i16(7); 4]
  buffer.advance(299)
  expect buffer.read(edit out) == 2
  expect out == [0, 0, 7, 7]
  expect buffer.read(edit out) == 0
}

test "an edge that won't fit is refused, and the waiting sound is untouched" {
  var buffer = small_buffer()
  buffer.add_edge(30, 500)
  buffer.advance(6000)
  before = copy buffer
  clocks = each(-1, 4100, Int.min_value(), Int.max_value())
  expect buffer.add_edge(clocks, 9000) fails DoesNotFit { room: 4099, .. }
  expect buffer.advance(clocks) fails DoesNotFit { room: 4099, .. }
  expect buffer == before
}

test "a refusal says how much room there was" {
  expect "{DoesNotFit { clocks: 12, room: 9 }}"
    == "the buffer has room for 0 to 9 clocks, and not for 12"
}

test "an edge on the last clock that fits is kept whole, wherever the ring has got to" {
  var buffer = small_buffer(capacity: 40)
  for _ in 0..each(0..80) { _ = play(edit buffer, 1) }
  buffer.add_edge(buffer.room(), -321)
  expect play(edit buffer, 40).all(sample => sample == 0)
  expect play(edit buffer, 40)[taps - 1..].all(sample => sample == -321)
}

test "a sound that's too loud is clipped, and the level comes back exactly" {
  var buffer = small_buffer()
  for (delta, settled) in [(65_535, 32_767), (-65_535, 0), (-65_535, -32_768), (65_535, 0)] {
    for clocks in 0..1000 { buffer.add_edge(clocks, delta) }
    expect play(edit buffer, 50).last() == i16(settled)
  }
}

test "a buffer is settled once the tail of its last edge has been read" {
  var buffer = small_buffer()
  expect buffer.is_settled()
  buffer.add_edge(0, 1000)
  _ = play(edit buffer, 20)
  expect not buffer.is_settled()
  _ = play(edit buffer, taps - 20)
  expect buffer.is_settled()
}

test "edges that cancel leave a buffer settled, whether or not one has left its batch" {
  var buffer = small_buffer(capacity: each(5, 1100))
  clocks = min(50_050, buffer.room() - 1)
  far_delta = each(0, 300)
  for delta in [far_delta, -far_delta] { buffer.add_edge(min(100_000, buffer.room()), delta) }
  buffer.add_edge(clocks, 700)
  for _ in 0..each(0, 10) { buffer.add_edge(0, 0) }
  expect not buffer.is_settled()

  var late = copy buffer
  late.add_edge(clocks + 1, -700)
  expect not late.is_settled()
  buffer.add_edge(clocks, -700)
  expect buffer.is_settled()
}

test "the smallest buffer takes edges in any order, and sounds them out a sample at a time" {
  var buffer = small_buffer(capacity: 1), samples = List<i16>()
  for (clocks, delta) in [(199, -500), (0, 1000), (50, 2000)] { buffer.add_edge(clocks, delta) }
  expect buffer.advance(-1) fails DoesNotFit { clocks: -1, room: 199 }
  expect "{DoesNotFit { clocks: -1, room: 199 }}"
    == "the buffer has room for 0 to 199 clocks, and not for -1"

  for count in 1..=32 {
    buffer.advance(100)
    samples.append(read_up_to(edit buffer, 1))
    expect buffer.is_settled() == (count == 32)
  }

  expect samples[15..17] == [1902, 3129] and samples[31..] == [2500]
}

test "a far edge can be cancelled in two parts after a change of capacity" {
  var buffer = small_buffer(capacity: 5000)
  buffer.add_edge(300_000, 700)
  expect buffer.set_capacity(2999) fails CapacityTooSmall { needed: 3000 }
  buffer.set_capacity(3000)
  buffer.add_edge(300_000, -300)
  expect not buffer.is_settled()
  buffer.add_edge(300_000, -400)
  expect buffer.is_settled()
  expect buffer.set_rates(1_000_000, 20_000) fails EdgesAhead { clocks: 300_000 }
}

test "a far edge can be cancelled once reading has brought it near" {
  var buffer = small_buffer(capacity: 5000)
  buffer.add_edge(300_000, 700)
  buffer.advance(200_000)
  expect read_up_to(edit buffer, 2000) == List.filled(2000, i16(0))
  expect not buffer.is_settled()
  buffer.add_edge(100_000, -700)
  expect buffer.is_settled()
}

// Two opposite edges at now, halfway through a sample, with a change of rates between them.
fn edges_around_a_change(clock_rate: Rate, sample_rate: Rate) -> Buffer {
  var buffer = small_buffer()
  buffer.advance(50)
  buffer.add_edge(0, 1000)
  buffer.set_rates(clock_rate, sample_rate)
  buffer.add_edge(0, -1000)
  buffer
}

test "edges at now cancel across a change of sample rate" {
  var buffer = edges_around_a_change(1_000_000, 20_000)
  expect buffer.is_settled()
  expect play(edit buffer, 40) == List.filled(40, i16(0))
}

test "edges at now don't cancel if a new clock rate rounds the time down between them" {
  var buffer = edges_around_a_change(3, 1)
  expect buffer.level == 0 and not buffer.is_settled()
  buffer.advance(119)
  samples = read_up_to(edit buffer, 40)
  expect samples.size == 40 and samples[15] == -132
  expect samples.min() == -132 and samples.max() == 26
  expect buffer.is_settled()
}

// Adding each edge at once would meet every claim. This wave starts from rest, and keeps coming
// back to it. The second voice goes over the same samples, and may cancel the first.
test "ordinary edges still wait in their batch" {
  var buffer = small_buffer(capacity: 2000)
  half_period = each(30, 700, 5000)
  for level in [1000, each(300, -1000)] {
    var count = 0, batches = 0
    for clocks in 0..200_000 by half_period {
      buffer.add_edge(clocks, if count % 2 == 0 { level } else { -level })
      count += 1
      batches += Int(buffer.batch.size == 0)
    }

    expect batches <= 4 + 2 * taps * 100 / half_period
  }
}

// Where a buffer's sound is. An edge with no delta isn't sound, wherever it is.
type Filling = nothing | near_edges | far_edge | edges_throughout | near_edges_and_far_zero

fn Buffer.fill(edit self, filling: Filling) {
  near = @clocks_until(2000)
  match filling {
    :nothing => {}
    :near_edges => for clocks in 0..near by 777 { @add_edge(clocks, 1) }
    :far_edge => @add_edge(@room(), 1)
    :edges_throughout => for clocks in 0..@room() by @room() / 100 { @add_edge(clocks, 1) }
    :near_edges_and_far_zero => {
      for clocks in 0..near by 777 { @add_edge(clocks, 1) }
      @add_edge(@room(), 0)
    }
  }
}

// These calls take a moment. If any kind of them went through the whole buffer, they'd take tens of
// billions of steps, and the test would run out of time.
test "no call's work follows the capacity, wherever the sound is" (seed: u32) {
  var rng = random.new(seed), buffer = small_buffer(capacity: 1 << 22)
  buffer.advance(buffer.clocks_until(rng.below(1 << 22) >> rng.below(22)))
  _ = read_up_to(edit buffer, buffer.ready())
  buffer.fill(each(Filling.all))
  for _ in 0..5000 {
    _ = buffer.is_settled()
    if rng.chance(0.01) {
      buffer.add_edge(rng.below(500), rng.between(-65_535, 65_535))
    }

    expect buffer.add_edge(buffer.room() + 1, 1) fails DoesNotFit { .. }
    count = rng.below(4)
    expect play(edit buffer, count).size == count
  }
}

// Three clocks make 8 samples, and four make 11.
test "with a slow clock, filling a buffer can take more clocks than fit" {
  var buffer = Buffer.new(8000, 22_050, capacity: 10)
  expect buffer.advance(buffer.clocks_until(10)) fails DoesNotFit { clocks: 4, room: 3 }
  expect play(edit buffer, 8).size == 8
}

test "a new sample rate keeps the waiting sound, and counts for later clocks" {
  var buffer = small_buffer()
  buffer.add_edge(0, 1000)
  buffer.advance(1050)
  expect buffer.ready() == 10 and buffer.room() == 9049
  buffer.set_rates(buffer.clock_rate(), 20_000)
  expect buffer.clock_rate() == 1_000_000 and buffer.sample_rate() == 20_000
  expect buffer.ready() == 10 and buffer.room() == 4524 and buffer.clocks_until(11) == 25

  buffer.add_edge(0, -400)
  buffer.advance(2000)
  samples = read_up_to(edit buffer, 100)
  expect samples.size == 50
  expect samples[14..16] == [134, 865] and samples[24..27] == [1026, 799, 575]
  expect samples[41..].all(sample => sample == 600)
}

test "a change is refused until the last edge is reached, even if another cancels it" {
  var buffer = small_buffer()
  for (clocks, delta) in [(500, 7), (500, -7), (200, 100)] { buffer.add_edge(clocks, delta) }
  buffer.advance(300)
  before = copy buffer
  expect buffer.set_rates(1_000_000, 20_000) fails EdgesAhead { clocks: 200 }
  buffer.set_rates(1_000_000, 10_000)
  expect buffer.add_edge(20_000, 1) fails DoesNotFit { .. }
  expect buffer == before

  buffer.advance(199)
  expect buffer.set_rates(1_000_000, 20_000) fails EdgesAhead { clocks: 1 }
  buffer.advance(1)
  buffer.set_rates(1_000_000, 20_000)
  expect buffer.sample_rate() == 20_000
}

// A million of these clocks share each phase, and the batch holds two edges.
test "an edge of size 0 holds up a change, even in the phase of now or out of its batch" {
  var buffer = Buffer.new(1 << 32, 1, capacity: 1)
  buffer.add_edge(1, 0)
  for _ in 0..each(0, 5) { buffer.add_edge(0, 0) }
  expect buffer.is_settled()
  expect buffer.set_rates(1000, 1) fails EdgesAhead { clocks: 1 }
}

test "a refused change says how far to advance" {
  expect "{EdgesAhead { clocks: 200 }}"
    == "the rates can't change until the last edge, which is 200 clocks away"
}

// Rounding leaves the time a little short of the edge's place, but still on its clock.
test "a new clock rate rounds the part of a sample down, with or without an edge at now" {
  var buffer = Buffer.new(7, 1, capacity: 4)
  if each(false, true) { buffer.add_edge(12, 100) }
  buffer.advance(12)
  buffer.set_rates(4, buffer.sample_rate())
  expect buffer.clock_rate() == 4 and buffer.sample_rate() == 1
  expect buffer.ready() == 1 and buffer.clocks_until(2) == 2 and buffer.room() == 13
  buffer.set_rates(7, 1)
  expect buffer.clocks_until(2) == 4
}

test "at twice the clock rate, twice the clocks give the same samples" {
  var kept = Buffer.new(4_194_304, 48_000, capacity: 1024)
  kept.add_edge(100, 5000)
  kept.advance(1001)
  var doubled = copy kept
  doubled.set_rates(2 * 4_194_304, 48_000)
  doubled.add_edge(600, -3000)
  doubled.advance(20_000)
  kept.add_edge(300, -3000)
  kept.advance(10_000)
  expect doubled.ready() == 125
  expect read_up_to(edit doubled, 1024) == read_up_to(edit kept, 1024)
}

test "rates that leave no room for a clock can be changed back" {
  var buffer = small_buffer()
  buffer.add_edge(30, 500)
  buffer.advance(150)
  before = copy buffer
  buffer.set_rates(1_000_000, 1 << 32)
  expect buffer.room() == 0
  buffer.set_rates(1_000_000, 10_000)
  expect buffer == before
}

// Going through the whole buffer for each change would take far longer than a test may.
test "a change's work doesn't follow the capacity, wherever the sound is" {
  var buffer = small_buffer(capacity: 1 << 22)
  buffer.fill(each(Filling.all))
  buffer.advance(buffer.room())
  for change in 0..100_000 { buffer.set_rates(1_000_000 + change / 2, 10_000 + change) }
  expect buffer.ready() == 1 << 22
}

test "a frame that doesn't fit at a new sample rate does once the buffer has grown" {
  var buffer = Buffer.new(1_789_773, 48_000, capacity: 1024)
  buffer.set_rates(1_789_773, 96_000)
  expect buffer.advance(29_781) fails DoesNotFit { room: 19_109, .. }
  expect buffer.capacity() == 1024
  buffer.set_capacity(2048)
  expect buffer.capacity() == 2048 and buffer.room() == 38_200
  expect buffer.clock_rate() == 1_789_773 and buffer.sample_rate() == 96_000
  buffer.advance(29_781)
  expect buffer.ready() == 1597
}

test "growing in the middle of a frame keeps the waiting sound, and makes room for an edge" {
  var buffer = small_buffer()
  buffer.add_edge(0, 1000)
  buffer.advance(1050)
  expect buffer.add_edge(20_000, -400) fails DoesNotFit { .. }
  buffer.set_capacity(300)
  expect buffer.ready() == 10 and buffer.room() == 29_049 and buffer.clocks_until(300) == 28_950

  buffer.add_edge(20_000, -400)
  buffer.advance(29_049)
  samples = read_up_to(edit buffer, 300)
  expect samples.size == 300
  expect samples[14..16] == [134, 866] and samples[31..210].all(sample => sample == 1000)
  expect samples[224..227] == [1026, 800, 574] and samples[241..].all(sample => sample == 600)
}

test "an edge that's ahead still holds up a change of rates once the buffer has grown" {
  var buffer = small_buffer()
  buffer.add_edge(5000, 7)
  buffer.advance(300)
  buffer.set_capacity(101)
  expect buffer.room() == 9899
  expect buffer.set_rates(1_000_000, 20_000) fails EdgesAhead { clocks: 4700 }
}

test "a buffer that has shrunk keeps its level, and has less room" {
  var buffer = small_buffer(capacity: 1000)
  buffer.add_edge(0, 500)
  buffer.advance(10_050)
  expect read_up_to(edit buffer, 1000).size == 100
  buffer.set_capacity(10)
  expect buffer.room() == 1049
  expect buffer.add_edge(1050, 1) fails DoesNotFit { .. }
  buffer.advance(1049)
  expect buffer.ready() == 10 and read_up_to(edit buffer, 1000) == List.filled(10, i16(500))
}

test "a change of capacity keeps the part of a sample that has passed" {
  var buffer = Buffer.new(7, 1, capacity: 4)
  buffer.advance(12)
  expect read_up_to(edit buffer, 4).size == 1
  buffer.set_capacity(1)
  expect buffer.clocks_until(1) == 2 and buffer.room() == 8
  buffer.set_capacity(1_000_000)
  expect buffer.clocks_until(1) == 2 and buffer.room() == 7_000_001
}

test "a full buffer can keep its capacity, or grow by one" {
  var buffer = small_buffer()
  buffer.advance(10_099)
  buffer.set_capacity(100)
  expect buffer.ready() == 100 and buffer.room() == 0
  buffer.set_capacity(101)
  expect buffer.ready() == 100 and buffer.room() == 100
}

test "a capacity that's too small for the ready samples is refused until they're read" {
  var buffer = small_buffer()
  buffer.add_edge(30, 500)
  buffer.advance(6099)
  before = copy buffer
  expect buffer.set_capacity(each(1, 59)) fails CapacityTooSmall { needed: 60 }
  expect buffer == before
  _ = read_up_to(edit buffer, 1)
  buffer.set_capacity(59)
  expect buffer.ready() == 59 and buffer.room() == 0
}

test "a capacity that's too small for an edge is refused, even if it's 0 or another cancels it" {
  var buffer = small_buffer()
  (first, second) = each((7, 0), (0, 0), (7, -7))
  for delta in [first, second] { buffer.add_edge(5099, delta) }
  buffer.advance(300)
  before = copy buffer
  expect buffer.set_capacity(49) fails CapacityTooSmall { needed: 50 }
  expect buffer == before

  // That leaves just the room that a change of rates asks for.
  buffer.set_capacity(50)
  expect buffer.room() == 4799
  expect buffer.set_rates(1_000_000, 20_000) fails EdgesAhead { clocks: 4799 }
}

test "a refused capacity says what's needed" {
  expect "{CapacityTooSmall { needed: 60 }}"
    == "the sound that's waiting needs a capacity of at least 60"
}

// The first 80 edges leave their batch, and the rest are too many for the smallest buffer's.
test "the tails of edges outlast a change of capacity, wherever the ring has got to" {
  var kept = small_buffer(capacity: 40)
  for _ in 0..each(0..80) { _ = play(edit kept, 1) }
  for clocks in 100..200 { kept.add_edge(clocks, 300) }
  var changed = copy kept
  changed.set_capacity(each(1, 39, 41, 2000))
  for _ in 0..40 {
    expect changed.is_settled() == kept.is_settled() and play(edit changed, 1) == play(edit kept, 1)
  }

  expect changed.is_settled() and play(edit changed, 1) == [30_000]
}

test "asking for the same capacity changes nothing, and allocates nothing" {
  var buffer = small_buffer()
  buffer.add_edge(30, 500)
  buffer.advance(150)
  before = copy buffer
  expect sim.bytes_allocated(() => buffer.set_capacity(100)) == 0
  expect buffer == before
}

test "a change of capacity allocates just what a new buffer does" {
  var buffer = small_buffer(capacity: 5000)
  buffer.add_edge(30, 500)
  capacity = each(1, 100, 4999, 100_000)
  as_new = sim.bytes_allocated(() => { _ = small_buffer(capacity) })
  expect sim.bytes_allocated(() => buffer.set_capacity(capacity)) == as_new
  expect 8 * capacity <= as_new <= 8 * (capacity + 64) + 16 * 1024
}
