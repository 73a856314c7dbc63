// Laws about several calls. This file is only here for its proofs, and can't be imported.
//
// Between them, the first two turn any one way of cutting time into stretches into any other. Each
// law whose name ends in `join` does the same for its kind of call. Those that only leave two
// values sounding alike rely on a law that says they then stay alike.

import ./buffer { Buffer, alike_throughout }
import ./chip { Chip, chip_runs_on, longest_fade }
import ./player { length_of }
import ./doorbell {
  Doorbell, Note, comes_to_rest, later_sample, play_alike, plays_on, plays_through, stands_in,
  still_stops, stops_on_any_bell,
}
import ./edge { Delta }
import ./response { taps }
import ./sound { followers_are_alike, follows_on }
import ./timeline { Capacity, Rate, equal_at_same_time, rounds_alike }

// Two short stretches leave the buffer exactly as one long one does.
pub fn stretches_join(start: Buffer, first: Int, second: Int) -> ProofOnly<Bool> {
  require first >= 0 and 0 <= second <= start.room() - first
  claim succeeds and result

  var apart = copy start, together = copy start
  apart.advance(first)
  apart.advance(second)
  together.advance(first + second)
  proof_only(identical(apart, together))
}

// It makes no difference whether an edge is added before a stretch ends or after.
pub fn edge_crosses_stretch(
  start: Buffer,
  stretch: Int,
  clocks: Int,
  delta: Delta,
) -> ProofOnly<Bool> {
  require stretch >= 0 and 0 <= clocks <= start.room() - stretch
  claim succeeds and result

  var before = copy start, after = copy start
  before.add_edge(stretch + clocks, delta)
  before.advance(stretch)
  after.advance(stretch)

  // The edge falls in the same place either way.
  prove after.time().place(clocks) == start.time().place(stretch + clocks)
  after.add_edge(clocks, delta)

  // Both end at the same time, so only what they store is left to compare.
  proof equal_at_same_time(before.time(), after.time())
  prove before.level == after.level and before.lead == after.lead
  proof_only(identical(before, after))
}

// Two short reads give the samples that one long one does, and leave the same sound to come.
pub fn reads_join(start: Buffer, first: Size, second: Size) -> ProofOnly<Bool> {
  claim result

  var apart = copy start, together = copy start
  var front = List.filled(first, i16(0)), back = List.filled(second, i16(0))
  var whole = List.filled(first + second, i16(0))
  front_count = apart.read(edit front)
  back_count = apart.read(edit back)
  count = together.read(edit whole)

  // Both have read as many samples, so they've come to the same time.
  prove count == front_count + back_count
  proof equal_at_same_time(apart.time(), together.time())

  // Only the sound that they hold is left to compare.
  proof alike_throughout(apart, together)

  proof_only(
    front[..front_count] + back[..back_count] == whole[..count] and apart.sounds_like(together)
  )
}

// Buffers that sound alike can't be told apart by anything that's done to them later.
pub fn alike_stay_alike(
  one: Buffer,
  other: Buffer,
  clocks: Int,
  delta: Delta,
  stretch: Int,
  count: Size,
) -> ProofOnly<Bool> {
  proved require one.sounds_like(other)
  require 0 <= clocks <= one.room() and 0 <= stretch <= one.room()
  claim succeeds and result

  var a = copy one, b = copy other
  var from_a = List.filled(count, i16(0)), from_b = List.filled(count, i16(0))
  a.add_edge(clocks, delta)
  b.add_edge(clocks, delta)
  a.advance(stretch)
  b.advance(stretch)
  prove a.sounds_like(b)
  a_count = a.read(edit from_a)
  b_count = b.read(edit from_b)
  proof alike_throughout(a, b)

  proof_only(a_count == b_count and from_a == from_b and a.sounds_like(b))
}

// Tries a change of rates, and returns the clocks to advance first if it's refused.
fn rates_refusal(edit buffer: Buffer, clock_rate: Rate, sample_rate: Rate) -> Int? {
  buffer.set_rates(clock_rate, sample_rate) catch ahead { return ahead.clocks }
  none
}

// Nor can they be told apart by a change of rates, or by its refusal.
pub fn alike_change_alike(
  one: Buffer,
  other: Buffer,
  clock_rate: Rate,
  sample_rate: Rate,
) -> ProofOnly<Bool> {
  proved require one.sounds_like(other)
  claim result

  var a = copy one, b = copy other
  from_a = rates_refusal(edit a, clock_rate, sample_rate)
  from_b = rates_refusal(edit b, clock_rate, sample_rate)
  proof_only(from_a == from_b and a.sounds_like(b))
}

// It makes no difference whether samples are read before a change of rates or after.
pub fn read_crosses_change(
  start: Buffer,
  count: Size,
  clock_rate: Rate,
  sample_rate: Rate,
) -> ProofOnly<Bool> {
  claim result

  var before = copy start, after = copy start
  var early = List.filled(count, i16(0)), late = List.filled(count, i16(0))
  early_count = before.read(edit early)
  proof rounds_alike(before.time(), start.time(), early_count, clock_rate, sample_rate)
  from_before = rates_refusal(edit before, clock_rate, sample_rate)
  from_after = rates_refusal(edit after, clock_rate, sample_rate)
  spec changed = after.time()
  late_count = after.read(edit late)

  // Both have read as many samples, whether or not the change was refused.
  prove early_count == late_count and before.time().has_settings_of(changed)
  prove before.time().now == changed.now - early_count * changed.clock_rate

  // So both have come to the same time.
  proof equal_at_same_time(before.time(), after.time())

  // Only the sound that they hold is left to compare.
  proof alike_throughout(before, after)

  proof_only(
    early_count == late_count
      and early == late
      and from_before == from_after
      and before.sounds_like(after)
  )
}

// There's always room for the clocks that a refusal names. They're enough, and no fewer are.
pub fn rates_refusal_names_fewest(
  start: Buffer,
  clock_rate: Rate,
  sample_rate: Rate,
  clocks: Int,
) -> ProofOnly<Bool> {
  require clocks >= 0
  claim succeeds and result

  var buffer = copy start
  wait = rates_refusal(edit buffer, clock_rate, sample_rate) else return proof_only(true)
  buffer.advance(min(clocks, wait))
  again = rates_refusal(edit buffer, clock_rate, sample_rate)
  proof_only((again is none) == (clocks >= wait))
}

pub data Frame { sample_rate: Rate, clocks: Int, most_read: Size }

// However often the sample rate changes, the count of samples is only rounded down once.
pub fn sample_rates_keep_time(start: Buffer, frames: [Frame]) -> ProofOnly<Bool> {
  claim if succeeds { result }

  clock_rate = start.clock_rate()
  var buffer = copy start
  spec var total = 0
  for at, frame in frames {
    invariant buffer.clock_rate() == clock_rate
    invariant total * clock_rate + buffer.time().now == start.time().now + ticks_in(frames[..at])

    var out = List.filled(frame.most_read, i16(0))
    spec now = buffer.time().now
    buffer.set_rates(clock_rate, frame.sample_rate)
    prove buffer.time().now == now by { quotient_bound(now * clock_rate, clock_rate, now) }
    buffer.advance(frame.clocks)
    count = buffer.read(edit out)
    prove buffer.time().now == now + frame.clocks * frame.sample_rate - count * clock_rate
    spec total += count
  }

  proof_only(total + buffer.ready() == (start.time().now + ticks_in(frames)).floor_div(clock_rate))
}

spec fn ticks_in(frames: [Frame]) -> Int { frames.sum(frame => frame.clocks * frame.sample_rate) }

// Tries a change of capacity, and returns the one that's needed if it's refused.
fn capacity_refusal(edit buffer: Buffer, capacity: Capacity) -> Capacity? {
  buffer.set_capacity(capacity) catch small { return small.needed }
  none
}

// Buffers that sound alike can't be told apart by a change of capacity, or by its refusal.
pub fn alike_resize_alike(one: Buffer, other: Buffer, capacity: Capacity) -> ProofOnly<Bool> {
  proved require one.sounds_like(other)
  claim result

  var a = copy one, b = copy other
  from_a = capacity_refusal(edit a, capacity)
  from_b = capacity_refusal(edit b, capacity)
  proof equal_at_same_time(a.time(), b.time())
  proof_only(from_a == from_b and a.sounds_like(b))
}

pub type Call =
  | add_edge(Int, Delta)
  | advance(Int)
  | read(Size)
  | set_rates(Rate, Rate)
  | set_capacity(Capacity)

// A buffer that grows, or even shrinks, gives the samples of one that's large from the start. The
// large one accepts every edge, stretch and change of rates that the other does.
pub fn grown_sounds_as_large(
  clock_rate: Rate,
  sample_rate: Rate,
  first: Capacity,
  largest: Capacity,
  calls: [Call],
) -> ProofOnly<Bool> {
  require first <= largest
  require not calls.any(call => call is :set_capacity(capacity) and capacity > largest)
  claim succeeds and result

  var grown = Buffer.new(clock_rate, sample_rate, first)
  var large = Buffer.new(clock_rate, sample_rate, largest)
  for call in calls {
    // The two only ever differ in their capacity.
    invariant grown.sounds_like_except_capacity(large) and grown.capacity() <= largest

    if not answer_alike(edit grown, edit large, call) { return proof_only(false) }
  }

  proof_only(grown.sounds_like_except_capacity(large))
}

// Makes a call of `grown`, and of `large` too unless it's refused or is a change of capacity.
// Returns whether they gave the same samples.
fn answer_alike(edit grown: Buffer, edit large: Buffer, call: Call) -> Bool {
  proved require grown.sounds_like_except_capacity(large) and grown.capacity() <= large.capacity()
  proved require if call is :set_capacity(capacity) { capacity <= large.capacity() }
  claim succeeds and result
  claim grown.sounds_like_except_capacity(large) and grown.capacity() <= large.capacity()
  claim large.capacity() == (old large).capacity()

  match call {
    :add_edge(clocks, delta) => {
      grown.add_edge(clocks, delta) catch _ { return true }
      large.add_edge(clocks, delta)
    }
    :advance(clocks) => {
      grown.advance(clocks) catch _ { return true }
      large.advance(clocks)
    }
    :read(most) => {
      var from_grown = List.filled(most, i16(0)), from_large = List.filled(most, i16(0))
      grown_count = grown.read(edit from_grown)
      large_count = large.read(edit from_large)
      proof alike_throughout(grown, large)
      return grown_count == large_count and from_grown == from_large
    }
    :set_rates(clock_rate, sample_rate) => {
      grown.set_rates(clock_rate, sample_rate) catch _ { return true }
      large.set_rates(clock_rate, sample_rate)
    }
    :set_capacity(capacity) => _ = capacity_refusal(edit grown, capacity)
  }

  true
}

// A buffer settles on exactly its level within 32 samples of the last edge,
// which here is the last of some that come in any order.
pub fn edges_settle(
  start: Buffer,
  edges: [(Int, Delta)],
  last: Int,
  stretch: Int,
  edit out: [i16],
) -> ProofOnly<Bool> {
  proved require start.is_settled_after(0)
  require 0 <= last <= start.room() and 0 <= stretch <= start.room()
  require edges.all(edge => 0 <= edge.0 <= last)
  claim succeeds and result

  spec settled = start.time().ready_after(last) + taps
  var buffer = copy start
  for at, (clocks, delta) in edges {
    invariant buffer.time() == start.time() and buffer.is_settled_after(settled)
    invariant buffer.level == start.level + edges[..at].sum(edge => edge.1)

    prove start.time().ready_after(clocks) <= start.time().ready_after(last)
    buffer.add_edge(clocks, delta)
  }

  buffer.advance(stretch)
  count = buffer.read(edit out)
  spec level = start.level + edges.sum(edge => edge.1)
  proof_only(
    (count < settled or buffer.is_settled_after(0))
      and every at in settled - 1..count { out[at] == level.clamp(-32_768, 32_767) }
  )
}

// Two short runs of the chip leave it, and the sound, as one long one does.
pub fn runs_join(chip: Chip, buffer: Buffer, first: Int, second: Int) -> ProofOnly<Bool> {
  require first >= 0 and 0 <= second <= buffer.room() - first
  claim succeeds and result

  var chip_apart = copy chip, apart = copy buffer
  var chip_together = copy chip, together = copy buffer
  chip_apart.run(first, edit apart)
  spec between = apart
  chip_apart.run(second, edit apart)
  chip_together.run(first + second, edit together)
  proof {
    chip_runs_on(chip, first, second)
    follows_on(apart, between, buffer, chip.jumps(first), 0, chip.after(first).jumps(second), 0)

    // Both buffers have had the same jumps.
    followers_are_alike(apart, together, buffer, chip.jumps(first + second), 0)
  }

  proof_only(chip_apart == chip_together and apart.sounds_like(together))
}

// Two short renders give the samples that one long one does, and leave the doorbell sounding alike.
pub fn renders_join(start: Doorbell, first: Size, second: Size) -> ProofOnly<Bool> {
  claim result

  var apart = copy start, together = copy start
  var front = List.filled(first, i16(0)), back = List.filled(second, i16(0))
  var whole = List.filled(first + second, i16(0))
  apart.render(edit front)
  spec between = apart
  apart.render(edit back)
  together.render(edit whole)
  proof {
    later_sample(between, start, first, second - 1)
    plays_on(
      apart,
      between,
      start,
      start.clocks_for(first),
      first,
      between.clocks_for(second),
      second,
    )
    play_alike(apart, together, start, start.clocks_for(first + second), first + second)
  }

  prove every at in 0..second { back[at] == whole[first + at] } by {
    later_sample(between, start, first, at)
  }

  proof_only(front + back == whole and apart.sounds_like(together))
}

// Doorbells that sound alike give the same samples and stay alike, whether or not they're rung
// again or given a new sample rate.
pub fn bells_stay_alike(
  one: Doorbell,
  other: Doorbell,
  rings: Bool,
  notes: [Note],
  sample_rate: Rate,
  count: Size,
) -> ProofOnly<Bool> {
  proved require one.sounds_like(other)
  claim result

  var a = copy one, b = copy other
  var from_a = List.filled(count, i16(0)), from_b = List.filled(count, i16(0))
  if rings {
    a.ring(notes)
    b.ring(notes)
  }

  a.set_sample_rate(sample_rate)
  b.set_sample_rate(sample_rate)
  spec (rung_a, rung_b) = (a, b)
  a.render(edit from_a)
  b.render(edit from_b)
  proof {
    stands_in(rung_a, rung_b, b, count)
    play_alike(a, b, rung_a, rung_a.clocks_for(count), count)
  }

  proof_only(from_a == from_b and a.sounds_like(b))
}

// A doorbell rings for at least as long as all of its tune's waits, whatever it was playing before,
// and whatever the sample rates on the way.
pub proof fn rings_through_its_waits(notes: [Note], bell: Doorbell, later: Doorbell, clocks: Int) {
  require later.is_further_on(bell.rung(notes), clocks), clocks < length_of(notes)
  claim later.is_ringing()

  plays_through(bell, notes, clocks)
}

// A tune that comes to an end on one doorbell, such as a new one, comes to an end on any other,
// whatever that was playing. The slowest fade outlasts any one render, so this law is about
// `has_played`, which is what `render` claims and what any number of renders add up to.
pub proof fn tunes_end_anywhere(
  notes: [Note],
  one: Doorbell,
  ended: Doorbell,
  count: Int,
  other: Doorbell,
  later: Doorbell,
  later_count: Int,
) {
  spec clocks = one.clocks_for(count)

  require ended.has_played(one.rung(notes), clocks, count), not ended.is_ringing()
  require later.has_played(other.rung(notes), other.clocks_for(later_count), later_count)
  require later_count >= other.samples_past(clocks + longest_fade)

  claim not later.is_ringing()

  stops_on_any_bell(one, other, notes, clocks)
  comes_to_rest(later, other.rung(notes), clocks + longest_fade, later_count)
}

// It also comes to an end if the sample rate changes on the way. `changed` is the other doorbell
// just after the last of those changes.
pub proof fn tunes_end_after_changes(
  notes: [Note],
  one: Doorbell,
  clocks: Int,
  other: Doorbell,
  changed: Doorbell,
  played: Int,
  later: Doorbell,
  count: Int,
) {
  require one.rung(notes).stops_within(clocks), changed.is_further_on(other.rung(notes), played)
  require later.has_played(changed, changed.clocks_for(count), count)
  require count >= changed.samples_past(clocks + longest_fade)

  claim not later.is_ringing()

  stops_on_any_bell(one, other, notes, clocks)
  still_stops(changed, other.rung(notes), played, clocks + longest_fade)
  comes_to_rest(later, changed, clocks + longest_fade, count)
}
