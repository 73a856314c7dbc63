// Laws about several calls. This file is only here for its proofs, and can't be imported.
//
// Between them, the first two turn any one way of cutting time into stretches into any other. Each
// law whose name ends in `join` does the same for its kind of call. Those that only leave two
// values sounding alike rely on a law that says they then stay alike.

import ./buffer { Buffer, alike_throughout }
import ./chip { Chip, chip_runs_on, longest_fade }
import ./doorbell {
  Doorbell, Note, comes_to_rest, later_sample, play_alike, plays_on, stands_in, stops_on_any_bell,
}
import ./response { taps }
import ./rises { Delta }
import ./sound { follows_on }

// Two short stretches leave the buffer exactly as one long one does.
pub fn stretches_join(start: Buffer, first: Int, second: Int) -> ProofOnly<Bool> {
  require first >= 0 and 0 <= second <= start.room() - first
  claim succeeds and result

  var apart = copy start, together = copy start
  apart.advance(first)
  apart.advance(second)
  together.advance(first + second)
  proof_only(identical(apart, together))
}

// It makes no difference whether an edge is added before a stretch ends or after.
pub fn edge_crosses_stretch(
  start: Buffer,
  stretch: Int,
  clocks: Int,
  delta: Delta,
) -> ProofOnly<Bool> {
  require stretch >= 0 and 0 <= clocks <= start.room() - stretch
  claim succeeds and result

  var before = copy start, after = copy start
  before.add_edge(stretch + clocks, delta)
  before.advance(stretch)
  after.advance(stretch)
  after.add_edge(clocks, delta)
  proof_only(identical(before, after))
}

// Two short reads give the samples that one long one does, and leave the same sound to come.
pub fn reads_join(start: Buffer, first: Size, second: Size) -> ProofOnly<Bool> {
  claim result

  var apart = copy start, together = copy start
  var front = List.filled(first, i16(0)), back = List.filled(second, i16(0))
  var whole = List.filled(first + second, i16(0))
  front_count = apart.read(edit front)
  back_count = apart.read(edit back)
  count = together.read(edit whole)
  proof alike_throughout(apart, together)

  proof_only(
    front[..front_count] + back[..back_count] == whole[..count] and apart.sounds_like(together)
  )
}

// Buffers that sound alike can't be told apart by anything that's done to them later.
pub fn alike_stay_alike(
  one: Buffer,
  other: Buffer,
  clocks: Int,
  delta: Delta,
  stretch: Int,
  count: Size,
) -> ProofOnly<Bool> {
  proved require one.sounds_like(other)
  require 0 <= clocks <= one.room() and 0 <= stretch <= one.room()
  claim succeeds and result

  var a = copy one, b = copy other
  var from_a = List.filled(count, i16(0)), from_b = List.filled(count, i16(0))
  a.add_edge(clocks, delta)
  b.add_edge(clocks, delta)
  a.advance(stretch)
  b.advance(stretch)
  prove a.sounds_like(b)
  a_count = a.read(edit from_a)
  b_count = b.read(edit from_b)
  proof alike_throughout(a, b)

  proof_only(a_count == b_count and from_a == from_b and a.sounds_like(b))
}

// A buffer settles on exactly its level within 32 samples of the last edge,
// which here is the last of some that come in any order.
pub fn edges_settle(
  start: Buffer,
  edges: [(Int, Delta)],
  last: Int,
  stretch: Int,
  edit out: [i16],
) -> ProofOnly<Bool> {
  proved require start.is_settled_after(0)
  require 0 <= last <= start.room() and 0 <= stretch <= start.room()
  require edges.all(edge => 0 <= edge.0 <= last)
  claim succeeds and result

  spec settled = start.time().ready_after(last) + taps
  var buffer = copy start
  for at, (clocks, delta) in edges {
    invariant buffer.time() == start.time() and buffer.is_settled_after(settled)
    invariant buffer.level == start.level + edges[..at].sum(edge => edge.1)

    prove start.time().ready_after(clocks) <= start.time().ready_after(last)
    buffer.add_edge(clocks, delta)
  }

  buffer.advance(stretch)
  count = buffer.read(edit out)
  spec level = start.level + edges.sum(edge => edge.1)
  proof_only(
    (count < settled or buffer.is_settled_after(0))
      and every at in settled - 1..count { out[at] == level.clamp(-32_768, 32_767) }
  )
}

// Two short runs of the chip leave it, and the sound, as one long one does.
pub fn runs_join(chip: Chip, buffer: Buffer, first: Int, second: Int) -> ProofOnly<Bool> {
  require first >= 0 and 0 <= second <= buffer.room() - first
  claim succeeds and result

  var chip_apart = copy chip, apart = copy buffer
  var chip_together = copy chip, together = copy buffer
  chip_apart.run(first, edit apart)
  spec between = apart
  chip_apart.run(second, edit apart)
  chip_together.run(first + second, edit together)
  proof {
    chip_runs_on(chip, first, second)
    follows_on(apart, between, buffer, chip.jumps(first), 0, chip.after(first).jumps(second), 0)
  }

  proof_only(chip_apart == chip_together and apart.sounds_like(together))
}

// Two short renders give the samples that one long one does, and leave the doorbell sounding alike.
pub fn renders_join(start: Doorbell, first: Size, second: Size) -> ProofOnly<Bool> {
  claim result

  var apart = copy start, together = copy start
  var front = List.filled(first, i16(0)), back = List.filled(second, i16(0))
  var whole = List.filled(first + second, i16(0))
  apart.render(edit front)
  spec between = apart
  apart.render(edit back)
  together.render(edit whole)
  proof {
    later_sample(between, start, first, second - 1)
    plays_on(
      apart,
      between,
      start,
      start.clocks_for(first),
      first,
      between.clocks_for(second),
      second,
    )
    play_alike(apart, together, start, start.clocks_for(first + second), first + second)
  }

  prove every at in 0..second { back[at] == whole[first + at] } by {
    later_sample(between, start, first, at)
  }

  proof_only(front + back == whole and apart.sounds_like(together))
}

// Doorbells that sound alike give the same samples and stay alike, whether or not they're rung
// again.
pub fn bells_stay_alike(
  one: Doorbell,
  other: Doorbell,
  rings: Bool,
  notes: [Note],
  count: Size,
) -> ProofOnly<Bool> {
  proved require one.sounds_like(other)
  claim result

  var a = copy one, b = copy other
  var from_a = List.filled(count, i16(0)), from_b = List.filled(count, i16(0))
  if rings {
    a.ring(notes)
    b.ring(notes)
  }

  spec (rung_a, rung_b) = (a, b)
  a.render(edit from_a)
  b.render(edit from_b)
  proof {
    stands_in(rung_a, rung_b, b, count)
    play_alike(a, b, rung_a, rung_a.clocks_for(count), count)
  }

  proof_only(from_a == from_b and a.sounds_like(b))
}

// A tune that comes to an end on one doorbell, such as a new one, comes to an end on any other,
// whatever that was playing. The slowest fade outlasts any one render, so this law is about
// `has_played`, which is what `render` claims and what any number of renders add up to.
pub proof fn tunes_end_anywhere(
  notes: [Note],
  one: Doorbell,
  ended: Doorbell,
  count: Int,
  other: Doorbell,
  later: Doorbell,
  later_count: Int,
) {
  spec clocks = one.clocks_for(count)

  require ended.has_played(one.rung(notes), clocks, count), not ended.is_ringing()
  require later.has_played(other.rung(notes), other.clocks_for(later_count), later_count)
  require later_count >= other.samples_past(clocks + longest_fade)

  claim not later.is_ringing()

  stops_on_any_bell(one, other, notes, clocks)
  comes_to_rest(later, other.rung(notes), clocks + longest_fade, later_count)
}
