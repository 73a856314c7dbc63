// The difference buffer, which holds how far the sound rises from each sample to the next.
//
// A rise is a 64-bit number that's stored as two words, in separate lists. Both are signed, so the
// high word is 0 unless the sound leaps by more than its full range from one sample to the next.
// The hot loops leave it out, and work on half as many bytes.
//
// This file has the cells themselves. Those in ring/ add edges, read samples and count moves.

part proofs/ring
part ring/adding, proofs/ring_adding
part ring/reading, proofs/ring_reading
part ring/moves, proofs/ring_moves

import masks
import ./apart { Apart }
import ./edge { Edge, in_rise, steps, steps_climb, steps_settle }
import ./overflow { too_loud }
import ./response { phases, taps, unit }
import ./row { Row, has_negative, lanes, wrapped, wrapping_adds, wraps_once }
import ./running_sum { climb, climbs_by, nearest }
import ./timeline { Capacity }

// The cells are a ring of capacity + taps, so a read costs nothing for the samples that it leaves.
// Past the ring's end is an overhang of taps more, which lets a response be added in one piece. The
// overhang joins the start of the ring when reading comes round.
pub type Ring {
  lows: List<i32>,
  highs: List<i32>,
  wide_count: Int,  // How many of the high words aren't 0.
  head: Size,       // The cell of the oldest unread sample.
  // The sum of every rise that has been read, before rounding and clipping.
  pub readonly height: Int,
} where highs.size == lows.size and lows.size > 2 * taps and head < lows.size - taps
  claim @wide_count == @highs.count(high => high != 0)

pub fn Ring.new(capacity: Capacity) -> Ring {
  claim result.size() == capacity + 2 * taps and result.height == 0
  claim result.total() == 0
  claim every samples: Size { result.height_after(samples) == 0 }

  Ring {
    lows: List.filled(capacity + 2 * taps, i32(0)),
    highs: List.filled(capacity + 2 * taps, i32(0)),
    wide_count: 0,
    head: 0,
    height: 0,
  }
}

// The same sound in a ring of another capacity, which starts at the oldest unread sample. Nothing
// may rise past the reach, so the cells beyond it aren't touched in either ring.
pub fn Ring.with_capacity(self, capacity: Capacity, reach: Size) -> Ring {
  require reach <= capacity + taps
  proved require @is_over_by(reach)
  claim result.size() == capacity + 2 * taps and result.height == @height
  claim every samples: Size { result.height_after(samples) == @height_after(samples) } by {
    heights_move(result, self, reach, samples)
  }

  claim result.total() == @total() by { ends_at_total(result, result.size()) }

  var moved = Ring.new(capacity)
  moved.height = @height
  for sample in 0..reach {
    // The rises so far lie in order from cell 0, however the old ring had wrapped.
    invariant moved.size() == capacity + 2 * taps and moved.starts_with(self, sample)

    moved.set_rise(sample, @rise_to(sample))
  }

  moved
}

// How many cells there are, without the overhang.
pub fn Ring.ring_size(self) -> Int { @lows.size - taps }

fn Ring.rise(self, cell: Int) -> i128 {
  require 0 <= cell < @lows.size
  claim result == @cell(cell) and -(1 << 64) < result < 1 << 64

  i128(@highs[cell]) * (1 << 32) + i128(@lows[cell])
}

pub fn Ring.rise_to(self, sample: Size) -> i128 {
  claim result == @ahead(sample) and -(1 << 65) < result < 1 << 65

  cell = @head + sample
  straight = if cell < @lows.size { @rise(cell) } else { 0 }
  if sample < @ring_size() <= cell { straight + @rise(cell - @ring_size()) } else { straight }
}

fn Ring.set_rise(edit self, cell: Int, rise: i128) {
  require 0 <= cell < @lows.size and -(1 << 65) < rise < 1 << 65
  claim @has_shape_of(old self) and @height == old @height
  claim every other in 0..@lows.size {
    @cell(other) == if other == cell { rise } else { (old self).cell(other) }
  }

  low = i32.wrap(rise)
  @lows[cell] = low
  @set_high(cell, i32.of((rise - low) >> 32) else too_loud())
}

// A word that's already right isn't written, so that the high words take no memory until they're
// used.
fn Ring.set_high(edit self, cell: Int, high: i32) {
  require 0 <= cell < @highs.size
  claim @highs == (old @highs).with_item_at(cell, high)

  if high == @highs[cell] { return }
  @wide_count += Int(high != 0) - Int(@highs[cell] != 0)
  @highs[cell] = high
}

// Adds to the cells from `first` on. A low word that wraps carries into its high word.
inline fn Ring.add_with_carries(edit self, first: Int, rises: [i32; taps]) {
  require 0 <= first <= @ring_size()
  claim @has_shape_of(old self) and @height == old @height
  claim every cell in 0..@lows.size {
    @cell(cell)
      == (old self).cell(cell)
        + if first <= cell < first + taps { Int(rises[cell - first]) } else { 0 }
  }

  edit lows = @lows[first..first + taps]
  var sums = [i32(0); taps]
  for tap in 0..taps { sums[tap] = lows[tap] +% rises[tap] }

  var carries = masks.bitmask_x32(tap => has_wrapped(lows[tap], rises[tap], sums[tap]))
  for tap in 0..taps { lows[tap] = sums[tap] }
  while carries != 0 {
    invariant every cell in 0..@lows.size {
      if first <= cell < first + taps {
        (old self).cell(cell) + rises[cell - first]
          == @cell(cell) + if has_bit(carries, cell - first) { carry(@lows[cell]) << 32 } else { 0 }
      } else {
        @cell(cell) == (old self).cell(cell)
      }
    }

    cell = first + masks.first_set_bit(carries)
    @set_high(cell, i32.of(carry(@lows[cell]) + @highs[cell]) else too_loud())
    carries = u32(masks.clear_first_set_bit(carries))
  }
}

// A sum has wrapped if its sign differs from that of both its terms.
inline fn has_wrapped(a: i32, b: i32, sum: i32) -> Bool { (sum ^ a) & (sum ^ b) < 0 }

// What a sum that has wrapped carries into its high word.
inline fn carry(sum: i32) -> Int {
  if sum < 0 { 1 } else { -1 }
}

// The rest is what the claims are stated in.

// What a cell holds, or 0 if there's no such cell.
spec fn Ring.cell(self, cell: Int) -> Int {
  if 0 <= cell < @lows.size { @highs[cell] * (1 << 32) + @lows[cell] } else { 0 }
}

// The rise to an unread sample, where the oldest is number 0. Past the end of the ring, part of it
// is in the overhang and part at the ring's start.
spec fn Ring.ahead(self, sample: Int) -> Int {
  @cell(@head + sample)
    + if sample < @ring_size() { @cell(@head + sample - @ring_size()) } else { 0 }
}

// The height once some more samples have been read, if no edge is added first.
pub spec fn Ring.height_after(self, samples: Int) -> Int {
  if samples <= 0 { @height } else { @height_after(samples - 1) + @ahead(samples - 1) }
}

// The sum of all the cells.
pub spec fn Ring.total(self) -> Int { @total_before(@lows.size) }

spec fn Ring.total_before(self, cell: Int) -> Int {
  if cell <= 0 { 0 } else { @total_before(cell - 1) + @cell(cell - 1) }
}

// Whether the height has reached its last value, once some samples have been read.
pub spec fn Ring.is_over_by(self, reach: Int) -> Bool {
  every samples: Size {
    samples < reach or @height_after(samples) == @height + @total()
  }
}

// How many cells there are, with the overhang.
pub spec fn Ring.size(self) -> Int { @lows.size }
