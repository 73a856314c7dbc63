// The difference buffer, which holds how far the sound rises from each sample to the next.
//
// A rise is a 64-bit number that's stored as two words, in separate lists. Both are signed, so the
// high word is 0 unless the sound leaps by more than its full range from one sample to the next.
// The hot loops leave it out, and work on half as many bytes.

import hint
import ./response { Phase, phases, taps }
import ./row { has_negative, lanes }
import ./running_sum
import ./timeline { Capacity, Place }

// How far the level jumps at an edge. The largest goes from one end of a sample's range to the
// other.
pub type Delta = Int where -65_535 <= it <= 65_535

// The cells are a ring of capacity + taps, so a read costs nothing for the samples that it leaves.
// Past the ring's end is an overhang of taps more, which lets a response be added in one piece. The
// overhang joins the start of the ring when reading comes round.
pub type Rises {
  lows: List<i32>,
  highs: List<i32>,
  wide_count: Int,  // How many of the high words aren't 0.
  head: Size,       // The cell of the oldest unread sample.
  // The sum of every rise that has been read, before rounding and clipping.
  pub readonly height: Int,
} where highs.size == lows.size and lows.size > 2 * taps and head < lows.size - taps
  tested claim @wide_count == @highs.count(high => high != 0)

pub fn Rises.new(capacity: Capacity) -> Rises {
  Rises {
    lows: List.filled(capacity + 2 * taps, i32(0)),
    highs: List.filled(capacity + 2 * taps, i32(0)),
    wide_count: 0,
    head: 0,
    height: 0,
  }
}

pub spec fn Rises.cells(self) -> List<Int> {
  range_list(0, @lows.size).map(cell => @highs[cell] * (1 << 32) + @lows[cell])
}

pub fn Rises.is_flat(self) -> Bool { @wide_count == 0 and @lows.all(low => low == 0) }

// Adds the response to an edge.
pub simd fn Rises.add(edit self, place: Place, delta: Delta) {
  cell = cell_of(place, @head, @ring_size())
  if not add_if_fits(edit @lows[cell..cell + taps], place % phases, delta) {
    @add_with_carries(cell, place % phases, delta)
  }
}

fn Rises.add_with_carries(edit self, cell: Int, phase: Phase, delta: Delta) {
  hint.no_inline()
  for tap, step in response.at(phase) { @add_rise(cell + tap, Int(step) * delta) }
}

// Adds a response to the low words, unless one of them would overflow.
inline fn add_if_fits(edit lows: [i32], phase: Phase, delta: Delta) -> Bool {
  require lows.size == taps

  steps = response.at(phase)
  var sums = [[i32(0); lanes]; 2], overflows = [i32(0); lanes]
  for half in 0..2 {
    for k in 0..lanes {
      low = lows[half * lanes + k]
      rise = i32(steps[half * lanes + k]) * i32(delta)
      sums[half][k] = low +% rise

      // A sum has overflowed if its sign differs from that of both its terms.
      overflows[k] |= (sums[half][k] ^ low) & (sums[half][k] ^ rise)
    }
  }

  if has_negative(overflows) { return false }
  for half in 0..2 {
    for k in 0..lanes { lows[half * lanes + k] = sums[half][k] }
  }

  true
}

// Fills out with the oldest samples, and leaves their cells empty for the next time round.
pub fn Rises.read(edit self, edit out: [i16]) {
  require out.size <= @ring_size()

  to_end = @ring_size() - @head
  if out.size < to_end {
    @drain(@head, edit out)
    @head += out.size
  } else {
    @drain(@head, edit out[..to_end])
    @fold_overhang()
    @drain(0, edit out[to_end..])
    @head = out.size - to_end
  }
}

fn Rises.ring_size(self) -> Int { @lows.size - taps }

inline fn cell_of(place: Place, head: Size, ring_size: Int) -> Int {
  ahead = head + place / phases
  if ahead < ring_size { ahead } else { ahead - ring_size }
}

// The running sum, from one cell on.
fn Rises.drain(edit self, first: Size, edit out: [i16]) {
  if @wide_count == 0 {
    running_sum.drain(edit @lows[first..first + out.size], edit @height, edit out)
    return
  }

  for at in 0..out.size {
    @height += @take_rise(first + at)
    out[at] = running_sum.to_sample(@height)
  }
}

fn Rises.fold_overhang(edit self) {
  tested claim @cells().sum() == (old self).cells().sum()
  tested claim if (old self).is_flat() { @is_flat() }

  for tap in 0..taps { @add_rise(tap, @take_rise(@ring_size() + tap)) }
}

inline fn Rises.rise(self, cell: Int) -> Int { (Int(@highs[cell]) << 32) + @lows[cell] }

inline fn Rises.set_rise(edit self, cell: Int, rise: Int) {
  low = i32.wrap(rise)
  high = i32((rise - low) >> 32)
  @lows[cell] = low
  if high != @highs[cell] {
    @wide_count += Int(high != 0) - Int(@highs[cell] != 0)
    @highs[cell] = high
  }
}

inline fn Rises.add_rise(edit self, cell: Int, rise: Int) { @set_rise(cell, @rise(cell) + rise) }

// Empties a cell, and returns what it held.
inline fn Rises.take_rise(edit self, cell: Int) -> Int {
  rise = @rise(cell)
  @set_rise(cell, 0)
  rise
}
