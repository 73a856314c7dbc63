// The difference buffer, which holds how far the sound rises from each sample to the next.
//
// A rise is a 64-bit number that's stored as two words, in separate lists. Both are signed, so the
// high word is 0 unless the sound leaps by more than its full range from one sample to the next.
// The hot loops leave it out, and work on half as many bytes.

import masks
import ./apart { Apart }
import ./response { Phase, phases, taps, unit }
import ./row { has_negative, lanes }
import ./running_sum
import ./timeline { Capacity, Place }

// How far the level jumps at an edge. The largest goes from one end of a sample's range to the
// other.
pub type Delta = Int where -65_535 <= it <= 65_535

const place_bits = 44

type EdgeBits = Int where (-65_535 << place_bits) <= it < (65_536 << place_bits)

// An edge's delta and place share one word, so that recording it takes one store.
pub type Edge { bits: EdgeBits }

pub inline fn Edge.new(place: Place, delta: Delta) -> Edge {
  claim result.place() == place and result.delta() == delta

  Edge { bits: (delta << place_bits) + place }
}

inline fn Edge.place(self) -> Int { @bits & ((1 << place_bits) - 1) }

pub inline fn Edge.delta(self) -> Delta { @bits >> place_bits }

inline fn Edge.phase(self) -> Phase { @bits & (phases - 1) }

// The edge's response, scaled by its delta.
inline fn Edge.rises(self) -> [i32; taps] {
  steps = response.at(@phase())
  var rises = [i32(0); taps]
  for tap in 0..taps { rises[tap] = i32(steps[tap]) * i32(@delta()) }
  rises
}

// Where the edge's response starts, in a ring whose oldest unread sample is at head.
inline fn Edge.cell(self, head: Size, ring_size: Int) -> Int {
  ahead = head + @place() / phases
  if ahead < ring_size { ahead } else { ahead - ring_size }
}

// The cells are a ring of capacity + taps, so a read costs nothing for the samples that it leaves.
// Past the ring's end is an overhang of taps more, which lets a response be added in one piece. The
// overhang joins the start of the ring when reading comes round.
pub type Rises {
  lows: List<i32>,
  highs: List<i32>,
  wide_count: Int,  // How many of the high words aren't 0.
  head: Size,       // The cell of the oldest unread sample.
  // The sum of every rise that has been read, before rounding and clipping.
  pub readonly height: Int,
} where highs.size == lows.size and lows.size > 2 * taps and head < lows.size - taps
  claim @wide_count == @highs.count(high => high != 0)

pub fn Rises.new(capacity: Capacity) -> Rises {
  Rises {
    lows: List.filled(capacity + 2 * taps, i32(0)),
    highs: List.filled(capacity + 2 * taps, i32(0)),
    wide_count: 0,
    head: 0,
    height: 0,
  }
}

pub spec fn Rises.cells(self) -> List<Int> {
  range_list(0, @lows.size).map(cell => @highs[cell] * (1 << 32) + @lows[cell])
}

// Whether every rise would be 0, if these edges were added.
pub fn Rises.is_flat_with(self, edges: [Edge]) -> Bool {
  if edges.is_empty() { return @wide_count == 0 and @lows.all(low => low == 0) }

  // The sums are worked out for a window of cells at a time, so that they take little memory.
  var window = [0; 512]
  for start in 0..@lows.size by window.size {
    end = min(start + window.size, @lows.size)
    for cell in start..end { window[cell - start] = @rise(cell) }
    for edge in edges {
      first = edge.cell(@head, @ring_size())
      if first + taps <= start or first >= end { continue }
      rises = edge.rises()
      for cell in max(first, start)..min(first + taps, end) {
        window[cell - start] += rises[cell - first]
      }
    }

    if window[..end - start].any(rise => rise != 0) { return false }
  }

  true
}

// Adds each edge's response.
pub simd fn Rises.add(edit self, edges: [Edge]) {
  tested claim @cells().sum() == (old self).cells().sum() + edges.sum(edge => edge.delta()) * unit

  // Testing the whole batch once is cheaper than testing each edge, and nearly always passes.
  if are_small(edges) {
    if add_wrapping(edit @lows, @head, edges, 1) { return }
    _ = add_wrapping(edit @lows, @head, edges, -1)
  }

  for edge in Apart.new(edges) {
    @add_with_carries(edge.cell(@head, @ring_size()), edge.rises())
  }
}

// Adds the responses to the low words, or with a sign of -1 takes them away again, which is exact
// even if they wrapped. The edges have to be small, so that no rise is beyond 2^30 either way.
// Returns true if no low word was either, since then none of the sums can have wrapped.
inline fn add_wrapping(edit lows: [i32], head: Size, edges: [Edge], sign: i32) -> Bool {
  require lows.size > 2 * taps

  var large_lows = [i32(0); lanes]
  for edge in Apart.new(edges) {
    cell = edge.cell(head, lows.size - taps)
    edit cells = lows[cell..cell + taps]
    steps = response.at(edge.phase())
    var sums = [[i32(0); lanes]; 2]
    for half in 0..2 {
      for k in 0..lanes {
        low = cells[half * lanes + k]
        sums[half][k] = low +% i32(steps[half * lanes + k]) * (i32(edge.delta()) * sign)
        large_lows[k] |= low +% (1 << 30)
      }
    }

    for half in 0..2 {
      for k in 0..lanes { cells[half * lanes + k] = sums[half][k] }
    }
  }

  not has_negative(large_lows)
}

// Whether every delta fits in 16 bits.
inline fn are_small(edges: [Edge]) -> Bool {
  var all_bits = 0
  for edge in edges { all_bits |= edge.delta() + 32_768 }
  0 <= all_bits < 65_536
}

// Adds to the cells from `first` on. A low word that wraps carries into its high word.
inline fn Rises.add_with_carries(edit self, first: Int, rises: [i32; taps]) {
  edit lows = @lows[first..first + taps]
  var sums = [i32(0); taps]
  for tap in 0..taps { sums[tap] = lows[tap] +% rises[tap] }

  // A sum has wrapped if its sign differs from that of both its terms.
  var wrapped = masks.bitmask_x32(tap => (sums[tap] ^ lows[tap]) & (sums[tap] ^ rises[tap]) < 0)
  for tap in 0..taps { lows[tap] = sums[tap] }
  while wrapped != 0 {
    cell = first + masks.first_set_bit(wrapped)
    @set_high(cell, @highs[cell] + if @lows[cell] < 0 { 1 } else { -1 })
    wrapped &= wrapped - 1
  }
}

// Fills out with the oldest samples, and leaves their cells empty for the next time round.
pub fn Rises.read(edit self, edit out: [i16]) {
  var done: Size = 0
  while done < out.size {
    count = min(out.size - done, @ring_size() - @head)
    @drain(@head, edit out[done..done + count])
    done += count
    if @head + count < @ring_size() {
      @head += count
    } else {
      @fold_overhang()
      @head = 0
    }
  }
}

fn Rises.ring_size(self) -> Int { @lows.size - taps }

// The running sum, from one cell on.
fn Rises.drain(edit self, first: Size, edit out: [i16]) {
  if @wide_count == 0 {
    running_sum.drain(edit @lows[first..first + out.size], edit @height, edit out)
    return
  }

  for at in 0..out.size {
    @height += @rise(first + at)
    @lows[first + at] = 0
    @set_high(first + at, 0)
    out[at] = running_sum.to_sample(@height)
  }
}

simd fn Rises.fold_overhang(edit self) {
  tested claim @cells().sum() == (old self).cells().sum()
  tested claim if (old self).is_flat_with([]) { @is_flat_with([]) }

  overhang = @ring_size()
  var rises = [i32(0); taps]
  for tap in 0..taps { rises[tap] = replace(edit @lows[overhang + tap], 0) }
  @add_with_carries(0, rises)

  var wide = masks.bitmask_x32(tap => @highs[overhang + tap] != 0)
  while wide != 0 {
    tap = masks.first_set_bit(wide)
    @set_high(tap, @highs[tap] + @highs[overhang + tap])
    @set_high(overhang + tap, 0)
    wide &= wide - 1
  }
}

fn Rises.rise(self, cell: Int) -> Int { (Int(@highs[cell]) << 32) + @lows[cell] }

// A word that's already right isn't written, so that the high words take no memory until they're
// used.
fn Rises.set_high(edit self, cell: Int, high: i32) {
  if high == @highs[cell] { return }
  @wide_count += Int(high != 0) - Int(@highs[cell] != 0)
  @highs[cell] = high
}
