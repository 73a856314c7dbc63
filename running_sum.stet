// Sums rises into samples, a block at a time.

part proofs/running_sum

import ./overflow { too_loud }
import ./response { unit, unit_bits }
import ./row { Row, has_negative, lanes, wrapped, wrapping_adds }

// Each lane has a pair of samples.
const block_size = 2 * lanes

// Blocks are summed in 32 bits, with this added to each height. It rounds the height, and makes the
// ones that don't clip run from 0 to the largest i32. One rise can't take a height from there all
// the way round, so the first that clips is sure to be negative, even if its sum wraps.
const lift = 32_768 * unit + unit / 2

// Adds the rises to height, writes a sample after each, and leaves them 0.
pub simd fn drain(edit rises: [i32], edit height: Int, edit out: [i16]) {
  require out.size == rises.size
  claim same as plain_drain
  claim has_drained(rises.size, old rises, old height, rises, height, out)

  prove every at in 0..rises.size + 1 { plain_drain.after(at).height == height + climb(rises, at) }

  var sum = height, done: Size = 0
  while done < rises.size {
    invariant has_drained(done, old rises, height, rises, sum, out)

    if rises.size - done >= block_size and -lift <= sum < (1 << 31) - lift {
      proof climb_of_part(old rises, rises[done..], done)
      done += drain_unclipped(edit rises[done..], edit sum, edit out[done..])
    }

    // That leaves a block that clips, or the last few samples.
    end = min(done + block_size, rises.size)
    for at in done..end {
      proof climbs_by(old rises, at)
      sum = sum.checked_add(rises[at]) else too_loud()
      rises[at] = 0
      out[at] = to_sample(sum)
    }

    done = end
  }

  height = sum
}

fn plain_drain(edit rises: [i32], edit height: Int, edit out: [i16]) {
  require out.size == rises.size
  claim height == old height + (old rises).sum() and rises.all(rise => rise == 0)
  claim every at in 0..out.size { out[at] == nearest(old height + (old rises)[..at + 1].sum()) }

  for at in 0..rises.size {
    height = height.checked_add(rises[at]) else too_loud()
    rises[at] = 0
    out[at] = to_sample(height)
  }
}

// Drains whole blocks, up to the first that clips, and returns how many samples they had.
//
// A lane's height is its height in the last block plus the 16 pairs since. That sum is built from
// the sums of the last 1, 2, 4 and 8 pairs, so no lane waits for its neighbor.
inline fn drain_unclipped(edit rises: [i32], edit height: Int, edit out: [i16]) -> Size {
  require out.size == rises.size
  require -lift <= height < (1 << 31) - lift
  claim has_drained(result, old rises, old height, rises, height, out)

  spec all = rises
  spec start = height + lift
  var heights = [i32(height + lift); lanes], done: Size = 0
  var last_sums = [[i32(0); lanes]; 4]
  while done + block_size <= rises.size {
    // Nothing has clipped so far, so the last lane's height is exact.
    invariant heights[lanes - 1] == start + climb(all, done) and heights[lanes - 1] >= 0

    // Row j holds the last block's sums of 2^j pairs.
    invariant every j in 0..4 { sums_pairs(last_sums[j], all, done - block_size, 1 << j) }

    var block = [i32(0); block_size], pairs = [i32(0); lanes]
    for k in 0..block_size { block[k] = rises[done + k] }
    for k in 0..lanes { pairs[k] = block[2 * k] +% block[2 * k + 1] }
    twos = add_earlier(pairs, last_sums[0], 1)
    fours = add_earlier(twos, last_sums[1], 2)
    eights = add_earlier(fours, last_sums[2], 4)
    sixteens = add_earlier(eights, last_sums[3], 8)
    proof {
      pairs_are_summed(pairs, all, done)
      sums_double(twos, pairs, last_sums[0], all, done, 1)
      sums_double(fours, twos, last_sums[1], all, done, 2)
      sums_double(eights, fours, last_sums[2], all, done, 4)
      sums_double(sixteens, eights, last_sums[3], all, done, 8)
    }

    var firsts = [i32(0); lanes], seconds = [i32(0); lanes], either = [i32(0); lanes]
    for k in 0..lanes { seconds[k] = heights[k] +% sixteens[k] }
    for k in 0..lanes { firsts[k] = seconds[k] -% block[2 * k + 1] }
    for k in 0..lanes { either[k] = firsts[k] | seconds[k] }
    if has_negative(either) { break }

    proof heights_wrap(firsts, seconds, heights, sixteens, all, done, start)
    proof heights_are_exact(firsts, seconds, all, done, start)
    samples = to_samples(firsts, seconds)
    prove every k in 0..block_size { samples[k] == nearest(height + climb(all, done + k + 1)) }

    for k in 0..block_size { rises[done + k] = 0 }
    for k in 0..block_size { out[done + k] = samples[k] }
    (heights, last_sums) = (seconds, [pairs, twos, fours, eights])
    done += block_size
  }

  height = Int(heights[lanes - 1]) - lift
  done
}

// Adds to each lane the one that's `distance` earlier, which may be in the last row.
inline fn add_earlier(row: Row, last_row: Row, distance: Int) -> Row {
  require 0 <= distance <= lanes
  claim every k in 0..lanes { result[k] == earlier(row, last_row, k - distance) +% row[k] }

  var sums = [i32(0); lanes]
  for k in 0..lanes {
    sums[k] = if k >= distance { row[k - distance] } else { last_row[lanes + k - distance] }
  }

  for k in 0..lanes { sums[k] +%= row[k] }
  sums
}

// Interleaves two rows of lifted heights as samples. Each pair is put together within its own lane,
// and flipping a sample's top bit takes the lift off.
inline fn to_samples(firsts: Row, seconds: Row) -> [i16; block_size] {
  claim every k in 0..lanes {
    if firsts[k] >= 0 and seconds[k] >= 0 {
      result[2 * k] == nearest(firsts[k] - lift) and result[2 * k + 1] == nearest(seconds[k] - lift)
    }
  }

  var pairs = [u32(0); lanes], samples = [i16(0); block_size]
  for k in 0..lanes {
    first = u32.wrap(firsts[k]) >> unit_bits
    second = (u32.wrap(seconds[k]) <<% (16 - unit_bits)) & 0xffff_0000
    pairs[k] = (first | second) ^ 0x8000_8000
  }

  for k in 0..lanes {
    samples[2 * k] = i16.wrap(pairs[k])
    samples[2 * k + 1] = i16.wrap(pairs[k] >> 16)
  }

  samples
}

// Rounds and clips. Neither is fed back into the sum, so neither can shift the level.
pub fn to_sample(height: Int) -> i16 {
  claim result == nearest(height)

  i16((height.clamp(-32_768 * unit, 32_767 * unit) + unit / 2) >> unit_bits)
}

// The sample that's nearest to a height.
pub spec fn nearest(height: Int) -> Int {
  max(-32_768, min((height + unit / 2).floor_div(unit), 32_767))
}

// The sum of the first few rises. It's 0 before the first, as if silence came before them.
pub spec fn climb(rises: [i32], count: Int) -> Int {
  opaque

  claim if count <= 0 { result == 0 }

  rises[..max(0, min(count, rises.size))].sum()
}

// Whether the first `count` rises have been turned into samples and cleared, and no others touched.
pub spec fn has_drained(
  count: Int,
  old_rises: [i32],
  old_height: Int,
  rises: [i32],
  height: Int,
  out: [i16],
) -> Bool {
  0 <= count <= rises.size
    and old_rises.size == rises.size
    and out.size == rises.size
    and height == old_height + climb(old_rises, count)
    and (every at in 0..rises.size {
      rises[at] == if at < count { 0 } else { old_rises[at] }
    })
    and every at in 0..count { out[at] == nearest(old_height + climb(old_rises, at + 1)) }
}
