import random

fn expect_nearest(start: Int, heights: [Int]) {
  var rises = List<i32>(), previous = start
  for height in heights {
    rises.push(i32(height - previous))
    previous = height
  }

  var height = start, out = List.filled(heights.size, i16(7))
  drain(edit rises, edit height, edit out)
  expect out.map(sample => Int(sample))
    == heights.map(exact => (exact + unit / 2).floor_div(unit).clamp(-32_768, 32_767))
  expect height == previous and rises.all(rise => rise == 0)
}

// The first and last heights that don't clip, their neighbors, and the ends of an i32.
const limits = [
  -lift - 1,
  -lift,
  (1 << 31) - lift - 1,
  (1 << 31) - lift,
  1 - (1 << 31),
  (1 << 31) - 1,
]

test "one sample that's on the edge of clipping is right, wherever it is in a block" {
  for limit in limits {
    for at in 0..2 * block_size + 3 {
      var heights = List.filled(2 * block_size + 3, 0)
      heights[at] = limit
      expect_nearest(0, heights)
    }
  }
}

test "a sum that wraps all the way round 32 bits isn't taken for a small one" {
  sign = each(-1, 1)
  expect_nearest(0, List.filled_by(3 * block_size, at => sign * min(at, 4) * (1 << 30)))
  expect_nearest(sign << 32, List.filled(3 * block_size, sign << 32))
}

test "sound that goes in and out of clipping is summed exactly" (seed: u32) {
  var rng = random.new(seed), height = rng.between(-lift, lift), heights = List<Int>()
  start = height
  largest = ((1 << 30) - 1) >> rng.below(5)
  for _ in 0..rng.below(200) {
    height += rng.between(-largest, largest) - height / 4
    heights.push(height)
  }

  expect_nearest(start, heights)
}

// A fast path that always gave up would meet every claim.
test "sound that doesn't clip is summed in blocks, up to the last whole one" {
  var rises =
    List.filled_by(100, at => i32(if at % 2 == 0 { 30_000 * unit } else { -30_000 * unit }))
  var height = 0, out = [i16(0); 100]
  expect drain_unclipped(edit rises, edit height, edit out) == 3 * block_size
}
