import runtime
import sim
import tasks

fn Rises.add_to_first_cells(edit self, rise: i32) { @add_with_carries(0, [rise; taps]) }

fn Rises.is_flat(self) -> Bool { @count_moves(0, @ring_size()) == 0 }

test "a cell holds any sum of rises" (terms: List<i32>) {
  var rises = Rises.new(1), total = 0
  for term in terms {
    rises.add_to_first_cells(term)
    total += term
    expect rises.rise(7) == total and rises.wide_count == taps * Int(i32.of(total) is none)
  }
}

// The first delta takes the path for small edges, until its sums wrap and have to be taken back.
test "rises that need both words cancel exactly, wherever the ring has got to" {
  var rises = Rises.new(40), out = [i16(0); 40]
  for _ in 0..7 * each(0..=10) { rises.read(edit out[..1]) }
  delta = each(32_767, -65_535)
  ups = List.filled(100, Edge.new(5 * phases + 77, delta))
  downs = List.filled(100, Edge.new(5 * phases + 77, -delta))
  rises.add_run(ups)
  expect rises.wide_count > 0 and not rises.is_flat()
  rises.add_run(downs)
  expect rises.is_flat()
}

test "a small edge carries out of a low word that's nearly full" {
  var rises = Rises.new(40)
  start = each(-1, 1) * each((1 << 30) - 1, 1 << 30, 3 << 29, (1 << 31) - 1, 1 << 31, 1 << 32)
  delta = each(-32_769, -32_768, -1, 1, 32_767, 32_768, 65_535)
  for part in 0..4 { rises.add_to_first_cells(i32((start + part).floor_div(4))) }
  rises.add_run([Edge.new(0, delta)])
  for cell, step in response.at(0) { expect rises.rise(cell) == start + Int(step) * delta }
}

test "wide rises in the overhang join wide ones at the start of the ring" {
  var rises = Rises.new(40)
  first = each(-2_000_000_000, 0, 2_000_000_000)
  second = each(-1_900_000_000, 5, 2_000_000_000)
  for _ in 0..3 {
    rises.add_to_first_cells(i32(first))
    rises.add_with_carries(rises.ring_size(), [i32(second); taps])
  }

  rises.fold_overhang()
  for tap in 0..taps {
    expect rises.rise(tap) == 3 * (first + second) and rises.rise(rises.ring_size() + tap) == 0
  }

  expect rises.wide_count == rises.highs.count(high => high != 0)
}

// A fast path that always gave up would meet every claim.
test "a frame of ordinary edges is added without carries" {
  var lows = List.filled(800 + 2 * taps, i32(0))
  edges = List.filled_by(500, at => Edge.new(at * 6001, if at % 2 == 0 { 8000 } else { -8000 }))
  expect are_small(edges) and add_wrapping(edit lows, 700, edges, 1)
}

test "rises that cancel across the ring's end are flat" {
  var rises = Rises.new(40), out = [i16(0); 50]
  rises.read(edit out)
  rises.add_to_first_cells(9)
  expect not rises.is_flat()
  rises.add_with_carries(rises.ring_size(), [i32(-9); taps])
  expect rises.is_flat()
  rises.read(edit out)
  rises.read(edit out[..30])
  expect out.all(sample => sample == 0) and rises.height == 0 and rises.is_flat()
}

test "wide rises move to a ring of another capacity, from both sides of the old one's end" {
  var rises = Rises.new(40), out = [i16(0); 70]
  rises.read(edit out)
  first = each(-2_000_000_000, 0, 2_000_000_000)
  second = each(-1_900_000_000, 5, 2_000_000_000)
  for _ in 0..3 {
    rises.add_to_first_cells(i32(first))
    rises.add_with_carries(rises.ring_size(), [i32(second); taps])
  }

  moved = rises.with_capacity(each(2, 100), reach: 2 + taps)
  for cell in 0..moved.lows.size {
    expect moved.rise(cell) == if 2 <= cell < 2 + taps { 3 * (first + second) } else { 0 }
  }

  expect moved.wide_count == moved.highs.count(high => high != 0)
}

// Getting here by edges would take billions of them, so each of these starts a step from the limit.
type Overflow = narrow_height | wide_height | carry | fold | new_capacity

fn overflow(kind: Overflow, sign: Int) {
  var rises = Rises.new(40), out = [i16(0); 1]
  largest_high = if sign > 0 { i32.max_value() } else { i32.min_value() }
  rises.add_to_first_cells(i32(sign << 30))
  match kind {
    :narrow_height | :wide_height => {
      rises.height = sign * (Int.max_value() - 1000)
      rises.set_high(9, i32(Int(kind is :wide_height)))
      rises.read(edit out)
    }
    :carry => {
      rises.set_high(0, largest_high)
      rises.add_to_first_cells(i32(sign * 2_000_000_000))
    }
    :fold => {
      rises.set_high(0, largest_high)
      rises.set_high(rises.ring_size(), i32(sign))
      rises.fold_overhang()
    }
    :new_capacity => {
      rises.head = rises.ring_size() - 1
      rises.set_high(0, largest_high)
      rises.set_high(rises.ring_size(), i32(sign))
      _ = rises.with_capacity(50, reach: 1 + taps)
    }
  }
}

test "a sum that outgrows 64 bits panics, and doesn't wrap" {
  (kind, sign) = (each(Overflow.all), each(-1, 1))
  sim.allow_panics(1)
  expect tasks.isolated(() => overflow(kind, sign)) fails tasks.StopReport { .. }
  expect runtime.last_stop()?.message == "the sum of the edges is too large for 64 bits"
}
