// Compares a Buffer with a plain version, which remembers every edge and works each sample out from
// scratch. The two share only the table.

import random
import ./buffer { Buffer }
import ./response { phases, taps, unit }

data Edge { clock: Int, delta: Int }

data Model {
  clock_rate: Int,
  sample_rate: Int,
  capacity: Int,
  edges: List<Edge> = [],
  clock: Int = 0,
  samples_read: Int = 0,
}

fn Model.unread_at(self, clock: Int) -> Int { clock * @sample_rate / @clock_rate - @samples_read }

fn Model.fits(self, clocks: Int) -> Bool {
  clocks >= 0 and @unread_at(@clock + clocks) <= @capacity
}

fn Model.sample(self, number: Int) -> i16 {
  var height = 0
  for edge in @edges {
    position = edge.clock * @sample_rate * phases / @clock_rate
    for tap, rise in response.at(position % phases) {
      if position / phases + tap <= number { height += Int(rise) * edge.delta }
    }
  }

  i16((height + unit / 2).floor_div(unit).clamp(-32_768, 32_767))
}

fn Model.read(edit self, most: Int) -> List<i16> {
  count = min(most, @unread_at(@clock))
  samples = List.filled_by(count, at => @sample(@samples_read + at))
  @samples_read += count
  samples
}

fn read_up_to(edit buffer: Buffer, most: Size) -> List<i16> {
  var samples = List.filled(most, i16(0))
  samples.truncate(buffer.read(edit samples))
  samples
}

// The last two have clocks that are no faster than their samples.
const rates = [(3_579_545, 48_000), (1_789_773, 44_100), (1 << 32, 8000), (7, 7), (8000, 22_050)]

test "a buffer agrees with the plain version, refusals and all" (seed: u32) {
  var rng = random.new(seed)
  (clock_rate, sample_rate) = rates[rng.below(rates.size)]
  capacity = rng.between(1, 90)
  var buffer = Buffer.new(clock_rate, sample_rate, capacity)
  var model = Model { clock_rate, sample_rate, capacity }
  for _ in 0..60 {
    room = buffer.room()
    expect model.fits(room) and not model.fits(room + 1)

    clocks = [0, -1, room, room + 1, rng.below(room + 1), rng.below(room + 1)][rng.below(6)]
    match rng.below(3) {
      0 => {
        delta = rng.between(-65_535, 65_535) >> rng.below(8)
        buffer.add_edge(clocks, delta) catch _ {
          expect not model.fits(clocks)
          continue
        }

        expect model.fits(clocks)
        model.edges.push(Edge { clock: model.clock + clocks, delta })
      }
      1 => {
        buffer.advance(clocks) catch _ {
          expect not model.fits(clocks)
          continue
        }

        expect model.fits(clocks)
        model.clock += clocks
      }
      else => {
        most = rng.below(capacity + 2)
        expect read_up_to(edit buffer, most) == model.read(most)
      }
    }

    expect buffer.level == model.edges.sum(edge => edge.delta)
  }
}

// Feeds the edges, which are in order, in stretches of at most this many clocks.
fn render(edges: [Edge], clocks: Int, stretch: Int, capacity: Int) -> List<i16> {
  var buffer = Buffer.new(3_579_545, 48_000, capacity), samples = List<i16>(), now = 0, next = 0
  while now < clocks {
    length = min(min(stretch, buffer.room()), clocks - now)
    while next < edges.size and edges[next].clock < now + length {
      buffer.add_edge(edges[next].clock - now, edges[next].delta)
      next += 1
    }

    buffer.advance(length)
    now += length
    samples.append(read_up_to(edit buffer, buffer.ready()))
  }

  samples
}

test "the samples are the same in long stretches and in short ones" (seed: u32) {
  var rng = random.new(seed), edges = List<Edge>()
  for _ in 0..100 {
    edges.push(Edge { clock: rng.below(15_000), delta: rng.between(-4000, 4000) })
  }

  edges.sort_by(edge => edge.clock)

  at_once = render(edges, 15_000, stretch: 15_000, capacity: 1000)
  expect at_once.size == 201 and at_once.any(sample => sample != 0)
  expect render(edges, 15_000, stretch: 1, capacity: 1) == at_once
  expect render(edges, 15_000, rng.between(2, 3000), rng.between(1, 100)) == at_once
}

test "after a million edges, the sound settles on exactly their sum" {
  var rng = random.new(1), buffer = Buffer.new(3_579_545, 48_000, capacity: 500), level = 0
  for _ in 0..1000 {
    for _ in 0..1000 {
      target = rng.between(-32_768, 32_767)
      buffer.add_edge(rng.below(20_000), target - level)
      level = target
    }

    buffer.advance(20_000 + buffer.clocks_until(taps))
    expect read_up_to(edit buffer, 500).last() == i16(level)
  }
}

// A second plain version, which is quick enough for thousands of edges. It has a 64-bit rise for
// every sample that there has ever been.
data Tape { rises: List<Int> = [], height: Int = 0, samples_read: Int = 0 }

fn Tape.add_edge(edit self, clock: Int, delta: Int) {
  position = clock * 48_000 * phases / 3_579_545
  @rises.grow_to(position / phases + taps, 0)
  for tap, rise in response.at(position % phases) {
    @rises[position / phases + tap] += Int(rise) * delta
  }
}

fn Tape.read(edit self, count: Size) -> List<i16> {
  @rises.grow_to(@samples_read + count, 0)
  var samples = List<i16>()
  for rise in @rises[@samples_read..@samples_read + count] {
    @height += rise
    samples.push(i16((@height + unit / 2).floor_div(unit).clamp(-32_768, 32_767)))
  }

  @samples_read += count
  samples
}

// Each frame has two channels, which are anything from silent to far too loud, and which end at 0
// so that the sound passes in and out of clipping. Some edges are repeated, to pile up on one
// sample.
test "busy frames of any loudness agree with the plain version" (seed: u32) {
  var rng = random.new(seed), tape = Tape {}, now = 0
  var buffer = Buffer.new(3_579_545, 48_000, capacity: 1 + (rng.below(400) >> rng.below(3)))
  for _ in 0..8 {
    clocks = rng.below(buffer.room() + 1)
    for _ in 0..2 {
      peak = 32_767 >> rng.below(4)
      repeats = [1, 1, 1, 2, 9][rng.below(5)]
      var times = List.filled_by(rng.below(120) >> rng.below(5), _ => rng.below(clocks + 1))
      var level = 0
      times.sort()
      for at, time in times {
        target = if at == times.size - 1 { 0 } else { rng.between(-peak, peak) }
        for _ in 0..repeats {
          buffer.add_edge(time, target - level)
          tape.add_edge(now + time, target - level)
        }

        level = target
      }
    }

    buffer.advance(clocks)
    now += clocks
    samples = read_up_to(edit buffer, buffer.ready() >> rng.below(2))
    expect samples == tape.read(samples.size)
  }
}

// Seven frames take the ring all the way round, and each has more edges than one batch holds.
test "an emulator's frames agree with the plain version, at their real size" {
  var rng = random.new(1), tape = Tape {}, buffer = Buffer.new(3_579_545, 48_000, capacity: 4096)
  var levels = [0; 4]
  for frame in 0..7 {
    for channel, period in [4068, 450, 108, 32] {
      for time in 0..59_659 by period {
        target = rng.between(-7000, 7000)
        buffer.add_edge(time, target - levels[channel])
        tape.add_edge(frame * 59_659 + time, target - levels[channel])
        levels[channel] = target
      }
    }

    buffer.advance(59_659)
    samples = read_up_to(edit buffer, 1024)
    expect samples.size >= 799 and samples == tape.read(samples.size)
  }
}
