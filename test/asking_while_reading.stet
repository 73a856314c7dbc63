// Asks whether the sound has settled while reading out long recordings, each of which is all in one
// buffer. Each has to take about a second at most.

import doorbell { Buffer, Chip, Tone, clock_rate }
import ./support/long_note { add_long_note }

const sample_rate = 48_000
const ten_minutes = 600 * sample_rate
const block_size = 800
const time_limit = 20s  // The gate doesn't optimize scripts, so a long note takes a second there.

// Fills ten minutes with a note, silence and any other edges, and reads in blocks until that has
// settled. Returns how many samples it took, or none if it ran out of time or missed the level.
fn samples_to_settle(seconds_of_note: Int, edges: [(Int, Int)]) -> Int? {
  start = Clock.monotonic()
  var buffer = Buffer.new(clock_rate, sample_rate, capacity: ten_minutes)
  add_long_note(edit buffer, seconds_of_note)
  for (clock, delta) in edges { buffer.add_edge(clock, delta) }

  var block = [i16(0); block_size], count = 0
  while not buffer.is_settled() and Clock.monotonic() - start < time_limit {
    buffer.advance(buffer.clocks_until(block.size))
    count += buffer.read(edit block)
  }

  Console.print(
    "{seconds_of_note} s of a note: read {count} samples in {Clock.monotonic() - start}"
  )
  if buffer.is_settled() and block.last() == i16(buffer.level) { count } else { none }
}

fn stops_at_the_end() -> Bool {
  samples_to_settle(600, []) is some(count) and ten_minutes <= count <= ten_minutes + block_size
}

// Two edges cancel after a minute of silence, so that minute isn't read.
fn stops_after_the_note() -> Bool {
  samples_to_settle(540, [(600 * clock_rate, 100), (600 * clock_rate, -100)]) == 540 * sample_rate
}

// A minute of two voices in opposite phase.
fn settles_after_one_block() -> Bool {
  start = Clock.monotonic()
  var buffer = Buffer.new(clock_rate, sample_rate, capacity: 2_928_000), chip = Chip.new()
  for voice, clocks in [4068, 60 * clock_rate] {
    chip.strike(voice, Tone { half_period: 4068, volume: 4095 })
    chip.run(clocks, edit buffer)
  }

  var block = [i16(0); block_size], count = 0, answers = List<Bool>()
  while buffer.ready() > 0 and Clock.monotonic() - start < time_limit {
    answers.push(buffer.is_settled())
    count += buffer.read(edit block)
  }

  Console.print("opposite voices: read {count} samples in {Clock.monotonic() - start}")
  count == 2_880_054 and answers == [false] + List.filled(3600, true)
}

fn main() -> u8 {
  passed = [stops_at_the_end(), stops_after_the_note(), settles_after_one_block()]
  if passed.has(false) { 1 } else { 0 }
}
