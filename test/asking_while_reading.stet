// Asks whether the sound has settled while reading out long recordings whose last edges cancel.
// Each has to take about a second at most.

import doorbell { Buffer, Chip, Tone, clock_rate }

const sample_rate = 48_000
const time_limit = 20s  // The gate doesn't optimize scripts, so the first takes a second there.

// Nine minutes of a note, and two edges that cancel after a minute of silence.
fn stops_after_the_note() -> Bool {
  start = Clock.monotonic()
  var buffer = Buffer.new(clock_rate, sample_rate, capacity: 28_800_000)
  for clock in 0..540 * clock_rate by 4068 {
    buffer.add_edge(clock, if buffer.level == 0 { 9000 } else { -9000 })
  }

  for delta in [100, -100] { buffer.add_edge(2_147_727_000, delta) }

  var block = [i16(0); 800], count = 0
  while not buffer.is_settled() and Clock.monotonic() - start < time_limit {
    buffer.advance(buffer.clocks_until(block.size))
    count += buffer.read(edit block)
  }

  Console.print("a note: read {count} samples in {Clock.monotonic() - start}")
  count == 25_920_000 and buffer.is_settled()
}

// A minute of two voices in opposite phase.
fn settles_after_one_block() -> Bool {
  start = Clock.monotonic()
  var buffer = Buffer.new(clock_rate, sample_rate, capacity: 2_928_000), chip = Chip.new()
  for voice, clocks in [4068, 60 * clock_rate] {
    chip.strike(voice, Tone { half_period: 4068, volume: 4095 })
    chip.run(clocks, edit buffer)
  }

  var block = [i16(0); 800], count = 0, answers = List<Bool>()
  while buffer.ready() > 0 and Clock.monotonic() - start < time_limit {
    answers.push(buffer.is_settled())
    count += buffer.read(edit block)
  }

  Console.print("opposite voices: read {count} samples in {Clock.monotonic() - start}")
  count == 2_880_054 and answers == [false] + List.filled(3600, true)
}

fn main() -> u8 {
  passed = [stops_after_the_note(), settles_after_one_block()]
  if passed.has(false) { 1 } else { 0 }
}
