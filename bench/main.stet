// Times the package on light and heavy loads, at 48 kHz.

import doorbell { Buffer, Chime, Doorbell, Note, Tone, max_volume }

const sample_rate = 48_000

// Rings every two seconds.
fn time_ringing(name: Str, notes: [Note], seconds: Int, block_size: Size) {
  var bell = Doorbell.new(sample_rate), block = List.filled(block_size, i16(0)), checksum = 0
  start = Clock.monotonic()
  for _ in 0..seconds / 2 {
    bell.ring(notes)
    for _ in 0..2 * sample_rate / block_size {
      bell.render(edit block)
      checksum += block[0]
    }
  }

  Console.print("{name}: {seconds} s in {Clock.monotonic() - start} (checksum {checksum})")
}

// Shows that a read costs nothing for the samples that it leaves.
fn time_large_buffer() {
  start = Clock.monotonic()
  var buffer = Buffer.new(doorbell.clock_rate, sample_rate, capacity: 600 * sample_rate)
  for clock in 0..600 * doorbell.clock_rate by 1000 {
    buffer.add_edge(clock, if buffer.level == 0 { 9000 } else { -9000 })
  }

  buffer.advance(600 * doorbell.clock_rate)
  var one = [i16(0)], checksum = 0
  while buffer.read(edit one) == 1 { checksum += one[0] }
  took = Clock.monotonic() - start
  Console.print("one buffer, read a sample at a time: 600 s in {took} (checksum {checksum})")
}

fn chord(half_period: Int) -> List<Note> {
  List.filled_by(4, voice => Note {
    voice,
    tone: Tone { half_period, volume: max_volume },
    wait_ms: 0,
  })
}

fn main() {
  time_ringing("silence", [], 600, block_size: 800)
  time_ringing("ding-dong", Chime.ding_dong.notes(), 600, block_size: 800)
  time_ringing("ding-dong, a sample at a time", Chime.ding_dong.notes(), 600, block_size: 1)
  time_ringing("four voices at 20 kHz", chord(89), 600, block_size: 800)
  time_ringing("four voices at 199 kHz, the highest note", chord(9), 600, block_size: 800)
  time_large_buffer()
}
