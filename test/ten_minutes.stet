// Renders ten minutes of ringing twice, in blocks of different sizes. The two have to be the same,
// take only seconds, and end in exact silence.

import doorbell { Chime, Doorbell }

const sample_rate = 48_000
const ring_every = 5 * sample_rate

// A hash of all ten minutes of samples. A change that's only meant to tidy the code or speed it up
// has to keep it. After a deliberate change to the sound, take the new one from what this prints.
const expected_checksum: u64 = 4_979_580_299_081_491_200

data Summary { checksum: u64, loud_samples: Int, ends_silent: Bool }

fn ring_for_ten_minutes(block_size: Size) -> Summary {
  var bell = Doorbell.new(sample_rate), samples = List.filled(ring_every, i16(0))
  var checksum: u64 = 0, loud_samples = 0
  for ring in 0..600 * sample_rate / ring_every {
    bell.ring(Chime.all[ring % Chime.all.size].notes())
    for at in 0..ring_every by block_size {
      bell.render(edit samples[at..min(at + block_size, ring_every)])
    }

    for sample in samples {
      checksum = (checksum ^ u64.wrap(sample)) *% 0x100_0000_01b3
      loud_samples += Int(sample > 1000)
    }
  }

  bell.render(edit samples)
  Summary { checksum, loud_samples, ends_silent: not bell.is_ringing() and samples.last() == 0 }
}

fn main() -> u8 {
  start = Clock.monotonic()
  long = ring_for_ten_minutes(block_size: ring_every)
  took = Clock.monotonic() - start
  short = ring_for_ten_minutes(block_size: 37)
  Console.print("{long} in {took}, and in short blocks {short}")
  is_right = long == short and long.ends_silent and long.loud_samples > 60 * sample_rate
  if is_right and long.checksum == expected_checksum and took < 20s { 0 } else { 1 }
}
