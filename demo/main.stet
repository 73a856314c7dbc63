// Rings the doorbell, and saves the sound as a WAV file.

import doorbell { Chime, Doorbell }
import io

const sample_rate = 48_000

fn record(chime: Chime) -> List<i16> {
  var bell = Doorbell.new(sample_rate), block = [i16(0); 1024], samples = List<i16>()
  bell.ring(chime.notes())
  while bell.is_ringing() {
    bell.render(edit block)
    samples.extend(block)
  }

  samples
}

fn to_wav(samples: [i16]) -> List<u8> {
  data_size = u32(2 * samples.size)
  var wav = List<u8>()
  wav.extend("RIFF")
  wav.put_le32(36 + data_size)
  wav.extend("WAVEfmt ")
  wav.put_le32(16)  // The size of the format, which follows.
  wav.put_le16(1)   // Plain integer samples.
  wav.put_le16(1)   // Channels.
  wav.put_le32(sample_rate)
  wav.put_le32(2 * sample_rate)  // Bytes in a second.
  wav.put_le16(2)                // Bytes in a sample.
  wav.put_le16(16)               // Bits in a sample.
  wav.extend("data")
  wav.put_le32(data_size)
  for sample in samples { wav.put_le16(u16.wrap(sample)) }
  wav
}

fn usage() -> u8 {
  Log.line("give a chime (ding_dong, westminster or trill) and then the WAV file to write")
  2
}

fn main() -> u8 {
  [name, file] = Env.args() else return usage()
  chime = Chime.from_name(name) else return usage()
  samples = record(chime)
  io.save("{file}", to_wav(samples))
  Console.print(
    "Saved {(F64(samples.size) / F64(sample_rate)).to_fixed(1)} seconds of {chime.name}."
  )
  0
}
