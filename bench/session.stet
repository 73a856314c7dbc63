// Times an emulator's session at 48 kHz: an hour of a five-channel chip, and then five hours of the
// doorbell.

import doorbell { Buffer, Chime, Doorbell, clock_rate }

const sample_rate = 48_000
const frame_rate = 60
const noise_period = 64
const sampled_period = 108

// In each channel, `next` is the clock of its next change, counted from the start of the frame.
type Square { half_period: Int = 4068, level: Int = 0, next: Int = 0 }
type Noise { register: u32 = 1, level: Int = 0, next: Int = 0 }
type Sampled { state: u32 = 1, level: Int = 0, next: Int = 0 }

fn next_random(edit state: u32) -> Int {
  state = state *% 1_664_525 +% 1_013_904_223
  Int(state >> 16)
}

// A note from 100 Hz to 4 kHz, with each octave as likely as the next.
fn Square.change_note(edit self, edit state: u32) {
  hertz = 100.0 * F64(40.0).pow(F64(next_random(edit state)) / 65_536.0)
  @half_period = (F64(clock_rate) / (2.0 * hertz)).to_int() else panic("the pitch is finite")
}

fn Square.run(edit self, clocks: Int, edit buffer: Buffer) {
  while @next < clocks {
    target = if @level > 0 { -3000 } else { 3000 }
    buffer.add_edge(@next, target - @level)
    @level = target
    @next += @half_period
  }

  @next -= clocks
}

fn Noise.run(edit self, clocks: Int, edit buffer: Buffer) {
  while @next < clocks {
    @register = (@register >> 1) | (((@register ^ (@register >> 3)) & 1) << 16)
    target = Int(@register & 1) * 4000 - 2000
    if target != @level {
      buffer.add_edge(@next, target - @level)
      @level = target
    }

    @next += noise_period
  }

  @next -= clocks
}

fn Sampled.run(edit self, clocks: Int, edit buffer: Buffer) {
  while @next < clocks {
    target = (next_random(edit @state) >> 2) - 8192
    buffer.add_edge(@next, target - @level)
    @level = target
    @next += sampled_period
  }

  @next -= clocks
}

fn emulate(seconds: Int) -> Int {
  var buffer = Buffer.new(clock_rate, sample_rate, capacity: 4096), samples = [i16(0); 1024]
  var squares = [Square {}; 3], noise = Noise {}, sampled = Sampled {}, tune: u32 = 1, checksum = 0
  for frame in 0..seconds * frame_rate {
    clocks = (frame + 1) * clock_rate / frame_rate - frame * clock_rate / frame_rate
    for edit square in squares {
      if frame % 12 == 0 { square.change_note(edit tune) }
      square.run(clocks, edit buffer)
    }

    noise.run(clocks, edit buffer)
    sampled.run(clocks, edit buffer)
    buffer.advance(clocks)
    count = buffer.read(edit samples)
    checksum += samples[frame % count]
  }

  checksum
}

fn ring(seconds: Int) -> Int {
  var bell = Doorbell.new(sample_rate), block = [i16(0); 800], checksum = 0
  for turn in 0..seconds / 5 {
    bell.ring(Chime.all[turn % Chime.all.size].notes())
    for at in 0..5 * sample_rate / block.size {
      bell.render(edit block)
      checksum += block[(turn + at) % block.size]
    }
  }

  checksum
}

fn main() {
  start = Clock.monotonic()
  Console.print("the emulator's checksum is {emulate(3600)}")
  middle = Clock.monotonic()
  Console.print("the doorbell's checksum is {ring(5 * 3600)}")
  Log.line("the emulator took {middle - start}, and the doorbell {Clock.monotonic() - middle}")
}
