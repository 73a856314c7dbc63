import random
import ./helpers { read_up_to, tabulated_step }
import ./response { unit }

fn new_buffer(capacity: Int = 48_000) -> Buffer { Buffer.new(clock_rate, 48_000, capacity) }

fn Chip.play(edit self, edit buffer: Buffer, samples: Size) -> List<i16> {
  @run(buffer.clocks_until(samples), edit buffer)
  read_up_to(edit buffer, buffer.ready())
}

test "a pitch becomes the nearest half period" {
  expect Tone.of(440.0, 100) == Tone { half_period: 4068, volume: 100, damping: 0 }
  expect Tone.of(each(0.0, -440.0, 0.1, 4e6, F64.infinity(), 0.0 / 0.0), 100) is none
  expect Tone.of(440.0, 100, half_life: each(0s, 0s - 1s)) is none
}

test "a pitch above 200 kHz still makes a tone, so that a sweep upward doesn't fail" {
  expect Tone.of(220_000.0, 100) == Tone { half_period: 8, volume: 100 }
  expect Tone.of(1_800_000.0, 100) == Tone { half_period: 1, volume: 100 }
}

test "even the slowest fade is a fade" {
  expect Tone.of(20_000.0, 100, half_life: 1000h)?.damping == 1
}

// The pitches run from 1 Hz to 1 MHz, and the half-lives from a millisecond to over an hour.
test "any pitch and half-life get the nearest half period and the least damping that will do" (
  seed: u32,
) {
  var rng = random.new(seed)
  hertz = F64(10.0).pow(6.0 * rng.float())
  life_ms = 1 + (rng.below(1 << 22) >> rng.below(22))
  tone = Tone.of(hertz, 100, Duration.from_ms(life_ms)) else panic("it's in range")
  expect (F64(tone.half_period) - F64(clock_rate) / hertz / 2.0).abs() <= 0.5 and tone.volume == 100

  flips = F64(life_ms * clock_rate) / F64(1000 * tone.half_period)
  expect (F64(whole - tone.damping) / F64(whole)).pow(flips) <= 0.5
  expect (F64(whole - tone.damping + 1) / F64(whole)).pow(flips) > 0.5
}

test "a 440 Hz note rises 440 times in a second" {
  var chip = Chip.new(), buffer = new_buffer()
  chip.strike(each(0..voice_count), Tone.of(440.0, 1000) else panic("it's in range"))
  samples = chip.play(edit buffer, 48_000)
  var rises = 0
  for at in 1..samples.size { rises += Int(samples[at - 1] < 500 <= samples[at]) }
  expect rises == 440
}

test "a note halves in each half-life, and dies away to exact silence" {
  var chip = Chip.new(), buffer = new_buffer()
  chip.strike(0, Tone.of(1000.0, 4000, half_life: 50ms) else panic("it's in range"))
  for volume in [2000, 1000, 500] {
    _ = chip.play(edit buffer, 2400)
    expect (buffer.level.abs() - volume).abs() <= volume / 100
  }

  expect chip.play(edit buffer, 24_000).last() == 0
  expect not chip.is_sounding() and buffer.level == 0
}

test "striking a voice with a note above 200 kHz is the same as hushing it" {
  var chip = Chip.new(), buffer = new_buffer()
  chip.strike(0, Tone.of(440.0, 3000) else panic("it's in range"))
  _ = chip.play(edit buffer, 1000)

  var hushed = copy chip, hushed_buffer = copy buffer
  chip.strike(0, Tone { half_period: 8, volume: max_volume })
  hushed.hush(0)
  chip.run(1, edit buffer)
  hushed.run(1, edit hushed_buffer)
  expect not chip.is_sounding()
  expect chip.play(edit buffer, 1000) == hushed.play(edit hushed_buffer, 1000)
}

test "a stretch that won't fit changes neither the chip nor the buffer" {
  var chip = Chip.new(), buffer = new_buffer(capacity: 100)
  chip.strike(1, Tone { half_period: 50, volume: 900 })
  chip.run(1234, edit buffer)
  before = (copy chip, copy buffer)
  expect chip.run(each(-1, buffer.room() + 1), edit buffer) fails DoesNotFit { .. }
  expect (chip, buffer) == before
}

test "a chip and its buffer that are put back together play the same again, and end at 0" {
  var chip = Chip.new(), buffer = new_buffer(capacity: 1024), plays = List<List<i16>>()
  tone = Tone.of(440.0, 4095, half_life: 200ms) else panic("it's in range")
  for voice in 0..voice_count { chip.strike(voice, tone) }
  chip.run(1000, edit buffer)
  saved = (copy chip, copy buffer)
  for _ in 0..5 {
    var samples = List<i16>()
    while chip.is_sounding() or not buffer.is_settled() {
      samples.append(chip.play(edit buffer, 1024))
    }

    expect buffer.level == 0 and samples.last() == 0 and samples.any(sample => sample > 16_000)
    plays.push(samples)
    (chip, buffer) = copy saved
  }

  expect plays.all(samples => samples == plays[0])
}

// The loudest sample comes when every voice is high wherever the step climbs, and low wherever it
// falls, so its size is the distance that the step travels.
test "the voices can't clip, however they're played" {
  heights = tabulated_step()
  var travel = 0
  for at in 1..heights.size { travel += (heights[at] - heights[at - 1]).abs() }
  expect voice_count * max_volume * travel < 32_767 * unit
}

// The chip as its hardware would run, one clock at a time.
data PlainVoice { tone: Tone, age: Int = 0, strength: Int, level: Int = 0 }

fn PlainVoice.new(tone: Tone) -> PlainVoice {
  PlainVoice { tone, strength: if tone.half_period <= 8 { 0 } else { tone.volume << 24 } }
}

fn PlainVoice.tick(edit self) {
  if @age % @tone.half_period == 0 {
    @level = (@strength >> 24) * if @age / @tone.half_period % 2 == 0 { 1 } else { -1 }
    @strength -= (@strength * @tone.damping).ceil_div(1 << 24)
  }

  @age += 1
}

test "jumping between flips sounds the same as simulating every clock" (seed: u32) {
  silence = Tone { half_period: 1, volume: 0 }
  var rng = random.new(seed), chip = Chip.new(), buffer = new_buffer(capacity: 50)
  var plain = List.filled(voice_count, PlainVoice.new(silence)), plain_buffer = copy buffer
  for _ in 0..30 {
    voice = rng.below(voice_count)
    if rng.chance(0.2) {
      chip.hush(voice)
      plain[voice] = PlainVoice.new(silence)
    } else if rng.chance(0.5) {
      tone = Tone {
        half_period: 1 + (rng.below(2000) >> rng.below(12)),
        volume: max_volume >> rng.below(13),
        damping: whole >> rng.below(26),
      }

      chip.strike(voice, tone)
      plain[voice] = PlainVoice.new(tone)
    }

    clocks = rng.below(3000) >> rng.below(13)
    chip.run(clocks, edit buffer)
    for _ in 0..clocks {
      for edit each_voice in plain { each_voice.tick() }
      plain_buffer.add_edge(0, plain.sum(each_voice => each_voice.level) - plain_buffer.level)
      plain_buffer.advance(1)
    }

    expect read_up_to(edit buffer, buffer.ready())
      == read_up_to(edit plain_buffer, plain_buffer.ready())
    expect buffer.level == plain_buffer.level
  }
}

// Running these clocks one by one would take months.
test "work follows the flips, and not the clocks" {
  var chip = Chip.new(), buffer = Buffer.new(1 << 32, 1, capacity: 1 << 20)
  chip.strike(0, Tone { half_period: 1 << 24, volume: max_volume, damping: whole / 64 })
  chip.run(1 << 52, edit buffer)
  expect buffer.ready() == 1 << 20 and buffer.level == 0 and not chip.is_sounding()

  chip.strike(0, Tone { half_period: 1 << 24, volume: max_volume })
  var steady = Buffer.new(1 << 32, 1, capacity: 64)
  chip.run(1 << 38, edit steady)
  expect steady.ready() == 64 and steady.level == -max_volume
}
