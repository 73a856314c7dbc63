import random

fn Doorbell.samples(edit self, count: Size) -> List<i16> {
  var samples = List.filled(count, i16(1))
  @render(edit samples)
  samples
}

fn beep(volume: Volume, wait_ms: u32, voice: VoiceNumber = 0) -> Note {
  Note { voice, tone: Tone { half_period: 1 << 24, volume }, wait_ms }
}

test "a doorbell is silent until it's rung" {
  var bell = Doorbell.new(48_000)
  expect bell.samples(5000).all(sample => sample == 0)
  bell.ring([])
  expect not bell.is_ringing() and bell.samples(0).is_empty()
}

test "each chime is loud, and ends in exact silence within ten seconds" {
  var bell = Doorbell.new(8000)
  bell.ring(each(Chime.all).notes())
  expect bell.is_ringing()
  expect bell.samples(80_000).any(sample => sample > 4000)
  expect not bell.is_ringing()
  expect bell.samples(100).all(sample => sample == 0)
}

test "any tune of fading notes ends in exact silence, even if it cuts another short" (seed: u32) {
  var rng = random.new(seed), bell = Doorbell.new(8000)
  for _ in 0..2 {
    var notes = List<Note>()
    for _ in 0..rng.below(50) {
      half_life = Duration.from_ms(rng.between(1, 20))
      tone = Tone.of(F64(rng.between(100, 8000)), rng.between(0, max_volume), half_life)
        else panic("it's in range")
      notes.push(Note { voice: rng.below(4), tone, wait_ms: u32(rng.below(10)) })
    }

    _ = bell.samples(rng.below(2000))
    bell.ring(notes)
  }

  // The waits come to under 450 ms, and the loudest note takes 12 half-lives to fade.
  _ = bell.samples(6000)
  expect not bell.is_ringing() and bell.samples(100).all(sample => sample == 0)
}

// Half of its notes hold, and the rest fade within 240 ms. The waits come to under 200 ms.
fn any_tune(edit rng: random.Rng) -> List<Note> {
  var notes = List<Note>()
  for _ in 0..rng.below(20) >> rng.below(3) {
    half_life: Duration? = if rng.chance(0.5) { Duration.from_ms(rng.between(1, 20)) } else { none }
    tone = Tone.of(F64(rng.between(100, 8000)), max_volume >> rng.below(13), half_life)
      else panic("it's in range")
    notes.push(Note { voice: rng.below(4), tone, wait_ms: u32(rng.below(10)) })
  }

  notes
}

test "a tune ends in the middle of any other, exactly if it ends on a new doorbell" (seed: u32) {
  var rng = random.new(seed), busy = Doorbell.new(8000), fresh = Doorbell.new(8000)
  for _ in 0..rng.between(1, 3) {
    busy.ring(any_tune(edit rng))

    // Both render, so that their clocks fall at the same places between samples.
    count = rng.below(1600) >> rng.below(12)
    _ = busy.samples(count)
    _ = fresh.samples(count)
  }

  notes = any_tune(edit rng)
  busy.ring(notes)
  fresh.ring(notes)
  _ = busy.samples(4000)
  _ = fresh.samples(4000)
  expect busy.is_ringing() == fresh.is_ringing()
  expect busy.samples(100) == fresh.samples(100)
}

// A wave this slow holds its first level for the whole test. It's halfway there after 14.5 samples.
test "each note is struck on time, and those with no wait make a chord" {
  var bell = Doorbell.new(10_000)
  bell.ring([beep(1000, 10), beep(2000, 0), beep(500, 300, voice: 1), beep(0, 0)])
  samples = bell.samples(4000)
  expect samples.find_where(sample => sample > 500) == 15
  expect samples.find_where(sample => sample > 1750) == 115
  expect samples.find_last_where(sample => sample > 1500) == 3114
  expect samples[1000] == 2500 and samples[3999] == 500
}

test "a note that's struck over with no wait is never heard" {
  unheard = Note { voice: 0, tone: Tone { half_period: 4068, volume: 4095 }, wait_ms: 0 }
  tune = [
    Note { voice: 0, tone: Tone { half_period: 2034, volume: 1000 }, wait_ms: 10 },
    Note { voice: 0, tone: Tone { half_period: 2034, volume: 0 }, wait_ms: 0 },
  ]

  var bell = Doorbell.new(48_000), without = Doorbell.new(48_000), samples = List<i16>()
  bell.ring([unheard] + tune)
  without.ring(tune)
  for count in 1..=510 {
    samples.append(bell.samples(1))
    expect bell.is_ringing() == (count < 510)
  }

  expect samples.max() == 1171 and samples.min() == -1173
  expect samples == without.samples(510)
}

test "a copy of a doorbell goes on just as the original does" {
  var bell = Doorbell.new(48_000)
  bell.ring(Chime.ding_dong.notes())
  for _ in 0..10 { _ = bell.samples(800) }
  var saved = copy bell
  for count in 1..=300 {
    expect saved.samples(800) == bell.samples(800)
    expect bell.is_ringing() == (count < 300) and saved.is_ringing() == (count < 300)
  }
}

test "ringing again drops the rest of the tune, and leaves even the slowest fade ringing" {
  fading = Note {
    voice: 0,
    tone: Tone { half_period: 1 << 24, volume: 1000, damping: 1 },
    wait_ms: 50,
  }

  var bell = Doorbell.new(10_000)
  bell.ring([fading, beep(3000, 0)])
  _ = bell.samples(100)
  bell.ring([beep(20, 0, voice: 1)])
  expect bell.samples(1000)[50..].all(sample => sample == 1020)
}

test "ringing again hushes a held tone on another voice" {
  var bell = Doorbell.new(10_000)
  bell.ring([beep(1000, 0)])
  _ = bell.samples(100)
  bell.ring([beep(20, 0, voice: 1)])
  expect bell.samples(1000)[32..].all(sample => sample == 20)
}

test "ringing again stops a held tone, though it drops the note that would have ended it" {
  held = Note { voice: 3, tone: Tone { half_period: 4068, volume: 3000 }, wait_ms: 500 }
  var bell = Doorbell.new(48_000)
  bell.ring([held, beep(0, 0, voice: 3)])
  _ = bell.samples(4800)
  bell.ring(Chime.trill.notes())
  _ = bell.samples(144_000)
  expect not bell.is_ringing() and bell.samples(1000).all(sample => sample == 0)
}

test "ringing with no notes stops a held tone on the next clock" {
  var bell = Doorbell.new(10_000)
  bell.ring([beep(1000, 0)])
  _ = bell.samples(100)
  bell.ring([])
  expect bell.samples(32)[14..17] == [867, 135, -70]
  expect not bell.is_ringing()
}

test "a held tone has no gap if the new tune begins by striking it again" {
  var bell = Doorbell.new(10_000)
  bell.ring([beep(1000, 0)])
  _ = bell.samples(100)
  bell.ring([beep(1000, 0)])
  expect bell.samples(1000).all(sample => sample == 1000)
}

test "ringing with no notes leaves fading voices as they were" {
  var bell = Doorbell.new(48_000)
  bell.ring(Chime.ding_dong.notes())
  _ = bell.samples(33_600)
  var undisturbed = copy bell
  bell.ring([])
  expect bell.is_ringing() and bell.samples(240_000) == undisturbed.samples(240_000)
}

test "a note above 200 kHz is silent, even at a rate that would make it whistle" {
  tone = Tone { half_period: each(1, 8), volume: max_volume }
  var bell = Doorbell.new(44_133)
  bell.ring([Note { voice: 0, tone, wait_ms: 0 }])
  expect bell.samples(1) == [0] and not bell.is_ringing()
  expect bell.samples(5000).all(sample => sample == 0)
}

// A half period of 9 is the shortest that the chip plays, so muting mustn't touch it. The checksum
// is a hash of the samples, and only a deliberate change to the sound may change it.
test "a chord of the highest note that isn't muted keeps its samples" {
  tone = Tone { half_period: 9, volume: max_volume }
  var bell = Doorbell.new(44_327), checksum: u64 = 0
  bell.ring(List.filled_by(4, voice => Note { voice, tone, wait_ms: 0 }))
  for sample in bell.samples(5000) { checksum = (checksum ^ u64.wrap(sample)) *% 0x100_0000_01b3 }
  expect checksum == 6_216_589_817_314_190_241 and bell.is_ringing()
}

test "a doorbell is still ringing while the tail of a sudden stop is unread" {
  var bell = Doorbell.new(10_000)
  bell.ring([beep(4000, 10), beep(0, 0)])
  for _ in 0..200 {
    was_ringing = bell.is_ringing()
    expect bell.samples(1) == [0] or was_ringing
  }

  expect not bell.is_ringing()
}

fn alarm(rest_ms: u32) -> List<Note> {
  tone = Tone { half_period: 4068, volume: 3000 }
  [Note { voice: 0, tone, wait_ms: 100 }, beep(0, rest_ms)]
}

test "a doorbell rings until the rest at the end of its tune is over" {
  var resting = Doorbell.new(48_000), abrupt = Doorbell.new(48_000)
  resting.ring(alarm(rest_ms: 900))
  abrupt.ring(alarm(rest_ms: 0))
  for count in 1..=48_000 {
    expect resting.samples(1) == abrupt.samples(1)
    expect resting.is_ringing() == (count < 48_000) and abrupt.is_ringing() == (count < 4830)
  }
}

test "a last rest ends on the same clock after a change of sample rate" {
  var bell = Doorbell.new(48_000)
  bell.ring(alarm(rest_ms: 900))
  _ = bell.samples(24_000)
  bell.set_sample_rate(96_000)
  _ = bell.samples(47_999)
  expect bell.is_ringing()
  expect bell.samples(1) == [0] and not bell.is_ringing()
}

test "a tune of rests stops on the clock where its waits end, each rounded down" (seed: u32) {
  var rng = random.new(seed), bell = Doorbell.new(clock_rate)
  waits = List.filled_by(rng.below(4), _ => rng.below(3)) + [rng.between(1, 3)]
  bell.ring(waits.map(wait => beep(0, u32(wait))))
  _ = bell.samples(waits.sum(wait => [0, 3579, 7159, 10_738][wait]) - 1)
  expect bell.is_ringing()
  expect bell.samples(1) == [0] and not bell.is_ringing()
}

test "ringing again drops what's left of a last rest" {
  var bell = Doorbell.new(48_000)
  bell.ring(alarm(rest_ms: 900))
  _ = bell.samples(24_000)
  expect bell.is_ringing()
  bell.ring([])
  expect not bell.is_ringing()
}

// At the last two rates, one clock makes several samples.
const sample_rates = [8000, 44_100, 48_000, 192_000, 10_000_000, 1 << 32]

test "the sound is the same whatever the sizes of the calls to render" (seed: u32) {
  var rng = random.new(seed), whole = Doorbell.new(sample_rates[rng.below(sample_rates.size)])
  var pieces = copy whole
  changes_rate = each(false, true)
  for chime in Chime.all {
    if changes_rate {
      whole.set_sample_rate(sample_rates[rng.below(sample_rates.size)])
      pieces.set_sample_rate(whole.sample_rate())
    }

    whole.ring(chime.notes())
    pieces.ring(chime.notes())
    expected = whole.samples(rng.below(9000))

    var samples = List<i16>()
    while samples.size < expected.size {
      size = rng.below(3000) >> rng.below(13)
      samples.append(pieces.samples(min(size, expected.size - samples.size)))
    }

    expect samples == expected
  }
}

test "a tune goes on in time after a change of sample rate" {
  var bell = Doorbell.new(10_000)
  bell.ring([beep(1000, 100), beep(0, 0)])
  _ = bell.samples(500)
  expect bell.sample_rate() == 10_000
  bell.set_sample_rate(20_000)
  expect bell.sample_rate() == 20_000

  samples = bell.samples(1100)
  expect samples[..1000].all(sample => sample == 1000)
  expect samples[1014..1016] == [863, 131]
  expect samples[1032..].all(sample => sample == 0)
  expect not bell.is_ringing()
}

test "a doorbell at rest stays at rest at any new sample rate" {
  var bell = Doorbell.new(each(1, 48_000, 1 << 32))
  _ = bell.samples(7)
  bell.set_sample_rate(each(1, 48_000, 1 << 32))
  expect not bell.is_ringing() and bell.samples(3000).all(sample => sample == 0)
}

test "the samples that are left over from a clock come first after a change" {
  var kept = Doorbell.new(1 << 32)
  kept.ring([beep(1000, 1), beep(0, 0)])
  _ = kept.samples(1)
  var slowed = copy kept
  slowed.set_sample_rate(8000)
  expect slowed.samples(1198) == kept.samples(1198)
  expect slowed.samples(41).last() == 0 and not slowed.is_ringing()
}

// The plain side works out each clock's level from that clock's number alone. It reads only after
// it has advanced, so at the highest rate it has to hold two clocks of 1,200 samples.
test "every note and flip keeps its clock, however the sample rate changes" (seed: u32) {
  var rng = random.new(seed), bell = Doorbell.new(48_000)
  var plain = Buffer.new(clock_rate, 48_000, capacity: 2500), clock = 0
  first = Tone { half_period: rng.between(9, 300), volume: 3000 }
  second = Tone { half_period: rng.between(9, 300), volume: 1000 }
  bell.ring([first, second].map(tone => Note { voice: 0, tone, wait_ms: 1 }))
  wait = clock_rate / 1000
  while clock < 2 * wait {
    bell.set_sample_rate(sample_rates[rng.below(sample_rates.size)])
    plain.set_rates(clock_rate, bell.sample_rate())
    var expected = List.filled(rng.below(plain.ready() + 8), i16(0))
    while plain.ready() < expected.size {
      (tone, age) = if clock < wait { (first, clock) } else { (second, clock - wait) }
      level = if age / tone.half_period % 2 == 0 { tone.volume } else { -tone.volume }
      if level != plain.level { plain.add_edge(0, level - plain.level) }
      plain.advance(1)
      clock += 1
    }

    _ = plain.read(edit expected)
    expect bell.samples(expected.size) == expected
  }
}
