// Why jumping from flip to flip, a voice at a time, is the same as running every clock.

part of chip

// What one voice adds to the height, once some samples have been read.
spec fn Voice.sound(self, clocks: Int, time: Timeline, samples: Int) -> Int {
  if clocks <= 0 { return 0 }
  jump = @after(clocks).level - @after(clocks - 1).level
  @sound(clocks - 1, time, samples) + step(time.exact_place(clocks - 1), jump, samples)
}

// What the first few voices add.
spec fn mix(chip: Chip, count: Int, clocks: Int, time: Timeline, samples: Int) -> Int {
  require count <= voice_count

  if count <= 0 { return 0 }
  mix(chip, count - 1, clocks, time, samples) + chip.voices[count - 1].sound(clocks, time, samples)
}

// Whether a buffer's last edge will be where it would have been, once some clocks have passed.
spec fn has_no_new_edge_past(buffer: Buffer, before: Buffer, clocks: Int) -> Bool {
  max(buffer.lead, clocks) == max(before.lead, clocks)
}

// Until its next flip, a voice only counts down.
proof fn waits(start: Voice, from: Int, to: Int, time: Timeline) {
  spec voice = start.after(from)

  require 0 <= from <= to, not voice.is_sounding() or to - from <= voice.countdown

  claim start.after(to)
    == if voice.is_sounding() {
      Voice { ..voice, countdown: voice.countdown - (to - from) }
    } else {
      voice
    }

  claim every samples: Size {
    start.sound(to, time, samples) == start.sound(from, time, samples)
  } by {
    if to > from { waits(start, from, to - 1, time) }
  }

  if to > from { waits(start, from, to - 1, time) }
}

proof fn voices_mix(chip: Chip, clocks: Int, time: Timeline, samples: Int) {
  claim mix(chip, voice_count, clocks, time, samples) == sound(chip.jumps(clocks), time, samples)

  if clocks > 0 {
    voices_mix(chip, clocks - 1, time, samples)
    unfold mix(chip, voice_count, clocks - 1, time, samples) 5
    place = time.exact_place(clocks - 1)
    a = chip.voices[0].after(clocks).level - chip.voices[0].after(clocks - 1).level
    b = chip.voices[1].after(clocks).level - chip.voices[1].after(clocks - 1).level
    c = chip.voices[2].after(clocks).level - chip.voices[2].after(clocks - 1).level
    d = chip.voices[3].after(clocks).level - chip.voices[3].after(clocks - 1).level
    steps_add(place, a, b, samples)
    steps_add(place, a + b, c, samples)
    steps_add(place, a + b + c, d, samples)
  }
}

pub proof fn chip_runs_on(chip: Chip, clocks: Int, more: Int) {
  require clocks >= 0, more >= 0
  claim chip.after(clocks).after(more) == chip.after(clocks + more)
  claim chip.jumps(clocks) + chip.after(clocks).jumps(more) == chip.jumps(clocks + more)

  if more > 0 { chip_runs_on(chip, clocks, more - 1) }
}

// No voice takes longer than this to fade. Each flip costs it some strength, and the next one comes
// within the longest half period.
pub const longest_fade = (max_volume * whole + 2) << 24

spec fn Voice.most_clocks_left(self) -> Int {
  if @is_sounding() { @strength * (1 << 24) + @countdown + 1 } else { 0 }
}

proof fn voice_fades(voice: Voice, clocks: Int) {
  require not voice.holds(), clocks >= 0
  claim not voice.after(clocks).holds()
  claim voice.after(clocks).most_clocks_left() <= max(voice.most_clocks_left() - clocks, 0)

  if clocks > 0 { voice_fades(voice, clocks - 1) }
}

pub proof fn chip_fades(chip: Chip) {
  require every number: VoiceNumber { not chip.holds(number) }
  claim not chip.after(longest_fade).is_sounding()

  voice_fades(chip.voices[0], longest_fade)
  voice_fades(chip.voices[1], longest_fade)
  voice_fades(chip.voices[2], longest_fade)
  voice_fades(chip.voices[3], longest_fade)
}
