// Plays a tune on a chip, by striking each note on its clock.

part proofs/player

import ./buffer { Buffer }
import ./chimes { Note }
import ./chip { Chip, VoiceNumber, chip_fades, chip_runs_on, clock_rate, longest_fade }
import ./sound { follows, follows_on }

pub type Player {
  chip: Chip,
  notes: List<Note>,
  next_note: Size,
  countdown: Size,  // The clocks that are left of the latest note's wait.
} where next_note <= notes.size

pub fn Player.new() -> Player {
  Player { chip: Chip.new(), notes: [], next_note: 0, countdown: 0 }
}

// Starts a tune, in place of what's left of the last one. That may drop the note that would have
// ended a held tone, so those are hushed.
pub fn Player.start(edit self, notes: [Note]) {
  claim self == (old self).started(notes)

  @chip.release()
  @next_note = 0
  @notes.clear()
  @notes.extend(notes)
  @countdown = 0
}

pub fn Player.is_playing(self) -> Bool {
  // A tune is over once its last note's wait has been played and the chip has stopped, and no
  // sooner.
  claim (not result) == (@next_note == @notes.size and @countdown == 0 and not @chip.is_sounding())

  @has_notes() or @countdown > 0 or @chip.is_sounding()
}

// Runs the chip, and strikes each note on its clock.
pub fn Player.play(edit self, clocks: Size, edit buffer: Buffer) {
  require clocks <= buffer.room()
  claim self == (old self).after(clocks)
    and follows(buffer, old buffer, (old self).jumps(clocks), 0)

  var left = clocks
  while @has_notes() and @countdown < left {
    invariant left <= clocks and left <= buffer.room()
    invariant @after(left) == (old self).after(clocks)
    invariant (old self).jumps(clocks - left) + @jumps(left) == (old self).jumps(clocks)

    // The buffer has had the jumps of every clock so far.
    invariant follows(buffer, old buffer, (old self).jumps(clocks - left), 0)

    spec (before, earlier, wait) = (self, buffer, @countdown)
    left -= @countdown
    @wait(@countdown, edit buffer)
    proof {
      runs_on(before, wait, left)
      runs_on(old self, clocks - left, left)
      strikes_first(self, left)
      follows_on(
        buffer,
        earlier,
        old buffer,
        (old self).jumps(clocks - left - wait),
        0,
        before.jumps(wait),
        0,
      )
      same_start(
        (old self).jumps(clocks - left),
        (old self).after(clocks - left).jumps(left),
        (old self).jumps(clocks - left - wait) + before.jumps(wait),
        @jumps(left),
      )
    }

    note = @notes[@next_note]
    @chip.strike(note.voice, note.tone)
    @countdown = Int(note.wait_ms) * clock_rate / 1000
    @next_note += 1
  }

  spec (before, earlier) = (self, buffer)
  @wait(left, edit buffer)
  proof follows_on(
    buffer,
    earlier,
    old buffer,
    (old self).jumps(clocks - left),
    0,
    before.jumps(left),
    0,
  )
}

fn Player.has_notes(self) -> Bool {
  // The clock-by-clock player asks this too, so only this claim stops both from dropping a note.
  claim result == not @notes[@next_note..].is_empty()

  @next_note < @notes.size
}

// Runs the chip, no further than the next note.
fn Player.wait(edit self, clocks: Size, edit buffer: Buffer) {
  require clocks <= buffer.room() and (clocks <= @countdown or not @has_notes())
  claim self == (old self).after(clocks)
    and follows(buffer, old buffer, (old self).jumps(clocks), 0)
  claim buffer.room() == (old buffer).room() - clocks
  claim @notes == old @notes and @next_note == old @next_note
  claim @countdown == max(old @countdown - clocks, 0)

  proof waits(self, clocks)
  @chip.run(clocks, edit buffer) catch _ { never }
  @countdown = max(@countdown - clocks, 0)
}

// The rest is the player as it would run one clock at a time.

// The clocks in all of a tune's waits, each rounded down.
pub spec fn length_of(notes: [Note]) -> Int {
  claim result >= 0

  notes.sum(note => note.wait_ms * clock_rate / 1000)
}

pub spec fn Player.level(self) -> Int { @chip.level() }

pub spec fn Player.started(self, notes: [Note]) -> Player {
  Player { chip: @chip.released(), notes, next_note: 0, countdown: 0 }
}

spec fn Player.is_due(self) -> Bool { @has_notes() and @countdown == 0 }

spec fn Player.struck(self) -> Player {
  require @has_notes()

  note = @notes[@next_note]
  Player {
    ..self,
    chip: @chip.struck(note.voice, note.tone),
    next_note: @next_note + 1,
    countdown: note.wait_ms * clock_rate / 1000,
  }
}

// Strikes every note that's due, and then runs the chip for one clock.
spec fn Player.tick(self) -> Player {
  decreases @notes.size - @next_note

  if @is_due() { return @struck().tick() }
  Player { ..self, chip: @chip.after(1), countdown: max(@countdown - 1, 0) }
}

pub spec fn Player.after(self, clocks: Int) -> Player {
  if clocks <= 0 { self } else { @after(clocks - 1).tick() }
}

// How far the chip's level jumps on each of the next clocks.
pub spec fn Player.jumps(self, clocks: Int) -> [Int] {
  claim result.size == max(clocks, 0) and result.sum() == @after(clocks).level() - @level()

  if clocks <= 0 { return [] }
  @jumps(clocks - 1) + [@after(clocks).level() - @after(clocks - 1).level()]
}
