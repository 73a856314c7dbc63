// Why going from note to note is the same as running every clock.

part of player

pub proof fn runs_on(player: Player, clocks: Int, more: Int) {
  require clocks >= 0, more >= 0
  claim player.after(clocks).after(more) == player.after(clocks + more)
  claim player.jumps(clocks) + player.after(clocks).jumps(more) == player.jumps(clocks + more)

  if more > 0 { runs_on(player, clocks, more - 1) }
}

// Until the next note, only the chip plays.
proof fn waits(player: Player, clocks: Int) {
  require clocks >= 0, clocks <= player.countdown or not player.has_notes()
  claim player.after(clocks) == Player {
    ..player,
    chip: player.chip.after(clocks),
    countdown: max(player.countdown - clocks, 0),
  }

  claim player.jumps(clocks) == player.chip.jumps(clocks)

  if clocks > 0 {
    waits(player, clocks - 1)
    chip_runs_on(player.chip, clocks - 1, 1)
  }
}

// A note that's due can be struck at once, so long as a clock follows.
proof fn strikes_first(player: Player, clocks: Int) {
  require player.is_due(), clocks >= 1
  claim player.struck().after(clocks) == player.after(clocks)
  claim player.struck().jumps(clocks) == player.jumps(clocks)

  if clocks > 1 { strikes_first(player, clocks - 1) }
}

proof fn same_start(start: [Int], rest: [Int], other_start: [Int], other_rest: [Int]) {
  require start + rest == other_start + other_rest, start.size == other_start.size
  claim start == other_start
}

pub proof fn stays_silent(player: Player, clocks: Int) {
  require not player.is_playing()
  claim player.after(clocks) == player and player.level() == 0
  claim every jump in player.jumps(clocks) { jump == 0 }

  if clocks > 0 { stays_silent(player, clocks - 1) }
}

// Whether a player is at the same point of the same tune as another, and holds no more voices.
spec fn Player.keeps_up_with(self, other: Player) -> Bool {
  @notes == other.notes
    and @next_note == other.next_note
    and @countdown == other.countdown
    and every number: VoiceNumber { other.chip.holds(number) or not @chip.holds(number) }
}

proof fn keeps_up_for_a_clock(player: Player, other: Player) {
  require player.keeps_up_with(other)
  claim player.tick().keeps_up_with(other.tick())
  decreases player.notes.size - player.next_note

  if player.is_due() { keeps_up_for_a_clock(player.struck(), other.struck()) }
}

proof fn keeps_up(player: Player, other: Player, clocks: Int) {
  require player.keeps_up_with(other)
  claim player.after(clocks).keeps_up_with(other.after(clocks))

  if clocks > 0 {
    keeps_up(player, other, clocks - 1)
    keeps_up_for_a_clock(player.after(clocks - 1), other.after(clocks - 1))
  }
}

// A tune that ends on one player ends on any other, once what that was playing has faded.
pub proof fn ends_on_any_player(one: Player, other: Player, notes: [Note], clocks: Int) {
  require clocks >= 0, not one.started(notes).after(clocks).is_playing()
  claim not other.started(notes).after(clocks + longest_fade).is_playing()

  fading = other.started(notes).after(clocks)
  keeps_up(other.started(notes), one.started(notes), clocks)
  chip_fades(fading.chip)
  waits(fading, longest_fade)
  runs_on(other.started(notes), clocks, longest_fade)
}

pub spec fn Player.clocks_left(self) -> Int { @countdown + length_of(@notes[@next_note..]) }

proof fn counts_a_clock(player: Player) {
  claim player.tick().clocks_left() == max(player.clocks_left() - 1, 0)
  decreases player.notes.size - player.next_note

  if player.is_due() {
    rest = player.notes[player.next_note + 1..]
    prove identical(player.notes[player.next_note..], [player.notes[player.next_note]] + rest)
    counts_a_clock(player.struck())
  }
}

// Each clock takes one off the waits that are left, and the tune isn't over while any are.
pub proof fn counts_down(player: Player, clocks: Int) {
  require clocks >= 0
  claim player.after(clocks).clocks_left() == max(player.clocks_left() - clocks, 0)
  claim player.after(clocks).is_playing() or player.clocks_left() <= clocks

  if clocks > 0 {
    counts_down(player, clocks - 1)
    counts_a_clock(player.after(clocks - 1))
  }
}
