// Why going from note to note is the same as running every clock.

part of player

pub proof fn runs_on(player: Player, clocks: Int, more: Int) {
  require clocks >= 0, more >= 0
  claim player.after(clocks).after(more) == player.after(clocks + more)
  claim player.jumps(clocks) + player.after(clocks).jumps(more) == player.jumps(clocks + more)

  if more > 0 { runs_on(player, clocks, more - 1) }
}

// Until the next note, only the chip plays.
proof fn waits(player: Player, clocks: Int) {
  require clocks >= 0, clocks <= player.countdown or not player.has_notes()
  claim player.after(clocks) == Player {
    ..player,
    chip: player.chip.after(clocks),
    countdown: player.countdown - if player.has_notes() { clocks } else { 0 },
  }

  claim player.jumps(clocks) == player.chip.jumps(clocks)

  if clocks > 0 {
    waits(player, clocks - 1)
    chip_runs_on(player.chip, clocks - 1, 1)
  }
}

// A note that's due can be struck at once, so long as a clock follows.
proof fn strikes_first(player: Player, clocks: Int) {
  require player.is_due(), clocks >= 1
  claim player.struck().after(clocks) == player.after(clocks)
  claim player.struck().jumps(clocks) == player.jumps(clocks)

  if clocks > 1 { strikes_first(player, clocks - 1) }
}

proof fn same_start(start: [Int], rest: [Int], other_start: [Int], other_rest: [Int]) {
  require start + rest == other_start + other_rest, start.size == other_start.size
  claim start == other_start
}

pub proof fn stays_silent(player: Player, clocks: Int) {
  require not player.is_playing()
  claim player.after(clocks) == player and player.level() == 0
  claim every jump in player.jumps(clocks) { jump == 0 }

  if clocks > 0 { stays_silent(player, clocks - 1) }
}
