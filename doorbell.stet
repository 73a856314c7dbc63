// Renders a sound chip's megahertz square waves as clean audio.
//
// A Buffer turns any chip's edges into samples, and a Chip makes a doorbell's edges.

pub module

import ./buffer
import ./chip
import ./timeline

pub type Damping = chip.Damping

pub type HalfPeriod = chip.HalfPeriod

pub type Buffer = buffer.Buffer
pub type Delta = buffer.Delta
pub type DoesNotFit = buffer.DoesNotFit
pub type Rate = timeline.Rate
pub type Capacity = timeline.Capacity

pub type Chip = chip.Chip
pub type Tone = chip.Tone
pub type VoiceNumber = chip.VoiceNumber
pub type Volume = chip.Volume
pub const clock_rate = chip.clock_rate
pub const max_volume = chip.max_volume
