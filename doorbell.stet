// Renders a sound chip's megahertz square waves as clean audio.
//
// A Buffer turns any chip's edges into samples.

pub module

import ./buffer
import ./timeline

pub type Buffer = buffer.Buffer
pub type Delta = buffer.Delta
pub type DoesNotFit = buffer.DoesNotFit
pub type Rate = timeline.Rate
pub type Capacity = timeline.Capacity
