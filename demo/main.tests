import system { FakeDisk, FakeEnv, FakeLog, FakeStdout }

with Fs, Disk, FileInfo, FileControl = FakeDisk.new()
with Console = FakeStdout.new(), Log = FakeLog.new()

test "the demo saves a chime as a WAV file" {
  code = with Env = FakeEnv { arguments: ["trill", "bell.wav"] } { main() }
  expect code == 0
  wav = io.read("bell.wav")
  samples = record(:trill)
  expect wav.starts_with("RIFF") and wav.size == 44 + 2 * samples.size
  expect wav.le32(4) == u32(wav.size - 8) and wav.le32(40) == u32(wav.size - 44)
  expect samples[100] < 0 or samples[120] < 0
  for at in 100..=120 { expect wav.le16(44 + 2 * at) == u16.wrap(samples[at]) }
}

test "the demo refuses a chime that it doesn't have" {
  code = with Env = FakeEnv { arguments: ["gong", "bell.wav"] } { main() }
  expect code == 2 and not io.exists("bell.wav")
}
