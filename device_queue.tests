import ./doorbell { choose_sample_rate }

test "the chosen rate is nudged toward the wanted queue, by at most half a percent" {
  queues = [0, 1024, 2047, 2049, 3000, 4096, 1_000_000]
  expect queues.map(queued => choose_sample_rate(48_000, queued, wanted: 2048))
    == [48_240, 48_120, 48_000, 48_000, 47_889, 47_760, 47_760]
  expect [0, 2].map(queued => choose_sample_rate(44_100, queued, wanted: 1)) == [44_320, 43_880]
}

test "the chosen rate is one that a buffer takes, at the largest and smallest sizes" {
  expect choose_sample_rate(1 << 32, queued: 0, wanted: 1 << 30) == 1 << 32
  expect choose_sample_rate(1 << 32, Int.max_value(), wanted: each(1, 1 << 30)) == 4_273_492_460
  expect choose_sample_rate(1, each(0, Int.max_value()), wanted: each(1, 1 << 30)) == 1
}
