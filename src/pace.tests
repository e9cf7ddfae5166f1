test "segments are small until the relay has taken 16 KiB within 4 s" {
  start = Clock.monotonic()
  var pace = Pace(100_000, start)
  for seconds in 1..=60 {
    pace.acknowledge(100_000 + seconds * 4000, start + seconds * 1s)
    expect pace.segment_size() == 1024
  }

  pace.acknowledge(400_000, start + 61s)
  expect pace.segment_size() == 16_384
}
