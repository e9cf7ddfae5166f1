test "segments are small until the relay has taken 16 KiB within 4 s" {
  start = Clock.monotonic()
  var pace = Pace(100_000, start)
  for seconds in 1..=60 {
    pace.acknowledge(100_000 + seconds * 4000, start + seconds * 1s)
    expect pace.segment_size() == 1024
  }

  pace.acknowledge(400_000, start + 61s)
  expect pace.segment_size() == 16_384
}

test "small writes only pause while the relay is behind with them" {
  now = Clock.monotonic()
  var pace = Pace(0, now)
  for position in 1..=32 {
    expect pace.pause_left(now) is none
    expect pace.count_small_write(position, now) == (position == 16)
  }

  pace.acknowledge(15, now)
  expect pace.pause_left(now) == 500ms and pace.pause_left(now + 500ms) is none
  pace.acknowledge(16, now)
  expect pace.pause_left(now) is none
}
