test "segments are small until the relay has taken 16 KiB within 4 s" {
  start = Clock.monotonic()
  var pace = Pace(100_000, start)
  for seconds in 1..=60 {
    pace.acknowledge(100_000 + seconds * 4000, start + seconds * 1s)
    expect pace.segment_size() == 1024
  }

  pace.acknowledge(400_000, start + 61s)
  expect pace.segment_size() == 16_384
}

test "small writes only pause while the relay is behind with them" {
  now = Clock.monotonic()
  var pace = Pace(0, now)
  for position in 1..=32 {
    expect pace.pause_left(now) is none
    expect pace.count_small_write(position, now) == (position == 16)
  }

  pace.acknowledge(15, now)
  expect pace.pause_left(now) == 500ms and pace.pause_left(now + 500ms) is none
  pace.acknowledge(16, now)
  expect pace.pause_left(now) is none
}

const nothing = Pending { position: 0, bytes: 0, step: 0, finishes_a_stream: false }
const one_byte = Pending { ..nothing, bytes: 1 }

test "a ping is due 5 s after the last one has been written, whatever else is pending" {
  start = Clock.monotonic()
  var pace = Pace(0, start)
  expect pace.next_turn(nothing, start) == :wait(5s)
  expect pace.next_turn(one_byte, start + 1s) == :write
  expect pace.next_turn(nothing, start + 2s) == :wait(3s)
  expect pace.next_turn(each(nothing, one_byte), start + 5s) == :ping

  // That ping took a minute to write.
  expect pace.next_turn(one_byte, start + 65s) == :write
  expect pace.next_turn(nothing, start + 65s) == :wait(5s)
}

test "a ping that follows small writes puts off the next one" {
  start = Clock.monotonic()
  var pace = Pace(0, start)
  for _ in 0..15 { expect pace.next_turn(one_byte, start) == :write }
  expect pace.next_turn(one_byte, start + 4s) == :write_and_ping
  expect pace.next_turn(nothing, start + 4s) == :wait(5s)
}

test "a pause doesn't hold back a write that's worthwhile, or that finishes a stream" {
  now = Clock.monotonic()
  var pace = Pace(0, now)
  for _ in 0..32 { _ = pace.next_turn(one_byte, now) }
  expect pace.next_turn(Pending { ..nothing, bytes: 255, step: 262_143 }, now) == :wait(500ms)
  expect pace.next_turn(Pending { ..nothing, bytes: 256 }, now) == :write
  expect pace.next_turn(Pending { ..nothing, step: 262_144 }, now) == :write
  expect pace.next_turn(Pending { ..nothing, finishes_a_stream: true }, now) == :write
}
