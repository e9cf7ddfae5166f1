// A stream that has taken `text` from its sender, and sent it all to its receiver.
fn relayed(text: Str) -> Stream {
  var stream = Stream(reserve: 10)
  stream.write(0, text)
  expect stream.next_segment() == :data(0, text.bytes)
  stream
}

test "an overlap is trimmed, a repeat is ignored, and a gap is refused" {
  var stream = relayed("abc")
  stream.write(1, "bcde")
  stream.write(0, "ab")
  expect stream.write(6, "g") fails :bad_position
  expect stream.next_segment() == :data(3, "de".bytes)
  expect stream.next_segment() is none
}

test "a repeat can't rewrite bytes that the stream already has" {
  var stream = relayed("abc")
  stream.write(0, "XYZd")
  stream.resume_from(0)
  expect stream.next_segment() == :data(0, "abcd".bytes)
}

test "a receiver may resume anywhere from what it confirmed to what it was sent" {
  var stream = relayed("abcd")
  stream.write(4, "ef")
  stream.acknowledge(2)
  expect stream.resume_from(each(0, 1, 5, 6, 7, max_position)) fails :bad_position

  position = each(2, 3, 4)
  stream.resume_from(position)
  expect stream.next_segment() == :data(position, "abcdef".bytes[position..])
}

test "bytes that reach a receiver late, on its old connection, still count" {
  var stream = relayed("abcd")
  stream.resume_from(1)
  stream.acknowledge(3)
  stream.acknowledge(2)
  expect stream.next_segment() == :data(3, "d".bytes)
}

test "the end marker comes last, and is replayed until it's confirmed" {
  var stream = relayed("abc")
  expect stream.write_end(each(2, 4)) fails :bad_position
  stream.write_end(3)
  expect stream.resume_from(4) fails :bad_position

  for _ in 0..2 {
    stream.resume_from(2)
    expect stream.next_segment() == :data(2, "c".bytes)
    expect stream.next_segment() == :end(3)
    expect stream.next_segment() is none and not stream.is_delivered()
  }

  stream.resume_from(4)
  expect stream.next_segment() is none and stream.is_delivered()
}

test "a sender may repeat itself after its end marker, but can't add to it" {
  var stream = relayed("abc")
  stream.write_end(3)
  stream.write(1, "bc")
  stream.write_end(3)
  expect stream.write(each(2, 3, 4), "cd") fails :bad_position
  expect stream.received() == 4
}

test "a sender can't pass its limit until the receiver has made room" {
  var stream = relayed("0123456789")
  stream.want(100)
  stream.rebalance(0)
  expect stream.write(9, "9a") fails :over_limit

  stream.acknowledge(1)
  stream.rebalance(0)
  expect stream.limit == 11
  stream.write(9, "9a")
}

test "a stream borrows only what it asks for, up to its share, and repays as it's confirmed" {
  var stream = relayed("0123456789")
  stream.rebalance(160)
  expect stream.loan == 0

  stream.want(14)
  stream.rebalance(160)
  expect stream.limit == 14 and stream.loan == 4

  stream.want(100)
  stream.rebalance(160)
  expect stream.limit == 20 and stream.loan == 10

  // Others have borrowed since, but what was promised stands.
  stream.acknowledge(7)
  stream.rebalance(16)
  expect stream.limit == 20 and stream.loan == 3
}
