// Writes out all that's waiting, with `$` for the end marker.
fn Download.drain(edit self) -> List<u8> {
  var output = List<u8>()
  while @next_output() is some(segment) {
    if segment is :data(_, bytes) { output.extend(bytes) } else { output.push('$') }
    @mark_written(segment)
  }

  output
}

test "only what has been written out is acknowledged, and repeats are left out" {
  var download = Download()
  download.receive(:data(0, "hel"))
  expect download.next_ack() is none
  expect download.resume() == 0
  download.receive(:data(0, "hello"))
  download.receive(:end(5))
  expect download.drain() == "hello$"
  expect download.next_ack() == 6
  expect download.next_ack() is none
}

test "a replay may jump to a position that has since been acknowledged" {
  var download = Download()
  download.receive(:data(0, "hel"))
  expect download.resume() == 0
  expect download.drain() == "hel"
  expect download.receive(:data(3, "lo")) fails :misplaced_data
  expect download.next_ack() == 3
  download.receive(:data(3, "lo"))
  expect download.drain() == "lo"
}

test "what doesn't fit is skipped, end marker and all, until a resume fetches it" {
  var download = Download(capacity: 3)
  download.receive(:data(0, "hel"))
  download.receive(:data(3, "l"))
  expect not download.needs_replay()
  expect download.drain() == "hel"
  download.receive(:data(4, "o"))
  download.receive(:end(5))
  expect download.drain() == ""
  expect download.needs_replay()
  expect download.resume() == 3
  download.receive(:data(3, "lo"))
  download.receive(:end(5))
  expect download.drain() == "lo$"
  expect not download.needs_replay()
}

test "a gap, a step back and anything after the end marker are ruled out" {
  var download = Download()
  download.receive(:data(0, "ab"))
  at = each(1, 3)
  expect download.receive(:data(at, "x")) fails :misplaced_data
  expect download.receive(:end(at)) fails :misplaced_end
  download.receive(:end(2))
  expect download.receive(:data(each(2, 3), "x")) fails :misplaced_data
  expect download.receive(:end(3)) fails :misplaced_end
}
