// Has read "hello", and has sent the three bytes that it has room for.
fn paused() -> Upload {
  var upload = Upload()
  expect upload.append("hello")
  upload.resume(Progress { received: 0, limit: 3 })
  expect upload.next_segment(9) == :data(0, "hel")
  expect upload.next_segment(9) is none
  upload
}

test "an upload asks once for the room that it lacks, and its end marker needs none" {
  var upload = paused()
  expect upload.next_want() == 5
  expect upload.next_want() is none
  upload.acknowledge(Progress { received: 3, limit: 5 })
  expect upload.next_segment(9) == :data(3, "lo")
  expect upload.next_segment(9) is none
  upload.end()
  expect not upload.is_sent()
  expect upload.next_segment(9) == :end(5)
  expect upload.is_sent()
}

test "after a resume, an upload asks again and sends what the relay lacks" {
  var upload = paused()
  expect upload.next_want() == 5
  upload.resume(Progress { received: 1, limit: 4 })
  expect upload.next_want() == 5
  expect upload.next_segment(9) == :data(1, "ell")
}

test "the relay can't forget bytes, have unsent ones, or lower a connection's limit" {
  var upload = paused()
  upload.acknowledge(Progress { received: 2, limit: 4 })
  (received, limit) = each((1, 9), (4, 9), (3, 2))
  expect upload.acknowledge(Progress { received, limit }) fails :impossible_progress
  expect upload.resume(Progress { received, limit }) fails :impossible_progress
  expect upload.acknowledge(Progress { received: 2, limit: 3 }) fails :impossible_progress
}
