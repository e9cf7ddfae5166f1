// A client's own side of the pipe, where its input comes from and its output goes. That's a
// service's connection if there is one, and otherwise standard input and output.
import error
import io
import net
import settings { Peer }
import tasks
import ./pipe { Pipe }
import ./stream { Segment, max_data_size }

// A service that closes with bytes unread resets its connection at once. One that closes cleanly
// has it reset too, but much later, when its machine has forgotten it. This tells the two apart.
const rejection_time = 10s

pub fn dial_service(address: Peer) -> net.Conn {
  service = net.connect(address.host, address.port)

  // Part of a stream mustn't pass for the whole, even if this process is killed.
  Net.reset_on_close(service)
  service
}

fn service_failure() -> error.Error { error.other("the service's connection failed") }

// Runs until the input ends, or the task is canceled.
pub fn read_input(service: net.ConnId?) {
  // All that's read joins the stream, once, and only the input's own end can end it.
  claim before Pipe.add_input(bytes) { last read_chunk returned some(chunk) and chunk == bytes }
  claim before read_chunk(_) {
    read_chunk.calls.size == Pipe.add_input.calls.size
      and every Pipe.add_input(_) returned was_added { was_added }
  }

  claim before Pipe.end_input() { last read_chunk returned none }

  while pipe.changes.wait_until(test: () => Pipe.has_room_for_input()) {
    bytes = read_chunk(service) else return Pipe.end_input()
    if not Pipe.add_input(bytes) { fail error.other("the input is longer than a stream can be") }
  }
}

// Returns none at the end of the input.
fn read_chunk(service: net.ConnId?) -> List<u8>? {
  claim if succeeds and result is none {
    io.read_stdin_chunk returned none or Net.read returned :closed
  }

  socket = service else return io.read_stdin_chunk()
  var bytes = List<u8>()
  match Net.read(socket, edit bytes, max_data_size) {
    :ok(_) => bytes
    :closed => none
    else => fail service_failure()
  }
}

// Runs until the other end's stream ends, or the task is canceled.
pub fn write_output(service: net.ConnId?) {
  // Each segment is written once, and only counts as written when that has succeeded.
  claim before write_segment(_, segment, _) {
    last await_output returned some(next)
      and next == segment
      and write_segment.calls.size == Pipe.mark_written.calls.size
  }

  claim before Pipe.mark_written(segment) { last write_segment(service, segment, _) returned _ }

  var is_delivered = true
  while await_output() is some(segment) {
    write_segment(service, segment, is_delivered)
    Pipe.mark_written(segment)
    if segment is :end(_) { return }
    is_delivered = service is some(socket) and confirm_delivery(socket)
  }
}

fn await_output() -> Segment? {
  :ok(segment) = pipe.changes.wait_for_item(() => Pipe.next_output()) else return none
  segment
}

// `is_delivered` says that the service's machine is known to have all the earlier segments.
fn write_segment(service: net.ConnId?, segment: Segment, is_delivered: Bool) {
  claim before Net.shutdown(_) { segment is :end(_) }

  socket = service else {
    if segment is :data(_, bytes) { io.write_stdout(bytes) }
    return
  }

  match segment {
    :data(_, bytes) => {
      // Without this, a write gives up on a service that stalls for 30 s.
      outcome = tasks.idle_write_timeout(forever, () => Net.write(socket, bytes))
      if outcome is not :sent { fail service_failure() }
    }
    :end(_) => {
      if not is_delivered and not await_delivery(socket, () => false) { fail service_failure() }
      Net.shutdown(socket)
    }
  }
}

// Finds out whether the service has taken everything, before a later reset can hide that. It stops
// waiting when there's more to write, and returns false if it doesn't know by then.
fn confirm_delivery(service: net.Conn) -> Bool {
  if not await_delivery(service, () => Pipe.has_output()) { return false }
  since = Clock.monotonic()
  _ = pipe.changes.wait_until(rejection_time, () => Pipe.has_output())

  // If this process was suspended, a reset may have come at any time.
  Net.peek(service) is not :broken or Clock.monotonic() - since > 2 * rejection_time
}

// Waits for as long as it takes the service's machine to get what's queued for it, once the other
// tasks have ended. Returns false if the connection breaks first, or the task is canceled.
pub fn flush(service: net.Conn) -> Bool {
  Net.unacked_bytes(service) == 0
    or tasks.cancel_when(() => await_delivery(service, () => false), () => discard_input(service))
}

// A service may not read until it has written. This runs until it's canceled.
fn discard_input(service: net.Conn) {
  var bytes = List<u8>()
  while Net.read(service, edit bytes, max_data_size) is :ok(_) { bytes.clear() }
  _ = tasks.sleep(forever)
}

// Returns true once the service's machine has all that was written, or false if the connection
// breaks, the task is canceled or `should_stop` holds first. A write succeeds even if the service
// has gone, and only the reset that follows shows it.
fn await_delivery(service: net.Conn, should_stop: nonblocking fn() -> Bool) -> Bool {
  while not should_stop() and not tasks.is_canceled() {
    is_delivered = Net.unacked_bytes(service) == 0
    if Net.peek(service) is :broken { return false }
    if is_delivered { return true }
    _ = pipe.changes.wait_until(20ms, should_stop)
  }

  false
}
