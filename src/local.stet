// A client's own side of the pipe, where its input comes from and its output goes. That's a
// service's connection if there is one, and otherwise standard input and output.
import error
import io
import net
import settings { Peer }
import tasks
import ./pipe { Pipe }
import ./stream { Segment, max_data_size }

pub fn dial_service(address: Peer) -> net.Conn {
  service = net.connect(address.host, address.port)

  // Part of a stream mustn't pass for the whole, even if this process is killed.
  Net.reset_on_close(service)
  service
}

fn service_failure() -> error.Error { error.other("the service's connection failed") }

// Runs until the input ends, or the task is canceled.
pub fn read_input(service: net.ConnId?) {
  // All that's read joins the stream, once, and only the input's own end can end it.
  claim before Pipe.add_input(bytes) { last read_chunk returned some(chunk) and chunk == bytes }
  claim before read_chunk(_) {
    read_chunk.calls.size == Pipe.add_input.calls.size
      and every Pipe.add_input(_) returned was_added { was_added }
  }

  claim before Pipe.end_input() { last read_chunk returned none }

  while pipe.changes.wait_until(test: () => Pipe.has_room_for_input()) {
    bytes = read_chunk(service) else return Pipe.end_input()
    if not Pipe.add_input(bytes) { fail error.other("the input is longer than a stream can be") }
  }
}

// Returns none at the end of the input.
fn read_chunk(service: net.ConnId?) -> List<u8>? {
  claim if succeeds and result is none {
    io.read_stdin_chunk returned none or Net.read returned :closed
  }

  socket = service else return io.read_stdin_chunk()
  var bytes = List<u8>()
  match Net.read(socket, edit bytes, max_data_size) {
    :ok(_) => bytes
    :closed => none
    else => fail service_failure()
  }
}

// Runs until the other end's stream ends, or the task is canceled.
pub fn write_output(service: net.ConnId?) {
  // Each segment is written once, and only counts as written when that has succeeded.
  claim before write_segment(_, segment) {
    last await_output returned some(next)
      and next == segment
      and write_segment.calls.size == Pipe.mark_written.calls.size
  }

  claim before Pipe.mark_written(segment) { last write_segment(service, segment) returned _ }

  while await_output() is some(segment) {
    write_segment(service, segment)
    Pipe.mark_written(segment)
    if segment is :end(_) { return }
  }
}

fn await_output() -> Segment? {
  :ok(segment) = pipe.changes.wait_for_item(() => Pipe.next_output()) else return none
  segment
}

fn write_segment(service: net.ConnId?, segment: Segment) {
  claim before Net.shutdown(_) { segment is :end(_) }

  socket = service else {
    if segment is :data(_, bytes) { io.write_stdout(bytes) }
    return
  }

  match segment {
    :data(_, bytes) => {
      // Without this, a write gives up on a service that stalls for 30 s.
      outcome = tasks.idle_write_timeout(forever, () => Net.write(socket, bytes))
      if outcome is not :sent { fail service_failure() }
    }
    :end(_) => {
      await_delivery(socket)
      Net.shutdown(socket)
    }
  }
}

// A write succeeds even if the service has gone, and only the reset that follows shows it.
fn await_delivery(service: net.Conn) {
  loop {
    is_delivered = Net.unacked_bytes(service) == 0
    if Net.peek(service) is :broken { fail service_failure() }
    if is_delivered { return }
    if tasks.sleep(20ms) is not :woke { fail service_failure() }
  }
}
