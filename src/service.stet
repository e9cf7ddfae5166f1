// The TCP service that `--to` names, from the dial to the end of its connection.
//
// A write only queues bytes on this machine, and succeeds even if the service has gone. They're
// delivered once the service's machine has taken them, and only a reset shows that they were lost.
import error
import net
import settings { Peer }
import tasks
import ./caller { Caller }
import ./local { Input, Output }
import ./pipe { Pipe }
import ./refusal { Refusal }
import ./stream { Segment, max_data_size }

// A service that closes with bytes unread resets its connection at once. One that closes cleanly
// has it reset too, but much later, when its machine has forgotten it. This tells the two apart.
const rejection_time = 10s

// A watch for such a reset only lasts longer than this if the process was suspended.
const max_watch_time = 2 * rejection_time

// Nothing announces that the service's machine has taken bytes.
const delivery_poll_interval = 20ms

// Carries the service in place of the standard streams. Any failure resets its connection.
pub fn carry(take caller: Caller, address: Peer) {
  socket = net.connect(address.host, address.port)

  // Part of a stream mustn't pass for the whole, even if this process is killed.
  Net.reset_on_close(socket)
  carry_on(caller, socket.id()) catch e {
    net.reset(socket)
    fail e
  }
}

fn carry_on(take caller: Caller, socket: net.ConnId) {
  local.carry(caller, Reader { socket }, Writer { socket }) catch Refusal(refusal) {
    if is_owed_its_queue(refusal) and not drain_before_reset(socket) {
      fail error.other("the relay said {refusal.name}, and the service's connection failed")
    }

    fail refusal
  }
}

fn connection_failure() -> error.Error { error.other("the service's connection failed") }

data Reader { socket: net.ConnId }

Reader is Input {
  fn read(self) -> List<u8>? {
    var bytes = List<u8>()
    match Net.read(@socket, edit bytes, max_data_size) {
      :ok(_) => bytes
      :closed => none
      else => fail connection_failure()
    }
  }
}

data Writer {
  socket: net.ConnId,
  is_delivered: Bool = true,  // The service is known to have taken all that was written.
}

Writer is Output {
  fn write(edit self, segment: Segment) {
    match segment {
      :data(_, bytes) => {
        @is_delivered = false

        // Without this, a write gives up on a service that stalls for 30 s.
        outcome = tasks.idle_write_timeout(forever, () => Net.write(@socket, bytes))
        if outcome is not :sent { fail connection_failure() }
      }
      :end(_) => {
        if not @is_delivered and not await_empty_queue(@socket) { fail connection_failure() }
        Net.shutdown(@socket)
      }
    }
  }

  // Finds out whether the service has taken everything, before a later reset can hide that.
  fn watch_while_idle(edit self) {
    @is_delivered =
      await_empty_queue_or(@socket, () => Pipe.has_output()) and not is_rejected_soon(@socket)
  }
}

// Watches for the reset from a service that closes with bytes unread, until there's more to write.
fn is_rejected_soon(socket: net.Conn) -> Bool {
  since = Clock.monotonic()
  _ = pipe.changes.wait_until(rejection_time, () => Pipe.has_output())

  // If this process was suspended, a reset may have come at any time.
  Net.peek(socket) is :broken and Clock.monotonic() - since <= max_watch_time
}

// The relay lets a session go once its bytes are acknowledged, which for a service is when they're
// queued. A reset would throw that queue away.
fn is_owed_its_queue(refusal: Refusal) -> Bool {
  refusal is :abandoned | :expired | :unknown_token and not Pipe.has_output()
}

// Waits for the queue to empty, once the client's tasks have ended. Returns false if the connection
// breaks first, or the task is canceled.
fn drain_before_reset(socket: net.Conn) -> Bool {
  Net.unacked_bytes(socket) == 0
    or tasks.cancel_when(() => await_empty_queue(socket), () => discard_input(socket))
}

// A service may not read until it has written. This runs until it's canceled.
fn discard_input(socket: net.Conn) {
  var bytes = List<u8>()
  while Net.read(socket, edit bytes, max_data_size) is :ok(_) { bytes.clear() }
  _ = tasks.sleep(forever)
}

fn await_empty_queue(socket: net.Conn) -> Bool { await_empty_queue_or(socket, () => false) }

// Returns true once the service's machine has all that was written, or false if the connection
// breaks, the task is canceled or `should_stop` holds first.
fn await_empty_queue_or(socket: net.Conn, should_stop: nonblocking fn() -> Bool) -> Bool {
  while not should_stop() and not tasks.is_canceled() {
    is_empty = Net.unacked_bytes(socket) == 0
    if Net.peek(socket) is :broken { return false }
    if is_empty { return true }
    _ = pipe.changes.wait_until(delivery_poll_interval, should_stop)
  }

  false
}
