// Handles one connection.
import net
import tasks
import server/listener
import ./lobby { Connections }
import ./refusal { Refusal }
import ./relay { Sessions, changes_to }
import ./session { ConnectionNumber, Seat }
import ./stream { max_data_size }
import ./token { Token }
import ./wire { Reply, max_line_size }

const max_silence = 60s

pub const options: listener.Options = listener.Options {
  idle_timeout: max_silence,
  read_timeout: max_silence,
  shutdown_timeout: 4s,
  limits: tasks.Limits { cpu: :per_slice(10s), memory: 2 << 20 },
  // The lobby decides who gives way. So the listener doesn't evict, has no cap for each address,
  // and doesn't fill up with a queue of callers that the lobby hasn't seen.
  evict_when_full: :never,
  behind_proxy: true,
  queues_new_callers: false,
  files_per_connection: 0,
  memory_per_connection: 5 * max_data_size,  // A segment in each direction, and their buffers.
}

pub fn handle_connection(edit connection: listener.Connection) {
  // A connection resumes once, as its caller asked. It joins and resumes with the number that it
  // got on arrival.
  claim before greet(_, number) {
    Sessions.number_connection.calls.size == 1
      and last Sessions.number_connection returned given
      and given == number
  }

  claim before Sessions.resume(token, position, number) {
    Sessions.resume never called
      and last greet returned asked
      and asked == (token, position)
      and last Sessions.number_connection returned given
      and given == number
  }

  // The lobby hears of it on arrival and when it resumes, and only `admit` closes another's socket.
  claim before greet(_, number) { admit(number, _) returned _ }
  claim after Sessions.resume(_, _, number) returned _ { Connections.seat(number) called }
  claim never uses Net.close except [admit]

  // Nothing can follow a write that was cut short, where it would pass for the other end's bytes.
  // The listener and Net.write itself see to that, but Net.write's other forms don't. `admit`
  // only writes to a connection that hasn't resumed.
  claim never uses Net.write except [
    Net.write,
    listener.Connection.send,
    listener.Connection.flush,
    listener.Connection.read_line,
    listener.Connection.read_line_or,
    listener.Connection.read_exact,
    listener.Connection.wait_for_more_input_or,
    admit,
  ]

  converse(edit connection) catch Refusal(refusal) { connection.send(wire.encode(:error(refusal))) }
}

// However a connection ends, even in a panic, this starts the clock on its caller's absence.
unique type Occupant { seat: Seat } cleanup Sessions.leave(seat)

// This gives up its place in the lobby in the same way.
unique type Visitor { number: ConnectionNumber } cleanup Connections.depart(number)

fn converse(edit connection: listener.Connection) {
  number = Sessions.number_connection()
  _visitor = admit(number, connection.socket)
  (token, position) = greet(edit connection, number)
  (seat, progress) = Sessions.resume(token, position, number)
  _occupant = Occupant { seat }
  Connections.seat(number)
  tasks.cancel_when(
    () => {
      connection.send(wire.encode(:resumed(progress)))
      connection.flush()
    },
    () => depart_if_unseated(seat),
  )

  // Writing has a task of its own, so that a stalled download doesn't hold up an upload.
  socket = connection.socket
  tasks.cancel_when(
    () => read_messages(edit connection, seat),
    () => tasks.idle_write_timeout(options.write_timeout, () => write_replies(socket, seat)),
  )
}

// Finds a new connection a place. It closes the one that gives way itself, and without waiting,
// since that one's own task may be stuck in a write.
fn admit(number: ConnectionNumber, socket: net.ConnId) -> Visitor {
  claim Connections.arrive(number, socket) called
  claim never uses Net.write except [Net.write_some]
  claim before Net.write_some(to, _) {
    last Connections.arrive returned some(:waiting(other)) and to == other
  }

  claim before Net.close(closed) {
    last Connections.arrive returned some(:waiting(other) | :closing(other)) and closed == other
  }

  claim after Connections.arrive returned some(_) { Net.close called }

  match Connections.arrive(number, socket) {
    some(:closing(other)) => Net.close(other)
    some(:waiting(other)) => {
      _ = Net.write_some(other, wire.encode(:error(:busy)))
      Net.close(other)
    }
    none => {}
  }

  Visitor { number }
}

// A caller that doesn't read can hold up its `resumed`. It mustn't keep its place by that, once it
// has lost its seat. This runs until it's canceled.
fn depart_if_unseated(seat: Seat) {
  if changes_to(seat.session).wait_until(test: () => not Sessions.is_seated(seat)) {
    Connections.depart(seat.connection)
    _ = tasks.sleep(forever)
  }
}

// Hands out tokens until the caller asks to resume, and returns its token and position.
fn greet(edit connection: listener.Connection, number: ConnectionNumber) -> (Token, Size) {
  // Each request is passed on as it was read, and a session counts against its caller's address.
  claim if succeeds {
    last wire.parse_greeting returned asked and asked == :resume(result.0, result.1)
  }

  claim before wire.parse_greeting(_) { last Net.is_open returned true }
  claim before Sessions.join(invitation, on) {
    last wire.parse_greeting returned asked and asked == :join(invitation) and on == number
  }

  claim before Sessions.open(source) {
    last wire.parse_greeting returned :open
      and last listener.Connection.source returned address
      and address == source
  }

  loop {
    connection.mark_idle()
    line = connection.read_line(max_line_size)

    // A connection that has given way may still have requests in its buffer.
    if not Net.is_open(connection.socket) { fail listener.EndReason.closed }
    match wire.parse_greeting(line) {
      :open => {
        (token, invitation) = Sessions.open(connection.source())
        connection.send(wire.encode(:opened(token, invitation)))
      }
      :join(invitation) => connection.send(wire.encode(:joined(Sessions.join(invitation, number))))
      :resume(token, position) => return (token, position)
    }
  }
}

fn read_messages(edit connection: listener.Connection, seat: Seat) {
  // Each message that's read goes to this seat's session once, as it was read.
  claim before Sessions.handle(to, message) {
    to == seat and last wire.parse_message returned parsed and parsed == message
  }

  claim before Sessions.handle(_, message) {
    if message is :segment(:data(_, bytes)) {
      last listener.Connection.read_exact returned taken and taken == bytes
    }
  }

  claim after wire.parse_message returned _ { Sessions.handle called }
  claim before wire.parse_message(_, _) {
    wire.parse_message.calls.size == Sessions.handle.calls.size
  }

  // The listener puts its idle timeout off while a caller is being sent bytes, so the other end
  // could keep a silent one connected. No read may rely on that timeout, and no scene would notice.
  claim before listener.Connection.wait_for_more_input_or(from, _, timeout, _) {
    from.idle_timeout == forever and timeout == 60s
  }

  claim before listener.Connection.read_line_or(from, _, _, _) {
    from.idle_timeout == forever and from.buffered_size() > 0
  }

  claim before listener.Connection.read_exact(from, size) { from.buffered_size() >= size }

  connection.idle_timeout = forever
  loop {
    connection.mark_idle()
    wait_for_bytes(edit connection, seat, 1)
    line = connection.read_line_or(
      max_line_size,
      changes_to(seat.session),
      () => not Sessions.is_seated(seat),
    ) else fail Sessions.why_unseated(seat)
    message = wire.parse_message(line, size => {
      wait_for_bytes(edit connection, seat, size)
      connection.read_exact(size)
    })

    Sessions.handle(seat, message)
    if message is :bye | :quit { return }
  }
}

// Waits until `size` bytes can be read, unless the caller falls silent or loses its seat first.
fn wait_for_bytes(edit connection: listener.Connection, seat: Seat, size: Size) {
  while connection.buffered_size() < size {
    event = connection.wait_for_more_input_or(
      changes_to(seat.session),
      max_silence,
      () => not Sessions.is_seated(seat),
    )
    match event {
      :input => {}
      :condition_met => fail Sessions.why_unseated(seat)
      :timed_out => fail listener.EndReason.idle
    }
  }
}

fn write_replies(socket: net.Conn, seat: Seat) {
  // Each batch is written whole before the next is taken.
  claim before Net.write(to, bytes) {
    to == socket
      and last await_replies(seat) returned some(replies)
      and bytes == replies.flat_map(wire.encode)
  }

  claim before await_replies(_) {
    await_replies.calls.size == Net.write.calls.size
      and every Net.write(_, _) returned outcome { outcome is :sent }
  }

  while await_replies(seat) is some(replies) {
    if Net.write(socket, replies.flat_map(wire.encode)) is not :sent { return }
  }
}

// Returns none once the task is canceled.
fn await_replies(seat: Seat) -> List<Reply>? {
  // It takes one batch at most. That the wait hands that batch on is only tested.
  claim before Sessions.next_replies(asked) {
    asked == seat and not Sessions.next_replies returned some(_)
  }

  :ok(replies) =
    changes_to(seat.session).wait_for_item(() => Sessions.next_replies(seat)) else return none
  replies
}

// The listener calls this whenever a connection ends, unless handle_connection returned normally.
pub fn send_goodbye(socket: net.Conn, reason: listener.EndReason) {
  match reason {
    :full => _ = Net.write(socket, wire.encode(:error(:busy)))
    :too_long => _ = Net.write(socket, wire.encode(:error(:bad_request)))
    :draining | :idle | :stopped(_) | :closed | :aborted => {}
  }
}
