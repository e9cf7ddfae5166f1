// Handles one connection.
import net
import tasks
import server/listener
import ./refusal { Refusal }
import ./relay { Sessions, changes_to }
import ./session { Seat }
import ./wire { max_line_size }

pub const options: listener.Options = listener.Options {
  shutdown_timeout: 4s,
  limits: tasks.Limits { cpu: :per_slice(10s), memory: 2 << 20 },
  files_per_connection: 0,
}

pub fn handle_connection(edit connection: listener.Connection) {
  converse(edit connection) catch Refusal(refusal) { connection.send(wire.encode(:error(refusal))) }
}

fn converse(edit connection: listener.Connection) {
  seat = greet(edit connection)
  read_messages(edit connection, seat)
}

// Hands out tokens until the caller resumes an end.
fn greet(edit connection: listener.Connection) -> Seat {
  number = Sessions.number_connection()
  loop {
    connection.mark_idle()
    match wire.parse_greeting(connection.read_line(max_line_size)) {
      :open => {
        (token, invitation) = Sessions.open(connection.source())
        connection.send(wire.encode(:opened(token, invitation)))
      }
      :join(invitation) => connection.send(wire.encode(:joined(Sessions.join(invitation))))
      :resume(token, position) => {
        (seat, received) = Sessions.resume(token, position, number)
        connection.send(wire.encode(:resumed(received)))
        return seat
      }
    }
  }
}

fn read_messages(edit connection: listener.Connection, seat: Seat) {
  connection.mark_idle()
  _ = connection.read_line_or(
    max_line_size,
    changes_to(seat.session),
    () => not Sessions.is_seated(seat),
  ) else fail Refusal.replaced
  fail Refusal.bad_request
}

// The listener calls this whenever a connection ends, unless handle_connection returned normally.
pub fn send_goodbye(socket: net.Conn, reason: listener.EndReason) {
  match reason {
    :full => _ = Net.write(socket, wire.encode(:error(:busy)))
    :too_long => _ = Net.write(socket, wire.encode(:error(:bad_request)))
    :draining | :idle | :stopped(_) | :closed | :aborted => {}
  }
}
