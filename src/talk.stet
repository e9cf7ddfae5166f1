// Handles one connection.
import net
import tasks
import server/listener
import ./refusal { Refusal }
import ./relay { Sessions }

const max_line_size = 128

pub const options: listener.Options = listener.Options {
  shutdown_timeout: 4s,
  limits: tasks.Limits { cpu: :per_slice(10s), memory: 2 << 20 },
  files_per_connection: 0,
}

pub fn handle_connection(edit connection: listener.Connection) {
  greet(edit connection) catch Refusal(refusal) { connection.send("error {refusal.name}\n") }
}

fn greet(edit connection: listener.Connection) {
  connection.mark_idle()
  if connection.read_line(max_line_size) != "open" { fail Refusal.bad_request }
  (token, invitation) = Sessions.open(connection.source())
  connection.send("opened {token.encode()} {invitation.encode()}\n")
}

// The listener calls this whenever a connection ends, unless handle_connection returned normally.
pub fn send_goodbye(socket: net.Conn, reason: listener.EndReason) {
  match reason {
    :full => _ = Net.write(socket, "error busy\n")
    :too_long => _ = Net.write(socket, "error bad_request\n")
    :draining | :idle | :stopped(_) | :closed | :aborted => {}
  }
}
