// Checks on real sockets that a connection which ends during a stalled download has been sent only
// the other end's bytes. A scene doesn't show what follows a write that's half done.
//
// The program's path is in PROGRAM, and a free port is in PORT.
import net
import settings
import tasks
import server/listener
import ./helpers { content, dial, number, open_session, resume, send_up_to }

// It's a stream's whole reserve, and more than the sockets hold.
const stream_size = 4 << 20

const max_absence = 5s

// Each way that the relay can come to send an error in a session.
table Ending | error: Str {
  takeover   | "error replaced\n"
  refusal    | "error bad_position\n"
  long_line  | "error bad_request\n"
  expiry     | "error expired\n"
}

// Whether a socket has room for a few more bytes depends on how much its caller has read.
const head_sizes: [Size] = [0, 20_000, 130_000]

// Returns all that arrives until the relay hangs up.
fn read_rest(edit connection: listener.Connection) -> List<u8> {
  var output = List<u8>()
  loop {
    output.append(connection.read_some(1 << 20) catch :closed | :aborted { return output })
  }
}

// Checks that `output` is the start of Ann's stream, which may stop anywhere. Only between
// messages may `error` come, as the last line. Returns how much of the stream there is.
fn check_output(output: [u8], error: Str) -> Int {
  var rest = output, received = 0
  while rest != error {
    (line, some(after)) = rest.cut('\n') else break
    ["data", at, size] = line.utf8_lossy().words().list() else panic("a line came out of turn")
    bytes = after.first_items(number(size))
    if number(at) != received or bytes != content(0, received, bytes.size) {
      panic("Ann never sent this: {bytes.last_items(20).utf8_lossy()}")
    }

    received += bytes.size
    rest = after[bytes.size..]
  }

  received
}

// Reads the whole of Ann's stream, and acknowledges none of it.
fn download(edit connection: listener.Connection, token: Str) {
  _ = resume(edit connection, token, 0)
  var received = 0
  while received < stream_size {
    line = connection.read_line(128).utf8_lossy()
    ["data", _, size] = line.words().list() else panic("a line came out of turn")
    received += connection.read_exact(number(size)).size
  }
}

// Returns how much of Ann's stream reached Bob, who reads `head_size` bytes before the ending.
fn cut_off(port: net.Port, ending: Ending, head_size: Size) -> Int {
  tokens = dial(port, connection => open_session(edit connection))
  dial(port, ann => {
    _ = resume(edit ann, tokens[0], 0)
    var sent = 0
    send_up_to(edit ann, 0, edit sent, stream_size)
    ann.flush()

    // Bob has to acknowledge everything for the session to expire, so his stall is in a replay.
    if ending is :expiry { dial(port, earlier => download(edit earlier, tokens[1])) }

    dial(port, bob => {
      _ = resume(edit bob, tokens[1], 0)
      _ = tasks.sleep(1s)
      head = bob.read_exact(head_size)

      match ending {
        :takeover => _ = dial(port, newer => resume(edit newer, tokens[1], 0))
        :refusal => bob.send("ack {stream_size + 1}\n")
        :long_line => bob.send("x".repeat(200))
        :expiry => {
          bob.send("ack {stream_size}\n")
          bob.flush()
          Net.close(ann.socket)
          _ = tasks.sleep(max_absence + 1s)
        }
      }

      bob.flush()
      _ = tasks.sleep(200ms)
      check_output(head + read_rest(edit bob), ending.error)
    })
  })
}

fn main() {
  port = settings.port("PORT") else panic("PORT isn't set")
  server = helpers.start_relay(port, ["--max-sessions", "16", "--max-absence", "{max_absence}"])
  sizes =
    tasks.map(Ending.all, ending => tasks.map(head_sizes, size => cut_off(port, ending, size)))
  if sizes.flatten().all(size => size == stream_size) { panic("no download stalled") }
  helpers.stop_relay(server)
}
