// Tries the built relay on real sockets, at its default size. Abandoned sessions fill its memory,
// and the remaining ones have to carry their streams through many broken connections.
//
// The program's path is in PROGRAM, and a free port is in PORT.
import net
import settings
import tasks
import server/listener
import ./helpers { ask, content, data_frame, dial, number, open_session, resume, send_up_to }

const max_sessions = 4096
const memory = 256 << 20
const live_sessions = 32
const stream_size = 4 << 20

// Sends all that the relay will take, and confirms nothing. Returns how much it sent.
fn hoard(edit connection: listener.Connection, token: Str) -> Int {
  _ = resume(edit connection, token, 0)
  connection.send("want {memory}\nping\n")
  var sent = 0
  loop {
    line = connection.read_line(128).utf8_lossy()
    match line.words().list() {
      ["ack", received, limit] if received == limit => return sent
      ["ack", _, limit] => send_up_to(edit connection, 0, edit sent, number(limit))
      ["data", _, size] => _ = connection.read_exact(number(size))
      else => panic("a line came out of turn: {line}")
    }
  }
}

// Streams 0 and 1 belong to one session, 2 and 3 to the next, and so on.
type Caller { token: Text, stream: Int, received: Int = 0 }

// Carries on with both streams. Returns true when they're done, or false if it chose to drop.
fn Caller.talk(edit self, edit connection: listener.Connection) -> Bool {
  (relayed, first_limit) = resume(edit connection, @token, @received)
  var sent = max(relayed - 1 - Random.below(1000), 0), limit = first_limit, has_sent_end = false
  connection.send("want {stream_size}\n")
  loop {
    send_up_to(edit connection, @stream, edit sent, min(limit, stream_size))
    if sent == stream_size and not replace(edit has_sent_end, true) {
      connection.send("end {stream_size}\n")
    }

    // Drops come in the middle of a frame, and most often during the close.
    if Random.below(if @received >= stream_size { 3 } else { 40 }) == 0 {
      connection.send(data_frame(@stream, 0, 100)[..Random.below(100)])
      connection.flush()
      return false
    }

    line = connection.read_line(128).utf8_lossy()
    match line.words().list() {
      ["ack", _, new_limit] => limit = number(new_limit)
      ["data", at, size] if number(at) == @received => {
        bytes = connection.read_exact(number(size))
        if bytes != content(@stream ^ 1, @received, bytes.size) { panic("wrong bytes arrived") }
        @confirm(edit connection, bytes.size)
      }
      ["end", at] if number(at) == @received == stream_size => @confirm(edit connection, 1)
      ["done"] if @received == stream_size + 1 => {
        connection.send("bye\n")
        connection.flush()
        return true
      }
      else => panic("a line came out of turn: {line}")
    }
  }
}

fn Caller.confirm(edit self, edit connection: listener.Connection, size: Int) {
  @received += size
  connection.send("ack {@received}\n")
}

// Returns how many times it dropped.
fn run_caller(port: net.Port, token: Str, stream: Int) -> Int {
  var caller = Caller { token, stream }, drops = 0
  while not dial(port, connection => caller.talk(edit connection)) { drops += 1 }
  drops
}

fn main() {
  port = settings.port("PORT") else panic("PORT isn't set")
  server = helpers.start_relay(port, ["--max-sessions-per-address", "{max_sessions}"])

  var tokens = List<Text>()
  dial(port, connection => {
    for _ in 0..max_sessions { tokens.append(open_session(edit connection)) }
    if ask(edit connection, "open") != "error too_many_sessions" { panic("one session too many") }
  })

  var held = 0
  for token in tokens[2 * live_sessions..] {
    held += dial(port, connection => hoard(edit connection, token))
  }

  if not (memory / 100 * 99 < held <= memory) { panic("the relay took {held} bytes") }

  drops = tasks.map_index(2 * live_sessions, stream => run_caller(port, tokens[stream], stream))
  Console.print("{drops.size} streams survived {drops.sum()} drops, beside {held} stalled bytes")

  helpers.stop_relay(server)
}
