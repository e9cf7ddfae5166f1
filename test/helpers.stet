// What the Stet scripts in test/ and slow/ share, to start the built relay and speak its protocol
// on real sockets.
import exec
import net
import server/listener

const max_data_size = 65_536

// The program's path is in PROGRAM.
pub fn start_relay(
  port: net.Port,
  flags: [Text],
  start: exec.Start = exec.Start { error: :inherit },
) -> exec.Child {
  program = Env.get("PROGRAM") else panic("PROGRAM isn't set")
  command = exec.any_program(program, ["--listen", "127.0.0.1:{port}"] + flags)
  :started(server) =
    exec.start(command, exec.Start { ..start, output: :pipe }) else panic("the relay didn't start")
  if Exec.stream(server, :output)?.next() is none { panic("the relay didn't start") }
  server
}

pub fn stop_relay(take server: exec.Child) {
  if exec.stop(server, :term, 10s) is not :exited(0) { panic("the relay didn't stop cleanly") }
}

// Each stream repeats the same 251 bytes, from a starting point of its own.
const pattern: List<u8> = List.filled_by(max_data_size + 251, i => u8(i % 251))

pub fn content(stream: Int, at: Int, size: Int) -> [u8] { pattern[(stream + at) % 251..][..size] }

pub fn data_frame(stream: Int, at: Int, size: Int) -> List<u8> {
  concat(["data {at} {size}\n", content(stream, at, size)])
}

pub fn number(word: Str) -> Int { word.to_int() else panic("the relay sent a bad number") }

pub fn dial<R: Owned, E>(
  port: net.Port,
  timeout: Duration = 60s,
  talk: fn(edit listener.Connection) -> R fails E,
) -> R {
  socket = net.connect("127.0.0.1", port)
  var connection = listener.wrap_outgoing(socket.id(), timeout)
  talk(edit connection)
}

pub fn ask(edit connection: listener.Connection, line: Str) -> Text {
  connection.send("{line}\n")
  connection.read_line(128).utf8_lossy()
}

// Returns the tokens of both ends.
pub fn open_session(edit connection: listener.Connection) -> List<Text> {
  opened = ask(edit connection, "open")
  ["opened", token, invitation] = opened.words().list() else panic("no session was opened")
  joined = ask(edit connection, "join {invitation}")
  ["joined", other_token] = joined.words().list() else panic("the invitation was refused")
  [token, other_token]
}

// Returns how much the relay has received, and the limit.
pub fn resume(edit connection: listener.Connection, token: Str, position: Int) -> (Int, Int) {
  answer = ask(edit connection, "resume {token} {position}")
  ["resumed", received, limit] = answer.words().list() else panic("a resume was refused")
  (number(received), number(limit))
}

pub fn send_up_to(edit connection: listener.Connection, stream: Int, edit sent: Int, limit: Int) {
  while sent < limit {
    size = min(limit - sent, max_data_size)
    connection.send(data_frame(stream, sent, size))
    sent += size
  }
}
