// Checks on real sockets that a silent caller is dropped after a minute, even while it is being
// sent bytes. The listener asks the system if a caller is still receiving, which no scene can show.
//
// It takes just over a minute, so the gate doesn't run it. README.md says how to.
import exec
import net
import settings
import tasks
import server/listener

// Bob falls silent between messages, in the middle of a line, or in the middle of his data.
const last_words: [Str] = ["", "pi", "data 0 2\nx"]

fn ask(edit connection: listener.Connection, request: Str) -> Text {
  connection.send(request)
  connection.read_line(128).utf8_lossy()
}

// Returns how long Bob stays connected after he says `words`, while Ann sends a byte each second.
fn time_silence(port: net.Port, words: Str) -> Duration {
  (ann_socket, bob_socket) = (net.connect("127.0.0.1", port), net.connect("127.0.0.1", port))
  var ann = listener.wrap_outgoing(ann_socket.id(), 10s)
  var bob = listener.wrap_outgoing(bob_socket.id(), 10s)
  opened = ask(edit ann, "open\n")
  ["opened", ann_token, invitation] = opened.words().list() else panic("no session was opened")
  joined = ask(edit bob, "join {invitation}\n")
  ["joined", bob_token] = joined.words().list() else panic("the invitation was refused")
  _ = ask(edit ann, "resume {ann_token} 0\n")
  _ = ask(edit bob, "resume {bob_token} 0\n{words}")

  start = Clock.monotonic()
  for at in 0..70 {
    _ = tasks.sleep(1s)
    _ = ask(edit ann, "data {at} 1\n\n")
    _ = bob.read_exact("data {at} 1\n\n".size) catch :closed | :aborted { break }
  }

  Clock.monotonic() - start
}

fn main() {
  program = Env.get("PROGRAM") else panic("PROGRAM isn't set")
  port = settings.port("PORT") else panic("PORT isn't set")
  command = exec.any_program(program, ["--listen", "127.0.0.1:{port}"])
  :started(server) = exec.start(command, exec.Start { output: :pipe, error: :inherit })
    else panic("the relay didn't start")
  if Exec.stream(server, :output)?.next() is none { panic("the relay didn't start") }

  times = tasks.map(last_words, words => time_silence(port, words))
  Console.print("silent callers were dropped after {times}")
  if not times.all(time => 59s <= time <= 64s) { panic("each should have had a minute") }

  if exec.stop(server, :term, 10s) is not :exited(0) { panic("the relay didn't stop cleanly") }
}
