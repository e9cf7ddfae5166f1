// Tries the built relay on real sockets, with so little memory that it runs out of connections.
//
// The program's path is in PROGRAM, and a free port is in PORT.
import exec
import net
import settings
import server/listener
import ./helpers { ask, dial, number, open_session }

// A connection that stays open for as long as it's kept.
type Caller { socket: net.Conn, connection: listener.Connection }

fn Caller.new(port: net.Port) -> Caller {
  socket = net.connect("127.0.0.1", port)
  connection = listener.wrap_outgoing(socket.id(), 20s)
  Caller { socket, connection }
}

fn Caller.check(edit self, request: Str, expected: Str) {
  answer = ask(edit @connection, request)
  if answer != expected { panic("the relay said {answer}, and not {expected}") }
}

fn resumed(port: net.Port, token: Str) -> Caller {
  var caller = Caller(port)
  caller.check("resume {token} 0", "resumed 0 16384")
  caller
}

fn start_relay(port: net.Port, flags: [Text]) -> exec.Child {
  memory = exec.EnvVar { name: "STET_MEMORY", value: "480M" }
  helpers.start_relay(port, flags, exec.Start { error: :pipe, settings: [memory] })
}

// Returns the number that the relay gave on standard error as it started.
fn sessions_that_fit(server: exec.Child) -> Int {
  var log = List<u8>()
  _ = Net.read_some(Exec.stream(server, :error) else panic("there's no pipe"), edit log, 10_000)
  for line in log.utf8_lossy().lines() {
    if line.words().list() is ["only", count, "sessions", ..] { return number(count) }
  }

  panic("the relay didn't say how many sessions fit")
}

fn every_end_can_connect(port: net.Port) {
  server = start_relay(port, ["--max-sessions-per-address", "4096"])
  count = sessions_that_fit(server)
  if not (300 <= count < 768 / 2) { panic("{count} sessions is wrong for 768 connections") }

  var tokens = List<Text>()
  dial(port, connection => {
    for _ in 0..count { tokens.append(open_session(edit connection)) }
    if ask(edit connection, "open") != "error too_many_sessions" { panic("one session too many") }
  })

  // Every end resumes and is then taken over, and no caller hangs up.
  var callers = List<Caller>()
  for _ in 0..2 {
    for token in tokens { callers.push(resumed(port, token)) }
  }

  for edit caller in callers[tokens.size..] { caller.check("ping", "ack 0 16384") }
  helpers.stop_relay(server)
}

// The sessions that don't fit need no memory, so asking for far too many doesn't stop the relay.
fn starts_anyway(port: net.Port) {
  server = start_relay(port, ["--max-sessions", "100000"])
  _ = sessions_that_fit(server)
  helpers.stop_relay(server)
}

// What each connection in a crowd asks for. The relay hangs up on all but those that join.
type Request = join | nonsense | takeover

// With `keeps_sending`, no connection in the crowd falls silent, even once it's been hung up on.
fn a_crowd_gives_way(port: net.Port, request: Request, keeps_sending: Bool) {
  server = start_relay(port, [])
  tokens = dial(port, connection => open_session(edit connection))
  var ann = resumed(port, tokens[0])
  _ = resumed(port, tokens[1])

  opened = dial(port, connection => ask(edit connection, "open"))
  ["opened", token, invitation] = opened.words().list() else panic("no session was opened")
  line = match request {
    :join => "join {invitation}"
    :nonsense => "hello"
    :takeover => "resume {token} 0"
  }

  var crowd = List<Caller>()
  for count in 1..=1000 {
    var caller = Caller(port)
    _ = ask(edit caller.connection, line)
    crowd.push(caller)
    if keeps_sending and count % 20 == 0 {
      for member in crowd { _ = Net.write(member.socket, " ") }
    }
  }

  _ = resumed(port, tokens[1])
  ann.check("ping", "ack 0 16384")
  if request is :join and crowd[0].connection.read_line(128) != "error busy" {
    panic("the oldest didn't give way")
  }

  helpers.stop_relay(server)
}

// The relay is paused while the callers dial, so that it finds them all waiting at once.
fn a_burst_gets_in(port: net.Port) {
  server = start_relay(port, [])
  tokens = dial(port, connection => open_session(edit connection))
  _ = Exec.signal(server, :stop, false)
  var crowd = List.filled_by(1000, _ => Caller(port))
  _ = Exec.signal(server, :cont, false)

  _ = resumed(port, tokens[0])
  if crowd[0].connection.read_line(128) != "error busy" { panic("the oldest didn't give way") }
  crowd[999].check("resume {tokens[1]} 0", "resumed 0 16384")
  helpers.stop_relay(server)
}

fn main() {
  port = settings.port("PORT") else panic("PORT isn't set")
  every_end_can_connect(port)
  starts_anyway(port)
  a_burst_gets_in(port)
  for request in Request.all {
    for keeps_sending in [false, true] { a_crowd_gives_way(port, request, keeps_sending) }
  }
}
