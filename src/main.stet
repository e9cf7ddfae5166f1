// Starts the relay with the operator's settings, or else a client. README.md describes both.
import cli
import net
import tasks
import server/config
import server/listener
import ./client
import ./limits { Limits, SessionCount }
import ./lobby { Connections, Lobby }
import ./relay { Relay, Sessions }
import ./talk

type Mebibytes = Int where 1 <= it <= 1 << 20
type Absence = Duration where it >= 1s

// Relays two-way byte streams, and keeps them alive while either end drops and returns.
data Options {
  command: client.Command?,
  listen: net.Address?,  // where callers connect, which a relay needs
  memory_mib: Mebibytes = 256,  // the room for unacknowledged bytes, for all sessions together
  max_sessions: SessionCount = 4096,  // how many sessions may exist at once
  max_sessions_per_address: SessionCount = 1024,  // how many of those one address may have opened
  max_absence: Absence = 1h,  // how long an end may stay away before its session can expire
}

Options is cli.Cli { command as "COMMAND" }

// The exit code is 2 for a bad option, and 1 for any other failure.
pub fn main() { run(talk.options) }

fn run(listening: listener.Options) {
  options = cli.read<Options>("relay")
  command = options.command else return serve(options, listening)

  // The limits in package.stet need a single type, so `cli` lets a command have these options too.
  if Env.args().any(word => is_relay_option(word)) {
    fail cli.invalid("relay", "open and join don't take the relay's options")
  }

  client.run(command)
}

fn is_relay_option(word: Str) -> Bool {
  word.starts_with("--listen") or word.starts_with("--memory-mib") or word.starts_with("--max-")
}

fn serve(options: Options, listening: listener.Options) {
  address = options.listen else fail cli.invalid("relay", "--listen is needed")
  limits = Limits {
    memory: options.memory_mib << 20,
    max_sessions: options.max_sessions,
    max_sessions_per_address: options.max_sessions_per_address,
    max_absence: options.max_absence,
    connections: listening.effective_max_connections(),
  }

  // Running out of memory later would lose bytes that the relay had acknowledged.
  if not config.has_memory_for_growth(limits.footprint()) {
    fail cli.invalid(
      "relay",
      "--memory-mib and --max-sessions need more memory than the process has",
    )
  }

  fitting = limits.sessions_that_fit()
  if fitting < limits.max_sessions {
    Log.line("only {fitting} sessions fit, as memory or open files limit the relay's connections")
  }

  with Sessions = Relay(limits), Connections = Lobby(limits.lobby_capacity()) {
    has_listened = listener.serve(
      address.host,
      address.port,
      listening,
      port => Console.line("listening on {address.line_with_port(port)}"),
      connection => talk.handle_connection(edit connection),
      talk.send_goodbye,
      background: expire_sessions,
    )
    if not has_listened { tasks.quit(1) }
  }
}

fn expire_sessions() {
  while tasks.sleep(1s) is :woke { Sessions.expire(Clock.monotonic()) }
}
