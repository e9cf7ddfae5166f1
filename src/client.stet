// The `open` and `join` commands.
import cli
import error
import io
import net
import settings { Peer }
import tasks
import ./link { Break, Link }
import ./local
import ./pipe { Pipe, Streams }
import ./refusal { Refusal }
import ./wire { Violation, Word }

pub type Command =
  | open(relay: Peer)                    // start a session, and print its invitation
  | join(relay: Peer, invitation: Word)  // become a session's second end

pub Command is cli.Cli

pub fn run(command: Command) {
  match command {
    :open(relay) => carry(Caller { relay, invitation: none })
    :join(relay, invitation) => carry(Caller { relay, invitation })
  }
}

// The first of these tasks to fail cancels the others.
fn carry(take caller: Caller) {
  with Pipe = Streams() {
    _ = tasks.all(() => caller.call(), local.read_input, local.write_output) catch e {
      match e {
        Refusal(refusal) => fail error.other("the relay said {refusal.name}")
        Violation(violation) => fail error.other("the relay sent {violation.description}")
        Break(_) => fail error.other("the relay's connection broke")
        io.Error(reason) => fail reason
        error.Error(reason) => fail reason
      }
    }
  }
}

type Caller { relay: Peer, invitation: Word? }

fn Caller.call(self) {
  socket = net.connect(@relay.host, @relay.port)
  var connection = Link(socket.id())
  token = @ask_for_token(edit connection)
  connection.resume(token)
  connection.carry()
}

fn Caller.ask_for_token(self, edit connection: Link) -> Word {
  if @invitation is some(invitation) { return connection.join(invitation) }
  (token, invitation) = connection.open()
  io.print_error("invitation {invitation}")
  token
}
