// The `open` and `join` commands.
import cli
import error
import io
import settings { Peer }
import tasks
import ./caller { Caller }
import ./local
import ./pipe { Pipe, Streams }
import ./refusal { Refusal }
import ./wire { Violation, Word }

pub type Command =
  | open(relay: Peer, Options)                    // start a session, and print its invitation
  | join(relay: Peer, invitation: Word, Options)  // become a session's second end

pub Command is cli.Cli

type Patience = Duration where it >= 1s

pub data Options {
  give_up: Patience = 1h,  // how long one outage may last
}

pub Options is cli.Cli { give_up as "--give-up TIME" }

pub fn run(command: Command) {
  match command {
    :open(relay, options) => carry(relay, none, options)
    :join(relay, invitation, options) => carry(relay, invitation, options)
  }
}

// The first of these tasks to fail cancels the others.
fn carry(relay: Peer, invitation: Word?, options: Options) {
  var end = Caller(relay, invitation, options.give_up)
  with Pipe = Streams() {
    _ = tasks.all(() => end.call(), local.read_input, local.write_output) catch e {
      match e {
        Refusal(refusal) => fail error.other("the relay said {refusal.name}")
        Violation(violation) => fail error.other("the relay sent {violation.description}")
        io.Error(reason) => fail reason
        error.Error(reason) => fail reason
      }
    }
  }
}
