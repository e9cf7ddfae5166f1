// The `open` and `join` commands.
import cli
import error
import io
import settings { Peer }
import sockets
import tasks
import ./caller { Caller }
import ./link { Link }
import ./local { StandardStreams }
import ./pipe { Pipe, Streams }
import ./refusal { Refusal }
import ./service
import ./wire { Violation, Word }

pub type Command =
  | open(relay: Peer, Options)                    // start a session, and print its invitation
  | join(relay: Peer, invitation: Word, Options)  // become a session's second end

pub Command is cli.Cli

type Patience = Duration where it >= 1s

pub data Options {
  to: Peer?,               // a TCP service to carry, in place of standard input and output
  give_up: Patience = 1h,  // how long one outage may last
}

pub Options is cli.Cli { give_up as "--give-up TIME" }

pub fn run(command: Command) {
  // It only succeeds once the relay has said `done`, and this end has finished both streams.
  claim if succeeds { Link.read_until_done returned _ }

  (failure, received) = sockets.until_signal([:int, :term, :hup], link.max_quit_time, () => {
    dispatch(command) catch e { return some(e) }
    none
  })

  // A signal makes every wait fail, which isn't worth reporting.
  if received is some(signal) {
    Signals.exit_with_signal(signal)
    tasks.quit(signal.exit_code())
  }

  if failure is some(reason) { fail reason }
}

fn dispatch(command: Command) {
  match command {
    :open(relay, options) => carry(relay, none, options)
    :join(relay, invitation, options) => carry(relay, invitation, options)
  }
}

fn carry(relay: Peer, invitation: Word?, options: Options) {
  carry_locally(Caller(relay, invitation, options.give_up), options.to) catch e {
    match e {
      Refusal(refusal) => fail error.other("the relay said {refusal.name}")
      Violation(violation) => fail error.other("the relay sent {violation.description}")
      io.Error(reason) => fail reason
      error.Error(reason) => fail reason
    }
  }
}

fn carry_locally(take caller: Caller, to: Peer?) {
  with Pipe = Streams() {
    match to {
      some(address) => service.carry(caller, address)
      none => local.carry(caller, StandardStreams {}, StandardStreams {})
    }
  }
}
