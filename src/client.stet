// The `open` and `join` commands.
import cli
import error
import io
import net
import settings { Peer }
import sockets
import tasks
import ./caller { Caller }
import ./link { Link }
import ./local
import ./pipe { Pipe, Streams }
import ./refusal { Refusal }
import ./wire { Violation, Word }

pub type Command =
  | open(relay: Peer, Options)                    // start a session, and print its invitation
  | join(relay: Peer, invitation: Word, Options)  // become a session's second end

pub Command is cli.Cli

type Patience = Duration where it >= 1s

pub data Options {
  to: Peer?,               // a TCP service to carry, in place of standard input and output
  give_up: Patience = 1h,  // how long one outage may last
}

pub Options is cli.Cli { give_up as "--give-up TIME" }

pub fn run(command: Command) {
  // It only succeeds once the relay has said `done`, and this end has finished both streams.
  claim if succeeds { Link.read_until_done returned _ }

  (failure, received) = sockets.until_signal([:int, :term, :hup], link.max_quit_time, () => {
    dispatch(command) catch e { return some(e) }
    none
  })

  // A signal makes every wait fail, which isn't worth reporting.
  if received is some(signal) {
    Signals.exit_with_signal(signal)
    tasks.quit(signal.exit_code())
  }

  if failure is some(reason) { fail reason }
}

fn dispatch(command: Command) {
  match command {
    :open(relay, options) => carry(relay, none, options)
    :join(relay, invitation, options) => carry(relay, invitation, options)
  }
}

fn carry(relay: Peer, invitation: Word?, options: Options) {
  service = options.to.map(address => local.dial_service(address))
  run_tasks(Caller(relay, invitation, options.give_up), service?.id()) catch e {
    if service is some(socket) { net.reset(socket) }
    match e {
      Refusal(refusal) => fail error.other("the relay said {refusal.name}")
      Violation(violation) => fail error.other("the relay sent {violation.description}")
      io.Error(reason) => fail reason
      error.Error(reason) => fail reason
    }
  }
}

// The first of these to fail cancels the others.
fn run_tasks(take end: Caller, service: net.ConnId?) {
  with Pipe = Streams() {
    _ = tasks.all(
      () => end.call(),
      () => local.read_input(service),
      () => local.write_output(service),
    ) catch Refusal(refusal) {
      // The relay lets a session go once its bytes are acknowledged, which for a service is when
      // they're queued. A reset would throw that queue away.
      is_gone = refusal is :abandoned | :expired | :unknown_token
      if is_gone and not Pipe.has_output() and service is some(socket) and not local.flush(socket) {
        fail error.other("the relay said {refusal.name}, and the service's connection failed")
      }

      fail refusal
    }
  }
}
