// Keeps a client's end of a session going, on one connection after another.
import backoff
import error
import io
import net
import settings { Peer }
import tasks
import ./link { Break, Link }
import ./wire { Violation, Word }
import ./pipe { Pipe }

const first_wait = 50ms
const max_wait = 2s

pub type Caller {
  relay: Peer,
  invitation: Word?,  // Without one, it opens a session.
  give_up: Duration,
  token: Word? = none,
}

pub fn Caller.new(relay: Peer, invitation: Word?, give_up: Duration) -> Caller {
  Caller { relay, invitation, give_up }
}

// Returns once both streams are done.
pub fn Caller.call(edit self) {
  claim if succeeds { Link.read_until_done returned _ }

  // Nothing that happens to a connection adds to the stream, ends it, or counts as output.
  claim Pipe.add_input never called and Pipe.end_input never called
  claim Pipe.mark_written never called

  var resumed = @resume_on(net.connect(@relay.host, @relay.port))
  loop {
    var connection = resumed.take() else @outlast_outage()
    connection.carry() catch Break(_) {
      // Dialing for a replay is only an outage if it fails.
      if Pipe.needs_replay() { resumed = @dial() }
      continue
    }

    return
  }
}

fn Caller.outlast_outage(edit self) -> Link {
  // A failure of the input or the output cancels this task, which looks like a break.
  if tasks.is_canceled() { fail error.other("the client was stopped") }
  io.print_error("reconnecting to the relay")
  connection = tasks.limit_waits(@give_up, () => @keep_dialing())
    else fail error.other("gave up on the relay after {@give_up}")
  io.print_error("reconnected to the relay")
  connection
}

// Returns none once the task is canceled or out of time.
fn Caller.keep_dialing(edit self) -> Link? {
  var waits = backoff.Backoff.new(first_delay: first_wait, max_delay: max_wait)
  loop {
    if @dial() is some(connection) { return connection }
    if tasks.sleep(waits.next_delay()) is not :woke { return none }
  }
}

// Something else may answer in the relay's place, such as a new network's sign-in page.
fn Caller.dial(edit self) -> Link? {
  :ok(socket) = Net.connect(@relay.host, @relay.port) else return none
  @resume_on(socket) catch Violation.bad_line { none }
}

// Returns none if the connection breaks first.
fn Caller.resume_on(edit self, take socket: net.Conn) -> Link? {
  var connection = Link(socket)
  connection.resume(@get_token(edit connection)) catch Break(_) { return none }
  connection
}

// Once it has a token it never asks again, since a resume whose answer was lost has used up the
// invitation.
fn Caller.get_token(edit self, edit connection: Link) -> Word {
  if @token is some(token) { return token }
  token = if @invitation is some(invitation) {
    connection.join(invitation)
  } else {
    (given, invitation) = connection.open()
    io.print_error("invitation {invitation}")
    given
  }

  @token = token
  token
}
