// One of a client's connections to the relay.
import net
import tasks
import ./pipe { Pipe }
import ./stream { max_data_size }
import ./wire { ReplyLine, Violation, Word, max_line_size }

const max_silence = 15s
const max_bye_time = 1s
pub const max_quit_time = 2s

// Bytes that don't fit wait this long for a slow output, before they're skipped.
const max_wait_for_room = 1s

// This connection is of no more use, but another may be.
pub type Break {}

pub type Link { socket: net.Conn, unread: List<u8> = [] }

pub fn Link.new(take socket: net.Conn) -> Link { Link { socket } }

// Returns this end's token, and the invitation.
pub fn Link.open(edit self) -> (Word, Word) {
  :opened(token, invitation) = @ask("open") else fail Violation.out_of_turn
  (token, invitation)
}

pub fn Link.join(edit self, invitation: Word) -> Word {
  :joined(token) = @ask("join {invitation}") else fail Violation.out_of_turn
  token
}

pub fn Link.resume(edit self, token: Word) {
  position = Pipe.resume_download()
  :resumed(progress) = @ask("resume {token} {position}") else fail Violation.out_of_turn
  Pipe.resume_upload(progress)
}

// Only a read decides that a connection is over. After a failed write, the relay's reason may still
// be waiting to be read.
fn Link.ask(edit self, request: Str) -> ReplyLine {
  _ = Net.write(@socket, "{request}\n")
  @read_reply()
}

// Carries both streams on a link that has resumed, until they're done. It breaks the link itself if
// the download needs a replay. If the task is canceled, the client is stopping, so it says `quit`.
pub fn Link.carry(edit self) {
  claim if succeeds { Link.read_until_done returned _ }

  socket = @socket.id()
  var unsent = List<u8>()
  tasks.cancel_when_with(
    edit unsent,
    () => @read_until_done(),
    rest => {
      rest = write_messages(socket)

      // Ending this task cancels the reader. A replay needs that, but a failed write mustn't do it,
      // since `done` or the relay's reason may still be waiting to be read.
      _ = pipe.changes.wait_until(test: () => Pipe.needs_replay())
    },
  ) catch Break(_) {
    if tasks.is_canceled() { @sign_off(unsent, :quit, max_quit_time) }
    fail Break {}
  }

  @sign_off(unsent, :bye, max_bye_time)
}

// Sends a last message, even if the task is canceled. The rest of an interrupted write has to go
// first.
fn Link.sign_off(edit self, unsent: [u8], message: wire.Message, max_time: Duration) {
  tasks.uncanceled(max_time, () => {
    _ = Net.write(@socket, unsent + wire.encode_message(message))

    // Closing before the relay does could reset the connection, and lose the message.
    while Net.read(@socket, edit @unread, max_data_size) is :ok(_) { @unread.clear() }
  })
}

// Runs until a write fails, the download needs a replay, or the task is canceled. Returns the rest
// of the last write, if only part of that was written.
fn write_messages(socket: net.Conn) -> List<u8> {
  // On a fast link a write never waits, so without the yield this could keep the other tasks from
  // running. The yield is also what notices a cancel.
  while tasks.yield_now() and not Pipe.needs_replay() {
    match Pipe.next_write() {
      :wait(time) => _ = pipe.changes.wait(time)
      :messages(messages) => {
        // A slow link can seem to take nothing for minutes, so only a read decides that it's dead.
        bytes = messages.flat_map(wire.encode_message)
        (outcome, count) = net.write_counted(socket, bytes, forever)
        if outcome is not :sent {
          return if count > 0 { bytes[count..] } else { [] }
        }
      }
    }
  }

  []
}

fn Link.read_until_done(edit self) {
  claim if succeeds {
    last Link.read_reply returned :done and last Pipe.is_complete returned true
  }

  loop {
    match @read_reply() {
      :data(at, size) => @read_data(at, size)
      :end(at) => Pipe.receive(:end(at))
      :ack(progress) => Pipe.acknowledge(progress)
      :done if Pipe.is_complete() => return
      else => fail Violation.out_of_turn
    }
  }
}

// Passes bytes on as they arrive, so that a download gains even from a message that's cut short.
fn Link.read_data(edit self, at: Size, size: Size) {
  var taken = 0
  loop {
    _ = pipe.changes.wait_until(max_wait_for_room, () => Pipe.should_read_on())
    count = min(@unread.size, size - taken)
    Pipe.receive(:data(at + taken, @unread[..count]))
    @unread.remove_range(0, count)
    taken += count
    if taken == size { return }
    @read_more()
  }
}

fn Link.read_reply(edit self) -> ReplyLine {
  reply = wire.parse_reply(@read_line())
  if reply is :error(:busy | :replaced) { fail Break {} }
  if reply is :error(refusal) { fail refusal }
  reply
}

fn Link.read_line(edit self) -> List<u8> {
  loop {
    if @unread.first_items(max_line_size + 1).find('\n') is some(size) {
      line = copy @unread[..size]
      @unread.remove_range(0, size + 1)
      return line
    }

    if @unread.size > max_line_size { fail Violation.bad_line }
    @read_more()
  }
}

fn Link.read_more(edit self) {
  outcome = tasks.limit_waits(max_silence, () => Net.read(@socket, edit @unread, max_data_size))
  if outcome is not :ok(_) { fail Break {} }
}
