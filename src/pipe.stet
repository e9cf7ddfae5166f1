// Both streams at a client. Its input, its output and its link to the relay share them.
import tasks
import ./download { Download }
import ./pace { Pace, Pending }
import ./stream { Segment }
import ./upload { Upload }
import ./wire { Message, Progress, Violation }

pub const changes = tasks.Notify.new()

pub shared port Pipe = Streams {
  has_room_for_input,
  add_input,
  end_input,
  has_output,
  next_output,
  mark_written,
  resume_download,
  resume_upload,
  acknowledge,
  should_read_on,
  receive,
  needs_replay,
  next_write,
  is_complete,
}

pub type Streams { upload: Upload = Upload(), download: Download = Download(), pace: Pace }
  claim every method except [add_input] { @upload.history() == (old @upload).history() }
  claim every method except [end_input] { @upload.is_ended == old @upload.is_ended }
  claim every method except [mark_written] { @download.written == old @download.written }

pub fn Streams.new() -> Streams { Streams { pace: Pace(0, Clock.monotonic()) } }

pub fn Streams.has_room_for_input(self) -> Bool { @upload.has_room() }

// Returns false if no stream can be that long.
pub fn Streams.add_input(edit self, bytes: [u8]) -> Bool {
  changes.wake_all()
  @upload.append(bytes)
}

pub fn Streams.end_input(edit self) {
  @upload.end()
  changes.wake_all()
}

pub fn Streams.has_output(self) -> Bool { @download.has_output() }

pub fn Streams.next_output(self) -> Segment? { @download.next_output() }

pub fn Streams.mark_written(edit self, segment: Segment) {
  @download.mark_written(segment)
  changes.wake_all()
}

pub fn Streams.resume_download(edit self) -> Size { @download.resume() }

pub fn Streams.resume_upload(edit self, progress: Progress) fails Violation {
  @upload.resume(progress)
  @pace = Pace(progress.received, Clock.monotonic())
  changes.wake_all()
}

pub fn Streams.acknowledge(edit self, progress: Progress) fails Violation {
  @upload.acknowledge(progress)
  @pace.acknowledge(progress.received, Clock.monotonic())
  changes.wake_all()
}

// Whether it's better to read the relay now than to wait for the output to make room.
pub fn Streams.should_read_on(self) -> Bool {
  @download.has_room() or @download.is_skipping() or @upload.needs_ack()
}

pub fn Streams.needs_replay(self) -> Bool { @download.needs_replay() }

pub fn Streams.receive(edit self, segment: Segment) fails Violation {
  @download.receive(segment)
  changes.wake_all()
}

// The messages to write together, or else how long to wait for a change before asking again.
pub type Write = messages(List<Message>) | wait(Duration)

// Does as the pace says. Call it again only once the last write has gone out.
pub fn Streams.next_write(edit self) -> Write {
  claim if result is :messages(messages) {
    every message in messages {
      match message {
        :ack(position) => position == @download.written
        :want(position) => position == @upload.history().size
        :segment(:data(at, bytes)) => appears_at(@upload.history(), bytes, at)
        :segment(:end(at)) => @upload.is_ended and at == @upload.history().size
        else => message is :ping
      }
    }
  }

  match @pace.next_turn(@pending(), Clock.monotonic()) {
    :wait(time) => :wait(time)
    :ping => :messages([:ping])
    :write => :messages(@take_pending())
    :write_and_ping => {
      var messages = @take_pending()
      messages.push(:ping)
      :messages(messages)
    }
  }
}

fn Streams.pending(self) -> Pending {
  Pending {
    position: @upload.cursor,
    bytes: @upload.ready_size(),
    step: max(@upload.unasked_size(), @download.unacked_size()),
    finishes_a_stream: @upload.can_finish() or @download.can_finish(),
  }
}

// Bytes go last, so that a long upload doesn't hold up the download or its own request for room.
fn Streams.take_pending(edit self) -> List<Message> {
  var messages = List<Message>()
  if @download.next_ack() is some(position) { messages.push(:ack(position)) }
  if @upload.next_want() is some(position) { messages.push(:want(position)) }
  if @upload.next_segment(@pace.segment_size()) is some(part) { messages.push(:segment(part)) }
  messages
}

// Whether this end has done all that has to come before `done`.
pub fn Streams.is_complete(self) -> Bool {
  claim result
    == (@upload.cursor == @upload.history().size + 1
      and @download.written == @download.history().size + 1)
  claim if result { @upload.is_ended and @download.is_ended }

  @upload.is_sent() and @download.is_written()
}
