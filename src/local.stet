// A client's own side of the pipe, where its input comes from and its output goes. That's either
// the standard streams, which are here, or a service.
import error
import io
import tasks
import ./caller { Caller }
import ./pipe { Pipe }
import ./stream { Segment }

pub trait Input {
  // Returns none at the end of the input.
  read(self) -> List<u8>? fails io.Error | error.Error
}

pub trait Output {
  write(edit self, segment: Segment) fails io.Error | error.Error

  // Runs once bytes count as written. It has to return as soon as there's more to write.
  watch_while_idle(edit self)
}

pub data StandardStreams {}

pub StandardStreams is Input {
  fn read(self) -> List<u8>? { io.read_stdin_chunk() }
}

pub StandardStreams is Output {
  // The output's reader only sees its end when the client exits.
  fn write(edit self, segment: Segment) {
    if segment is :data(_, bytes) { io.write_stdout(bytes) }
  }

  fn watch_while_idle(edit self) {}
}

// Runs a client's three tasks until both streams are done. The first to fail cancels the others.
pub fn carry(take caller: Caller, input: any Input, output: any Output + Copy) {
  _ = tasks.all(() => caller.call(), () => read_input(input), () => write_output(output))
}

// Runs until the input ends, or the task is canceled.
fn read_input(input: any Input) {
  // All that's read joins the stream, once, and only the input's own end can end it.
  claim before Pipe.add_input(bytes) { last read_chunk returned some(chunk) and chunk == bytes }
  claim before read_chunk(_) {
    read_chunk.calls.size == Pipe.add_input.calls.size
      and every Pipe.add_input(_) returned was_added { was_added }
  }

  claim before Pipe.end_input() { last read_chunk returned none }

  while pipe.changes.wait_until(test: () => Pipe.has_room_for_input()) {
    bytes = read_chunk(input) else return Pipe.end_input()
    if not Pipe.add_input(bytes) { fail error.other("the input is longer than a stream can be") }
  }
}

// A claim can't ask about a trait's member, so this and `write_segment` give those calls a name.
fn read_chunk(input: any Input) -> List<u8>? {
  claim if succeeds and result is none {
    io.read_stdin_chunk returned none or Net.read returned :closed
  }

  input.read()
}

// Runs until the other end's stream ends, or the task is canceled.
fn write_output(take output: any Output) {
  // Each segment is written once, and only counts as written when that has succeeded.
  claim before write_segment(_, segment) {
    last await_output returned some(next)
      and next == segment
      and write_segment.calls.size == Pipe.mark_written.calls.size
  }

  claim before Pipe.mark_written(segment) { last write_segment(_, segment) returned _ }

  while await_output() is some(segment) {
    write_segment(edit output, segment)
    Pipe.mark_written(segment)
    if segment is :end(_) { return }
    output.watch_while_idle()
  }
}

fn await_output() -> Segment? {
  :ok(segment) = pipe.changes.wait_for_item(() => Pipe.next_output()) else return none
  segment
}

fn write_segment(edit output: any Output, segment: Segment) {
  claim before Net.shutdown(_) { segment is :end(_) }

  output.write(segment)
}
