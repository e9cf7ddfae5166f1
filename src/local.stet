// A client's own side of the pipe, where its input comes from and its output goes.
import error
import io
import ./pipe { Pipe }
import ./stream { Segment }

// Runs until the input ends, or the task is canceled.
pub fn read_input() {
  while pipe.changes.wait_until(test: () => Pipe.has_room_for_input()) {
    bytes = io.read_stdin_chunk() else return Pipe.end_input()
    if not Pipe.add_input(bytes) { fail error.other("the input is longer than a stream can be") }
  }
}

// Runs until the other end's stream ends, or the task is canceled.
pub fn write_output() {
  while await_output() is some(segment) {
    if segment is :data(_, bytes) { io.write_stdout(bytes) }
    Pipe.mark_written(segment)
    if segment is :end(_) { return }
  }
}

fn await_output() -> Segment? {
  :ok(segment) = pipe.changes.wait_for_item(() => Pipe.next_output()) else return none
  segment
}
