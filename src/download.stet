// The other end's stream at a client: what has arrived, and how much of that is written out.
must not panic

import ./backlog { Backlog, max_position }
import ./rules
import ./stream { Segment, count_positions, max_data_size }
import ./wire { Violation }

// A relay can be set up to send any amount ahead, and has to be read even while the output stalls,
// since its `ack`s are among those bytes. So what doesn't fit here is skipped, and fetched again by
// a resume. A default relay only fills half of this.
const default_capacity = 16 << 20

pub type Download {
  capacity: Size,
  backlog: Backlog = Backlog(),
  pub readonly is_ended: Bool = false,
  pub readonly written: Size = 0,  // Everything before this has been written out.

  // These start again on each connection.
  cursor: Size = 0,  // How far the relay has sent.
  acked: Size = 0,
}
  claim @acked <= @written <= rules.positions(@backlog.end, @is_ended)
  // Exactly the bytes that are still to be written are kept.
  claim @backlog.start == min(@written, @backlog.end)
  claim @backlog.end - @backlog.start < @capacity + max_data_size

  // Bytes are never rewritten, and nothing follows the end marker.
  claim every method { (old self).history().is_prefix_of(@history()) }
  claim every method {
    if old @is_ended { @is_ended and @history() == (old self).history() }
  }
  claim every method except [receive] {
    @history() == (old self).history() and @is_ended == old @is_ended
  }
  claim every method except [mark_written] { @written == old @written }

pub fn Download.new(capacity: Size = default_capacity) -> Download { Download { capacity } }

// Every byte that has been taken in, in order.
pub spec fn Download.history(self) -> [u8] { @backlog.history }

// Whether this has the start of `text`, and has only ended if it has all of it.
spec fn Download.follows(self, text: [u8]) -> Bool {
  @history().is_prefix_of(text) and (not @is_ended or @history().size == text.size)
}

spec fn is_part_of(segment: Segment, text: [u8]) -> Bool {
  match segment {
    :data(at, bytes) => appears_at(text, bytes, at)
    :end(at) => at == text.size
  }
}

pub fn Download.has_room(self) -> Bool { @backlog.end - @backlog.start < @capacity }

// Whether every byte and the end marker have been written out.
pub fn Download.is_written(self) -> Bool {
  claim result == (@is_ended and @written == @history().size + 1)

  @written > @backlog.end
}

pub fn Download.is_skipping(self) -> Bool { not @is_ended and @backlog.end < @cursor }

// Whether the output has reached a part that was skipped.
pub fn Download.needs_replay(self) -> Bool { @is_skipping() and @written == @backlog.end }

// Starts a new connection, and returns the position to resume from. A resume acknowledges that
// position, so the relay will repeat what's still waiting here.
pub fn Download.resume(edit self) -> Size {
  claim result == @written

  @cursor = @written
  @acked = @written
  @written
}

pub fn Download.receive(edit self, segment: Segment) fails Violation {
  // However the other end's text is cut up, repeated or skipped, this only ever has its start.
  claim every text: List<u8> {
    if (old self).follows(text) and is_part_of(segment, text) { @follows(text) }
  }

  claim if segment is :data(_, _) { @is_ended == old @is_ended }

  last = if @is_ended { @backlog.end } else { max_position }
  match segment {
    :data(at, bytes) => {
      if not @may_come_next(at) or bytes.size > min(last - at, max_data_size) {
        fail :misplaced_data
      }

      @cursor = at + bytes.size
      if at <= @backlog.end < @cursor and @has_room() {
        @backlog.append(bytes[@backlog.end - at..])
      }
    }
    :end(at) => {
      if not @may_come_next(at) or not (@backlog.end <= at <= last) { fail :misplaced_end }
      @cursor = at + 1
      @is_ended = at == @backlog.end
    }
  }
}

// A relay that's repeating bytes jumps ahead when it hears that they've been written.
fn Download.may_come_next(self, at: Size) -> Bool { @cursor <= at <= max(@cursor, @acked) }

pub fn Download.has_output(self) -> Bool { @written < count_positions(@backlog.end, @is_ended) }

// Returns what's to be written out next. It stays here until `mark_written`.
pub fn Download.next_output(self) -> Segment? {
  claim match result {
    some(:data(at, bytes)) =>
      at == @written and bytes.size > 0 and appears_at(@history(), bytes, at)
    some(:end(at)) => @is_ended and at == @written == @history().size
    none => @written == rules.positions(@history().size, @is_ended)
  }

  if not @has_output() { return none }
  at = @backlog.start
  if at == @backlog.end { return :end(at) }
  :data(at, @backlog.slice(at, min(at + max_data_size, @backlog.end)))
}

// Moves past a segment that `next_output` returned.
pub fn Download.mark_written(edit self, segment: Segment) {
  require @is_next(segment)
  claim @written == match segment {
    :data(at, bytes) => at + bytes.size
    :end(at) => at + 1
  }

  match segment {
    :data(at, bytes) => {
      @backlog.drop_before(at + bytes.size)
      @written = at + bytes.size
    }
    :end(at) => @written = at + 1
  }
}

pub fn Download.is_next(self, segment: Segment) -> Bool {
  match segment {
    :data(at, bytes) => at == @written and at + bytes.size <= @backlog.end
    :end(at) => @is_ended and at == @written == @backlog.end
  }
}

// How many positions have been written out since the last `ack`.
pub fn Download.unacked_size(self) -> Size { @written - @acked }

// Whether the end marker has been written out, and has yet to be acknowledged.
pub fn Download.can_finish(self) -> Bool { @is_written() and @unacked_size() > 0 }

// Returns the position to acknowledge, if the relay hasn't been told it.
pub fn Download.next_ack(edit self) -> Size? {
  claim if result is some(position) { position == @written }

  if @acked == @written { return none }
  @acked = @written
  @written
}
