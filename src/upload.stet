// A client's own stream: what it has read from its input, and how far the relay has got with it.
must not panic

import ./backlog { Backlog, max_position }
import ./rules
import ./stream { Segment, max_data_size }
import ./wire { Progress, Violation }

// This is twice what a default relay lends a stream, so there's more to ask for while that's sent.
const read_ahead = 16 << 20

pub type SegmentSize = Int where 1 <= it <= max_data_size

pub type Upload {
  backlog: Backlog = Backlog(),
  pub readonly is_ended: Bool = false,
  pub readonly relayed: Size = 0,   // The relay has everything before this.
  pub readonly furthest: Size = 0,  // How far the relay was ever sent, on any connection.

  // These start again on each connection.
  pub readonly cursor: Size = 0,
  pub readonly limit: Size = 0,
  wanted: Size = 0,
}
  claim @relayed <= @cursor <= @furthest <= rules.positions(@backlog.end, @is_ended)
  // Exactly the bytes that the relay may lack are kept.
  claim @backlog.start == min(@relayed, @backlog.end)

  // Only the input adds to the stream, or ends it.
  claim every method except [append] { @history() == (old self).history() }
  claim every method except [end] { @is_ended == old @is_ended }

pub fn Upload.new() -> Upload { Upload {} }

// Every byte of the input so far.
pub spec fn Upload.history(self) -> [u8] { @backlog.history }

pub fn Upload.has_room(self) -> Bool { @backlog.end - @backlog.start < read_ahead }

// Whether bytes are held up until the relay sends an `ack`.
pub fn Upload.needs_ack(self) -> Bool { @backlog.end > @limit or not @has_room() }

// Returns false if no stream can be that long.
pub fn Upload.append(edit self, bytes: [u8]) -> Bool {
  claim result == (not @is_ended and (old self).history().size + bytes.size <= max_position)
  claim @history() == if result { (old self).history() + bytes } else { (old self).history() }

  if @is_ended or @backlog.end + bytes.size > max_position { return false }
  @backlog.append(bytes)
  true
}

pub fn Upload.end(edit self) { @is_ended = true }

// Whether every byte and the end marker have gone out.
pub fn Upload.is_sent(self) -> Bool {
  claim result == (@is_ended and @cursor == @history().size + 1)

  @cursor > @backlog.end
}

// How many bytes have room, and have yet to go out.
pub fn Upload.ready_size(self) -> Size { max(min(@backlog.end, @limit) - @cursor, 0) }

// How many bytes have no room, and haven't been asked for.
pub fn Upload.unasked_size(self) -> Size { max(@backlog.end - max(@limit, @wanted), 0) }

// Whether the end marker has yet to go out, and no byte before it lacks room.
pub fn Upload.can_finish(self) -> Bool { @is_ended and @cursor <= @backlog.end <= @limit }

// Returns what the relay is to be sent next, and moves past it.
pub fn Upload.next_segment(edit self, size: SegmentSize) -> Segment? {
  claim match result {
    some(:data(at, bytes)) =>
      at == old @cursor < @cursor <= @limit and bytes == @history()[at..@cursor]
    some(:end(at)) => @is_ended and at == old @cursor == @history().size and @cursor == at + 1
    none => @cursor == old @cursor >= min(@limit, @history().size)
      and not (@is_ended and @cursor == @history().size)
  }

  at = @cursor
  is_at_marker = @is_ended and at == @backlog.end
  next = if is_at_marker { at + 1 } else { min(at + size, min(@backlog.end, @limit)) }
  if next <= at { return none }
  @cursor = next
  @furthest = max(@furthest, next)
  if is_at_marker { :end(at) } else { :data(at, @backlog.slice(at, next)) }
}

// Returns how far to ask for room, if bytes are ready that have none and haven't been asked for.
pub fn Upload.next_want(edit self) -> Size? {
  claim if result is some(position) { position == @history().size > @limit }

  if @unasked_size() == 0 { return none }
  @wanted = @backlog.end
  @wanted
}

// Takes the relay's `ack`.
pub fn Upload.acknowledge(edit self, progress: Progress) fails Violation {
  claim @cursor == old @cursor

  if progress.received > @cursor or progress.limit < @limit { fail :impossible_progress }
  @advance(progress, @cursor)
}

// Takes the relay's `resumed`, and carries on from where that says.
pub fn Upload.resume(edit self, progress: Progress) fails Violation {
  claim if succeeds { @cursor == progress.received }

  @advance(progress, progress.received)
  @wanted = 0
}

// The relay can't have less than it confirmed, more than it was sent, or more than it allows.
fn Upload.advance(edit self, progress: Progress, cursor: Size) fails Violation {
  if not (@relayed <= progress.received <= cursor <= @furthest) { fail :impossible_progress }
  position = min(progress.received, @backlog.end)
  if position > progress.limit { fail :impossible_progress }
  @backlog.drop_before(position)
  @relayed = progress.received
  @cursor = cursor
  @limit = progress.limit
}
