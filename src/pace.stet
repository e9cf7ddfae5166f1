// Decides when a client writes on one connection, how much, and when it pings. The uplink may pass
// only 200 bytes a second.
import ./upload { SegmentSize }

// Pings go out even among other messages, since the relay doesn't answer an `ack` or a `want`.
const ping_interval = 5s

// The relay only takes and answers whole messages, so each has to get through well within the
// silence that counts as a break. A slow link's takes about 5 s at most, but costs the relay more.
const slow_segment_size = 1 << 10
const fast_segment_size = 16 << 10

// A link is fast once the relay has taken a fast segment's worth in this time. If it slows down
// too much later, that's a break, and the next connection starts again.
const fast_time = 4s

// A write is worth its lines if it has this many of the stream's bytes, or if it moves an `ack` or
// a `want` this far. Any other is small, and those could fill a slow link by themselves.
const worthwhile_bytes = 256
const worthwhile_step = 256 << 10

// So once this many may still be on their way, each further one waits for a pause, and gathers what
// comes meanwhile. A ping asks whether they've arrived, early enough that a fast link doesn't wait.
const max_small_writes = 32
const small_write_pause = 500ms

// What the streams have for the next write.
pub data Pending {
  position: Size,           // How far this end's stream has been sent.
  bytes: Size,              // How many more of its bytes have room.
  step: Size,               // How far an `ack` or a `want` would move, whichever is further.
  finishes_a_stream: Bool,  // It has this end's end marker, or the `ack` of the other's.
}

fn Pending.is_small(self) -> Bool {
  @bytes < worthwhile_bytes and @step < worthwhile_step and not @finishes_a_stream
}

// What a connection is to do next.
pub type Turn =
  | wait(Duration)  // For this long, or until the streams or the pace change.
  | ping
  | write  // What's pending, with one segment at most.
  | write_and_ping

// A ping that followed this much of the stream, and this many small writes.
data Probe { position: Size, small_writes: Int }

pub type Pace {
  is_fast: Bool = false,
  timed_from: Size,  // The position from which the link's speed is being timed.
  timed_since: MonotonicTime,
  small_writes: Int = 0,  // Those that aren't known to have arrived.
  last_small_write: MonotonicTime,
  probe: Probe? = none,
  ping_at: MonotonicTime? = none,  // It's none at first, and while a ping is being written.
}

pub fn Pace.new(received: Size, now: MonotonicTime) -> Pace {
  Pace { timed_from: received, timed_since: now, last_small_write: now }
}

pub fn Pace.segment_size(self) -> SegmentSize {
  if @is_fast { fast_segment_size } else { slow_segment_size }
}

// Call this again once the turn has been carried out. Only then does the time to the next ping
// start, so that a link whose writes are slow still carries more than pings.
pub fn Pace.next_turn(edit self, pending: Pending, now: MonotonicTime) -> Turn {
  ping_at = @ping_at else now + ping_interval
  turn = if now >= ping_at { Turn.ping } else { @turn_before_ping(pending, ping_at - now, now) }
  @ping_at = if turn is :ping | :write_and_ping { none } else { ping_at }
  turn
}

fn Pace.turn_before_ping(
  edit self,
  pending: Pending,
  until_ping: Duration,
  now: MonotonicTime,
) -> Turn {
  if not pending.is_small() { return :write }
  if @pause_left(now) is some(left) { return :wait(min(left, until_ping)) }
  if pending.bytes == 0 and pending.step == 0 { return :wait(until_ping) }
  if @count_small_write(pending.position + pending.bytes, now) { :write_and_ping } else { :write }
}

// How long a small write has to wait, if it does.
fn Pace.pause_left(self, now: MonotonicTime) -> Duration? {
  left = @last_small_write + small_write_pause - now
  if @small_writes >= max_small_writes and left > 0s { left } else { none }
}

// Counts a small write, after which the stream has been sent up to `position`. Returns true if a
// ping has to follow it.
fn Pace.count_small_write(edit self, position: Size, now: MonotonicTime) -> Bool {
  @small_writes += 1
  @last_small_write = now
  if @probe is not none or @small_writes < max_small_writes / 2 { return false }
  @probe = Probe { position, small_writes: @small_writes }
  true
}

// Takes the position in an `ack` from the relay.
pub fn Pace.acknowledge(edit self, received: Size, now: MonotonicTime) {
  if now - @timed_since > fast_time {
    @timed_from = received
    @timed_since = now
  }

  if received - @timed_from >= fast_segment_size { @is_fast = true }

  // This may answer something earlier than the ping, but nothing earlier than the stream's bytes.
  if @probe is some(probe) and received >= probe.position {
    @small_writes -= probe.small_writes
    @probe = none
  }
}
