// How a client fits its writes to one connection, whose uplink may pass only 200 bytes a second.
import ./stream { max_data_size }

pub type SegmentSize = Int where 1 <= it <= max_data_size

// The relay only takes and answers whole messages, so each has to get through well within the
// silence that counts as a break. A slow link's takes about 5 s at most, but costs the relay more.
const slow_segment_size = 1 << 10
const fast_segment_size = 16 << 10

// A link is fast once the relay has taken a fast segment's worth in this time. If it slows down
// too much later, that's a break, and the next connection starts again.
const fast_time = 4s

pub type Pace {
  is_fast: Bool = false,
  timed_from: Size,  // The position from which the link's speed is being timed.
  timed_since: MonotonicTime,
}

pub fn Pace.new(received: Size, now: MonotonicTime) -> Pace {
  Pace { timed_from: received, timed_since: now }
}

pub fn Pace.segment_size(self) -> SegmentSize {
  if @is_fast { fast_segment_size } else { slow_segment_size }
}

// Takes the position in an `ack` from the relay.
pub fn Pace.acknowledge(edit self, received: Size, now: MonotonicTime) {
  if now - @timed_since > fast_time {
    @timed_from = received
    @timed_since = now
  }

  if received - @timed_from >= fast_segment_size { @is_fast = true }
}
