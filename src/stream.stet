// One direction of a pipe: what its sender has sent, and how far its receiver has got.
//
// The end marker takes up one position after the last byte, as TCP's FIN does. So it's acknowledged
// and replayed by the same rules as the bytes are.
must not panic

import ./backlog { Backlog, Position, max_position }
import ./limits { Memory }
import ./refusal { Refusal }
import ./rules { Flow }

pub const max_data_size = 64 << 10

// A stream may borrow a 16th of what the others have left in the pool. So shares shrink as more
// streams get busy, and a few stalled ones can't take it all.
const share_divisor = 16

// A part of a stream, as it travels to or from the relay.
pub type Segment = data(at: Size, bytes: List<u8>) | end(at: Size)

// How many positions a stream of `size` bytes has, counting its end marker if it has one.
pub fn count_positions(size: Position, is_ended: Bool) -> Size {
  size + if is_ended { 1 } else { 0 }
}

pub type Stream {
  backlog: Backlog = Backlog(),
  pub readonly is_ended: Bool = false,

  pub readonly acked: Size = 0,     // The receiver has confirmed everything before this.
  pub readonly cursor: Size = 0,    // What the receiver is to be sent next.
  pub readonly furthest: Size = 0,  // How far the receiver was ever sent, on any connection.

  pub readonly limit: Position,  // The sender may send the bytes before this.
  wanted: Size = 0,              // How far the sender has asked to go.
  pub readonly reserve: Memory,
  pub readonly loan: Memory = 0,  // What it has borrowed from the relay's pool.
}
  claim @acked <= @cursor <= @furthest <= rules.positions(@backlog.end, @is_ended)
  // There's memory for every byte that the sender was told it may send.
  claim @backlog.end <= @limit <= @backlog.start + @reserve + @loan
  // Exactly the unacknowledged bytes are kept.
  claim @backlog.start == min(@acked, @backlog.end)

  // Bytes are never rewritten, nothing follows the end marker, and no confirmation is forgotten.
  claim every method {
    (old self).history().is_prefix_of(@history()) and @acked >= old @acked
  }
  claim every method {
    if old @is_ended { @is_ended and @history() == (old self).history() }
  }
  claim every method except [next_segment, acknowledge, resume_from, discard] {
    @acked == old @acked and @cursor == old @cursor and @furthest == old @furthest
  }

pub fn Stream.new(reserve: Memory) -> Stream { Stream { reserve, limit: reserve } }

// Every byte that the sender has contributed, in order.
pub spec fn Stream.history(self) -> [u8] { @backlog.history }

// All that there is to the stream, apart from its loan and how its bytes are stored.
pub spec fn Stream.flow(self) -> Flow {
  Flow {
    bytes: @history(),
    is_ended: @is_ended,
    acked: @acked,
    cursor: @cursor,
    furthest: @furthest,
    limit: @limit,
    wanted: @wanted,
    reserve: @reserve,
  }
}

// How much the relay has taken from the sender.
pub fn Stream.received(self) -> Size { count_positions(@backlog.end, @is_ended) }

// Whether the receiver has confirmed all that the relay has taken so far.
pub fn Stream.is_acknowledged(self) -> Bool { @acked == @received() }

// Whether the receiver has confirmed every byte, and the end marker.
pub fn Stream.is_delivered(self) -> Bool {
  claim result == (@is_ended and @acked == @history().size + 1)

  @acked > @backlog.end
}

pub spec fn Stream.held(self) -> Int { @backlog.end - @backlog.start }

// Takes the sender's bytes, leaving out those that the stream already has.
pub fn Stream.write(edit self, at: Size, bytes: [u8]) fails Refusal {
  spec size = (old self).history().size
  claim fails == (at > size or at + bytes.size > if @is_ended { size } else { @limit })
  claim if fails { identical(self, old self) }
  claim if succeeds {
    overlap = min(size - at, bytes.size)
    @history() == (old self).history() + bytes[overlap..]
  }

  // However a sender cuts up and repeats its text, the stream is always a prefix of that text.
  claim every text: List<u8> {
    if (old self).history().is_prefix_of(text) and appears_at(text, bytes, at) {
      @history().is_prefix_of(text)
    }
  }

  if at > @backlog.end or (@is_ended and at + bytes.size > @backlog.end) { fail :bad_position }
  if at + bytes.size > @limit { fail :over_limit }
  if at + bytes.size > @backlog.end { @backlog.append(bytes[@backlog.end - at..]) }
}

// Takes the sender's end marker, which has to come right after its last byte. It may be repeated.
pub fn Stream.write_end(edit self, at: Size) fails Refusal {
  claim succeeds == (at == @history().size)
  claim if fails { identical(self, old self) } else { @is_ended }
  claim @history() == (old self).history()

  if at != @backlog.end { fail :bad_position }
  @is_ended = true
}

// Returns what the receiver is to be sent next, and moves past it.
pub fn Stream.next_segment(edit self) -> Segment? {
  claim @history() == (old self).history() and @acked == old @acked
  claim @furthest == max(old @furthest, @cursor)
  claim match result {
    some(:data(at, bytes)) => at == old @cursor < @cursor and bytes == @history()[at..@cursor]
    some(:end(at)) => @is_ended and at == old @cursor == @history().size and @cursor == at + 1
    none => @cursor == old @cursor == @received()
  }

  at = @cursor
  if at == @received() { return none }
  is_at_marker = at == @backlog.end
  @cursor = if is_at_marker { at + 1 } else { min(at + max_data_size, @backlog.end) }
  @furthest = max(@furthest, @cursor)
  if is_at_marker { :end(at) } else { :data(at, @backlog.slice(at, @cursor)) }
}

// Frees what the receiver has confirmed. A position that it had already passed changes nothing.
pub fn Stream.acknowledge(edit self, position: Size) fails Refusal {
  claim fails == (position > old @furthest)
  claim if fails { identical(self, old self) }
  claim if succeeds {
    @acked == max(old @acked, position) and @cursor == max(old @cursor, position)
  }

  claim @history() == (old self).history() and @furthest == old @furthest

  if position > @furthest { fail :bad_position }
  if position <= @acked { return }
  @backlog.drop_before(min(position, @backlog.end))
  @acked = position
  @cursor = max(@cursor, position)
}

// Carries on from where a returning receiver says it got to. It can't have less than it confirmed,
// or more than it was sent.
pub fn Stream.resume_from(edit self, position: Size) fails Refusal {
  claim succeeds == (old @acked <= position <= old @furthest)
  claim if fails { identical(self, old self) } else { @acked == position == @cursor }
  claim @history() == (old self).history() and @furthest == old @furthest

  if position < @acked { fail :bad_position }
  @acknowledge(position)
  @cursor = position
}

// Frees the bytes for a receiver that has quit. The end marker stays, so that the stream can't pass
// for one that was delivered.
pub fn Stream.discard(edit self) {
  claim @flow() == (old self).flow().after_discard()
  claim @held() == 0 and @is_delivered() == (old self).is_delivered()

  @backlog.drop_before(@backlog.end)
  @acked = max(@acked, @backlog.end)
  @cursor = max(@cursor, @backlog.end)
  @furthest = max(@furthest, @backlog.end)
}

pub fn Stream.want(edit self, position: Size) { @wanted = position }

// Takes back the borrowed room that was promised to a connection that's gone.
pub fn Stream.withdraw_promise(edit self) {
  @wanted = 0
  @limit = max(@backlog.end, min(@limit, @backlog.start + @reserve))
}

// Gives back the part of its loan that its limit no longer needs.
pub fn Stream.repay(edit self) {
  claim @loan <= old @loan and @loan == @flow().loan() and @flow() == (old self).flow()

  @loan = max(@limit - @backlog.start - @reserve, 0)
}

// Raises the limit as far as the stream's share allows, and repays what it no longer needs.
// `available` is the part of the pool that no other stream has borrowed.
pub fn Stream.rebalance(edit self, available: Memory) {
  require @loan <= available
  claim @loan <= max(old @loan, available / share_divisor)
  claim @limit >= old @limit

  // Even with an empty pool, a sender whose receiver has caught up may send more.
  claim @limit >= min(@backlog.start + @reserve, max_position)

  assured = @backlog.start + @reserve
  fair = min(@wanted, assured + available / share_divisor)
  @limit = max(@limit, min(max(assured, fair), max_position))
  @loan = max(@limit - assured, 0)
}
