// What each request does to a session, as README.md and NOTES.md give it.
//
// Only claims use this. Each rule gives the whole of the session afterward, so whatever it doesn't
// mention stays as it was. It calls none of the code that it judges, and has to stay that way.
import ./refusal { Refusal }
import ./session { Presence, Side }
import ./token { Token }
import ./wire { Message, Progress, Reply }

// One direction of a pipe.
pub spec data Flow {
  bytes: List<u8>,  // All that the sender has contributed.
  is_ended: Bool,
  acked: Int,
  cursor: Int,
  furthest: Int,
  limit: Int,
  wanted: Int,
  reserve: Int,
}

// One end of a pipe.
pub spec data Party {
  presence: Presence,
  token: Token?,
  holder: Int?,
  outgoing: Flow,
  is_owed_ack: Bool,
  was_sent_done: Bool,
}

// A whole session, seen from one of its ends.
pub spec data View {
  side: Side,
  source: u64,
  invitation: Token,
  joined_on: Int?,
  me: Party,
  peer: Party,
}

pub spec fn Flow.is_delivered(self) -> Bool { @is_ended and @acked == @bytes.size + 1 }

pub spec fn View.is_done(self) -> Bool {
  @me.outgoing.is_delivered() and @peer.outgoing.is_delivered()
}

// Each end has said `bye` or `quit`, or one has abandoned the session.
pub spec fn View.is_over(self) -> Bool {
  (@me.presence is :said_bye | :quit and @peer.presence is :said_bye | :quit)
    or @me.has_abandoned(@peer)
    or @peer.has_abandoned(@me)
}

// It has quit, and the other has acknowledged all that it sent. But a `quit` is like a `bye` if the
// quitter had ended its stream, and had acknowledged all of the other's.
spec fn Party.has_abandoned(self, other: Party) -> Bool {
  @presence is :quit
    and @outgoing.acked == @outgoing.size()
    and not (@outgoing.is_ended and other.outgoing.is_delivered())
}

// Why a message on this connection is refused, or none if it has to be accepted.
pub spec fn View.message_refusal(self, connection: Int, message: Message) -> Refusal? {
  if @me.holder != connection { return :replaced }
  sent = @me.outgoing
  match message {
    :segment(:data(at, bytes)) => {
      if at > sent.bytes.size { return :bad_position }
      if sent.is_ended and at + bytes.size > sent.bytes.size { return :bad_position }
      if at + bytes.size > sent.limit { :over_limit } else { none }
    }
    :segment(:end(at)) => if at != sent.bytes.size { :bad_position } else { none }
    :ack(position) => if position > @peer.outgoing.furthest { :bad_position } else { none }
    :want(_) | :ping | :quit => none
    :bye => if @is_done() { none } else { :not_done }
  }
}

pub spec fn View.after_message(self, message: Message) -> View {
  var next = self
  match message {
    :segment(:data(at, bytes)) => {
      overlap = max(min(@me.outgoing.bytes.size - at, bytes.size), 0)
      next.me.outgoing.bytes = @me.outgoing.bytes + bytes[overlap..]
      next.me.is_owed_ack = true
    }
    :segment(:end(_)) => {
      next.me.outgoing.is_ended = true
      next.me.is_owed_ack = true
    }
    :ack(position) => {
      next.peer.outgoing.acked = max(@peer.outgoing.acked, position)
      next.peer.outgoing.cursor = max(@peer.outgoing.cursor, position)
    }
    :want(position) => next.me.outgoing.wanted = position
    :ping => next.me.is_owed_ack = true
    :bye => next.me.presence = :said_bye
    :quit => {
      next.me.presence = :quit
      next.me.token = none
      next.peer.outgoing = @peer.outgoing.after_discard()
    }
  }

  if @peer.presence is :quit { next.me.outgoing = next.me.outgoing.after_discard() }
  next
}

// Bytes for an end that has quit count as acknowledged, but an end marker doesn't.
pub spec fn Flow.after_discard(self) -> Flow {
  size = @bytes.size
  Flow {
    ..self,
    acked: max(@acked, size),
    cursor: max(@cursor, size),
    furthest: max(@furthest, size),
  }
}

// Why a resume with this end's token is refused, or none if it has to be accepted.
pub spec fn View.resume_refusal(self, position: Int, connection: Int) -> Refusal? {
  if @me.holder is some(holder) and connection <= holder { return :replaced }
  if @peer.outgoing.acked <= position <= @peer.outgoing.furthest { none } else { :bad_position }
}

pub spec fn View.after_resume(self, position: Int, connection: Int) -> View {
  var next = self
  next.me.presence = :connected
  next.me.holder = connection
  next.me.was_sent_done = false
  next.me.outgoing = @me.outgoing.without_unused_room()
  next.peer.outgoing.acked = position
  next.peer.outgoing.cursor = position
  next
}

pub spec fn View.after_leave(self, connection: Int, now: MonotonicTime) -> View {
  if @me.holder != connection { return self }
  var next = self
  next.me.outgoing = @me.outgoing.without_unused_room()
  if @me.presence is :connected { next.me.presence = :away(now) }
  next
}

// How far the stream's own reserve reaches.
spec fn Flow.assured_limit(self) -> Int { min(@acked, @bytes.size) + @reserve }

spec fn Flow.without_unused_room(self) -> Flow {
  Flow { ..self, wanted: 0, limit: max(@bytes.size, min(@limit, @assured_limit())) }
}

// Why a join is refused, or none if it has to be accepted. This is the joiner's view.
pub spec fn View.join_refusal(self, invitation: Token, connection: Int) -> Refusal? {
  if invitation != @invitation or @me.holder is not none { return :unknown_token }
  if @joined_on is some(newest) and connection < newest { :replaced } else { none }
}

pub spec fn View.after_join(self, token: Token, connection: Int) -> View {
  View { ..self, joined_on: connection, me: Party { ..@me, token } }
}

// The opener's view of a new session. Both ends count as away, and the joiner has no token yet.
pub spec fn opened(
  source: u64,
  token: Token,
  invitation: Token,
  reserve: Int,
  now: MonotonicTime,
) -> View {
  outgoing = Flow {
    bytes: [],
    is_ended: false,
    acked: 0,
    cursor: 0,
    furthest: 0,
    limit: reserve,
    wanted: 0,
    reserve,
  }

  peer = Party {
    presence: :away(now),
    token: none,
    holder: none,
    outgoing,
    is_owed_ack: false,
    was_sent_done: false,
  }

  View { side: :opener, source, invitation, joined_on: none, me: Party { ..peer, token }, peer }
}

// Both ends have stayed away, or one has and the other has quit or acknowledged all that it sent.
pub spec fn View.has_expired(self, now: MonotonicTime, max_absence: Duration) -> Bool {
  am_gone = @me.presence is :away(mine) and now - mine >= max_absence
  is_peer_gone = @peer.presence is :away(theirs) and now - theirs >= max_absence
  (am_gone and is_peer_gone)
    or (am_gone and (@peer.presence is :quit or @me.outgoing.acked == @me.outgoing.size()))
    or (is_peer_gone and (@me.presence is :quit or @peer.outgoing.acked == @peer.outgoing.size()))
}

// How many positions a stream of `size` bytes has, counting its end marker.
pub spec fn positions(size: Int, is_ended: Bool) -> Int {
  if is_ended { size + 1 } else { size }
}

spec fn Flow.size(self) -> Int { positions(@bytes.size, @is_ended) }

// Where the receiver's next segment ends. It's the cursor if there's nothing to send.
spec fn Flow.next_cursor(self) -> Int {
  if @cursor < @bytes.size { min(@cursor + 65_536, @bytes.size) } else { @size() }
}

spec fn Flow.continues_with(self, reply: Reply) -> Bool {
  match reply {
    :segment(:data(at, bytes)) =>
      at == @cursor < @bytes.size and bytes == @bytes[at..@next_cursor()]
    :segment(:end(at)) => @is_ended and at == @cursor == @bytes.size
    else => false
  }
}

pub spec fn View.is_reported_by(self, progress: Progress) -> Bool {
  progress.received == @me.outgoing.size() and progress.limit == @me.outgoing.limit
}

pub spec fn View.after_report(self) -> View {
  View { ..self, me: Party { ..@me, is_owed_ack: false } }
}

// Whether these are exactly what the end is due: an `ack` if it's owed one, the next segment if
// there is one, and `done` if that's news.
pub spec fn View.is_due(self, replies: [Reply]) -> Bool {
  acks = if @me.is_owed_ack { 1 } else { 0 }
  segments = if @peer.outgoing.cursor < @peer.outgoing.size() { 1 } else { 0 }
  dones = if @is_done() and not @me.was_sent_done { 1 } else { 0 }
  replies.size == acks + segments + dones
    and (acks == 0 or (replies[0] is :ack(progress) and @is_reported_by(progress)))
    and (segments == 0 or @peer.outgoing.continues_with(replies[acks]))
    and (dones == 0 or replies[acks + segments] is :done)
}

pub spec fn View.after_replies(self) -> View {
  var next = @after_report()
  next.me.was_sent_done = @me.was_sent_done or @is_done()
  next.peer.outgoing.cursor = @peer.outgoing.next_cursor()
  next.peer.outgoing.furthest = max(@peer.outgoing.furthest, @peer.outgoing.next_cursor())
  next
}

// The room that the stream has beyond its reserve.
pub spec fn Flow.loan(self) -> Int { max(@limit - @assured_limit(), 0) }

// The limit that a sender is due, when the other streams have left `available` in the pool.
pub spec fn Flow.fair_limit(self, available: Int) -> Int {
  assured = @assured_limit()
  min(max(assured, min(@wanted, assured + available / 16)), 1 << 55)
}

pub spec fn Party.after_borrowing(self, available: Int) -> Party {
  limit = @outgoing.fair_limit(available)
  if limit <= @outgoing.limit { return self }
  Party { ..self, outgoing: Flow { ..@outgoing, limit }, is_owed_ack: true }
}

// Both ends borrow from what the other sessions have left, and the opener goes first.
pub spec fn View.after_borrowing(self, available: Int) -> View {
  var next = self
  if @side is :opener {
    next.me = @me.after_borrowing(available - @peer.outgoing.loan())
  }

  next.peer = @peer.after_borrowing(available - next.me.outgoing.loan())
  if @side is :joiner {
    next.me = @me.after_borrowing(available - next.peer.outgoing.loan())
  }

  next
}

// Neither sender is kept waiting for room that it could have.
pub spec fn View.has_its_share(self, available: Int) -> Bool {
  @me.outgoing.limit >= @me.outgoing.fair_limit(available - @peer.outgoing.loan())
    and @peer.outgoing.limit >= @peer.outgoing.fair_limit(available - @me.outgoing.loan())
}

// Whether the receiver has lost nothing since `was`, and nothing has come after an end marker.
spec fn Flow.keeps(self, was: Flow) -> Bool {
  was.bytes.is_prefix_of(@bytes)
    and @acked >= was.acked
    and (not was.is_ended or (@is_ended and @bytes == was.bytes))
}

// Whether dropping the session would take bytes, or an end marker, from an end that's still in time
// to fetch them. This doesn't go by `has_expired`, so that it can judge that rule.
pub spec fn View.is_still_owed(self, now: MonotonicTime, max_absence: Duration) -> Bool {
  @peer.outgoing.acked < @peer.outgoing.size() and match @me.presence {
    :away(since) => now - since < max_absence
    :connected | :said_bye => true
    :quit => false
  }
}

// Whether this end is still there, and needs nothing more from the other to get `done`.
spec fn Party.can_finish(self, other: Party) -> Bool {
  @presence is :connected | :away(_) and @outgoing.is_delivered() and other.outgoing.is_ended
}

// Whether the session is finished or given up, each end has all that was sent to it or has quit,
// and neither is kept from finishing. This doesn't go by `is_over`, so that it can judge that rule.
pub spec fn View.can_go_harmlessly(self) -> Bool {
  (@is_done() or @me.presence is :quit or @peer.presence is :quit)
    and (@me.presence is :quit or @peer.outgoing.acked >= @peer.outgoing.size())
    and (@peer.presence is :quit or @me.outgoing.acked >= @me.outgoing.size())
    and not @me.can_finish(@peer)
    and not @peer.can_finish(@me)
}

pub spec fn View.keeps(self, was: View) -> Bool {
  @me.outgoing.keeps(was.me.outgoing) and @peer.outgoing.keeps(was.peer.outgoing)
}
