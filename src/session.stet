// One pipe: its two ends, and which connection speaks for each.
must not panic

import ./limits { Memory }
import ./refusal { Refusal }
import ./rules { Party, View }
import ./stream { Segment, Stream }
import ./token { SessionId, Token }
import ./wire { Message, Progress, Reply }

pub type Side = opener | joiner

pub table Side.other(self) -> Side {
  :opener => :joiner
  :joiner => :opener
}

// Connections are numbered as they arrive, so a newer one has a higher number.
pub type ConnectionNumber = Int

// A connection's place in a session. It's good until a newer connection resumes the same end.
// Only this module can make one, so nobody has a seat who hasn't shown a token.
pub type Seat {
  pub readonly session: SessionId,
  pub readonly side: Side,
  pub readonly connection: ConnectionNumber,
}

pub type Presence = connected | away(since: MonotonicTime) | said_bye | quit

type End {
  presence: Presence,
  token: Token? = none,
  holder: ConnectionNumber? = none,  // The newest connection that has resumed this end.
  outgoing: Stream,
  is_owed_ack: Bool = false,
  was_sent_done: Bool = false,  // On its current connection.
}

pub type Session {
  pub readonly source: u64,  // The address that opened it, whose quota it counts against.
  invitation: Token,
  joined_on: ConnectionNumber? = none,  // The newest connection that has used the invitation.
  ends: [End; 2],
}
  claim every end in @ends {
    if end.presence is :said_bye {
      every each in @ends { each.outgoing.is_delivered() }
    }
  }

  claim @ends[0].outgoing.reserve == @ends[1].outgoing.reserve
  claim every method except [end, incoming, rebalance] {
    @loan() == (old self).loan() and @reserved() == (old self).reserved()
  }

  claim every method except [end, incoming] { @seen_by(:opener).keeps((old self).seen_by(:opener)) }

  // Nothing but a message can count as a `quit`.
  claim every method except [end, incoming, handle] {
    every side: Side {
      if @end(side).presence is :quit { (old self).end(side).presence is :quit }
    }
  }

  // An end never goes back to an older connection.
  claim every method except [end, incoming] {
    every side: Side {
      if (old self).end(side).holder is some(was) { @end(side).holder is some(now) and now >= was }
    }
  }

  // Nor does the invitation.
  claim every method except [end, incoming] {
    if old @joined_on is some(was) { @joined_on is some(now) and now >= was }
  }

pub fn Session.new(
  source: u64,
  take token: Token,
  take invitation: Token,
  reserve: Memory,
  now: MonotonicTime,
) -> Session {
  claim result.seen_by(:opener) == rules.opened(source, token, invitation, reserve, now)

  end = End { presence: :away(now), outgoing: Stream(reserve) }
  Session { source, invitation, ends: [End { ..end, token }, end] }
}

pub spec fn Session.seen_by(self, side: Side) -> View {
  (me, peer) = if side is :opener { (@ends[0], @ends[1]) } else { (@ends[1], @ends[0]) }
  View {
    side,
    source: @source,
    invitation: @invitation,
    joined_on: @joined_on,
    me: me.party(),
    peer: peer.party(),
  }
}

// The end that `token` was given to.
pub spec fn Session.owner_of(self, token: Token) -> Side? {
  if @ends[0].token == token { :opener } else if @ends[1].token == token { :joiner } else { none }
}

spec fn End.party(self) -> Party {
  Party {
    presence: @presence,
    token: @token,
    holder: @holder,
    outgoing: @outgoing.flow(),
    is_owed_ack: @is_owed_ack,
    was_sent_done: @was_sent_done,
  }
}

fn Session.end(self, side: Side) -> edit End { @ends[Int(side)] }

fn Session.incoming(self, side: Side) -> edit Stream { @end(side.other()).outgoing }

pub fn Session.is_held_by(self, seat: Seat) -> Bool {
  claim result == (@seen_by(seat.side).me.holder == seat.connection)

  @end(seat.side).holder == seat.connection
}

// Gives the second end its token. The answer may be lost on the way, so an invitation works until
// that end first resumes, and only the latest token counts.
pub fn Session.join(edit self, invitation: Token, take token: Token, connection: ConnectionNumber)
    fails Refusal {
  spec was = (old self).seen_by(:joiner)
  claim if was.join_refusal(invitation, connection) is some(why) {
    fails why and identical(self, old self)
  } else {
    succeeds and @seen_by(:joiner) == was.after_join(token, connection)
  }

  if not @invitation.matches(invitation) or @end(:joiner).holder is not none { fail :unknown_token }

  // A join that was held up on an old connection mustn't cancel the token that a newer one got.
  if @joined_on is some(newest) and connection < newest { fail :replaced }
  @joined_on = connection
  @end(:joiner).token = token
}

fn End.accepts(self, token: Token) -> Bool {
  claim result == (@token == token)

  @token is some(own) and own.matches(token)
}

fn End.yields_to(self, connection: ConnectionNumber) -> Bool {
  if @holder is some(holder) { connection > holder } else { true }
}

fn Session.side_for(self, token: Token) -> Side? {
  if @end(:opener).accepts(token) { return :opener }
  if @end(:joiner).accepts(token) { :joiner } else { none }
}

// Hands an end to `connection`, whose caller has received everything before `position`.
pub fn Session.resume(edit self, token: Token, position: Size, connection: ConnectionNumber) -> Seat
    fails Refusal {
  // A refusal does no harm. In particular, it doesn't unseat the connection that's in place.
  claim if fails { identical(self, old self) }
  claim if (old self).owner_of(token) is some(owner) {
    was = (old self).seen_by(owner)
    if was.resume_refusal(position, connection) is some(why) {
      fails why
    } else {
      succeeds
        and result == Seat { session: token.session, side: owner, connection }
        and @seen_by(owner) == was.after_resume(position, connection)
    }
  } else {
    fails :unknown_token
  }

  side = @side_for(token) else fail :unknown_token

  // A resume that was held up on an old connection mustn't unseat the caller's newer one.
  if not @end(side).yields_to(connection) { fail :replaced }
  @incoming(side).resume_from(position)
  @end(side).outgoing.withdraw_promise()
  @end(side).holder = connection
  @end(side).presence = :connected
  @end(side).was_sent_done = false
  Seat { session: token.session, side, connection }
}

// Notes that a connection has ended.
pub fn Session.leave(edit self, seat: Seat, now: MonotonicTime) {
  claim @seen_by(seat.side) == (old self).seen_by(seat.side).after_leave(seat.connection, now)
  claim if (old self).end(seat.side).holder != seat.connection { identical(self, old self) }

  if not @is_held_by(seat) { return }
  edit end = @end(seat.side)
  end.outgoing.withdraw_promise()
  if end.presence is :connected { end.presence = :away(now) }
}

// An end that stays away loses its session, but not while the other may still want what it sent.
pub fn Session.has_expired(self, now: MonotonicTime, max_absence: Duration) -> Bool {
  claim result == @seen_by(:opener).has_expired(now, max_absence)

  has_an_end_quit = @ends.any(end => end.presence is :quit)
  @ends.all(end => end.is_gone(now, max_absence))
    or @ends.any(
      end => end.is_gone(now, max_absence) and (has_an_end_quit or end.outgoing.is_acknowledged())
    )
}

fn End.is_gone(self, now: MonotonicTime, max_absence: Duration) -> Bool {
  @presence is :away(since) and now - since >= max_absence
}

pub fn Session.loan(self) -> Size { @end(:opener).outgoing.loan + @end(:joiner).outgoing.loan }

// Other claims count on `loan`, so it's checked against the ends themselves.
pub proof fn loan_is_both_streams(session: Session) {
  claim session.loan() == session.ends[0].outgoing.loan + session.ends[1].outgoing.loan
}

pub spec fn Session.reserved(self) -> Int {
  @end(:opener).outgoing.reserve + @end(:joiner).outgoing.reserve
}

// Whether each stream may use the whole of its reserve, and has borrowed no more than it needs.
pub spec fn Session.is_settled(self) -> Bool { @ends[0].is_settled() and @ends[1].is_settled() }

spec fn End.is_settled(self) -> Bool {
  flow = @outgoing.flow()
  flow.limit >= flow.fair_limit(0) and @outgoing.loan == flow.loan()
}

pub spec fn Session.held(self) -> Int {
  claim result <= @reserved() + @loan()

  @end(:opener).outgoing.held() + @end(:joiner).outgoing.held()
}

// `available` is the part of the pool that no other session has borrowed.
pub fn Session.rebalance(edit self, available: Memory) {
  require @loan() <= available
  claim @loan() <= available and @reserved() == (old self).reserved() and @is_settled()
  claim every side: Side {
    @seen_by(side) == (old self).seen_by(side).after_borrowing(available)
      and @seen_by(side).has_its_share(available)
  }

  // The opener's share depends on the joiner's loan, so that has to be up to date first.
  @end(:joiner).outgoing.repay()
  @end(:opener).rebalance(available - @end(:joiner).outgoing.loan)
  @end(:joiner).rebalance(available - @end(:opener).outgoing.loan)
}

fn End.rebalance(edit self, available: Memory) {
  require @outgoing.loan <= available
  claim @party() == (old self).party().after_borrowing(available)
  claim @outgoing.loan == @outgoing.flow().loan() <= available

  limit = @outgoing.limit
  @outgoing.rebalance(available)
  if @outgoing.limit > limit { @is_owed_ack = true }
}

// Returns what an `ack` or a `resumed` has to say, so that the end is no longer owed one.
pub fn Session.report_progress(edit self, side: Side) -> Progress {
  claim @seen_by(side) == (old self).seen_by(side).after_report()
  claim @seen_by(side).is_reported_by(result) and @is_settled() == (old self).is_settled()

  edit end = @end(side)
  end.is_owed_ack = false
  Progress { received: end.outgoing.received(), limit: end.outgoing.limit }
}

// Whether each end has confirmed all of the other's stream.
pub fn Session.is_done(self) -> Bool {
  claim result == @seen_by(:opener).is_done()

  @end(:opener).outgoing.is_delivered() and @end(:joiner).outgoing.is_delivered()
}

// Whether it can be freed. Until both ends know that it's done, one may come back to ask. And an
// end that quits doesn't take back what the relay has accepted from it.
pub fn Session.is_over(self) -> Bool {
  claim result == @seen_by(:opener).is_over()
  claim if result {
    every side: Side { @seen_by(side).can_go_harmlessly() }
  }

  @ends.all(end => end.presence is :said_bye | :quit)
    or (not @is_done()
      and @ends.any(end => end.presence is :quit and end.outgoing.is_acknowledged()))
}

// The connection that's left in a session that's over or has expired, if there is one.
pub fn Session.last_connection(self) -> ConnectionNumber? {
  claim every side: Side {
    view = @seen_by(side)
    if view.me.presence is :connected and view.peer.presence is not :connected {
      result == view.me.holder
    }
  }

  if @end(:opener).presence is :connected { return @end(:opener).holder }
  if @end(:joiner).presence is :connected { @end(:joiner).holder } else { none }
}

pub fn Session.handle(edit self, seat: Seat, message: Message) fails Refusal {
  spec was = (old self).seen_by(seat.side)
  claim if was.message_refusal(seat.connection, message) is some(why) {
    fails why
  } else {
    succeeds
  }

  claim if succeeds { @seen_by(seat.side) == was.after_message(message) }
  claim if @is_over() {
    (old self).seen_by(:opener).is_done() or @ends.any(end => end.presence is :quit)
  }

  // Only an end's own `quit` makes it quit, and only its own `end` ends its stream.
  claim every side: Side {
    (before, after) = ((old self).end(side), @end(side))
    (after.presence is not :quit
        or before.presence is :quit
        or (side == seat.side and message is :quit))
      and (after.outgoing.is_ended == before.outgoing.is_ended
        or (side == seat.side and message is :segment(:end(_))))
  }

  // A connection that has been replaced can change nothing.
  claim if (old self).end(seat.side).holder != seat.connection { fails }
  claim if fails { identical(self, old self) }

  // Bytes join their own sender's stream, and nothing else adds to either stream.
  claim @incoming(seat.side).history() == (old self).incoming(seat.side).history()
  claim if succeeds {
    before = (old self).end(seat.side).outgoing.history()
    @end(seat.side).outgoing.history() == match message {
      :segment(:data(at, bytes)) => before + bytes[min(before.size - at, bytes.size)..]
      else => before
    }
  }

  if not @is_held_by(seat) { fail :replaced }
  match message {
    :segment(segment) => @end(seat.side).write(segment)
    :ack(position) => @incoming(seat.side).acknowledge(position)
    :want(position) => @end(seat.side).outgoing.want(position)
    :ping => @end(seat.side).is_owed_ack = true
    :bye if @is_done() => @end(seat.side).presence = :said_bye
    :bye => fail :not_done
    :quit => {
      @end(seat.side).presence = :quit
      @end(seat.side).token = none
      @incoming(seat.side).discard()
    }
  }

  // If the end that's left were paused, a service behind it might never read the quitter's bytes.
  if @end(seat.side.other()).presence is :quit { @end(seat.side).outgoing.discard() }
}

fn End.write(edit self, segment: Segment) fails Refusal {
  match segment {
    :data(at, bytes) => @outgoing.write(at, bytes)
    :end(at) => @outgoing.write_end(at)
  }

  @is_owed_ack = true
}

// Returns what a connection is to be sent next. It's worked out from the state and never queued,
// so a caller that doesn't read costs no more memory.
pub fn Session.next_replies(edit self, seat: Seat) -> List<Reply> {
  spec was = (old self).seen_by(seat.side)
  claim if was.me.holder == seat.connection {
    was.is_due(result) and @seen_by(seat.side) == was.after_replies()
  }

  // A connection that has been replaced can take nothing that's meant for its successor.
  claim if (old self).end(seat.side).holder != seat.connection {
    result.is_empty() and identical(self, old self)
  }

  // An end is only sent the next part of the other's stream, and is only told `done` when it is.
  claim every reply in result {
    incoming = (old self).incoming(seat.side)
    match reply {
      :segment(:data(at, bytes)) =>
        at == incoming.cursor and appears_at(incoming.history(), bytes, at)
      :segment(:end(at)) => incoming.is_ended and at == incoming.cursor == incoming.history().size
      :done => @is_done()
      else => reply is :ack(_)
    }
  }

  // No part is passed over without being sent.
  claim @incoming(seat.side).cursor - (old self).incoming(seat.side).cursor
    == result.sum(reply => positions_in(reply))

  if not @is_held_by(seat) { return [] }
  var replies = List<Reply>()
  if @end(seat.side).is_owed_ack { replies.push(:ack(@report_progress(seat.side))) }

  if @incoming(seat.side).next_segment() is some(segment) { replies.push(:segment(segment)) }

  if @is_done() and not replace(edit @end(seat.side).was_sent_done, true) { replies.push(:done) }
  replies
}

spec fn positions_in(reply: Reply) -> Int {
  match reply {
    :segment(:data(_, bytes)) => bytes.size
    :segment(:end(_)) => 1
    else => 0
  }
}
