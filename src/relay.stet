// The sessions that all connections share.
//
// These methods edit the state in place, so a panic in one would end every session.
must only panic explicitly

import tasks
import ./limits { Limits, Memory }
import ./refusal { Refusal }
import ./rules { View }
import ./session { ConnectionNumber, Seat, Session, Side }
import ./token { SessionId, Token }
import ./wire { Message, Progress, Reply }

const session_changed = tasks.Notify.new()

pub shared port Sessions = Relay {
  number_connection,
  open,
  join,
  resume,
  is_seated,
  why_unseated,
  handle,
  next_replies,
  leave,
  expire,
}

pub type Relay {
  limits: Limits,
  sessions: Map<SessionId, Session> = Map(),
  lent: Memory = 0,
  opened_count: Int = 0,
  connection_count: Int = 0,

  // What to tell each connection that was seated when its session went. It's kept until that
  // leaves.
  farewells: Map<ConnectionNumber, Refusal> = Map(),
}
  claim @sessions.size <= @limits.max_sessions
  // Both ends of every session can be connected, with room left for a takeover.
  claim @sessions.size == 0 or 2 * @sessions.size < @limits.connections
  claim every id, _ in @sessions { Int(id) <= @opened_count }
  claim every _, session in @sessions { session.reserved() == 2 * @limits.reserve() }
  claim @lent == @sessions.values().sum(session => session.loan()) <= @limits.pool()
  // Whatever the other sessions do, each stream has room for its reserve.
  claim every _, session in @sessions { session.is_settled() }

  // The limits never change, and no number is given out twice.
  claim every method {
    @limits == old @limits
      and @opened_count >= old @opened_count
      and @connection_count >= old @connection_count
  }

  // These hold whatever the rules say, and for any method that's added later. No stream loses a
  // byte, and a session only goes in a method whose own claims say that nobody is harmed.
  claim every method except [expire] {
    every id, session in old @sessions {
      if @seen_by(id, :opener) is some(now) { now.keeps(session.seen_by(:opener)) }
    }
  }

  claim every method except [expire, handle, resume, finish_request, free] {
    every id, _ in old @sessions { @sessions.has(id) }
  }

  // A session's connections are woken whenever it changes in a way that they may need to hear of.
  claim every method except [join, next_replies] {
    every id, session in old @sessions {
      identical(@sessions.get(id), session) or announce(id) called
    }
  }

// Whether every session but one is just as it was, and no other has come or gone.
spec fn Relay.differs_only_in(self, id: SessionId, was: Relay) -> Bool {
  every other: SessionId {
    other == id or identical(@sessions.get(other), was.sessions.get(other))
  }
}

spec fn Relay.seen_by(self, id: SessionId, side: Side) -> View? {
  if @sessions.get(id) is some(session) { session.seen_by(side) } else { none }
}

// Whether any end that was connected when this session went is to be given this reason.
spec fn Relay.will_tell(self, gone: View, reason: Refusal) -> Bool {
  every end in [gone.me, gone.peer] {
    if end.presence is :connected and end.holder is some(holder) {
      @farewells.get(holder) == reason
    }
  }
}

// The part of the pool that no other session has borrowed.
spec fn Relay.left_for(self, session: Session) -> Int { @limits.pool() - @lent + session.loan() }

pub proof fn holds_no_more_than_its_memory(relay: Relay) {
  claim relay.sessions.values().sum(session => session.held()) <= relay.limits.memory

  held_is_covered(relay.sessions.values(), 2 * relay.limits.reserve())
}

proof fn held_is_covered(sessions: [Session], reserved: Int) {
  require every session in sessions { session.reserved() == reserved }
  claim sessions.sum(session => session.held())
    <= sessions.size * reserved + sessions.sum(session => session.loan())

  if not sessions.is_empty() { held_is_covered(sessions[..sessions.size - 1], reserved) }
}

pub fn Relay.new(limits: Limits) -> Relay {
  claim result.limits == limits and result.sessions.size == 0

  Relay { limits }
}

// What a connection waits on, to hear of any change to its session.
pub fn changes_to(id: SessionId) -> tasks.Notify { session_changed.derive(Int(id)) }

fn announce(id: SessionId) { changes_to(id).wake_all() }

pub fn Relay.number_connection(edit self) -> ConnectionNumber {
  claim result == @connection_count > old @connection_count
  claim identical(@sessions, old @sessions)

  @connection_count += 1
  @connection_count
}

// Starts a session. Returns the caller's token, and an invitation for the other end.
pub fn Relay.open(edit self, source: u64) -> (Token, Token) fails Refusal {
  spec opened_by_source = (old @sessions).values().count(session => session.source == source)
  claim if old @sessions.size < @limits.sessions_that_fit()
      and opened_by_source < @limits.max_sessions_per_address {
    succeeds
  } else {
    fails :too_many_sessions and identical(self, old self)
  }

  claim if succeeds {
    id = result.0.session
    result.1.session == id
      and not (old @sessions).has(id)
      and @differs_only_in(id, old self)
      and any Clock.monotonic() returned now {
        @seen_by(id, :opener) == rules.opened(source, result.0, result.1, @limits.reserve(), now)
      }
  }

  // The token and the invitation are drawn separately.
  claim if succeeds {
    Token.random.calls.map(call => call.result) == [some(result.0), some(result.1)]
  }

  from_source = @sessions.count((_, session) => session.source == source)
  if @sessions.size >= @limits.sessions_that_fit()
      or from_source >= @limits.max_sessions_per_address {
    fail :too_many_sessions
  }

  @opened_count += 1
  id = SessionId(@opened_count)
  token = Token.random(id)
  invitation = Token.random(id)
  @sessions[id] = Session(source, token, invitation, @limits.reserve(), Clock.monotonic())
  (token, invitation)
}

// Trades an invitation for the second end's token.
pub fn Relay.join(edit self, invitation: Token, connection: ConnectionNumber) -> Token
    fails Refusal {
  claim @differs_only_in(invitation.session, old self)
  claim if fails { identical(self, old self) }
  claim if (old self).seen_by(invitation.session, :joiner) is some(was) {
    if was.join_refusal(invitation, connection) is some(why) {
      fails why
    } else {
      succeeds
        and result.session == invitation.session
        and @seen_by(invitation.session, :joiner) == was.after_join(result, connection)
    }
  } else {
    fails :unknown_token
  }

  claim if succeeds {
    any Token.random(_) returned drawn { drawn == result }
  }

  edit session = @sessions.get(invitation.session) else fail :unknown_token
  token = Token.random(invitation.session)
  session.join(invitation, token, connection)
  token
}

// Seats a connection, and returns where its own stream stands.
pub fn Relay.resume(
  edit self,
  token: Token,
  position: Size,
  connection: ConnectionNumber,
) -> (Seat, Progress) fails Refusal {
  claim if fails { identical(self, old self) }
  claim @differs_only_in(token.session, old self)
  claim if (old @sessions).get(token.session) is some(session)
      and session.owner_of(token) is some(side) {
    was = session.seen_by(side)
    if was.resume_refusal(position, connection) is some(why) {
      fails why
    } else {
      next = was.after_resume(position, connection).after_borrowing((old self).left_for(session))
      succeeds
        and (result.0.session, result.0.side, result.0.connection)
          == (token.session, side, connection)
        and next.is_reported_by(result.1)
        and if next.is_over() {
          not @sessions.has(token.session)
        } else {
          @seen_by(token.session, side) == next.after_report()
        }
    }
  } else {
    fails :unknown_token
  }

  claim if (old @sessions).get(token.session) is some(session)
      and not @sessions.has(token.session) {
    session.owner_of(token) is some(side)
      and session.seen_by(side).after_resume(position, connection).can_go_harmlessly()
      and @farewells.get(connection) is some(:abandoned)
  }

  edit session = @sessions.get(token.session) else fail :unknown_token
  seat = session.resume(token, position, connection)
  prove if session.is_over() { session.seen_by(seat.side).can_go_harmlessly() }
  settle(edit session, edit @lent, @limits.pool())
  progress = session.report_progress(seat.side)
  @finish_request(seat.session)
  (seat, progress)
}

pub fn Relay.is_seated(self, seat: Seat) -> Bool {
  claim result
    == (@seen_by(seat.session, seat.side) is some(view) and view.me.holder == seat.connection)

  @sessions.get(seat.session) is some(session) and session.is_held_by(seat)
}

pub fn Relay.why_unseated(self, seat: Seat) -> Refusal {
  @farewells.get(seat.connection) else :replaced
}

pub fn Relay.handle(edit self, seat: Seat, message: Message) fails Refusal {
  claim if not (old self).is_seated(seat) { fails }
  claim if fails { identical(self, old self) }
  claim @differs_only_in(seat.session, old self)
  claim if (old @sessions).get(seat.session) is some(session) {
    was = session.seen_by(seat.side)
    if was.message_refusal(seat.connection, message) is some(why) {
      fails why
    } else {
      next = was.after_message(message).after_borrowing((old self).left_for(session))
      succeeds
        and if next.is_over() {
          not @sessions.has(seat.session)
        } else {
          @seen_by(seat.session, seat.side) == next
        }
    }
  } else {
    why = @farewells.get(seat.connection) else :replaced
    fails why
  }

  claim if (old self).seen_by(seat.session, seat.side) is some(was)
      and not @sessions.has(seat.session) {
    final = was.after_message(message)
    final.can_go_harmlessly() and @will_tell(final, :abandoned)
  }

  edit session = @sessions.get(seat.session) else fail @why_unseated(seat)
  session.handle(seat, message)
  prove if session.is_over() { session.seen_by(seat.side).can_go_harmlessly() }
  settle(edit session, edit @lent, @limits.pool())
  @finish_request(seat.session)
}

// Wakes a session's connections, and frees it if it's over.
fn Relay.finish_request(edit self, id: SessionId) {
  claim announce(id) called and @differs_only_in(id, old self)
  claim if (old @sessions).get(id) is some(session) and session.is_over() {
    not @sessions.has(id) and every side: Side { @will_tell(session.seen_by(side), :abandoned) }
  } else {
    identical(self, old self)
  }

  if @sessions.get(id) is some(session) and session.is_over() {
    @free(id, :abandoned)
  } else {
    announce(id)
  }
}

// Removes a session and repays its loan. Any connection that's left in it is woken, to be told why.
fn Relay.free(edit self, id: SessionId, reason: Refusal) {
  proved require @sessions.has(id)
  claim announce(id) called and not @sessions.has(id) and @differs_only_in(id, old self)
  claim every connection: ConnectionNumber {
    is_left = (old @sessions)[id].last_connection() == connection
    @farewells.get(connection) == if is_left { reason } else { (old @farewells).get(connection) }
  }

  session = @sessions[id]
  if session.last_connection() is some(connection) { @farewells[connection] = reason }
  @lent -= session.loan()
  @sessions.swap_remove(id)
  announce(id)
}

// Returns none if there's nothing to send.
pub fn Relay.next_replies(edit self, seat: Seat) -> List<Reply>? {
  claim @differs_only_in(seat.session, old self)
  claim result is not some([])
  claim if (old self).seen_by(seat.session, seat.side) is some(was)
      and was.me.holder == seat.connection {
    was.is_due(result else []) and @seen_by(seat.session, seat.side) == was.after_replies()
  } else {
    result is none and identical(self, old self)
  }

  edit session = @sessions.get(seat.session) else return none
  replies = session.next_replies(seat)
  if replies.is_empty() { none } else { replies }
}

pub fn Relay.leave(edit self, seat: Seat) {
  claim @differs_only_in(seat.session, old self)
  claim if (old @sessions).get(seat.session) is some(session) {
    any Clock.monotonic() returned now {
      left = session.seen_by(seat.side).after_leave(seat.connection, now)
      @seen_by(seat.session, seat.side) == left.after_borrowing((old self).left_for(session))
    }
  } else {
    identical(self, Relay { ..old self, farewells: @farewells })
  }

  claim every other: ConnectionNumber {
    @farewells.get(other)
      == if other == seat.connection { none } else { (old @farewells).get(other) }
  }

  @farewells.swap_remove(seat.connection)
  edit session = @sessions.get(seat.session) else return
  session.leave(seat, Clock.monotonic())
  settle(edit session, edit @lent, @limits.pool())
  announce(seat.session)
}

// Forgets each session that has expired.
pub fn Relay.expire(edit self, now: MonotonicTime) {
  claim every id, session in old @sessions {
    @sessions.has(id) != session.seen_by(:opener).has_expired(now, @limits.max_absence)
  }

  // What the relay has acknowledged is only dropped if its receiver has stayed away.
  claim every id, session in old @sessions {
    every side: Side {
      if session.seen_by(side).is_still_owed(now, @limits.max_absence) { @sessions.has(id) }
    }
  }

  claim every id, session in @sessions { identical((old @sessions).get(id), session) }
  claim every id, session in old @sessions {
    if not @sessions.has(id) and session.last_connection() is some(connection) {
      @farewells.get(connection) is some(:expired)
    }
  }

  expired = @find_expired(now)
  for id in expired {
    invariant every each: SessionId {
      @sessions.has(each)
        == ((old @sessions).has(each) and (_rest.has(each) or not expired.has(each)))
    }

    invariant every each, session in @sessions { identical((old @sessions).get(each), session) }
    invariant every each, _ in old @sessions { @sessions.has(each) or announce(each) called }

    invariant every each, session in old @sessions {
      if not @sessions.has(each) and session.last_connection() is some(connection) {
        @farewells.get(connection) is some(:expired)
      }
    }

    @free(id, :expired)
  }
}

fn Relay.find_expired(self, now: MonotonicTime) -> Set<SessionId> {
  claim every id in result { @sessions.has(id) }
  claim every id, session in @sessions {
    result.has(id) == session.has_expired(now, @limits.max_absence)
  }

  var expired = Set<SessionId>()
  for id, session in @sessions {
    invariant every seen, each in @sessions {
      expired.has(seen) == (not _rest.has(seen) and each.has_expired(now, @limits.max_absence))
    }

    if session.has_expired(now, @limits.max_absence) { expired.add(id) }
  }

  expired
}

// Lets a session that has changed borrow from the pool, or repay it.
fn settle(edit session: Session, edit lent: Memory, pool: Memory) {
  require session.loan() <= lent <= pool
  claim lent <= pool and lent - session.loan() == old lent - (old session).loan()
  claim session.reserved() == (old session).reserved() and session.is_settled()
  claim session.seen_by(:opener).keeps((old session).seen_by(:opener))
  claim session.is_over() == (old session).is_over()
  claim every side: Side {
    session.seen_by(side)
      == (old session).seen_by(side).after_borrowing(pool - old lent + (old session).loan())
  }

  lent_to_others = lent - session.loan()
  session.rebalance(pool - lent_to_others)
  lent = lent_to_others + session.loan()
}
