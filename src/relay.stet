// The sessions that all connections share.
//
// These methods edit the state in place, so a panic in one would end every session.
must only panic explicitly

import ./refusal { Refusal }
import ./session { Session }
import ./token { SessionId, Token }

pub shared port Sessions = Relay { open }

pub data Limits { max_sessions: Size, max_sessions_per_address: Size }

pub type Relay { limits: Limits, sessions: Map<SessionId, Session> = Map(), opened_count: Int = 0 }
  claim @sessions.size <= @limits.max_sessions

pub fn Relay.new(limits: Limits) -> Relay { Relay { limits } }

// Starts a session. Returns the caller's token, and an invitation for the other end.
pub fn Relay.open(edit self, source: u64) -> (Token, Token) fails Refusal {
  from_source = @sessions.count((_, session) => session.source == source)
  if @sessions.size >= @limits.max_sessions or from_source >= @limits.max_sessions_per_address {
    fail :too_many_sessions
  }

  @opened_count += 1
  id = SessionId(@opened_count)
  token = Token.random(id)
  invitation = Token.random(id)
  @sessions[id] = Session(source, token, invitation)
  (token, invitation)
}
