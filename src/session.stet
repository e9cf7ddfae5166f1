// One pipe, and the two ends that may use it.
import ./token { Token }

pub type Session {
  pub readonly source: u64,  // The address that opened it, whose quota it counts against.
  token: Token,
  invitation: Token,
}

pub fn Session.new(source: u64, take token: Token, take invitation: Token) -> Session {
  Session { source, token, invitation }
}
