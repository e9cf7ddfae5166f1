// Why the relay hangs up on a caller, who is sent the case's name. `expired` and `abandoned` say
// that its session has gone. After any other, the session is as it was.
pub type Refusal =
  | bad_request  // It isn't part of the protocol, or not at this point.
  | busy         // There's no room for this connection, which hasn't resumed.
  | too_many_sessions
  | unknown_token
  | replaced      // A newer connection has joined, or has taken this end over.
  | expired       // The other end stayed away for too long.
  | abandoned     // The other end has quit.
  | bad_position  // The stream can't be where the caller says it is.
  | over_limit    // The bytes go further than the sender may send.
  | not_done      // A caller may only say `bye` once both streams have been delivered.
