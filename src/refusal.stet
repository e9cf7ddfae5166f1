// Why the relay turns a request down. The caller is sent the case's name and is disconnected, and
// its session stays as it was.
pub type Refusal =
  | bad_request  // It isn't part of the protocol, or not at this point.
  | busy         // There's no room for this connection, which hasn't resumed.
  | too_many_sessions
  | unknown_token
  | replaced      // A newer connection has joined, or has taken this end over.
  | expired       // The other end stayed away for too long.
  | abandoned     // The other end has quit.
  | bad_position  // The stream can't be where the caller says it is.
  | over_limit    // The bytes go further than the sender may send.
  | not_done      // A caller may only say `bye` once both streams have been delivered.
