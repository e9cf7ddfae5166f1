// Why the relay turns a request down. The caller is sent the case's name and is disconnected, and
// its session stays as it was.
pub type Refusal = bad_request | too_many_sessions
