// How the relay's scenes speak its protocol, on connections that they name. With the default
// settings, each stream has a reserve of 16384 bytes.
import server/scenarios { write_bytes, write_bytes_until }

pub data Tokens { ann: Text, bob: Text }

// Sends text on the named connection, which stays open, and returns what arrives within a second.
pub fn send(connection: Str, text: Str) -> Text {
  write_bytes(connection, text, 1s).bytes().utf8_lossy()
}

pub fn send_without_reading(connection: Str, text: Str) {
  _ = write_bytes_until(connection, text, 0s, _ => true)
}

pub fn receive(connection: Str) -> Text { send(connection, "") }

// Expects that the relay answers `text` with nothing but this error, and hangs up.
pub fn expect_error(connection: Str, text: Str, reason: Str) {
  reply = write_bytes(connection, text, 1s)
  expect reply.bytes().utf8_lossy() == "error {reason}\n"
  expect reply.is_closed()
}

// Returns the opener's token, and the invitation.
pub fn open(connection: Str) -> (Text, Text) {
  reply = send(connection, "open\n")
  ["opened", token, invitation] = reply.words().list() else panic("no session was opened")
  (token, invitation)
}

pub fn join(connection: Str, invitation: Str) -> Text {
  reply = send(connection, "join {invitation}\n")
  ["joined", token] = reply.words().list() else panic("the invitation was refused")
  token
}

// Opens a session, and seats its ends on the two connections.
pub fn connect_pair(ann: Str = "ann", bob: Str = "bob") -> Tokens {
  (token, invitation) = open(ann)
  tokens = Tokens { ann: token, bob: join(bob, invitation) }
  expect send(ann, "resume {tokens.ann} 0\n").starts_with("resumed 0")
  expect send(bob, "resume {tokens.bob} 0\n").starts_with("resumed 0")
  tokens
}
