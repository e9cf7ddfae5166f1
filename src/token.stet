// Tokens and invitations. Each names a session, and holds a secret that nobody can guess.
import codec
import sha256

const secret_size = 16

pub type SessionId = distinct Int

pub type Token { pub readonly session: SessionId, secret: List<u8> }

pub fn Token.random(session: SessionId) -> Token {
  claim result.session == session
  claim any Random.bytes(size) returned drawn { size >= 16 and result.secret == drawn }

  Token { session, secret: Random.bytes(secret_size) }
}

// Use this in place of `==`, whose timing could give the secret away.
pub fn Token.matches(self, other: Token) -> Bool {
  claim result == (self == other)

  @session == other.session and sha256.constant_time_eq(@secret, other.secret)
}

pub fn Token.encode(self) -> Text { "{Int(@session)}-{codec.hex(@secret)}" }

pub fn Token.parse(text: Str) -> Token? {
  (session, secret) = text.cut('-')
  Token {
    session: SessionId(try Int.of(try session.parse_digits(10))),
    secret: try codec.from_hex(try secret),
  }
}

test "a token reads back as itself, and matches no other" {
  token = Token.random(SessionId(7))
  expect Token.parse(token.encode()) is some(parsed) and parsed.matches(token)
  expect not Token.random(SessionId(7)).matches(token)
  expect not Token { ..token, session: SessionId(8) }.matches(token)
  expect not Token { ..token, secret: token.secret[..each(0..16)] }.matches(token)
}

expect Token.parse(each("", "7", "-ab", "x-ab", "7-xy", "18446744073709551615-ab")) is none
