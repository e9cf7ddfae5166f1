// The protocol's lines, as README.md describes them.
import ./refusal { Refusal }
import ./stream { Segment, max_data_size }
import ./token { Token }

pub const max_line_size = 128

// What a caller may say until it has resumed an end.
pub type Greeting = open | join(invitation: Token) | resume(token: Token, position: Size)

// What it may say after that.
pub type Message = segment(Segment) | ack(position: Size) | want(position: Size) | ping | bye | quit

// How much of a caller's own stream the relay has, and how far the caller may send.
pub data Progress { received: Size, limit: Size }

pub type Reply =
  | opened(token: Token, invitation: Token)
  | joined(Token)
  | resumed(Progress)
  | segment(Segment)
  | ack(Progress)
  | done
  | error(Refusal)

// A client passes tokens on without looking inside. This keeps one from breaking up its line.
pub type Word = Text where is_word(it), "has to be one word"

// A reply's line, as a client reads it. The bytes that follow `data` are read as they arrive.
pub type ReplyLine =
  | opened(token: Word, invitation: Word)
  | joined(Word)
  | resumed(Progress)
  | data(at: Size, size: Size)
  | end(at: Size)
  | ack(Progress)
  | done
  | error(Refusal)

// What a relay can send a client that the protocol rules out.
pub table Violation   | description: LogLine {
  bad_line            | "a line that isn't part of the protocol"
  out_of_turn         | "a reply out of turn"
  impossible_progress | "an impossible position or limit"
  misplaced_data      | "bytes that aren't the next of the stream"
  misplaced_end       | "an end marker that isn't after the last byte"
}

pub fn parse_greeting(line: [u8]) -> Greeting fails Refusal {
  claim if succeeds { is_greeting(line.utf8_lossy().bytes.word_list(), result) }

  match line.utf8_lossy().words().list() {
    ["open"] => :open
    ["join", invitation] => :join(parse_token(invitation))
    ["resume", token, position] => :resume(parse_token(token), parse_number(position))
    else => fail :bad_request
  }
}

// `read_bytes` fetches the bytes that follow a `data` line.
pub fn parse_message<E>(line: [u8], read_bytes: fn(Size) -> List<u8> fails E) -> Message
    fails Refusal | E {
  claim if succeeds { is_message(line.utf8_lossy().bytes.word_list(), result) }

  match line.utf8_lossy().words().list() {
    ["data", at, size] => :segment(:data(parse_number(at), read_bytes(parse_data_size(size))))
    ["end", at] => :segment(:end(parse_number(at)))
    ["ack", position] => :ack(parse_number(position))
    ["want", position] => :want(parse_number(position))
    ["ping"] => :ping
    ["bye"] => :bye
    ["quit"] if line.ends_with("quit") => :quit  // Not even a space may follow it.
    else => fail Refusal.bad_request
  }
}

pub fn parse_reply(line: [u8]) -> ReplyLine fails Violation {
  parse_reply_words(line.utf8_lossy().words().list()) catch _ { fail :bad_line }
}

fn parse_reply_words(words: [Str]) -> ReplyLine fails Refusal {
  match words {
    ["opened", token, invitation] => :opened(parse_word(token), parse_word(invitation))
    ["joined", token] => :joined(parse_word(token))
    ["resumed", received, limit] => :resumed(parse_progress(received, limit))
    ["data", at, size] => :data(parse_number(at), parse_data_size(size))
    ["end", at] => :end(parse_number(at))
    ["ack", received, limit] => :ack(parse_progress(received, limit))
    ["done"] => :done
    ["error", reason] => :error(Refusal.from_name(reason) else fail :bad_request)
    else => fail :bad_request
  }
}

fn parse_progress(received: Str, limit: Str) -> Progress fails Refusal {
  Progress { received: parse_number(received), limit: parse_number(limit) }
}

fn parse_word(word: Str) -> Word fails Refusal { Word.of(word) else fail :bad_request }

fn is_word(text: Str) -> Bool {
  not text.is_empty() and text.bytes.all(byte => byte is '!'..='~')
}

fn parse_token(word: Str) -> Token fails Refusal { Token.parse(word) else fail :unknown_token }

fn parse_number(word: Str) -> Size fails Refusal {
  Size.of(word.parse_digits(10) else fail :bad_request) else fail :bad_request
}

fn parse_data_size(word: Str) -> Size fails Refusal {
  size = parse_number(word)
  if size > max_data_size { fail :bad_request }
  size
}

pub fn encode(reply: Reply) -> List<u8> {
  claim match reply {
    :segment(:data(at, bytes)) => result == with_numbers("data ", at, bytes.size) + bytes
    :segment(:end(at)) => result == "end ".bytes + signed_decimal(at) + ['\n']
    :ack(progress) => result == with_numbers("ack ", progress.received, progress.limit)
    :resumed(progress) => result == with_numbers("resumed ", progress.received, progress.limit)
    :done => result == "done\n"
    :opened(_, _) | :joined(_) | :error(_) => true
  }

  match reply {
    :opened(token, invitation) => line("opened {token.encode()} {invitation.encode()}")
    :joined(token) => line("joined {token.encode()}")
    :resumed(progress) => line("resumed {progress.received} {progress.limit}")
    :segment(:data(at, bytes)) => line("data {at} {bytes.size}") + bytes
    :segment(:end(at)) => line("end {at}")
    :ack(progress) => line("ack {progress.received} {progress.limit}")
    :done => line("done")
    :error(refusal) => line("error {refusal.name}")
  }
}

pub fn encode_message(message: Message) -> List<u8> {
  match message {
    :segment(segment) => encode(:segment(segment))
    :ack(position) => line("ack {position}")
    :want(position) => line("want {position}")
    :ping => line("ping")
    :bye => line("bye")
    :quit => line("quit")
  }
}

fn line(text: Str) -> List<u8> { concat([text, "\n"]) }

spec fn with_numbers(start: [u8], first: Int, second: Int) -> [u8] {
  start + signed_decimal(first) + [' '] + signed_decimal(second) + ['\n']
}

// Whether the words of a line say this. They leave out which token it is.
spec fn is_greeting(words: [List<u8>], greeting: Greeting) -> Bool {
  match greeting {
    :open => words is ["open"]
    :join(_) => words is ["join", _]
    :resume(_, position) =>
      words is ["resume", _, number] and position == value_of_digits(number, 10)
  }
}

// Whether the words of a line say this. They leave out the bytes that follow `data`.
spec fn is_message(words: [List<u8>], message: Message) -> Bool {
  match message {
    :segment(:data(at, _)) => words is ["data", number, _] and at == value_of_digits(number, 10)
    :segment(:end(at)) => words is ["end", number] and at == value_of_digits(number, 10)
    :ack(position) => words is ["ack", number] and position == value_of_digits(number, 10)
    :want(position) => words is ["want", number] and position == value_of_digits(number, 10)
    :ping => words is ["ping"]
    :bye => words is ["bye"]
    :quit => words is ["quit"]
  }
}
