import ./token { SessionId }

// Parses a line, given the bytes that follow it.
fn parsed(line: Str, following: [u8] = []) -> Message {
  parse_message(line, size => copy following[..size])
}

test "every message is read as it was written" (position: Size, bytes: List<u8>) {
  expect parsed("data {position} {bytes.size}", bytes + "ping\n".bytes)
    == :segment(:data(position, bytes))
  expect parsed("end {position}") == :segment(:end(position))
  expect parsed("ack {position}") == :ack(position)
  expect parsed("want {position}") == :want(position)
  expect parsed("ping") == :ping and parsed("bye") == :bye and parsed("quit") == :quit
}

test "the tokens that the relay writes can be used as they are" (id: Size, position: Size) {
  (token, invitation) = (Token.random(SessionId(id)), Token.random(SessionId(id)))
  opened = encode(:opened(token, invitation)).utf8_lossy()
  ["opened", first, second] = opened.words().list() else panic("that isn't an `opened` line")
  expect parse_greeting("resume {first} {position}") == :resume(token, position)
  expect parse_greeting("join {second}") == :join(invitation)
  expect encode(:joined(token)) == "joined {first}\n"
}

test "data may have from 0 to 65536 bytes" {
  bytes = List.filled(each(0, 65_536), u8(7))
  expect parsed("data 0 {bytes.size}", bytes) == :segment(:data(0, bytes))
}

expect parsed(
  each("", "data 0", "data 0 65537", "end", "ack +1", "ack 1 2", "want 1.0", "PING")
) fails :bad_request

test "the relay reads what a client writes" (message: Message) {
  encoded = encode_message(message)
  (first, following) = encoded.cut('\n')
  expect following is some(bytes) and parsed(first.utf8_lossy(), bytes) == message
}

fn read_back(reply: Reply) -> ReplyLine { parse_reply(encode(reply).cut('\n').0) }

test "a client reads what the relay writes" (progress: Progress, at: Size, refusal: Refusal) {
  (token, invitation) = (Token.random(SessionId(1)), Token.random(SessionId(1)))
  expect read_back(:opened(token, invitation)) == :opened(token.encode(), invitation.encode())
  expect read_back(:joined(token)) == :joined(token.encode())
  expect read_back(:resumed(progress)) == :resumed(progress)
  expect read_back(:segment(:data(at, "a\nb"))) == :data(at, 3)
  expect read_back(:segment(:end(at))) == :end(at)
  expect read_back(:ack(progress)) == :ack(progress)
  expect read_back(:done) == :done
  expect read_back(:error(refusal)) == :error(refusal)
}

expect parse_reply(
  each("", "data 0 65537", "ack 1", "end -1", "done 1", "error", "error new", "joined a\0")
) fails :bad_line
