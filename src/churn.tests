// Four callers in two sessions use one small relay, in a generated order, while their connections
// drop and lose what was on its way. The callers know only what README.md says.
import ./limits { Limits }
import ./relay { Relay }
import ./session { Seat }
import ./token { Token }
import ./wire { Progress, Reply }

// Each stream has a reserve of 2 bytes, and may borrow up to 4.
const tight = Limits {
  memory: 128,
  max_sessions: 16,
  max_sessions_per_address: 2,
  max_absence: 1h,
  connections: 1000,
}

// Callers 0 and 1 talk to each other, and so do 2 and 3.
const texts: [Str] = ["abcdefghijklmnopqrstuvwxyz", "0123456789", "", "XYZ"]

type Few = Int where 0 <= it <= 3

type Action =
  | send(repeated: Few, fresh: Few)
  | want
  | fetch
  | read
  | ack
  | exchange
  | reconnect(is_drop_noticed: Bool)
  | resume_wrongly
  | use_old_connections

type Caller {
  token: Token,
  seat: Seat,
  old_seats: List<Seat> = [],
  text: Text,
  sent: Size = 0,
  progress: Progress,
  in_flight: List<Reply> = [],
  received: List<u8> = [],
  has_received_end: Bool = false,
  acked: Size = 0,
  is_done: Bool = false,
}

fn Caller.new(edit relay: Relay, take token: Token, text: Str) -> Caller {
  number = relay.number_connection()
  (seat, progress) = relay.resume(token, 0, number)
  Caller { token, seat, text, progress }
}

fn Caller.position(self) -> Size {
  @received.size + if @has_received_end { 1 } else { 0 }
}

fn Caller.act(edit self, edit relay: Relay, action: Action) {
  match action {
    :send(repeated, fresh) => @send(edit relay, repeated, fresh)
    :want => relay.handle(@seat, :want(@text.size))
    :fetch => @in_flight.append(relay.next_replies(@seat) else [])
    :read => if not @in_flight.is_empty() { @read(@in_flight.remove(0)) }
    :ack => @ack(edit relay)
    :exchange => {
      @send(edit relay, 0, 3)
      @in_flight.append(relay.next_replies(@seat) else [])
      for reply in @in_flight.take() { @read(reply) }
      @ack(edit relay)
    }
    :reconnect(is_drop_noticed) => @reconnect(edit relay, is_drop_noticed)
    :resume_wrongly => {
      number = relay.number_connection()
      position = if @acked > 0 { @acked - 1 } else { 100 }
      expect relay.resume(@token, position, number) fails :bad_position
    }
    :use_old_connections => for seat in @old_seats {
      expect relay.handle(seat, :segment(:data(@sent, "?".bytes))) fails :replaced
      expect relay.handle(seat, :segment(:end(@sent))) fails :replaced
      expect relay.resume(@token, @position(), seat.connection) fails :replaced
      expect relay.next_replies(seat) is none
      relay.leave(seat)
    }
  }
}

fn Caller.send(edit self, edit relay: Relay, repeated: Few, fresh: Few) {
  from = max(@sent - repeated, 0)
  @sent = min(@sent + fresh, min(@progress.limit, @text.size))
  relay.handle(@seat, :segment(:data(from, @text.bytes[from..@sent])))
  if @sent == @text.size { relay.handle(@seat, :segment(:end(@sent))) }
}

fn Caller.ack(edit self, edit relay: Relay) {
  @acked = @position()
  relay.handle(@seat, :ack(@acked))
}

fn Caller.read(edit self, reply: Reply) {
  match reply {
    :segment(:data(at, bytes)) => {
      expect at == @received.size and not @has_received_end
      @received.extend(bytes)
    }
    :segment(:end(at)) => {
      expect at == @received.size and not @has_received_end
      @has_received_end = true
    }
    :ack(progress) => {
      expect progress.received >= @progress.received and progress.limit >= @progress.limit
      @progress = progress
    }
    :done => @is_done = true
    else => panic("that reply doesn't belong in a session")
  }
}

fn Caller.reconnect(edit self, edit relay: Relay, is_drop_noticed: Bool) {
  if is_drop_noticed { relay.leave(@seat) }
  number = relay.number_connection()
  (seat, progress) = relay.resume(@token, @position(), number)
  expect min(progress.received, @text.size) == @sent

  @old_seats.push(replace(edit @seat, seat))
  @progress = progress
  @acked = @position()
  @in_flight.clear()
}

test "whatever drops, each caller gets exactly the other's text" (steps: List<(Few, Action)>) {
  var relay = Relay(tight), callers = List<Caller>()
  for pair in texts.chunks(2) {
    (token, invitation) = relay.open(0)
    other_token = relay.join(invitation, relay.number_connection())
    callers.push(Caller(edit relay, token, pair[0]))
    callers.push(Caller(edit relay, other_token, pair[1]))
  }

  // Repeating the steps carries the trouble on into the close.
  for _ in 0..5 {
    for (who, action) in steps { callers[who].act(edit relay, action) }
  }

  for _ in 0..40 {
    for edit caller in callers { caller.act(edit relay, :exchange) }
  }

  for who, caller in callers {
    expect caller.received == texts[who ^ 1] and caller.has_received_end and caller.is_done
    relay.handle(caller.seat, :bye)
  }

  expect callers.all(caller => not relay.is_seated(caller.seat))
}
