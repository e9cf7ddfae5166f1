import tasks

test "one address can't take every session" {
  var relay = Relay(Limits { ..tight, memory: 1024, max_sessions: 3, max_sessions_per_address: 2 })
  for _ in 0..2 { _ = relay.open(1) }
  expect relay.open(1) fails :too_many_sessions

  _ = relay.open(2)
  expect relay.open(3) fails :too_many_sessions
}

test "sessions stop at what the connections allow, and a reserve doesn't grow for that" {
  (connections, fitting) = each((2, 0), (16, 4), (64, 24), (160, 70))
  var relay = Relay(Limits { ..tight, connections })
  for _ in 0..fitting {
    (token, _) = relay.open(1)
    expect relay.resume(token, 0, 1).1.limit == 8
  }

  expect relay.open(2) fails :too_many_sessions
}

// Each stream has a reserve of 8 bytes, and the pool has 1600.
const tight = Limits {
  memory: 3200,
  max_sessions: 100,
  max_sessions_per_address: 100,
  max_absence: 1h,
  connections: 1000,
}

fn Relay.seat_pair(edit self) -> (Seat, Seat) {
  (token, invitation) = @open(0)
  other_token = @join(invitation, 2)
  (@resume(token, 0, 1).0, @resume(other_token, 0, 2).0)
}

// Asks for plenty of room, and returns the limit that the sender is told.
fn Relay.ask_for_room(edit self, seat: Seat) -> Size {
  @handle(seat, :want(10_000))
  @handle(seat, :ping)
  some([:ack(progress), ..]) = @next_replies(seat) else panic("a ping went unanswered")
  progress.limit
}

test "sessions that have drained the pool can't stop another" {
  var relay = Relay(tight)
  for _ in 0..99 {
    (hog, _) = relay.seat_pair()
    limit = relay.ask_for_room(hog)
    relay.handle(hog, :segment(:data(0, List.filled(limit, u8(0)))))
  }

  (ann, bob) = relay.seat_pair()
  for at in 0..80 by 8 {
    expect relay.ask_for_room(ann) == at + 8
    relay.handle(ann, :segment(:data(at, "8 bytes!".bytes)))
    expect relay.next_replies(bob) == [:segment(:data(at, "8 bytes!".bytes))]
    relay.handle(bob, :ack(at + 8))
  }
}

test "a sender that leaves keeps only what it used, and expiry repays that" {
  var relay = Relay(tight)
  (ann, bob) = relay.seat_pair()
  expect relay.ask_for_room(ann) == 108 and relay.lent == 100

  relay.handle(ann, :segment(:data(0, List.filled(20, u8(0)))))
  relay.leave(ann)
  expect relay.lent == 12

  relay.expire(Clock.monotonic() + 1h)
  expect relay.lent == 12 and relay.is_seated(bob)

  relay.leave(bob)
  relay.expire(Clock.monotonic() + 1h)
  expect relay.lent == 0 and relay.sessions.size == 0
}

test "a quit repays the pool, and nothing is kept once the other end has left" {
  var relay = Relay(tight)
  (ann, bob) = relay.seat_pair()
  for seat in [ann, bob] { _ = relay.ask_for_room(seat) }
  relay.handle(bob, :segment(:data(0, List.filled(20, u8(0)))))
  relay.handle(ann, :quit)
  relay.leave(ann)
  expect relay.lent == 0 and relay.sessions.size == 0
  expect relay.handle(bob, :ping) fails :abandoned

  relay.leave(bob)
  expect relay.farewells.size == 0
}

// Sends all that the relay will take from a sender that wants `wanted`, and returns its position.
fn Relay.send_all(edit self, seat: Seat, from: Size, wanted: Size) -> Size {
  @handle(seat, :want(wanted))
  @handle(seat, :ping)
  some([:ack(progress), ..]) = @next_replies(seat) else panic("a ping went unanswered")
  for at in from..progress.limit by 65_536 {
    @handle(seat, :segment(:data(at, List.filled(min(progress.limit - at, 65_536), u8(7)))))
  }

  progress.limit
}

test "whatever its streams have carried, a full relay fits the memory that's checked at startup" {
  limits = Limits { ..tight, memory: 32 << 20, max_sessions: 256, max_sessions_per_address: 256 }
  burst = 1_050_000  // It's just over a power of two, where a collection has the most spare room.
  (unacked, ack_size) = each((0, 1 << 20), (1, 1 << 20), (1, 5000), (30_000, 100_000))
  tasks.isolated(limits: tasks.Limits { memory: limits.footprint() }, () => {
    var relay = Relay(limits), senders = List<(Seat, Size)>()
    for _ in 0..limits.max_sessions {
      (ann, bob) = relay.seat_pair()
      for (sender, receiver) in [(ann, bob), (bob, ann)] {
        sent = relay.send_all(sender, 0, burst)
        while relay.next_replies(receiver) is not none {}
        for at in 0..sent - unacked by ack_size { relay.handle(receiver, :ack(at)) }
        relay.handle(receiver, :ack(sent - unacked))
        senders.push((sender, sent))
      }
    }

    for (sender, sent) in senders { _ = relay.send_all(sender, sent, sent + limits.memory) }
    expect relay.lent > limits.pool() / 100 * 99
  })
}
