// How much of its uplink a client uses, whether that's slow or fast.
import tasks
import server/scenarios { HostProcess, becomes_true, wait }
import ../proxy { with_slow_proxy }
import ../stage { relay_address, with_relay }
import ./clients { noise, notices, send_all, start_pair }

with scenarios

// Ann's uplink is slow from `delay` on.
fn with_slow_uplink(speed: Size, delay: Duration, scenario: fn(HostProcess, HostProcess)) {
  with_relay([], () => with_slow_proxy(9001, speed, Clock.monotonic() + delay, () => {
    (ann, bob) = start_pair("127.0.0.1:9001", relay_address)
    scenario(ann, bob)
  }))
}

// How an end's input comes.
table Feed | piece: Size | pause: Duration {
  nothing  | 0           | 1h
  at_once  | 20_000_000  | 1h
  in_drips | 1           | 10ms
  in_lines | 40          | 10ms
}

fn Feed.pour_into(self, process: HostProcess) {
  while not tasks.is_canceled() {
    process.type_bytes(List.filled(@piece, u8('x')))
    _ = tasks.sleep(@pause)
  }
}

// Checks that Ann's stream has kept up with half of her link's speed, or else with her input.
fn expect_half_speed(speed: Size, feed: Feed, ann: HostProcess, bob: HostProcess) {
  had = bob.stdout_bytes().size
  tasks.cancel_when(
    () => {
      _ = tasks.sleep(30s)
      for seconds in 5..=60 by 5 {
        _ = tasks.sleep(5s)
        fed = feed.piece * (1 + seconds * 1000 / feed.pause.ms())
        expect bob.stdout_bytes().size - had >= min(seconds * speed / 2, fed)
      }
    },
    () => feed.pour_into(ann),
  )
}

test "a very slow uplink delivers a stream" {
  (speed, size, time) = each((1000, 20_000, 70s), (200, 5000, 80s))
  with_slow_uplink(speed, 0s, (ann, bob) => {
    send_all(ann, noise(1, size))
    bob.close_input()
    expect becomes_true(time, () => ann.exit_code() == 0 and bob.exit_code() == 0)
    expect bob.stdout_bytes() == noise(1, size) and notices(ann).is_empty()
  })
}

test "a slow uplink is at least half used, however either end's input comes" {
  set_time_limit(120s)
  speed = each(200, 1000, 5000)
  (anns, bobs) = (each(Feed.at_once, :in_drips, :in_lines), each(Feed.nothing, :at_once, :in_drips))
  with_slow_uplink(speed, 0s, (ann, bob) => {
    tasks.cancel_when(
      () => {
        _ = tasks.sleep(30s)
        expect_half_speed(speed, anns, ann, bob)
      },
      () => bobs.pour_into(bob),
    )
    expect notices(ann).is_empty()
  })
}

test "a slow uplink that was fast until now is at least half used" {
  speed = each(200, 1000, 1200, 5000)
  with_slow_uplink(speed, 5s, (ann, bob) => {
    ann.type_bytes(noise(1, 200_000))
    wait(5s)
    expect bob.stdout_bytes().size == 200_000
    expect_half_speed(speed, :at_once, ann, bob)
  })
}

test "a fast link never holds back a byte, however many come one at a time" {
  with_relay([], () => {
    (ann, bob) = start_pair(relay_address, relay_address)
    wait(1s)
    for count in 1..=100 {
      for end in [ann, bob] { end.type_text("x") }
      _ = tasks.sleep(20ms)
      for end in [ann, bob] { expect end.stdout().size == count }
    }
  })
}
