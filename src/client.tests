// These tests run real clients and a real relay on a simulated network and clock.
import net
import unix
import server/scenarios { HostProcess, becomes_true, run_command, start_command, wait }
import ./scenes/client/clients {
  expect_success, invitation_of, noise, notices, one_outage, read_to_end, send_all, start_pair,
  with_faults,
}
import ./scenes/proxy { Fault, with_proxy, with_slow_proxy }
import ./scenes/stage { relay_address, with_relay }

with scenarios

test "a stream waits for the second end, and a finished session is freed" {
  with_relay(["--max-sessions", "1"], () => {
    ann = start_command("open {relay_address}")
    send_all(ann, "hello")
    invitation = invitation_of(ann)
    wait(2s)
    expect ann.exit_code() is none

    bob = start_command("join {relay_address} {invitation}")
    bob.close_input()
    expect_success(bob, "hello")
    expect_success(ann, "")
    expect ann.stderr() == "invitation {invitation}\n" and bob.stderr() == ""
    expect invitation_of(start_command("open {relay_address}")) != invitation
  })
}

test "bytes flow both ways at once, and the end of input ends only its own direction" {
  with_relay([], () => {
    (ann, bob) = start_pair(relay_address, relay_address)
    ann.type_bytes([0, 255, 13])
    send_all(bob, "x")
    wait(1s)
    expect bob.stdout_bytes() == [0, 255, 13] and ann.stdout() == "x"
    send_all(ann, "\n")
    expect_success(bob, [0, 255, 13, 10])
    expect_success(ann, "x")
  })
}

test "a client that can't start says why" {
  with_relay([], () => {
    unheard = start_command("open 127.0.0.1:1")
    expect unheard.wait_for_exit(1s) == 1 and unheard.stderr().contains("127.0.0.1:1")

    uninvited = run_command("join {relay_address} 1-zz")
    expect uninvited.exit_code == 1 and uninvited.stderr.contains("unknown_token")
  })
}

const bad_command_lines: List<Text> = [
  "",
  "open",
  "open nowhere",
  "open {relay_address} --give-up 999ms",
  "join {relay_address}",
  "join {relay_address} é",
  "open {relay_address} --max-absence 1h",
  "--listen 127.0.0.1:9000 open {relay_address}",
]

test "a bad command line exits with 2" {
  with_relay([], () => {
    for line in bad_command_lines { expect run_command(line).exit_code == 2 }
  })
}

test "a client whose output fails quits and exits with 1, and so the other end exits too" {
  with_relay(["--max-absence", "2s"], () => {
    (ann, bob) = start_pair(relay_address, relay_address)
    bob.close_output()
    if each(false, true) { bob.close_input() }
    send_all(ann, "hello")
    expect bob.wait_for_exit(1s) == 1
    expect notices(bob) == ["error:"] and bob.stderr().contains("standard output")
    expect ann.wait_for_exit(5s) == 1 and ann.stderr().contains("abandoned")
  })
}

// Ann's uplink is slow from `delay` on.
fn with_slow_uplink(speed: Size, delay: Duration, scenario: fn(HostProcess, HostProcess)) {
  with_relay([], () => with_slow_proxy(9001, speed, Clock.monotonic() + delay, () => {
    (ann, bob) = start_pair("127.0.0.1:9001", relay_address)
    scenario(ann, bob)
  }))
}

test "a very slow uplink delivers a stream" {
  (speed, size, time) = each((1000, 20_000, 70s), (200, 5000, 80s))
  with_slow_uplink(speed, 0s, (ann, bob) => {
    send_all(ann, noise(1, size))
    bob.close_input()
    expect becomes_true(time, () => ann.exit_code() == 0 and bob.exit_code() == 0)
    expect bob.stdout_bytes() == noise(1, size) and notices(ann).is_empty()
  })
}

// How an end's input comes.
table Feed | piece: Size | pause: Duration {
  nothing  | 0           | 1h
  at_once  | 20_000_000  | 1h
  in_drips | 1           | 10ms
  in_lines | 40          | 10ms
}

fn Feed.pour_into(self, process: HostProcess) {
  while not tasks.is_canceled() {
    process.type_bytes(List.filled(@piece, u8('x')))
    _ = tasks.sleep(@pause)
  }
}

// Checks that Ann's stream has kept up with half of her link's speed, or else with her input.
fn expect_half_speed(speed: Size, feed: Feed, ann: HostProcess, bob: HostProcess) {
  had = bob.stdout_bytes().size
  tasks.cancel_when(
    () => {
      _ = tasks.sleep(30s)
      for seconds in 5..=60 by 5 {
        _ = tasks.sleep(5s)
        fed = feed.piece * (1 + seconds * 1000 / feed.pause.ms())
        expect bob.stdout_bytes().size - had >= min(seconds * speed / 2, fed)
      }
    },
    () => feed.pour_into(ann),
  )
}

test "a slow uplink is at least half used, however either end's input comes" {
  set_time_limit(120s)
  speed = each(200, 1000, 5000)
  (anns, bobs) = (each(Feed.at_once, :in_drips, :in_lines), each(Feed.nothing, :at_once, :in_drips))
  with_slow_uplink(speed, 0s, (ann, bob) => {
    tasks.cancel_when(
      () => {
        _ = tasks.sleep(30s)
        expect_half_speed(speed, anns, ann, bob)
      },
      () => bobs.pour_into(bob),
    )
    expect notices(ann).is_empty()
  })
}

test "a slow uplink that was fast until now is at least half used" {
  speed = each(200, 1000, 1200, 5000)
  with_slow_uplink(speed, 5s, (ann, bob) => {
    ann.type_bytes(noise(1, 200_000))
    wait(5s)
    expect bob.stdout_bytes().size == 200_000
    expect_half_speed(speed, :at_once, ann, bob)
  })
}

test "a fast link never holds back a byte, however many come one at a time" {
  with_relay([], () => {
    (ann, bob) = start_pair(relay_address, relay_address)
    wait(1s)
    for count in 1..=100 {
      for end in [ann, bob] { end.type_text("x") }
      _ = tasks.sleep(20ms)
      for end in [ann, bob] { expect end.stdout().size == count }
    }
  })
}

// Bob carries a service, whose connection the scenario gets.
fn with_service(fault: Fault, scenario: fn(HostProcess, HostProcess, net.Conn)) {
  with_relay(["--max-absence", "2s"], () => with_proxy(9002, fault, () => {
    listener = stage.listen(9003)
    (ann, bob) = start_pair(relay_address, "127.0.0.1:9002 --to 127.0.0.1:9003")
    :ok(service) = Net.accept(listener) else panic("Bob didn't dial the service")
    scenario(ann, bob, service)
    expect tasks.limit_waits(1s, () => Net.accept(listener)) is :timed_out
  }))
}

test "a service keeps one connection through a break, and can read to the end and then answer" {
  with_service(:cut_at("data 50000 ", ""), (ann, bob, service) => {
    request = noise(1, 100_000)
    ann.type_bytes(request[..50_000])
    wait(1s)
    send_all(ann, request[50_000..])
    expect read_to_end(service) == request
    expect Net.write(service, "100000") is :sent
    Net.close(service)
    expect_success(ann, "100000")
    expect_success(bob, "")
    expect notices(bob) == one_outage
  })
}

test "a service can close its own direction first, and stall for minutes" {
  with_service(:healthy, (ann, bob, service) => {
    send_all(ann, noise(1, 500_000))
    wait(3m)
    expect Net.write(service, "x") is :sent
    Net.shutdown(service)
    wait(1s)
    expect ann.stdout() == "x" and ann.exit_code() is none
    expect read_to_end(service) == noise(1, 500_000)
    expect_success(ann, "x")
    expect_success(bob, "")
    expect bob.stderr() == ""
  })
}

test "a stream that's cut short resets the service's connection" {
  with_service(:healthy, (ann, bob, service) => {
    ann.type_text("hel")
    var bytes = List<u8>()
    expect Net.read(service, edit bytes, 9) == :ok(3) and bytes == "hel"
    ann.signal(:kill)
    expect bob.wait_for_exit(5s) == 1 and bob.stderr().contains("expired")
    expect Net.read(service, edit bytes, 9) is :malformed
  })
}

// A scene gives a process that a signal ended the exit code that a shell would.
const stop_signals: [unix.SignalKind] = [:int, :term, :hup]

test "a signal makes a client quit, and the service's connection is reset" {
  with_service(:healthy, (ann, bob, service) => {
    ann.type_text("hel")
    var bytes = List<u8>()
    expect Net.read(service, edit bytes, 9) == :ok(3) and bytes == "hel"
    wait(1s)

    (quitter, stayer) = each((ann, bob), (bob, ann))
    signal = each(stop_signals)
    quitter.signal(signal)
    expect quitter.wait_for_exit(1s) == Int(signal.exit_code()) and notices(quitter).is_empty()
    expect stayer.wait_for_exit(1s) == 1 and stayer.stderr().contains("abandoned")
    expect Net.read(service, edit bytes, 9) is :malformed
  })
}

test "a client that quits before anyone joins gives its place back" {
  with_relay(["--max-sessions", "1"], () => {
    ann = start_command("open {relay_address}")
    invitation = invitation_of(ann)
    wait(1s)
    ann.signal(:int)
    expect ann.wait_for_exit(1s) == 130
    expect invitation_of(start_command("open {relay_address}")) != invitation

    bob = run_command("join {relay_address} {invitation}")
    expect bob.exit_code == 1 and bob.stderr.contains("unknown_token")
  })
}

test "what a client sent before it quit keeps its place, until someone joins and takes it" {
  with_relay(["--max-sessions", "1"], () => {
    ann = start_command("open {relay_address}")
    ann.type_text("secret")
    invitation = invitation_of(ann)
    wait(1s)
    ann.signal(:term)
    expect ann.wait_for_exit(1s) == 143
    expect run_command("open {relay_address}").stderr.contains("too_many_sessions")

    bob = start_command("join {relay_address} {invitation}")
    expect bob.wait_for_exit(1s) == 1 and bob.stdout() == "secret"
    expect bob.stderr().contains("abandoned")
    _ = invitation_of(start_command("open {relay_address}"))
  })
}

test "both ends can quit at once" {
  with_relay(["--max-sessions", "1"], () => {
    (ann, bob) = start_pair(relay_address, relay_address)
    wait(1s)
    for end in [ann, bob] { end.type_bytes(noise(1, 200_000)) }
    wait(each(0..4) * 1ms)
    for end in [ann, bob] { end.signal(:term) }
    for end in [ann, bob] { expect end.wait_for_exit(1s) == 143 }
    _ = invitation_of(start_command("open {relay_address}"))
  })
}

test "a quit on a silent connection is given up, and the session waits" {
  with_faults(:silent_at("ack"), :healthy, (ann, bob) => {
    wait(6s)  // The answer to the first ping starts the silence.
    ann.signal(:term)
    expect ann.wait_for_exit(2100ms) == 143 and notices(ann).is_empty()
    expect bob.wait_for_exit(2m) is none
  })
}

test "a client that hasn't resumed ends at a signal, with no quit and no new connection" {
  with_relay([], () => {
    listener = stage.listen(9000)
    ann = start_command("open 127.0.0.1:9000")
    :ok(caller) = Net.accept(listener) else panic("Ann didn't dial")
    expect caller.next() == "open\n"
    expect Net.write(caller, "opened token invitation\n") is :sent
    expect caller.next() == "resume token 0\n"
    ann.signal(:term)
    expect ann.wait_for_exit(100ms) == 143 and read_to_end(caller) is some([])
    expect tasks.limit_waits(1s, () => Net.accept(listener)) is :timed_out
  })
}

test "a service's reset isn't passed on as the end of its stream" {
  with_service(:healthy, (ann, bob, service) => {
    ann.close_input()
    expect Net.write(service, "hel") is :sent
    wait(1s)
    net.reset(service)
    expect bob.wait_for_exit(1s) == 1 and bob.stderr().contains("service")
    expect ann.wait_for_exit(5s) == 1 and ann.stdout() == "hel"
    expect ann.stderr().contains("abandoned")
  })
}

test "a client dials its service before the relay, and resets it if the relay isn't there" {
  with_relay([], () => {
    unserved = run_command("open {relay_address} --to 127.0.0.1:9003")
    expect unserved.exit_code == 1 and not unserved.stderr.contains("invitation")

    listener = stage.listen(9003)
    scenarios.partition([scenarios.host("far")])
    ann = start_command("open far:{stage.relay_port} --to 127.0.0.1:9003")
    accepted = tasks.limit_waits(1s, () => Net.accept(listener))
    expect accepted is :ok(service) and read_to_end(service) is none
    expect ann.wait_for_exit(1s) == 1
  })
}
