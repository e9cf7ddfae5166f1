// A client that carries a TCP service, with `--to`.
import net
import tasks
import unix
import server/scenarios { HostProcess, run_command, start_command, wait }
import ../proxy { Fault, with_proxy }
import ../stage { relay_address, with_relay }
import ./clients { expect_success, noise, notices, one_outage, read_to_end, send_all, start_pair }

with scenarios

// A scene gives a process that a signal ended the exit code that a shell would.
const stop_signals: [unix.SignalKind] = [:int, :term, :hup]

// Bob carries a service, whose connection the scenario gets.
fn with_service(fault: Fault, scenario: fn(HostProcess, HostProcess, net.Conn)) {
  with_relay(["--max-absence", "2s"], () => with_proxy(9002, fault, () => {
    listener = stage.listen(9003)
    (ann, bob) = start_pair(relay_address, "127.0.0.1:9002 --to 127.0.0.1:9003")
    :ok(service) = Net.accept(listener) else panic("Bob didn't dial the service")
    scenario(ann, bob, service)
    expect tasks.limit_waits(1s, () => Net.accept(listener)) is :timed_out
  }))
}

test "a client dials its service before the relay, and resets it if the relay isn't there" {
  with_relay([], () => {
    unserved = run_command("open {relay_address} --to 127.0.0.1:9003")
    expect unserved.exit_code == 1 and not unserved.stderr.contains("invitation")

    listener = stage.listen(9003)
    scenarios.partition([scenarios.host("far")])
    ann = start_command("open far:{stage.relay_port} --to 127.0.0.1:9003")
    accepted = tasks.limit_waits(1s, () => Net.accept(listener))
    expect accepted is :ok(service) and read_to_end(service) is none
    expect ann.wait_for_exit(1s) == 1
  })
}

test "a service keeps one connection through a break, and can read to the end and then answer" {
  with_service(:cut_at("data 50000 ", ""), (ann, bob, service) => {
    request = noise(1, 100_000)
    ann.type_bytes(request[..50_000])
    wait(1s)
    send_all(ann, request[50_000..])
    expect read_to_end(service) == request
    expect Net.write(service, "100000") is :sent
    Net.close(service)
    expect_success(ann, "100000")
    expect_success(bob, "")
    expect notices(bob) == one_outage
  })
}

test "a service can close its own direction first, and stall for minutes" {
  with_service(:healthy, (ann, bob, service) => {
    send_all(ann, noise(1, 500_000))
    wait(3m)
    expect Net.write(service, "x") is :sent
    Net.shutdown(service)
    wait(1s)
    expect ann.stdout() == "x" and ann.exit_code() is none
    expect read_to_end(service) == noise(1, 500_000)
    expect_success(ann, "x")
    expect_success(bob, "")
    expect bob.stderr() == ""
  })
}

test "a stream that's cut short resets the service's connection" {
  with_service(:healthy, (ann, bob, service) => {
    ann.type_text("hel")
    var bytes = List<u8>()
    expect Net.read(service, edit bytes, 9) == :ok(3) and bytes == "hel"
    ann.signal(:kill)
    expect bob.wait_for_exit(5s) == 1 and bob.stderr().contains("expired")
    expect Net.read(service, edit bytes, 9) is :malformed
  })
}

test "a signal makes a client quit, and the service's connection is reset" {
  with_service(:healthy, (ann, bob, service) => {
    ann.type_text("hel")
    var bytes = List<u8>()
    expect Net.read(service, edit bytes, 9) == :ok(3) and bytes == "hel"
    wait(1s)

    (quitter, stayer) = each((ann, bob), (bob, ann))
    signal = each(stop_signals)
    quitter.signal(signal)
    expect quitter.wait_for_exit(1s) == Int(signal.exit_code()) and notices(quitter).is_empty()
    expect stayer.wait_for_exit(1s) == 1 and stayer.stderr().contains("abandoned")
    expect Net.read(service, edit bytes, 9) is :malformed
  })
}

test "a service's reset isn't passed on as the end of its stream" {
  with_service(:healthy, (ann, bob, service) => {
    ann.close_input()
    expect Net.write(service, "hel") is :sent
    wait(1s)
    net.reset(service)
    expect bob.wait_for_exit(1s) == 1 and bob.stderr().contains("service")
    expect ann.wait_for_exit(5s) == 1 and ann.stdout() == "hel"
    expect ann.stderr().contains("abandoned")
  })
}
