// A client whose connection breaks or falls silent, and how it dials again.
import server/scenarios { start_command, wait }
import ../proxy { Fault }
import ../stage { with_relay }
import ./clients { expect_success, noise, notices, one_outage, send_all, with_faults }

with scenarios

test "a client carries on after any reply is lost, or is replaced by busy or replaced" {
  lost = each("opened", "joined", "resumed", "ack", "data", "end", "done")
  fault = Fault.cut_at(lost, each("", "error busy\n", "error replaced\n", "erro"))
  with_faults(fault, fault, (ann, bob) => {
    send_all(ann, "abc")
    send_all(bob, "xy")
    expect_success(ann, "xy")
    expect_success(bob, "abc")
    expect ann.stderr().count("invitation") == 1
    expect notices(ann) == if lost == "joined" { [] } else { one_outage }
    expect notices(bob) == if lost == "opened" { [] } else { one_outage }
  })
}

test "both streams arrive whole, wherever connections are cut" {
  (size, most) = each((100, 300), (200_000, 50_000))
  seed = each(0..4)
  with_faults(:cut_within(most, seed), :cut_within(most, seed + 4), (ann, bob) => {
    send_all(ann, noise(1, size))
    send_all(bob, noise(2, size))
    expect_success(ann, noise(2, size))
    expect_success(bob, noise(1, size))
  })
}

test "a connection that goes silent is replaced, and an idle one isn't" {
  with_faults(:healthy, :silent_at("data 1 1"), (ann, bob) => {
    ann.type_text("a")
    wait(1s)
    expect bob.stdout() == "a"
    ann.type_text("b")
    wait(13s)
    expect bob.stdout() == "a" and bob.stderr() == ""
    wait(3s)
    expect bob.stdout() == "ab" and notices(bob) == one_outage
    wait(70s)
    expect notices(bob) == one_outage and notices(ann).is_empty()
  })
}

test "a client gives up when an outage has lasted --give-up, though its input is open" {
  with_relay([], () => {
    doomed = start_command("--listen 127.0.0.1:9000")
    wait(1s)
    ann = start_command("open 127.0.0.1:9000 --give-up 3s")
    wait(10s)
    doomed.signal(:kill)
    expect ann.wait_for_exit(2900ms) is none
    expect ann.wait_for_exit(500ms) == 1
    expect notices(ann) == ["reconnecting", "error:"] and ann.stderr().contains("gave up")
  })
}

test "a client dials again at once, and then with waits that grow to at most 2 s" {
  with_relay([], () => {
    listener = stage.listen(9000)
    ann = start_command("open 127.0.0.1:9000")
    var times = List<MonotonicTime>()
    for _ in 0..20 {
      :ok(caller) = Net.accept(listener) else panic("Ann didn't dial")
      expect caller.next() == "open\n"
      times.push(Clock.monotonic())
    }

    // The simulated network adds a little to each wait.
    waits = List.filled_by(19, i => times[i + 1] - times[i])
    expect waits[0] < 20ms and waits[1] < waits[4] and waits[4] < waits[18]
    expect waits.all(time => time < 2s + 20ms)
    expect notices(ann) == ["reconnecting"]
  })
}
