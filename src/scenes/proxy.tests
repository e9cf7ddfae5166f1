// Proxies in front of a scene's relay, which break or slow one client's connections.
import net
import random
import tasks
import server/scenarios { main_host }
import ./stage { relay_port }

pub type Fault =
  | healthy
  // The first time that the relay sends `text`, the client gets `instead`, and is cut off.
  | cut_at(text: Text, instead: Text)
  // From the first time that the relay sends `text`, that connection passes nothing.
  | silent_at(text: Text)
  // Every connection is cut after a random count of bytes, in both directions together.
  | cut_within(most: Size, seed: Int)

pub fn with_proxy(port: net.Port, fault: Fault, scenario: fn()) {
  with_server(port, listener => serve_with_fault(listener, fault), scenario)
}

// From `starts` on, the client's bytes pass at `speed` a second. The relay's pass at once.
pub fn with_slow_proxy(port: net.Port, speed: Size, starts: MonotonicTime, scenario: fn()) {
  with_server(port, listener => serve_slowly(listener, speed, starts), scenario)
}

fn with_server(port: net.Port, serve: concurrent fn(net.Conn), scenario: fn()) {
  tasks.cancel_when(scenario, () => main_host().run_function(() => serve(stage.listen(port))))
}

fn serve_with_fault(listener: net.Conn, take first_fault: Fault) {
  var fault = first_fault, silent = List<net.Conn>()
  var rng = random.new(if fault is :cut_within(_, seed) { seed } else { 0 })
  while Net.accept(listener) is :ok(caller) {
    :ok(relay) = Net.connect("127.0.0.1", relay_port) else continue
    budget = if fault is :cut_within(most, _) { rng.below(most + 1) } else { Int.max_value() }
    if not forward(caller, relay, fault, budget) { continue }
    if fault is :cut_at(_, instead) {
      _ = Net.write(caller, instead)
    } else {
      silent.push(caller)
      silent.push(relay)
    }

    fault = :healthy
  }
}

// Passes on at most `budget` bytes. Returns true if it stopped at the fault's text.
fn forward(caller: net.Conn, relay: net.Conn, fault: Fault, budget: Int) -> Bool {
  var left = budget
  while left > 0 {
    (up, down) = tasks.race(() => read_some(caller), () => read_some(relay))
    if up.is_empty() and down.is_empty() { break }
    pass_on(relay, up, edit left)
    if fault is :cut_at(text, _) | :silent_at(text) and down.find_bytes(text) is some(at) {
      pass_on(caller, down[..at], edit left)
      return true
    }

    pass_on(caller, down, edit left)
  }

  false
}

// What's still on its way is lost when the client dials again.
fn serve_slowly(listener: net.Conn, speed: Size, starts: MonotonicTime) {
  var next = Net.accept(listener)
  while replace(edit next, :closed) is :ok(caller) {
    :ok(relay) = Net.connect("127.0.0.1", relay_port) else return
    next = tasks.cancel_when(
      () => Net.accept(listener),
      () => {
        _ = tasks.race(() => trickle(caller, relay, speed, starts), () => pour(relay, caller))
        Net.close(caller)
        _ = tasks.sleep(forever)
      },
    )
  }
}

fn trickle(from: net.Conn, to: net.Conn, speed: Size, starts: MonotonicTime) {
  loop {
    is_slow = Clock.monotonic() >= starts
    bytes = read_some(from, if is_slow { speed / 10 } else { 65_536 })
    if is_slow { _ = tasks.sleep(1s * bytes.size / speed) }
    if bytes.is_empty() or Net.write(to, bytes) is not :sent { return }
  }
}

fn pour(from: net.Conn, to: net.Conn) {
  loop {
    bytes = read_some(from)
    if bytes.is_empty() or Net.write(to, bytes) is not :sent { return }
  }
}

fn read_some(from: net.Conn, most: Size = 65_536) -> List<u8> {
  var bytes = List<u8>()
  _ = Net.read(from, edit bytes, most)
  bytes
}

fn pass_on(to: net.Conn, bytes: [u8], edit left: Int) {
  piece = bytes.first_items(left)
  _ = Net.write(to, piece)
  left -= piece.size
}
