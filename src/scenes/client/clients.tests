// How the client's scenes start their clients, and read what those did. Ann runs `open`, and Bob
// runs `join`.
import net
import random
import server/scenarios { HostProcess, becomes_true, start_command }
import ../proxy { Fault, with_proxy }
import ../stage { with_relay }

pub fn invitation_of(opener: HostProcess) -> Text {
  expect becomes_true(1s, () => opener.stderr().contains("invitation "))
  printed = opener.stderr()
  [invitation] = printed.lines().filter_map(line => line.strip_prefix("invitation "))
    else panic("there should be one invitation")
  invitation
}

pub fn expect_success(process: HostProcess, output: [u8]) {
  expect process.wait_for_exit(1m) == 0
  expect process.stdout_bytes() == output
}

pub fn start_pair(ann_dials: Str, bob_dials: Str) -> (HostProcess, HostProcess) {
  ann = start_command("open {ann_dials}")
  (ann, start_command("join {bob_dials} {invitation_of(ann)}"))
}

// Starts a session whose ends each reach the relay through a proxy with a fault.
pub fn with_faults(anns: Fault, bobs: Fault, scenario: fn(HostProcess, HostProcess)) {
  with_relay([], () => with_proxy(9001, anns, () => with_proxy(9002, bobs, () => {
    (ann, bob) = start_pair("127.0.0.1:9001", "127.0.0.1:9002")
    scenario(ann, bob)
  })))
}

pub fn send_all(process: HostProcess, bytes: [u8]) {
  process.type_bytes(bytes)
  process.close_input()
}

pub fn noise(seed: Int, size: Size) -> List<u8> {
  var rng = random.new(seed)
  List.filled_by(size, _ => u8(rng.below(256)))
}

// The first word of each line on standard error, apart from the invitation's.
pub fn notices(process: HostProcess) -> List<Text> {
  printed = process.stderr()
  printed.lines().map(line => "{line.cut(' ').0}").filter(word => word != "invitation")
}

pub const one_outage: List<Text> = ["reconnecting", "reconnected"]

// Returns none unless the stream ends cleanly.
pub fn read_to_end(service: net.Conn) -> List<u8>? {
  var bytes = List<u8>()
  loop {
    match Net.read(service, edit bytes, 65_536) {
      :ok(_) => {}
      :closed => return bytes
      else => return none
    }
  }
}
