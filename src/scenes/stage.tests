// What every scene is set up with. A scene runs the real main on a simulated network and clock.
import net
import server/scenarios { HostProcess, becomes_true }
import ../main as program

pub const relay_port: net.Port = 8090
pub const relay_address: Text = "127.0.0.1:{relay_port}"

pub fn with_relay(flags: [Str], scenario: fn()) {
  scenarios.run(program.main, settings: ["--listen", relay_address] + flags, scenario)
}

// Listens on the machine that the relay and the clients run on.
pub fn listen(port: net.Port) -> net.Conn {
  :ok(listener) = scenarios.main_host().run_function(() => Net.listen("127.0.0.1", port))
    else panic("the port is taken")
  listener
}

pub fn invitation_of(opener: HostProcess) -> Text {
  expect becomes_true(1s, () => opener.stderr().contains("invitation "))
  printed = opener.stderr()
  [invitation] = printed.lines().filter_map(line => line.strip_prefix("invitation "))
    else panic("there should be one invitation")
  invitation
}

pub fn expect_success(process: HostProcess, output: [u8]) {
  expect process.wait_for_exit(1m) == 0
  expect process.stdout_bytes() == output
}
