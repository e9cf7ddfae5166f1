// What every scene is set up with. A scene runs the real main on a simulated network and clock.
import net
import server/scenarios
import ../main as program

pub const relay_port: net.Port = 8090
pub const relay_address: Text = "127.0.0.1:{relay_port}"

pub fn with_relay(flags: [Str], scenario: fn()) {
  scenarios.run(program.main, settings: ["--listen", relay_address] + flags, scenario)
}

// Listens on the machine that the relay and the clients run on.
pub fn listen(port: net.Port) -> net.Conn {
  :ok(listener) = scenarios.main_host().run_function(() => Net.listen("127.0.0.1", port))
    else panic("the port is taken")
  listener
}
