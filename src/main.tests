// Starting and stopping the relay. The scenes of its protocol are in scenes/relay/.
import server/scenarios { checkpoint, send_sigterm }
import ./scenes/relay/by_hand { connect_pair, open }
import ./scenes/stage { relay_address, with_relay }

with scenarios

// A scene has no memory limit, so this sets the number of connections. 4 sessions fit, and a
// 13th connection makes another give way.
pub fn small_relay() -> u8 {
  run(listener.Options { ..talk.options, max_connections: 16 }) catch _ { return 1 }
  0
}

const bad_options: [(Str, Str)] = [
  ("--memory-mib", "0"),
  ("--max-sessions", "0"),
  ("--max-sessions", "100001"),
  ("--max-absence", "999ms"),
]

test "a relay with an option out of range names it, and exits with 2" {
  with_relay([], () => {
    (option, value) = each(bad_options)
    refused = scenarios.run_command("--listen 127.0.0.1:9000 {option} {value}")
    expect refused.exit_code == 2 and refused.stdout == "" and refused.stderr.contains(option)
  })
}

test "a relay whose port is taken exits with 1, and the one that holds it carries on" {
  with_relay([], () => {
    expect scenarios.run_command("--listen {relay_address}").exit_code == 1
    _ = open("ann")
  })
}

test "a shutdown doesn't wait for idle callers" {
  with_relay([], () => {
    _ = connect_pair()
    since = checkpoint()
    send_sigterm()
    expect since.exit_codes() == [0]
    expect checkpoint().at - since.at < 1000
  })
}
