// The `open` and `join` commands, on a healthy network. The other scenes are in scenes/client/.
import server/scenarios { run_command, start_command, wait }
import ./scenes/client/clients { expect_success, invitation_of, send_all, start_pair }
import ./scenes/stage { relay_address, with_relay }

with scenarios

const bad_command_lines: List<Text> = [
  "",
  "open",
  "open nowhere",
  "open {relay_address} --give-up 999ms",
  "join {relay_address}",
  "join {relay_address} é",
  "open {relay_address} --max-absence 1h",
  "--listen 127.0.0.1:9000 open {relay_address}",
]

test "a stream waits for the second end, and a finished session is freed" {
  with_relay(["--max-sessions", "1"], () => {
    ann = start_command("open {relay_address}")
    send_all(ann, "hello")
    invitation = invitation_of(ann)
    wait(2s)
    expect ann.exit_code() is none

    bob = start_command("join {relay_address} {invitation}")
    bob.close_input()
    expect_success(bob, "hello")
    expect_success(ann, "")
    expect ann.stderr() == "invitation {invitation}\n" and bob.stderr() == ""
    expect invitation_of(start_command("open {relay_address}")) != invitation
  })
}

test "bytes flow both ways at once, and the end of input ends only its own direction" {
  with_relay([], () => {
    (ann, bob) = start_pair(relay_address, relay_address)
    ann.type_bytes([0, 255, 13])
    send_all(bob, "x")
    wait(1s)
    expect bob.stdout_bytes() == [0, 255, 13] and ann.stdout() == "x"
    send_all(ann, "\n")
    expect_success(bob, [0, 255, 13, 10])
    expect_success(ann, "x")
  })
}

test "a client that can't start says why" {
  with_relay([], () => {
    unheard = start_command("open 127.0.0.1:1")
    expect unheard.wait_for_exit(1s) == 1 and unheard.stderr().contains("127.0.0.1:1")

    uninvited = run_command("join {relay_address} 1-zz")
    expect uninvited.exit_code == 1 and uninvited.stderr.contains("unknown_token")
  })
}

test "a bad command line exits with 2" {
  with_relay([], () => {
    for line in bad_command_lines { expect run_command(line).exit_code == 2 }
  })
}
