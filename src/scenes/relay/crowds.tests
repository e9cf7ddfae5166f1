// Which connections give way when the relay has too many.
import tasks
import server/scenarios { close, wait, write_bytes }
import ../../main as program
import ../stage { relay_address }
import ./by_hand { connect_pair, expect_error, open, receive, send, send_without_reading }

with scenarios

fn with_small_relay(scenario: fn()) {
  scenarios.run(program.small_relay, settings: ["--listen", relay_address], scenario)
}

// What a connection in a crowd does before it settles down to hold its place.
type Habit =
  | says_nothing
  | says_half_a_line
  | joins
  | is_refused
  | never_reads
  | takes_over
  | takes_over_without_reading

// The answers to 1570 joins are just more than a scene's socket holds.
fn Habit.request(self, token: Str, invitation: Str) -> Text {
  match self {
    :says_nothing => ""
    :says_half_a_line => "resume {token}"
    :joins => "join {invitation}\n"
    :is_refused => "hello\n"
    :never_reads => "join {invitation}\n".repeat(1570)
    :takes_over => "resume {token} 0\n"
    :takes_over_without_reading => "join {invitation}\n".repeat(1570) + "resume {token} 0\n"
  }
}

test "whatever a crowd sends, I can resume, and no end that has resumed gives way" {
  with_small_relay(() => {
    (habit, keeps_sending, pairs) = (each(Habit.all), each(false, true), each(1, 3))
    tokens = List.filled_by(pairs, i => connect_pair("ann-{i}", "bob-{i}"))
    (token, invitation) = open("eve")
    _ = send("ann-0", "data 0 2\nh")
    close("bob-0")

    for newest in 0..40 {
      send_without_reading("crowd-{newest}", habit.request(token, invitation))
      if keeps_sending {
        for i in 0..=newest { send_without_reading("crowd-{i}", " ") }
      }

      wait(100ms)
    }

    expect send("bob-0", "resume {tokens[0].bob} 0\n") == "resumed 0 16384\n"
    expect send("ann-0", "i") == "ack 2 16384\n"
    for i in 1..pairs {
      expect send("ann-{i}", "ping\n") == "ack 0 16384\n"
      expect send("bob-{i}-again", "resume {tokens[i].bob} 0\n") == "resumed 0 16384\n"
    }
  })
}

test "callers that return at once all get in, and only the oldest of a crowd give way" {
  with_small_relay(() => {
    tokens = List.filled_by(3, i => connect_pair("ann-{i}", "bob-{i}"))
    for i in 0..6 { _ = receive("crowd-{i}") }

    answers = simulate(only: [], () => tasks.map_index(3, i => {
      wait(i * 1ms)
      send("back-{i}", "resume {tokens[i].bob} 0\n")
    }))

    expect answers.all(answer => answer == "resumed 0 16384\n")
    expect_error("crowd-0", "", "busy")
    for i in 3..6 { expect not write_bytes("crowd-{i}", "", 1s).is_closed() }
  })
}
