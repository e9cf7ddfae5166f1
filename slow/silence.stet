// Checks on real sockets that a silent caller is dropped after a minute, even while it is being
// sent bytes. The listener asks the system if a caller is still receiving, which no scene can show.
//
// It takes just over a minute, so the gate doesn't run it. README.md says how to.
import net
import settings
import tasks
import ../test/helpers { ask, dial, open_session, resume }

// Bob falls silent between messages, in the middle of a line, or in the middle of his data.
const last_words: [Str] = ["", "pi", "data 0 2\nx"]

// Returns how long Bob stays connected after he says `words`, while Ann sends a byte each second.
fn time_silence(port: net.Port, words: Str) -> Duration {
  dial(port, timeout: 10s, ann => dial(port, timeout: 10s, bob => {
    tokens = open_session(edit ann)
    _ = resume(edit ann, tokens[0], 0)
    bob.send("resume {tokens[1]} 0\n{words}")
    _ = bob.read_line(128)

    start = Clock.monotonic()
    for at in 0..70 {
      _ = tasks.sleep(1s)
      _ = ask(edit ann, "data {at} 1\n")
      _ = bob.read_exact("data {at} 1\n\n".size) catch :closed | :aborted { break }
    }

    Clock.monotonic() - start
  }))
}

fn main() {
  port = settings.port("PORT") else panic("PORT isn't set")
  server = helpers.start_relay(port, [])
  times = tasks.map(last_words, words => time_silence(port, words))
  Console.print("silent callers were dropped after {times}")
  if not times.all(time => 59s <= time <= 64s) { panic("each should have had a minute") }
  helpers.stop_relay(server)
}
