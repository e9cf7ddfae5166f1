test "one address can't take every session" {
  var relay =
    Relay(Limits { memory: 1024, max_sessions: 3, max_sessions_per_address: 2, max_absence: 1h })
  for _ in 0..2 { _ = relay.open(1) }
  expect relay.open(1) fails :too_many_sessions

  _ = relay.open(2)
  expect relay.open(3) fails :too_many_sessions
}
