# Notes

## Open questions about the spec
- **Should a session expire under a service that's waiting for an absent end?** Say that Ann is killed, and Bob's service won't read her last bytes until it has written more than the pipe holds. Bob can't acknowledge them, so the session never expires, and he waits as he does for any stalled service. Ending that would mean dropping his bytes, which Ann may still return for, or else hers. I left it.

## Rules that must always hold
1. I receive the other side's bytes exactly once and in order, however often either of us drops.
2. The end marker comes after the last byte, nothing follows it, and a close that a drop interrupted still finishes.
3. A resume from an impossible position is refused, and my session is as it was.
4. Once my newer connection takes over, my older one can add nothing.
5. The relay never holds more of our bytes than its memory allows. It pauses me, and only drops what it has acknowledged if the receiver quits, or stays away for `--max-absence`.
6. Other sessions can slow mine down, but can't stop it.
7. Nobody gets into my session without its token.
8. A request in another session never changes or ends mine.
9. Nothing that arrives late on my older connection undoes what my newer one did.
10. Callers who hold connections open, in other sessions or in none, can't keep me from resuming mine.
11. What my client writes out is always the start of what the other client read, with nothing lost, repeated or reordered, wherever connections break.
12. My client exits with 0 only when both streams have been written out whole.
13. A stream that was cut short is never passed on as ended.
14. A broken or silent connection is never taken for a `quit`.
15. A `quit` is never passed on as the end of a stream.
16. Bytes that the relay has acknowledged reach my output or my service, if I come in time and neither fails nor is stopped.

## Other rules that a user would notice
- Anyone who can reach the relay may open a session, up to a quota for each address.
- The link is plain TCP. Whoever can read the traffic can read a token and take that end over.
- Sessions don't survive a restart of the relay.
- An end may stay away for an hour, unless the operator chooses otherwise.
- A lost `opened` leaves a session behind, which counts against the limits until it expires.
- An invitation can be used again until the second end first resumes, in case `joined` was lost. That takes the same connection or a newer one, and each use cancels the token from the one before.
- A connection is newer if the relay accepted it later. A resume or a `join` that arrives late on an older one is refused with `replaced`. But a wrong invitation, or one whose end has resumed, is always `unknown_token`.
- The relay's `ack` means that the relay has the bytes. Only `done` says that the other end has them.
- Where repeated bytes differ from those that the relay already took, the first ones stand, and there's no error.
- A `data` message that a drop cuts short counts for nothing.
- Any byte from a caller, even part of a message, starts its 60 s of silence again.
- A caller's `ack` for a position that it had already passed is ignored, but a resume from there is refused.
- A limit never falls during a connection. A drop or a resume takes back borrowed room that wasn't used, and forgets the `want`.
- Room that my own session frees, as when the other end drops, is announced at once. Room that other sessions free reaches a paused sender at the next message in its own session, which may be a `ping`.
- An end that has never resumed counts as away from the moment of `open`.
- A `quit` doesn't take back what the relay has acknowledged. So if I send a byte and quit before anyone joins, my invitation still works, and my session keeps its place for `--max-absence`. A connected receiver that has stalled keeps it for as long as it stalls.
- Once an end has quit, its token gets `unknown_token`, even while its session waits for the other end. Bytes that are sent to it meanwhile are acknowledged and dropped.
- An end that's away when a `quit` frees its session gets `unknown_token` on its return, and not `abandoned`. A `quit` that's like a `bye` doesn't free it.
- No address has a cap on its connections, since the callers behind it may not be the same person.
- A connection that the relay has already hung up on gives way before any other, even if its caller is still sending and may miss the `error` line.
- One that gives way with `busy` may not get the answers to its last requests.
- When memory is nearly full, a caller that has stopped inside a `data` message may be sent `busy`, and its session survives.
- A connection that's ended partway through a write to it is reset, with no `error` line.
- So is one whose download has stalled for 60 s, whatever it sends, and its session survives. Reading a kilobyte a second can count as stalled.
- The memory check at startup counts all of `--memory-mib`, but only the sessions that fit.
- A stream can carry 2^55 bytes, where its limit stops rising.
- A client's outage runs from when it notices the break until it gets `resumed`. A first connection that's accepted and then breaks starts one too.
- If a fast uplink drops to about a kilobyte a second or less, that may count as one break, and the next connection adapts to it.
- While the relay is far behind with a client's small writes, the client gathers further ones for up to half a second.
- On a slow uplink, a client's `ack` and `quit` wait behind the bytes that it has already sent.
- An invitation that isn't one word of visible ASCII is a bad command line. The relay judges any other.
- A client never prints a line of the relay's that it can't read, since a token may be in it.
- A client that fails doesn't wait to write out the bytes that it still holds.
- The wait for a service after `abandoned` or `expired` also follows `unknown_token`, if the client has queued all that it got. That's what an end finds if it was away at a `quit`. What the service sends meanwhile is dropped.
- A client that has seen `done` says `bye` and not `quit`, even after a signal.
- A signal that was ignored when a client started, as under `nohup`, stays ignored.
- A stream to a service counts as written out whole once the service's machine has taken every byte.
- A service that has closed cleanly hasn't failed, however long the rest takes, and even if its machine then resets the connection. It has failed if it resets before closing, or can't take bytes that are sent to it later. A reset within 10 s of its machine taking the last bytes counts as that, since a close with bytes unread causes one. The client notices a reset that follows a close when it next has bytes or an end to pass on.
- A client reads about 16 MiB of an answer ahead of the relay. If a service closes while more than that is held up, its machine may give up on the rest after some minutes, as over plain TCP. That's a reset before the close.
