# Notes

## Rules that must always hold
1. I receive the other side's bytes exactly once and in order, wherever and however often connections break. So what my client writes out is always the start of what the other client read.
2. The end marker comes after the last byte, nothing follows it, and a close that a drop interrupted still finishes.
3. Neither a `quit` nor anything else that cuts a stream short is ever passed on as its end.
4. My client exits with 0 only when both streams have been written out whole.
5. The relay only drops bytes that it has acknowledged if their receiver quits, or stays away for `--max-absence`. They reach my output or my service, if I come in time and neither fails nor is stopped.
6. A broken or silent connection is never taken for a `quit`.
7. A resume from an impossible position is refused, and my session is as it was.
8. Once my newer connection takes over, my older one can add nothing, and nothing that arrives late on it undoes what the newer one did.
9. Nobody gets into my session without its token.
10. The relay never holds more of our bytes than its memory allows. It pauses me instead.
11. Other sessions can slow mine down, but can't stop it, and a request in one of them never changes or ends mine.
12. Callers who hold connections open, in other sessions or in none, can't keep me from resuming mine.

## Other rules that a user would notice
- Anyone who can reach the relay may open a session.
- Whoever can read the traffic to the relay can read a token and take that end over.
- A lost `opened` leaves a session behind, which counts against the limits until it expires.
- An invitation can be used again until the second end first resumes, in case `joined` was lost. That takes the same connection or a newer one, and each use cancels the token from the one before.
- A connection is newer if the relay accepted it later. A resume or a `join` that arrives late on an older one is refused with `replaced`. But a wrong invitation, or one whose end has resumed, is always `unknown_token`.
- Where repeated bytes differ from those that the relay already took, the first ones stand, and there's no error.
- A `data` message that a drop cuts short counts for nothing.
- Any byte from a caller, even part of a message, starts its 60 s of silence again.
- A caller's `ack` for a position that it had already passed is ignored, but a resume from there is refused.
- A limit never falls during a connection. A drop or a resume takes back borrowed room that wasn't used, and forgets the `want`.
- Room that my own session frees, as when the other end drops, is announced at once. Room that other sessions free reaches a paused sender at the next message in its own session, which may be a `ping`.
- An end that has never resumed counts as away from the moment of `open`.
- No address has a cap on its connections, since the callers behind it may not be the same person.
- A connection that the relay has already hung up on gives way before any other, even if its caller is still sending and may miss the `error` line. One that gives way with `busy` may not get the answers to its last requests.
- When memory is nearly full, a caller that has stopped inside a `data` message may be sent `busy`, and its session survives.
- A connection that's ended partway through a write to it is reset, with no `error` line. So is one whose download has stalled for 60 s, whatever it sends, and its session survives. Reading a kilobyte a second can count as stalled.
- The memory check at startup counts all of `--memory-mib`, but only the sessions that fit.
- A stream can carry 2^55 bytes, where its limit stops rising.
- A client's outage runs from when it notices the break until it gets `resumed`. A first connection that's accepted and then breaks starts one too.
- If a fast uplink drops to about a kilobyte a second or less, that may count as one break, and the next connection adapts to it.
- While the relay is far behind with a client's small writes, the client gathers further ones for up to half a second.
- On a slow uplink, a client's `ack` and `quit` wait behind the bytes that it has already sent.
- An invitation that isn't one word of visible ASCII is a bad command line. The relay judges any other.
- A client never prints a line of the relay's that it can't read, since a token may be in it.
- A client that fails doesn't wait to write out the bytes that it still holds.
- If the other end is gone, and my service won't read its last bytes until it has written more than the pipe holds, my client waits for the service, and the session doesn't expire. Nobody's bytes are dropped to end that wait.
- A signal that was ignored when a client started, as under `nohup`, stays ignored.
- A service that has closed cleanly hasn't failed, however long the rest takes, and even if its machine then resets the connection. It has failed if it resets before closing, or can't take bytes that are sent to it later. A reset within 10 s of its machine taking the last bytes counts as that, since a close with bytes unread causes one. The client notices a reset that follows a close when it next has bytes or an end to pass on.
- A client reads about 16 MiB of an answer ahead of the relay. If a service closes while more than that is held up, its machine may give up on the rest after some minutes, as over plain TCP. That's a reset before the close.
