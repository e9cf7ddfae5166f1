# Reviews

## 2027-01-06, at 576b146
Two bugs. No run gave wrong or reordered bytes, a false end of stream, a wrong exit with 0, or a panic. Ann runs `open` and Bob runs `join`, through a relay with default options, unless a case says otherwise.

### Bugs
**1. After a `quit`, a slow service loses bytes that the relay had acknowledged.**
- Input: Bob's `--to` names a service that reads 16 KiB every 50 ms. Ann sends 1,000,000 bytes and keeps her input open. A second later she gets SIGINT.
- Right answer: the service reads all 1,000,000 bytes, and then gets a reset. README.md says "The other client writes out what the relay had already taken" and "A `quit` doesn't take back what the relay has acknowledged". NOTES.md counts a stream to a service as written out once the service's machine has every byte.
- What it did: the service read 776,192 bytes and got the reset, and Bob exited with 1 and `abandoned`. It's the same when Ann speaks by hand and waits for `ack 1000000` before her `quit`: the service got 892,752 bytes, and 178,000 of 300,000 in another run. All five runs of 300,000 bytes or more lost some. One of 100,000 lost none.

**2. On a very slow uplink, a client never delivers a byte, and never gives up.**
- Input: Ann's connections go through a proxy that passes her bytes at 1,000 a second, and never cuts or loses any. She has `--give-up 20s`, and her input is 20,000 bytes. Bob's is empty.
- Right answer: Bob has the bytes in about 20 s, and both exit with 0. The link works, and SPEC.md promises delivery. NOTES.md warns of downloads this slow, but gives no least speed for uploads.
- What it did: after 125 s Bob had 0 bytes, and both were still running. Ann had printed `reconnecting` and `reconnected` eight times. At 2,000 bytes a second, 100,000 bytes arrive in 50 s.

### For the owner to decide
README.md or NOTES.md allows each of these. I saw each, and each could hurt a user.
1. **Ctrl-C doesn't withdraw what I sent, or my invitation.** This is the open question in NOTES.md, and departs from the ticket. Ann sends `secret`, and gets SIGINT before anyone joins. With `--max-sessions 1`, the next `open` gets `too_many_sessions`. Bob can still join, and his output is `secret`.
2. **A stalled receiver isn't told of a `quit`,** by the same rule. Bob's service stops reading, and Ann gets SIGINT in mid-transfer. Bob was still running 100 s later. No timeout applies, so he keeps his service's connection and the session's place.
3. **A `quit` during an upload on a slow link doesn't get through.** Ann's input is endless, her uplink passes 100,000 bytes a second, and she gets SIGINT. She prints `stopped: the grace period after a signal ran out`, and Bob was still waiting 10 s later. At 1,000,000 bytes a second he gets `abandoned`.
4. **A service's whole answer can be dropped because of a late byte.** Bob's service sends 20,000,000 bytes and closes, while Ann's reader is stalled. Ann then sends two bytes, half a second apart, as a keepalive would. Her output has 8,421,376 bytes, and both exit with 1. Likewise, a 10-byte refusal from a service that closed with input unread was lost in 1 of 20 runs, and in none of 20 over plain TCP.
5. **Idle callers can hold the whole pool.** From one address, 200 sessions each say `want 999999999` and send no bytes. The last could only borrow 22 bytes. Others are then held to about their 16 KiB reserve for each round trip.

### What I tried
All of it was on the built program, over loopback, and went as documented apart from the above.
- The protocol by hand: the largest numbers and lines, empty `data`, CRLF, bytes that spell `quit`, messages after `end` and after `quit`, `quit` along with the last `ack`, and a takeover that frees a session.
- 24 pairs of clients through random cuts, some of which left the old connection open, with reserves from 2 bytes to 8 MiB. Also three `join`s at once, 60 times.
- 5 GB through a relay with `--memory-mib 8192 --max-sessions 1`, a restart of the relay in mid-transfer, 6,000 refused connections around live sessions, and a flood of pings.
- The race between a signal and the input's end: 400 Ctrl-Cs of a pipeline on a terminal, half of them under load, 80 terminal hangups, and 180 signals to a busy pipeline. Each gave `abandoned`, and no service saw a clean end.
- Standard streams that are closed, full, or one socket that's reset. Services that close first, stall, or answer early. Odd command lines.
- A client that's suspended for 75 s, a greeting typed over 75 s, and downloads at 2,000 and 20,000 bytes a second.

I didn't try a real sshd, a relay whose process is nearly out of memory, a sustained flood of connections, or timing the comparison of tokens.
