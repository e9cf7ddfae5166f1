# Reviews

## 2027-01-06, at 576b146
Two bugs. No run gave wrong or reordered bytes, a false end of stream, a wrong exit with 0, or a panic. Ann runs `open` and Bob runs `join`, through a relay with default options, unless a case says otherwise.

### Bugs
**1. After a `quit`, a slow service loses bytes that the relay had acknowledged.**
- Input: Bob's `--to` names a service that reads 16 KiB every 50 ms. Ann sends 1,000,000 bytes and keeps her input open. A second later she gets SIGINT.
- Right answer: the service reads all 1,000,000 bytes, and then gets a reset. README.md says "The other client writes out what the relay had already taken" and "A `quit` doesn't take back what the relay has acknowledged". NOTES.md counts a stream to a service as written out once the service's machine has every byte.
- What it did: the service read 776,192 bytes and got the reset, and Bob exited with 1 and `abandoned`. It's the same when Ann speaks by hand and waits for `ack 1000000` before her `quit`: the service got 892,752 bytes, and 178,000 of 300,000 in another run. All five runs of 300,000 bytes or more lost some. One of 100,000 lost none.

**2. On a very slow uplink, a client never delivers a byte, and never gives up.**
- Input: Ann's connections go through a proxy that passes her bytes at 1,000 a second, and never cuts or loses any. She has `--give-up 20s`, and her input is 20,000 bytes. Bob's is empty.
- Right answer: Bob has the bytes in about 20 s, and both exit with 0. The link works, and SPEC.md promises delivery. NOTES.md warns of downloads this slow, but gives no least speed for uploads.
- What it did: after 125 s Bob had 0 bytes, and both were still running. Ann had printed `reconnecting` and `reconnected` eight times. At 2,000 bytes a second, 100,000 bytes arrive in 50 s.

### For the owner to decide
README.md or NOTES.md allows each of these. I saw each, and each could hurt a user.
1. **Ctrl-C doesn't withdraw what I sent, or my invitation.** This is the open question in NOTES.md, and departs from the ticket. Ann sends `secret`, and gets SIGINT before anyone joins. With `--max-sessions 1`, the next `open` gets `too_many_sessions`. Bob can still join, and his output is `secret`.
2. **A stalled receiver isn't told of a `quit`,** by the same rule. Bob's service stops reading, and Ann gets SIGINT in mid-transfer. Bob was still running 100 s later. No timeout applies, so he keeps his service's connection and the session's place.
3. **A `quit` during an upload on a slow link doesn't get through.** Ann's input is endless, her uplink passes 100,000 bytes a second, and she gets SIGINT. She prints `stopped: the grace period after a signal ran out`, and Bob was still waiting 10 s later. At 1,000,000 bytes a second he gets `abandoned`.
4. **A service's whole answer can be dropped because of a late byte.** Bob's service sends 20,000,000 bytes and closes, while Ann's reader is stalled. Ann then sends two bytes, half a second apart, as a keepalive would. Her output has 8,421,376 bytes, and both exit with 1. Likewise, a 10-byte refusal from a service that closed with input unread was lost in 1 of 20 runs, and in none of 20 over plain TCP.
5. **Idle callers can hold the whole pool.** From one address, 200 sessions each say `want 999999999` and send no bytes. The last could only borrow 22 bytes. Others are then held to about their 16 KiB reserve for each round trip.

### What I tried
All of it was on the built program, over loopback, and went as documented apart from the above.
- The protocol by hand: the largest numbers and lines, empty `data`, CRLF, bytes that spell `quit`, messages after `end` and after `quit`, `quit` along with the last `ack`, and a takeover that frees a session.
- 24 pairs of clients through random cuts, some of which left the old connection open, with reserves from 2 bytes to 8 MiB. Also three `join`s at once, 60 times.
- 5 GB through a relay with `--memory-mib 8192 --max-sessions 1`, a restart of the relay in mid-transfer, 6,000 refused connections around live sessions, and a flood of pings.
- The race between a signal and the input's end: 400 Ctrl-Cs of a pipeline on a terminal, half of them under load, 80 terminal hangups, and 180 signals to a busy pipeline. Each gave `abandoned`, and no service saw a clean end.
- Standard streams that are closed, full, or one socket that's reset. Services that close first, stall, or answer early. Odd command lines.
- A client that's suspended for 75 s, a greeting typed over 75 s, and downloads at 2,000 and 20,000 bytes a second.

I didn't try a real sshd, a relay whose process is nearly out of memory, a sustained flood of connections, or timing the comparison of tokens.

## 2027-01-07, at dbfe061
One new bug. The code hasn't changed since the review above, so its findings stand, and I looked elsewhere. No run gave wrong or reordered bytes, or a panic. The names and defaults are as above.

### Bugs
**1. If a service has closed, a delay of two minutes breaks the session, and can lose the end of its answer.**
- Input: Ann's `--to` names a service that reads a request, sends 15,000,000 bytes, and closes cleanly with nothing unread. Bob sends the request. Then his connection is cut, his input ends, and he can't reach the relay for 130 s.
- Right answer: Bob gets all 15,000,000 bytes, and both exit with 0, as they do after an outage of 30 s. SPEC.md keeps alive "streams that were halfway through closing", and rules 1 and 2 of NOTES.md promise the bytes and the close. The outage is far short of `--max-absence` and `--give-up`. NOTES.md lets a client fail if a service resets after closing, but this one only closed, and was sent nothing afterward. Over plain TCP, a reader that waits 130 s and then ends its direction gets every byte.
- What it did: Bob got 8,404,992 bytes, and exited with 1 and `abandoned`. Ann exited with 1 and `the service's connection failed`. Outages of 200 s and 330 s did the same.
- It needs no outage. The service sends at once and closes, and Bob joins later with empty input. After 5, 45, 70 or 100 s, all is well. After 130, 200 or 330 s, he gets 7 to 8.4 MB of the 15 MB. An answer of 6 bytes arrives whole, but both still exit with 1. So they do if Bob reads the whole answer before he ends his input. A service that only shuts down its sending side, and keeps its socket open, is fine after 200 s.

### For the owner to decide
README.md, NOTES.md or a ticket allows each of these. I saw each, and each could hurt a user.
1. **ssh hangs when its server closes the connection.** A client's standard output stays open until it exits, so its reader isn't told that the other stream has ended. The client's ticket allowed that, but neither README.md nor NOTES.md says it. With README.md's `ProxyCommand`, and a stand-in server that closes after reading ssh's greeting, a real ssh was still waiting 90 s later. Over plain TCP, it says `Connection closed` at once.
2. **One stranger can take every session of a small relay.** With `STET_MEMORY=480M`, 336 sessions fit, which is under the default quota of 1024 for an address. One connection said `open` 336 times and left. 70 s later, `open` from another address got `too_many_sessions`, and those sessions last for `--max-absence`. With a limit of 1024 open files, only 308 fit.
3. **One wrong answer to a redial ends a client.** During an outage, one dial is answered with `HTTP/1.1 400 Bad Request`, as by a new network's sign-in page. The client exits with 1, though the next dial would have worked. Its token goes with it, and the other end is left waiting.
4. **A file that's cut short can give two exits with 0.** The program that feeds Ann's input is killed after `hel`. Bob's output is `hel`, and both exit with 0, which README.md says shows that it's complete. Closing the terminal under `cat | tmp/main open …` also gave Bob's service a clean end, in 1 of 30 runs.
5. **Behind a tunnel, a late `join` can still cancel a newer token.** A proxy holds up Bob's first connection, so he joins on a second. The proxy then dials the relay for the first, between his `joined` and his `resume`. The relay takes that one for the newer, and Bob exits with 1 and `unknown_token`. The window is one round trip.
6. **A reader that pauses can download a stream many times over.** Bob's reader pauses for 2 s after each 10 MB of 300 MB. His link carried 1,791 MB with `--memory-mib 4096`, 1,226 MB with `--max-sessions 1`, and 300 MB with the defaults. Nothing is printed, and it took no longer on loopback.

### What I tried
All of it was on the built program, over loopback, and went as documented apart from the above.
- Relays with 16 MB to 8 GB, started with `--memory-mib` up to the edge of that, and filled by senders whose receivers had stalled, some stopping inside a `data` message. Every end then resumed, and got all that the relay had taken.
- 40 s each of 1,000 connections pouring in `want`, empty `data` or `join`, and of 60,000 new connections a second. A live session and a resume each took at most 0.04 s.
- Five minutes each of an idle service, a 20,000-byte-a-second link in either direction with both directions busy, and a cut under a stalled reader. That last printed one more `reconnecting` on a healthy link, and lost nothing. Also services that only read 200 s after their client had exited, and 200 MB with 200 ms added to each client's round trip.
- Over 800 resets of a service, or of one TCP socket that's both standard streams, most of them in mid-transfer. None was passed on as an end. Also closing the terminal under bash and dash.
- Standard streams that are nonblocking, stalled terminals, files at an offset or appended to, and one file for both. A closed standard error, IPv6 and host names, and one session carried inside another.

I didn't try a real sshd, a real TLS tunnel, a link that loses packets, or timing the comparison of tokens.
