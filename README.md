# Pipe that survives reconnects

This program keeps a two-way byte stream alive between two machines while either of them drops off the network and returns, even halfway through closing. Use it to send a file, or to keep an ssh session going when a laptop changes networks.

The one program is both a relay and a client. Each end runs a client that dials the relay, and the relay keeps every byte until its receiver has it. So each end gets the other's bytes exactly once and in order, if it isn't away for too long, which by default is an hour. The relay's bookkeeping is proved, and the whole path over real sockets is only tested, as [a later section](#whats-proved-and-whats-tested) explains.

## Send a file
Run this in the project's folder. It starts a relay, and sends this page through it on one machine.

    stet build
    tmp/main --listen 127.0.0.1:9000 &
    relay=$!
    sleep 1

    tmp/main open 127.0.0.1:9000 < README.md 2> tmp/invitation.txt &
    sleep 1

    invitation=$(cut -d ' ' -f 2 tmp/invitation.txt)
    tmp/main join 127.0.0.1:9000 "$invitation" < /dev/null > tmp/copy.md
    cmp README.md tmp/copy.md && echo "The file arrived whole."
    kill $relay

`open` starts a session and prints `invitation INVITATION` on standard error, and `join` uses that to become the second end. Each sends its standard input, and writes the other's to standard output. The end of input ends only that direction, and a client exits when both have ended. That's why the receiver reads from /dev/null.

Between two machines, run the relay where both can reach it, and pass the invitation on in some other way. The relay speaks plain TCP, so across an untrusted network, put it behind a TLS tunnel or a VPN. It keeps sessions in memory, and they don't survive its restart.

## Carry ssh, or another service
With `--to`, a TCP service takes the place of both input and output. The client dials it once, before the relay, and keeps that connection through every break. With your own relay's address and invitation, this carries ssh:

    server$ tmp/main open relay.example:9000 --to 127.0.0.1:22
    laptop$ ssh -o ProxyCommand='tmp/main join relay.example:9000 INVITATION' server

An invitation is good for one ssh connection. Use it within sshd's `LoginGraceTime`, usually two minutes, since sshd has already been dialed.

## Limits to know about
- A client's standard output stays open until the client exits, even once the other stream has ended. So ssh hangs if its server closes first.
- Bytes that are sent to a service that has closed can lose the rest of its answer. Even a keepalive is enough, and both clients then exit with 1.
- Idle callers can hold the whole pool of memory that the relay lends, just by asking for room. Other streams are then held to about their reserve, 16 KiB by default, for each round trip.
- One address can take every session of a small relay, if no more fit than `--max-sessions-per-address` allows.
- Behind a tunnel, a late `join` can cancel a newer token, since the relay goes by the order in which connections reach it. The joining client then exits with 1 and `unknown_token`.
- On a relay with much memory or few sessions, a reader that pauses can fetch a stream several times over. Its output still has each byte once.
- An uplink has to pass at least 200 bytes a second. One that steadily does delivers the stream at half of its speed or better, after a start of at most 30 s. A slower one may look silent, and deliver nothing.
- A fast enough flood of new connections can't be told from real callers, and can keep them out for as long as it lasts.

NOTES.md has the rules that must always hold, and the finer ones that this page leaves out.

## What's proved, and what's tested
A proof covers every input, and a test covers only the cases that it tries. In short, the relay's record of a stream is proved to have its bytes once and in order, and so is a client's, if it's given true parts of that stream. It's only tested that the bytes get from one socket to the next, that a client reconnects, and that a stream keeps moving.

These are proved of the relay's whole state, for each request that a connection can make of it:
- However a sender cuts up and repeats its bytes, its stream has them once and in order. The other end is handed exactly the next part of that stream, from where it resumed or last acknowledged, with any `ack` or `done` that it's due.
- The end marker comes right after the last byte, and nothing is added after it. `done` only comes when both markers have been acknowledged.
- A resume is accepted exactly when the token is that end's, the connection is newer than any that resumed that end before, and the position is between what the end acknowledged and what it was sent.
- A `join` is accepted exactly when the invitation is right, its end has never resumed, and no newer connection has joined.
- A connection that has been replaced has every message refused, and is handed nothing more.
- Every `open`, `join`, resume and message is accepted or refused as src/rules.stet and the session limits say, and a refused one changes nothing. An accepted one, or a drop, changes its own session only as those rules say, and no other session at all.
- A session only goes when both ends have said `bye`, which needs both streams to be delivered, or after a `quit`, or when it expires. Each check for expiry removes exactly those that are due, and never drops a byte or an end marker unless its receiver has quit, or has been away for `--max-absence`.
- An end only counts as having quit by its own `quit`, which ends neither stream. The session then goes when the table under [Quitting](#quitting) says. If the other end is still connected, the reason kept for it is `abandoned`. No request frees a session under an end whose own stream has been acknowledged whole, when the other stream has ended, until that end has said `bye` or `quit`.
- Unacknowledged bytes never exceed the memory that the relay was given. Every stream has room for its reserve at all times, whatever the others have borrowed, up to position 2^55. After each message, resume or drop, both ends of that session have their share of the pool.
- Each message, resume, drop or expiry that changes a session asks for its connections to be woken.
- Each token and invitation has at least 16 random bytes, drawn for it alone. A wrong one is refused with `unknown_token`, whatever the session holds. Sessions aren't hidden altogether: a token shows how many were opened before it, and a limit shows how much of the pool is in use.
- There are never so many sessions that their ends would take every connection.
- Changing the state can't panic, short of counting 2^63 connections or sessions.

These are proved of the relay's list of connections, if they're added in the order that they arrived:
- A newcomer gets a place unless ends that have resumed hold them all, and nobody gives way until the list is full.
- The one that gives way is one that the relay has hung up on, or else the oldest that hasn't resumed. One that's listed as resumed keeps its place until it departs.

These are proved of each connection, on the relay's side:
- It's put on that list before it's read from, and is marked there when it resumes. It closes the connection that the list names, and no other.
- It resumes at most once, with the token and position that it parsed. It joins and resumes with the number that it got on arrival. A session that it opens counts against its own address. It passes each message that it has parsed to its session once, with the bytes that it read. It writes each batch of replies whole before it takes the next, or else stops.
- It only writes in ways that refuse to go on after an unfinished write, so an `error` line can't land among the other end's bytes. The one exception is `busy`, which only goes to a connection that's listed as not having resumed.
- Once it has resumed, it doesn't use the server library's idle timeout, which would keep a silent caller connected while it's being sent bytes.
- A line that's accepted is read as the command and the position that it spells. `data`, `end`, `ack`, `resumed` and `done` are written as the protocol says.

These are proved of a client's record of the two streams:
- Its own stream only ends when a read of its input reports the end.
- Each `data` that it makes has its stream's bytes at that position, and is within the limit that it has recorded. `end` only follows the last byte of an ended stream, and `want` only covers bytes that the stream has.
- If each `data` and `end` that the record is given is a true part of the other stream, it always has the start of that stream, and only has the end once it has every byte. It offers exactly the next part to be written out.
- Each `ack` that it makes has the position that it counts as written out.
- The client only succeeds after reading `done`, with its own end marker counted as sent, and all of the other stream counted as written out.

It's only tested that the record matches what the client really reads and writes: that each piece of input and each `data` reaches the record once and unchanged, that what counts as written out really was, and that the client resumes from there. With `--to`, bytes count as written out once they're queued. It's only tested that the service's machine has them all before the end marker counts, and before the reset that follows `abandoned` or `expired`.

The proofs take the language's libraries on trust, and don't follow bytes from one socket to the other. These things are only tested:
- Reading the options, which lines are accepted, the size on a `data` line, how tokens are spelled, and sending errors and the answers to `open`, `join` and `resume`.
- That connections are numbered as they arrive, which decides which is newer, and that the relay hangs up after `bye` or `quit`, so that a quitter can add nothing more.
- That a connection wakes and gets the replies that it's due, that an ended connection counts as a drop, and so that streams keep moving and a close does finish.
- That a connection which ends or is replaced gives up its place, and that closing one frees it in time for a newcomer. So it's tested, and not proved, that a crowd can't keep a caller out.
- That expiry is checked every second, the timeouts, and shutdown.
- A client's reading and writing of lines and bytes, and so that two clients and a relay together deliver a stream. Also its reconnecting, pings, speed on a slow uplink, messages, exit codes and memory, signals, when it says `quit`, and resetting a service.
- That a full relay's sessions fit the memory that's checked at startup, whatever they carried before.

Nothing checks that comparing tokens takes constant time. Whether the process has the memory that the options ask for is checked when it starts.

The process's whole memory has only been measured by hand. With the default 256 MiB full, it took 283 MiB, and each open connection adds its buffers to that.

## The client
    tmp/main open HOST:PORT [--to HOST:PORT] [--give-up TIME]
    tmp/main join HOST:PORT INVITATION [--to HOST:PORT] [--give-up TIME]

The first address is the relay's.

| Exit code | Meaning |
|-|-|
| 0 | Both streams were written out whole. Only this shows that what came on standard output is complete. But a program that feeds the input and dies looks like the input's end, so check its exit code too. |
| 1 | The first dial failed, the client gave up, the relay sent another error or broke the protocol, or the input, the output or the service failed. The reason is on standard error. The stream isn't ended, and the service's connection is reset. |
| 2 | The command line is wrong. |

It's a break when the relay's connection closes, is reset, gets `busy` or `replaced`, or is silent for 15 s despite pings. The client dials again at once, and then with growing waits of at most 2 s. It prints a `reconnecting` line for each outage, and a `reconnected` line when that's over. It gives up when one outage lasts `--give-up`, which is at least 1s, and 1h by default.

On any connection but a client's first, an answer before `resumed` that's overlong, or isn't a line of the protocol, only counts as a failed dial. So a new network's sign-in page doesn't end a session.

A client only acknowledges what it has written out, so a reader that stalls pauses the sender. It holds about 16 MiB of each direction at most. A relay with much memory or few sessions can send further ahead than that. The client then skips what doesn't fit, and fetches it on a new connection when its reader has caught up, which isn't an outage.

A stream to a service counts as written out whole once the service's machine has taken every byte. After `abandoned` or `expired`, a client doesn't reset its service's connection until that machine has every byte that the relay took. It waits in the same way after `unknown_token`, if it has queued all that it got. It waits for a stalled service as it does for a stalled reader, unless it gets a signal or that connection fails, and it drops what the service sends meanwhile.

## The relay
    tmp/main --listen HOST:PORT [OPTIONS]

| Option | Default | What it limits |
|-|-|-|
| `--memory-mib` | 256 | Unacknowledged bytes, for all sessions together |
| `--max-sessions` | 4096 | Sessions at once, if there are connections for that many |
| `--max-sessions-per-address` | 1024 | Sessions opened by one address. Raise it behind a proxy |
| `--max-absence` | 1h | How long an end may stay away before its session can expire |

The relay exits with 2 if an option is wrong, and with 1 after any other failure, such as a port that's taken.

A session expires when both ends have been away for `--max-absence`. It also expires when one has, and the other has acknowledged all that the relay took from it, including any end marker. So a download can outlast its sender. Absence counts from when an end left, and until the session expires, either end may resume.

Half of the memory is divided into a reserve for every stream that `--max-sessions` allows, which is 16 KiB by default. The other half is a pool, where a sender that says `want` may borrow a 16th of what the others have left. Senders are paused by their limit, and not by leaving their sockets unread, because their acknowledgements still have to get through.

The process can hold a connection for each 640 KiB of its memory limit, which `STET_MEMORY` sets, up to about three quarters of the files that it may open. Each session needs two, and an eighth are kept spare, or more in a very small relay. If fewer than `--max-sessions` fit, the relay says how many on standard error, and refuses an `open` beyond that with `too_many_sessions`. With `STET_MEMORY=480M`, it has 768 connections, and 336 sessions fit.

Connections that haven't resumed give way, whatever they send. When there's no room for one more, the oldest is sent `error busy` and closed. One that has resumed is never closed to make room for another connection. NOTES.md has what can happen when memory itself is nearly full.

In a flood of new connections, a caller's `resume` has to arrive before newer connections fill the places that resumed ends have left. Those are at least a 16th of all the connections, or 48 with `STET_MEMORY=480M`. A flood that outruns the relay altogether gets newcomers turned away with `busy`, or reset.

## The protocol
Each message is a line, and a `data` line is followed by exactly SIZE raw bytes. A position counts bytes from the start of one direction's stream. The end marker takes one position too, so a stream of 6 bytes is fully acknowledged at 7.

| A caller sends | Meaning |
|-|-|
| `open` | Start a session. The answer is `opened TOKEN INVITATION`. |
| `join INVITATION` | Get the second end's token. The answer is `joined TOKEN`. |
| `resume TOKEN POSITION` | Take this end over, having received everything before POSITION, which is 0 the first time. The answer is `resumed RECEIVED LIMIT`. The messages above come before this one, and those below come after it. |
| `data POSITION SIZE` | Up to 65536 bytes. They may overlap what the relay has, but can't leave a gap or go past LIMIT. |
| `end POSITION` | My stream ends here. This may be repeated, and needs no room. |
| `ack POSITION` | I have everything before POSITION, so the relay may forget it. |
| `want POSITION` | I have bytes up to POSITION, so raise my LIMIT toward it as memory allows. |
| `ping` | Send me an `ack`. A connection that sends nothing for 60 s is closed, whatever it's being sent, and its session waits. |
| `bye` | I've seen `done`. The session is freed when both ends have said so. |
| `quit` | I won't be back, and want nothing more that was sent to me. [Quitting](#quitting) says what follows. |

| The relay sends | Meaning |
|-|-|
| `data POSITION SIZE`, `end POSITION` | The next part of the other end's stream. |
| `ack RECEIVED LIMIT` | The relay has your stream up to RECEIVED, and you may send up to LIMIT. At the limit you're paused, until another `ack` raises it. `resumed` says the same. |
| `done` | Each end has acknowledged all of the other's stream. |
| `error REASON` | The relay hangs up, and a request that it refused changed nothing. The reasons are `bad_request`, `busy`, `too_many_sessions`, `unknown_token`, `replaced`, `expired`, `abandoned`, `bad_position`, `over_limit` and `not_done`. |

### A conversation
You can type this into any TCP client that ends lines with a bare LF. `>` is sent, `<` is received, and the names in capitals stand for tokens. Ann passes the invitation to Bob in some other way.

    ann > open
    ann < opened ANN INVITATION
    ann > resume ANN 0
    ann < resumed 0 16384
    ann > data 0 6
    ann > hello
    ann < ack 6 16384
    ann > end 6
    ann < ack 7 16384
    bob > join INVITATION
    bob < joined BOB
    bob > resume BOB 0
    bob < resumed 0 16384
    bob < data 0 6
          (Bob's connection breaks after "hel", and he dials again.)
    bob > resume BOB 3
    bob < resumed 0 16384
    bob < data 3 3
    bob < lo
    bob < end 6
    ann < ack 7 16387
    bob > ack 7
    ann < ack 7 16390
    bob > end 0
    bob < ack 1 16384
    ann < end 0
    ann > ack 1
    ann < done
    bob < done
    ann > bye
    bob > bye

## Quitting
An end says `quit` to leave its session for good. It's a `bad_request` before a resume, or with anything after the word. The relay hangs up, the quitter's token gets `unknown_token` from then on, and bytes that are sent to the quitter are acknowledged and dropped. A `quit` is never passed on as the end of a stream, and a broken or silent connection is never taken for one.

The relay keeps what it had acknowledged from the quitter, and the other end can join, resume and fetch that as usual. What it's told then depends on whether the quitter had finished, which means that it had ended its own stream and acknowledged all of the other's, including the end marker.

| The quitter | Once the other end has acknowledged all that the quitter sent, including any end marker | The session is freed |
|-|-|-|
| Had finished | It gets `done`, as after a `bye`, and its client exits with 0. | Once the other end has said `bye` or `quit`, or has been away for `--max-absence`. |
| Hadn't finished | It gets `error abandoned`, and its client exits with 1. | At that moment, or sooner if the other end quits too, or has been away for `--max-absence`. |

Until it's freed, the session keeps its place. So if you send a byte and quit before anyone joins, your invitation still works, and a connected receiver that has stalled keeps the session for as long as it stalls. Afterward, its tokens and its invitation get `unknown_token`, which is what an end finds if it was away when the session was freed.

A client says `quit` when it gets SIGINT, SIGTERM or SIGHUP, and when its input, its output or its service's connection fails. If it has already seen `done`, it says `bye` instead. It only tries `quit` on a connection that has already resumed, and for at most 2 s. Then it ends by that signal or with 1, and resets its service's connection. If the `quit` doesn't get through, the session waits and expires.

## The code
In src/, each of these builds on the one before: `backlog` keeps bytes by position, `stream` is one direction, `session` is two ends, and `relay` has all the sessions and the pool. `rules` says what each request does to a session, for the claims alone, so a change to the protocol goes there too. `lobby` decides which connection gives way, `wire` has the lines, and `talk` serves a connection.

In a client, `upload` and `download` are the two directions, and `pipe` shares them among its tasks. `pace` decides when to write and to ping, `link` is one connection to the relay, and `caller` reconnects. `local` runs those beside an input and an output, `service` is all that `--to` adds, and `client` has the commands.

A change has to pass `stet prove --thorough`, and then `stet test --thorough --scripts`. Besides each module's own tests, that runs these:
- The scenes in src/scenes/relay/ and src/scenes/client/ run the real main on a simulated network and clock, with a file for each subject.
- The Stet scripts in test/ speak the protocol to the built relay. run.stet fills it, cut_off.stet ends connections in the middle of a write, and crowd.stet uses up the connections. They share helpers.stet.
- The Python scripts in test/ run the built clients. clients.py has cuts, signals and the standard streams, and stalls.py has readers that stall. services.py has services that close or reset, and stranded_services.py has what a service gets when its session goes. They share helpers.py.

The scripts in slow/ take too long to run with those. To run one, first say `stet build` and `export PROGRAM=tmp/main PORT=9000`.

| Command | Time | What it checks | Run it after a change to |
|-|-|-|-|
| `stet run slow/silence.stet` | 1 minute | A silent caller is dropped, even while it's sent bytes. | `talk` |
| `slow/uplink.py` | 1.5 minutes | A very slow uplink is at least half used. | `pace` or `link` |
| `slow/delay.py` | 2 minutes | A closed service's answer outlasts a long delay. | `service` |
| `slow/stall.sh` | 4 minutes | A reader or a service can stall past every timeout. | `link`, `local` or `service` |
