#!/usr/bin/env python3
"""Checks what a service gets when a built client is stopped, or loses its session."""
import contextlib
import itertools
import os
import signal
import socket
import threading
import time

from helpers import (
    BLOCK,
    address_of,
    dial_relay,
    expect_abandoned,
    expect_all,
    expect_reset,
    forward_next,
    in_background,
    listen,
    relay,
    reset,
    send_endlessly,
    start_bob,
    start_with_service,
)


def cut_short(victim, how):
    with relay("--max-absence", "2s"):
        ann, bob, service = start_with_service()
        ann.stdin.raw.write(b"hel")
        assert service.recv(9) == b"hel"
        {"ann": ann, "bob": bob}[victim].send_signal(how)
        if victim == "ann":
            assert bob.wait(5) == 1 and b"expired" in bob.stderr.read()
        expect_reset(service)


def quits_at(how):
    with relay("--max-sessions", "1"):
        ann, bob, service = start_with_service()
        ann.stdin.raw.write(b"hel")
        assert service.recv(9) == b"hel"
        ann.send_signal(how)
        ann.stdin.close()  # Ctrl-C also ends whatever feeds the client in a pipeline.
        assert ann.wait(3) == -how and ann.stderr.read() == b""
        expect_reset(service)
        expect_abandoned(bob)


def read_until_reset(service, pause=0):
    service.settimeout(20)
    taken = bytearray()
    with contextlib.suppress(ConnectionResetError):
        while piece := service.recv(16_384):
            taken += piece
            time.sleep(pause)
        raise AssertionError("the service read an end, and not a reset")
    return taken


def quits_ahead_of_a_slow_service():
    with relay():
        ann, bob, service = start_with_service()
        ann.stdin.raw.write(BLOCK)
        threading.Timer(1, ann.terminate).start()
        taken = read_until_reset(service, pause=0.05)
        assert taken == BLOCK, f"the service got {len(taken)} bytes"
        expect_abandoned(bob)


def quits_ahead_of_a_stalled_service():
    with relay():
        ann, bob, service = start_with_service()
        ann.stdin.raw.write(BLOCK)
        time.sleep(1)
        ann.terminate()
        assert ann.wait(3) == -signal.SIGTERM
        time.sleep(5)
        assert bob.poll() is None
        bob.terminate()
        assert bob.wait(3) == -signal.SIGTERM and bob.stderr.read() == b""


def talk_endlessly(service):
    with contextlib.suppress(OSError):
        while True:
            service.sendall(BLOCK)


def discard_output(client):
    while client.stdout.read(len(BLOCK)):
        pass


def answer_to_open():
    with dial_relay() as caller:
        caller.sendall(b"open\n")
        return caller.makefile("rb").readline()


# Bob can't acknowledge Ann's last bytes, so the session outlasts her absence until he's stopped.
def waits_for_a_service_that_never_reads():
    with relay("--max-absence", "2s", "--max-sessions", "1"):
        ann, bob, service = start_with_service()
        in_background(send_endlessly, ann)
        in_background(discard_output, ann)
        in_background(talk_endlessly, service)
        time.sleep(2)
        ann.kill()
        time.sleep(6)
        assert bob.poll() is None and answer_to_open() == b"error too_many_sessions\n"
        bob.terminate()
        assert bob.wait(3) == -signal.SIGTERM
        deadline = time.monotonic() + 3
        while not answer_to_open().startswith(b"opened "):
            assert time.monotonic() < deadline, "the session kept its place"
            time.sleep(0.1)


# Ann speaks by hand. Returns her connection and her invitation, once the relay has all of `stream`.
def send_by_hand(stream):
    ann = dial_relay()
    replies = (line.split() for line in ann.makefile("rb"))
    ann.sendall(b"open\n")
    _, token, invitation = next(replies)
    ann.sendall(b"resume %s 0\nwant %d\n" % (token, len(stream)))
    next(words for words in replies if int(words[2]) >= len(stream))
    for at in range(0, len(stream), 50_000):
        piece = stream[at : at + 50_000]
        ann.sendall(b"data %d %d\n%s" % (at, len(piece), piece))
    next(words for words in replies if int(words[1]) == len(stream))
    return ann, invitation


# The session goes while most of Ann's bytes are queued on Bob's machine. He's told `reason`.
def session_goes(size, reason, habit):
    stream = os.urandom(size)
    ann, invitation = send_by_hand(stream)
    with listen() as proxy, listen() as door:
        door.setsockopt(socket.SOL_SOCKET, socket.SO_RCVBUF, 4096)
        bob = start_bob(invitation, "--to", address_of(door), via=address_of(proxy))
        service, link = door.accept()[0], forward_next(proxy)
        time.sleep(1)
        if reason == "unknown_token":
            link.shutdown(socket.SHUT_RDWR)
        if reason != "expired":
            ann.sendall(b"quit\n")
        ann.shutdown(socket.SHUT_WR)
        if reason == "unknown_token":
            time.sleep(0.5)
            forward_next(proxy)

    time.sleep(4)
    if habit == "resets":
        reset(service)
        return bob.wait(5) == 1
    if habit == "talks first":
        service.settimeout(20)
        try:
            service.sendall(BLOCK * 30)
        except OSError:
            return False
    is_whole = read_until_reset(service) == stream
    return is_whole and bob.wait(5) == 1 and reason.encode() in bob.stderr.read()


def every_way_for_a_session_to_go():
    reasons = ["abandoned", "expired", "unknown_token"]
    cases = itertools.product([20_000, 100_000], reasons, ["reads", "talks first", "resets"])
    with relay("--max-absence", "2s"):
        expect_all(session_goes, cases)


cut_short("ann", signal.SIGKILL)
cut_short("bob", signal.SIGKILL)
cut_short("bob", signal.SIGTERM)
for how in [signal.SIGINT, signal.SIGTERM, signal.SIGHUP] * 10:
    quits_at(how)
quits_ahead_of_a_slow_service()
quits_ahead_of_a_stalled_service()
waits_for_a_service_that_never_reads()
every_way_for_a_session_to_go()
