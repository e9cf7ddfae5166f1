#!/usr/bin/env python3
"""Runs built clients on real pipes, through cuts, signals and standard streams that fail."""
import os
import random
import select
import signal
import socket
import subprocess
import time
from concurrent.futures import ThreadPoolExecutor

from helpers import (
    BLOCK,
    RELAY,
    address_of,
    expect_abandoned,
    expect_blocks,
    expect_success,
    forward_next,
    in_background,
    listen,
    relay,
    send_all,
    send_endlessly,
    start,
    start_ann,
    start_bob,
    start_pair,
)


def cut_every_connection(listener):
    while True:
        forward_next(listener, budget=random.randint(0, 500_000))


def many_cuts():
    with relay():
        listener = listen()
        in_background(cut_every_connection, listener)
        ann, invitation = start_ann(via=address_of(listener), may_reconnect=True)
        clients = [ann, start_bob(invitation, via=address_of(listener))]
        inputs = [os.urandom(20_000_000) for _ in clients]
        for client, sent in zip(clients, inputs):
            in_background(send_all, client, [sent])
        outputs = ThreadPoolExecutor().map(lambda client: client.stdout.read(), clients)
        assert list(outputs) == inputs[::-1]
        expect_success(*clients)


# This plays a relay that has stopped reading, so that the signal comes in the middle of a write.
def quits_under_a_write():
    with relay(), listen() as listener:
        ann = start("open", address_of(listener))
        in_background(send_endlessly, ann)
        link = listener.accept()[0]
        link.sendall(b"opened token invitation\nresumed 0 1000000000\n")
        time.sleep(0.5)
        ann.send_signal(signal.SIGINT)
        stream = bytearray()
        with link, link.makefile("rb") as reader:
            while (words := reader.readline().split()) != [b"quit"]:
                assert words[0] in (b"open", b"resume", b"ping", b"data")
                if words[0] == b"data":
                    stream += reader.read(int(words[2]))
        assert stream and (BLOCK * (len(stream) // len(BLOCK) + 1)).startswith(stream)
        assert ann.wait(3) == -signal.SIGINT


def quits_with_a_stalled_reader():
    with relay():
        ann, bob = start_pair()
        in_background(send_endlessly, ann)
        assert bob.stdout.read(1000) == BLOCK[:1000]
        time.sleep(0.5)
        bob.send_signal(signal.SIGTERM)
        assert bob.wait(3) == -signal.SIGTERM
        expect_abandoned(ann)


def quits_after_finishing():
    with relay():
        ann, bob = start_pair()
        bob.stdin.close()
        send_all(ann, [BLOCK])
        time.sleep(1)
        ann.terminate()
        assert ann.wait(3) == -signal.SIGTERM
        expect_blocks(bob.stdout, 1)
        expect_success(bob)


def keeps_ignoring_a_hangup():
    with relay():
        ann, invitation = start_ann(under=["nohup"])
        bob = start_bob(invitation, stdin=subprocess.DEVNULL)
        ann.stdin.raw.write(b"a")
        assert bob.stdout.read(1) == b"a"
        ann.send_signal(signal.SIGHUP)
        time.sleep(1)
        send_all(ann, [b"b"])
        assert bob.stdout.read(1) == b"b"
        expect_success(ann, bob)
        assert bob.stderr.read() == b""


def output_stays_open_until_the_exit():
    with relay():
        ann, bob = start_pair()
        send_all(ann, [b"hi"])
        assert bob.stdout.raw.read(9) == b"hi"
        assert not select.select([bob.stdout], [], [], 2)[0]
        bob.stdin.close()
        expect_success(ann, bob)


def output_closes():
    with relay():
        ann, bob = start_pair()
        bob.stdout.close()
        send_all(ann, [b"hello"])
        assert bob.wait(5) == 1 and b"standard output" in bob.stderr.read()


def output_closes_under_an_endless_input():
    with relay("--max-sessions", "1"):
        ann, bob = start_pair()
        in_background(send_endlessly, ann)
        assert bob.stdout.read(1000) == BLOCK[:1000]
        bob.stdout.close()
        assert bob.wait(5) == 1
        expect_abandoned(ann)
        start_ann()  # The session has given its place back.


def input_fails_in_a_session():
    with relay():
        near, far = socket.socketpair()
        ann, invitation = start_ann(stdin=far)
        bob = start_bob(invitation)
        near.sendall(b"hel")
        assert bob.stdout.read(3) == b"hel"
        far.sendall(b"x")  # Closing a socket with unread input resets it.
        near.close()
        assert ann.wait(5) == 1 and b"standard input" in ann.stderr.read()
        expect_abandoned(bob)


def input_fails():
    with relay():
        folder = os.open(".", os.O_RDONLY)
        ann = start("open", RELAY, stdin=folder)
        assert ann.wait(5) == 1 and b"standard input" in ann.stderr.read()


many_cuts()
quits_under_a_write()
quits_with_a_stalled_reader()
quits_after_finishing()
keeps_ignoring_a_hangup()
output_stays_open_until_the_exit()
output_closes()
output_closes_under_an_endless_input()
input_fails_in_a_session()
input_fails()
