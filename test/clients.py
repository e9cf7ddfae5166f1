#!/usr/bin/env python3
"""Runs built clients at full size, on real pipes and sockets."""
import os
import random
import select
import signal
import socket
import subprocess
import time
from concurrent.futures import ThreadPoolExecutor

from helpers import (
    BLOCK,
    RELAY,
    address_of,
    expect_abandoned,
    expect_blocks,
    expect_reset,
    expect_success,
    forward_next,
    in_background,
    join_with_service,
    listen,
    open_with_service,
    relay,
    reset,
    send_all,
    send_endlessly,
    start,
    start_ann,
    start_bob,
    start_pair,
    start_with_service,
)

# How many seconds a reader stalls for. slow/stall.sh raises it past every timeout.
STALL = float(os.environ.get("STALL", 2))


def peak_memory(process):
    with open(f"/proc/{process.pid}/status") as status:
        return next(int(line.split()[1]) * 1024 for line in status if line.startswith("VmHWM"))


def stalled_reader(*relay_flags):
    with relay(*relay_flags):
        ann, bob = start_pair()
        in_background(send_all, ann, [BLOCK] * 1000)
        for _ in range(2):
            time.sleep(STALL / 2)
            bob.stdin.raw.write(b"x")
            assert select.select([ann.stdout], [], [], 1)[0] and ann.stdout.read(1) == b"x"
        expect_blocks(bob.stdout, 1000)
        peaks = [peak_memory(ann), peak_memory(bob)]
        print("a stalled gigabyte took", peaks, "bytes of memory")
        assert max(peaks) <= 100_000_000
        bob.stdin.close()
        expect_success(ann, bob)
        assert ann.stderr.read() == bob.stderr.read() == b""


def stalled_service():
    with relay():
        ann, bob, service = start_with_service()
        in_background(send_all, ann, [BLOCK] * 50)
        service.shutdown(socket.SHUT_WR)
        time.sleep(STALL)
        reader = service.makefile("rb")
        expect_blocks(reader, 50)
        expect_success(ann, bob)
        assert reader.read() == b""


def cut_every_connection(listener):
    while True:
        forward_next(listener, budget=random.randint(0, 500_000))


def many_cuts():
    with relay():
        listener = listen()
        in_background(cut_every_connection, listener)
        ann, invitation = start_ann(via=address_of(listener), may_reconnect=True)
        clients = [ann, start_bob(invitation, via=address_of(listener))]
        inputs = [os.urandom(20_000_000) for _ in clients]
        for client, sent in zip(clients, inputs):
            in_background(send_all, client, [sent])
        outputs = ThreadPoolExecutor().map(lambda client: client.stdout.read(), clients)
        assert list(outputs) == inputs[::-1]
        expect_success(*clients)


def cut_short(victim, how):
    with relay("--max-absence", "2s"):
        ann, bob, service = start_with_service()
        ann.stdin.raw.write(b"hel")
        assert service.recv(9) == b"hel"
        {"ann": ann, "bob": bob}[victim].send_signal(how)
        if victim == "ann":
            assert bob.wait(5) == 1 and b"expired" in bob.stderr.read()
        expect_reset(service)


def quits_at(how):
    with relay("--max-sessions", "1"):
        ann, bob, service = start_with_service()
        ann.stdin.raw.write(b"hel")
        assert service.recv(9) == b"hel"
        ann.send_signal(how)
        ann.stdin.close()  # Ctrl-C also ends whatever feeds the client in a pipeline.
        assert ann.wait(3) == -how and ann.stderr.read() == b""
        expect_reset(service)
        expect_abandoned(bob)


# This plays a relay that has stopped reading, so that the signal comes in the middle of a write.
def quits_under_a_write():
    with relay(), listen() as listener:
        ann = start("open", address_of(listener))
        in_background(send_endlessly, ann)
        link = listener.accept()[0]
        link.sendall(b"opened token invitation\nresumed 0 1000000000\n")
        time.sleep(0.5)
        ann.send_signal(signal.SIGINT)
        stream = bytearray()
        with link, link.makefile("rb") as reader:
            while (words := reader.readline().split()) != [b"quit"]:
                assert words[0] in (b"open", b"resume", b"ping", b"data")
                if words[0] == b"data":
                    stream += reader.read(int(words[2]))
        assert stream and (BLOCK * (len(stream) // len(BLOCK) + 1)).startswith(stream)
        assert ann.wait(3) == -signal.SIGINT


def quits_with_a_stalled_reader():
    with relay():
        ann, bob = start_pair()
        in_background(send_endlessly, ann)
        assert bob.stdout.read(1000) == BLOCK[:1000]
        time.sleep(0.5)
        bob.send_signal(signal.SIGTERM)
        assert bob.wait(3) == -signal.SIGTERM
        expect_abandoned(ann)


def quits_after_finishing():
    with relay():
        ann, bob = start_pair()
        bob.stdin.close()
        send_all(ann, [BLOCK])
        time.sleep(1)
        ann.terminate()
        assert ann.wait(3) == -signal.SIGTERM
        expect_blocks(bob.stdout, 1)
        expect_success(bob)


def keeps_ignoring_a_hangup():
    with relay():
        ann, invitation = start_ann(under=["nohup"])
        bob = start_bob(invitation, stdin=subprocess.DEVNULL)
        ann.stdin.raw.write(b"a")
        assert bob.stdout.read(1) == b"a"
        ann.send_signal(signal.SIGHUP)
        time.sleep(1)
        send_all(ann, [b"b"])
        assert bob.stdout.read(1) == b"b"
        expect_success(ann, bob)
        assert bob.stderr.read() == b""


def output_stays_open_until_the_exit():
    with relay():
        ann, bob = start_pair()
        send_all(ann, [b"hi"])
        assert bob.stdout.raw.read(9) == b"hi"
        assert not select.select([bob.stdout], [], [], 2)[0]
        bob.stdin.close()
        expect_success(ann, bob)


# The system reports a reset once. If a write gets that report, a read then looks like a clean end.
def service_resets_under_a_write():
    with relay():
        ann, invitation, anns_service = open_with_service()
        bob, bobs_service = join_with_service(invitation)
        anns_service.sendall(BLOCK * 15)
        reset(bobs_service)
        assert bob.wait(5) == 1 and b"service" in bob.stderr.read()
        expect_abandoned(ann)
        expect_reset(anns_service)


def output_closes():
    with relay():
        ann, bob = start_pair()
        bob.stdout.close()
        send_all(ann, [b"hello"])
        assert bob.wait(5) == 1 and b"standard output" in bob.stderr.read()


def output_closes_under_an_endless_input():
    with relay("--max-sessions", "1"):
        ann, bob = start_pair()
        in_background(send_endlessly, ann)
        assert bob.stdout.read(1000) == BLOCK[:1000]
        bob.stdout.close()
        assert bob.wait(5) == 1
        expect_abandoned(ann)
        start_ann()  # The session has given its place back.


def input_fails_in_a_session():
    with relay():
        near, far = socket.socketpair()
        ann, invitation = start_ann(stdin=far)
        bob = start_bob(invitation)
        near.sendall(b"hel")
        assert bob.stdout.read(3) == b"hel"
        far.sendall(b"x")  # Closing a socket with unread input resets it.
        near.close()
        assert ann.wait(5) == 1 and b"standard input" in ann.stderr.read()
        expect_abandoned(bob)


def input_fails():
    with relay():
        folder = os.open(".", os.O_RDONLY)
        ann = start("open", RELAY, stdin=folder)
        assert ann.wait(5) == 1 and b"standard input" in ann.stderr.read()


many_cuts()
cut_short("ann", signal.SIGKILL)
cut_short("bob", signal.SIGKILL)
cut_short("bob", signal.SIGTERM)
for how in [signal.SIGINT, signal.SIGTERM, signal.SIGHUP] * 10:
    quits_at(how)
quits_under_a_write()
quits_with_a_stalled_reader()
quits_after_finishing()
keeps_ignoring_a_hangup()
output_stays_open_until_the_exit()
service_resets_under_a_write()
output_closes()
output_closes_under_an_endless_input()
input_fails_in_a_session()
input_fails()
stalled_reader()
stalled_reader("--max-sessions", "1")  # This relay sends further ahead than a client holds.
stalled_service()
