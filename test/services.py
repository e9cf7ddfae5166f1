#!/usr/bin/env python3
"""Runs built clients with services that close or reset, which only real sockets show."""
import fcntl
import itertools
import os
import socket
import termios
import time
from concurrent.futures import ThreadPoolExecutor

from helpers import (
    BLOCK,
    expect_abandoned,
    expect_all,
    expect_answer_after_close,
    expect_reset,
    in_background,
    join_with_service,
    open_with_service,
    relay,
    reset,
    send_all,
    start_bob,
    start_with_service,
)


# A machine forgets a connection a while after its service has closed it, and then answers a
# keepalive probe with a reset. This is quicker, and slow/delay.py waits for the real thing.
def close_and_forget(service):
    service.shutdown(socket.SHUT_WR)
    while fcntl.ioctl(service, termios.TIOCOUTQ, bytes(4)) != bytes(4):
        time.sleep(0.01)
    time.sleep(12)
    reset(service)


def sends_after_the_service_closed():
    with relay():
        ann, invitation, service = open_with_service()
        bob = start_bob(invitation)
        service.sendall(b"hi")
        service.close()
        assert bob.stdout.read(2) == b"hi"
        time.sleep(1)
        send_all(bob, [b"x"])
        assert ann.wait(5) == 1 and b"service" in ann.stderr.read()
        expect_abandoned(bob)


# Its machine takes the bytes, and only the reset that follows the close shows that they were lost.
def closes_without_reading(is_sent_first):
    with relay():
        ann, bob, service = start_with_service()
        if not is_sent_first:
            service.shutdown(socket.SHUT_WR)
        ann.stdin.raw.write(b"x")
        assert service.recv(9, socket.MSG_PEEK) == b"x"
        time.sleep(0.5)
        service.shutdown(socket.SHUT_WR)
        service.close()
        time.sleep(0.5)
        ann.stdin.close()
        assert bob.wait(5) == 1 and b"service" in bob.stderr.read()
        expect_abandoned(ann)


# The system reports a reset once. If a write gets that report, a read then looks like a clean end.
def service_resets_under_a_write():
    with relay():
        ann, invitation, anns_service = open_with_service()
        bob, bobs_service = join_with_service(invitation)
        anns_service.sendall(BLOCK * 15)
        reset(bobs_service)
        assert bob.wait(5) == 1 and b"service" in bob.stderr.read()
        expect_abandoned(ann)
        expect_reset(anns_service)


# Whatever a service has exchanged, how it ends decides whether it has failed.
def service_ends(request_size, answer_size, answers_first, ending):
    ann, invitation, service = open_with_service()
    bob = start_bob(invitation)
    service.sendall(b"!")
    assert bob.stdout.raw.read(1) == b"!"
    request, answer = os.urandom(request_size), os.urandom(answer_size)
    if answers_first:
        service.sendall(answer)
        if ending != "resets":
            service.shutdown(socket.SHUT_WR)
    in_background(bob.stdin.raw.write, request)
    assert service.recv(request_size, socket.MSG_WAITALL) == request
    if not answers_first:
        service.sendall(answer)

    if ending == "resets":
        reset(service)
    elif ending.startswith("is forgotten"):
        close_and_forget(service)
    else:
        service.close()
    time.sleep(0.5)

    output = bob.communicate(b"x" if ending.endswith("sent more") else b"", timeout=20)[0]
    exits = [ann.wait(5), bob.returncode]
    if ending in ("closes", "is forgotten"):
        return exits == [0, 0] and output == answer
    return exits == [1, 1] and answer.startswith(output)


def every_way_for_a_service_to_end():
    endings = ["resets", "closes", "closes, sent more", "is forgotten", "is forgotten, sent more"]
    cases = itertools.product([0, 3, 1_000_000], [0, 1_000_000], [False, True], endings)
    with relay():
        expect_all(service_ends, cases)


with relay(), ThreadPoolExecutor() as pool:
    list(pool.map(expect_answer_after_close, [6, 15_000_000], [close_and_forget] * 2))
sends_after_the_service_closed()
closes_without_reading(True)
closes_without_reading(False)
service_resets_under_a_write()
every_way_for_a_service_to_end()
