#!/usr/bin/env python3
"""Holds built clients up for longer than a machine remembers a closed connection.

It takes a little over two minutes.
"""
import os
import socket
import sys
import time
from concurrent.futures import ThreadPoolExecutor

sys.path.append(os.path.join(os.path.dirname(__file__), "../test"))
from helpers import (
    address_of,
    expect_answer_after_close,
    expect_success,
    forward_next,
    listen,
    open_with_service,
    relay,
    start_bob,
)

DELAY = 130


def close_and_wait(service):
    service.close()
    time.sleep(DELAY)


def outage_after_a_request():
    ann, invitation, service = open_with_service()
    with listen() as listener:
        _, port = listener.getsockname()
        bob = start_bob(invitation, via=address_of(listener))
        link = forward_next(listener)
    bob.stdin.raw.write(b"get")
    assert service.recv(9) == b"get"
    link.shutdown(socket.SHUT_RDWR)
    bob.stdin.close()
    answer = os.urandom(15_000_000)
    service.sendall(answer)
    close_and_wait(service)
    with listen(port) as listener:
        forward_next(listener)
        output = bob.stdout.read()
    assert output == answer, f"Bob got {len(output)} bytes"
    expect_success(ann, bob)


with relay(), ThreadPoolExecutor() as pool:
    runs = [
        pool.submit(expect_answer_after_close, 6, close_and_wait),
        pool.submit(expect_answer_after_close, 15_000_000, close_and_wait),
        pool.submit(outage_after_a_request),
    ]
    failures = [repr(run.exception()) for run in runs if run.exception()]
    assert not failures, failures
