#!/usr/bin/env python3
"""Runs built clients over very slow uplinks, whose real buffers hide the link's progress.

It takes a minute and a half, and needs PROGRAM and PORT, as test/clients.py does.
"""
import contextlib
import os
import socket
import sys
import time

sys.path.append(os.path.join(os.path.dirname(__file__), "../test"))
from clients import (
    BLOCK,
    PORT,
    RELAY,
    expect_all,
    in_background,
    relay,
    send_all,
    send_endlessly,
    start,
)


def pass_on(source, target, speed=None):
    with contextlib.suppress(OSError):
        while piece := source.recv(speed // 10 if speed else 65_536):
            time.sleep(len(piece) / speed if speed else 0)
            target.sendall(piece)
        target.shutdown(socket.SHUT_WR)


def start_slow_pair(speed):
    with socket.create_server(("127.0.0.1", 0)) as listener:
        ann = start("open", "%s:%d" % listener.getsockname())
        near, far = listener.accept()[0], socket.create_connection(("127.0.0.1", PORT))
    in_background(pass_on, near, far, speed)
    in_background(pass_on, far, near)
    bob = start("join", RELAY, ann.stderr.readline().split()[1])
    bob.stdin.close()
    return ann, bob


def is_half_used(speed, size, is_endless):
    ann, bob = start_slow_pair(speed)
    if is_endless:
        in_background(send_endlessly, ann)
    else:
        send_all(ann, [BLOCK[:size]])
    time.sleep(30 + size / (speed / 2))
    exits = [ann.poll(), bob.poll()]
    ann.kill()
    bob.kill()
    return (
        exits == ([None, None] if is_endless else [0, 0])
        and bob.stdout.read(size) == BLOCK[:size]
        and ann.stderr.read() == b""
    )


with relay():
    expect_all(is_half_used, [(1000, 20_000, False), (200, 5000, False), (200, 5000, True)])
