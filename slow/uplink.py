#!/usr/bin/env python3
"""Runs built clients over very slow uplinks, whose real buffers hide the link's progress.

It takes a minute and a half.
"""
import os
import sys
import time

sys.path.append(os.path.join(os.path.dirname(__file__), "../test"))
from helpers import (
    BLOCK,
    address_of,
    expect_all,
    forward_next,
    in_background,
    listen,
    relay,
    send_all,
    send_endlessly,
    start_ann,
    start_bob,
)


def start_slow_pair(speed):
    with listen() as listener:
        in_background(lambda: forward_next(listener, speed=speed))
        ann, invitation = start_ann(via=address_of(listener))
    bob = start_bob(invitation)
    bob.stdin.close()
    return ann, bob


def is_half_used(speed, size, is_endless):
    ann, bob = start_slow_pair(speed)
    if is_endless:
        in_background(send_endlessly, ann)
    else:
        send_all(ann, [BLOCK[:size]])
    time.sleep(30 + size / (speed / 2))
    exits = [ann.poll(), bob.poll()]
    ann.kill()
    bob.kill()
    return (
        exits == ([None, None] if is_endless else [0, 0])
        and bob.stdout.read(size) == BLOCK[:size]
        and ann.stderr.read() == b""
    )


with relay():
    expect_all(is_half_used, [(1000, 20_000, False), (200, 5000, False), (200, 5000, True)])
