#!/usr/bin/env python3
"""Runs built clients at full size, with a reader or a service that stalls."""
import os
import select
import socket
import time

from helpers import (
    BLOCK,
    expect_blocks,
    expect_success,
    in_background,
    relay,
    send_all,
    start_pair,
    start_with_service,
)

# How many seconds a reader stalls for. slow/stall.sh raises it past every timeout.
STALL = float(os.environ.get("STALL", 2))


def peak_memory(process):
    with open(f"/proc/{process.pid}/status") as status:
        return next(int(line.split()[1]) * 1024 for line in status if line.startswith("VmHWM"))


def stalled_reader(*relay_flags):
    with relay(*relay_flags):
        ann, bob = start_pair()
        in_background(send_all, ann, [BLOCK] * 1000)
        for _ in range(2):
            time.sleep(STALL / 2)
            bob.stdin.raw.write(b"x")
            assert select.select([ann.stdout], [], [], 1)[0] and ann.stdout.read(1) == b"x"
        expect_blocks(bob.stdout, 1000)
        peaks = [peak_memory(ann), peak_memory(bob)]
        print("a stalled gigabyte took", peaks, "bytes of memory")
        assert max(peaks) <= 100_000_000
        bob.stdin.close()
        expect_success(ann, bob)
        assert ann.stderr.read() == bob.stderr.read() == b""


def stalled_service():
    with relay():
        ann, bob, service = start_with_service()
        in_background(send_all, ann, [BLOCK] * 50)
        service.shutdown(socket.SHUT_WR)
        time.sleep(STALL)
        reader = service.makefile("rb")
        expect_blocks(reader, 50)
        expect_success(ann, bob)
        assert reader.read() == b""


stalled_reader()
stalled_reader("--max-sessions", "1")  # This relay sends further ahead than a client holds.
stalled_service()
