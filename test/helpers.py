"""What the scripts in test/ and slow/ share, to run the built relay and its clients.

The program's path is in PROGRAM, and a free port is in PORT. Ann runs `open`, and Bob runs `join`.
"""
import contextlib
import itertools
import math
import os
import random
import select
import signal
import socket
import struct
import subprocess
import threading
import time
from concurrent.futures import ThreadPoolExecutor
from subprocess import DEVNULL, PIPE

PROGRAM, PORT = os.environ["PROGRAM"], int(os.environ["PORT"])
RELAY = f"127.0.0.1:{PORT}"
BLOCK = os.urandom(1_000_000)
running = []

# A client would inherit these if they were ignored, as they can be in a background job.
for inherited in signal.SIGINT, signal.SIGHUP:
    signal.signal(inherited, signal.default_int_handler)


def in_background(work, *arguments):
    threading.Thread(target=work, args=arguments, daemon=True).start()


# Sockets


def listen(port=0):
    return socket.create_server(("127.0.0.1", port))


def address_of(listener):
    return "%s:%d" % listener.getsockname()


def dial_relay():
    return socket.create_connection(("127.0.0.1", PORT))


def reset(connection):
    connection.setsockopt(socket.SOL_SOCKET, socket.SO_LINGER, struct.pack("ii", 1, 0))
    connection.close()


def forward(caller, budget, speed):
    with caller, dial_relay() as far, contextlib.suppress(OSError):
        while budget > 0:
            source = random.choice(select.select([caller, far], [], [])[0])
            is_slow = speed and source is caller
            piece = source.recv(min(budget, speed // 10 if is_slow else 65_536))
            if not piece:
                return
            if is_slow:
                time.sleep(len(piece) / speed)
            (far if source is caller else caller).sendall(piece)
            budget -= len(piece)


def forward_next(listener, budget=math.inf, speed=None):
    """Acts as a proxy to the relay for the next caller, and returns that caller's connection.

    It's cut after `budget` bytes in both directions together. The caller's own bytes pass at
    `speed` a second, if that's given.
    """
    caller = listener.accept()[0]
    in_background(forward, caller, budget, speed)
    return caller


# Processes


def start(*words, stdin=PIPE, under=()):
    process = subprocess.Popen([*under, PROGRAM, *words], stdin=stdin, stdout=PIPE, stderr=PIPE)
    running.append(process)
    return process


@contextlib.contextmanager
def relay(*flags):
    """Runs a relay, and afterward kills it and every client."""
    try:
        assert start("--listen", RELAY, *flags).stdout.readline().startswith(b"listening")
        yield
    finally:
        while running:
            process = running.pop()
            process.kill()
            process.wait()


def start_ann(*flags, via=RELAY, may_reconnect=False, **options):
    """Returns Ann and her invitation, which is her first line unless she may reconnect."""
    ann = start("open", via, *flags, **options)
    for line in ann.stderr:
        if line.startswith(b"invitation "):
            return ann, line.split()[1]
        assert may_reconnect, line
    raise AssertionError("Ann printed no invitation")


def start_bob(invitation, *flags, via=RELAY, **options):
    return start("join", via, invitation, *flags, **options)


def start_pair():
    ann, invitation = start_ann()
    return ann, start_bob(invitation)


def open_with_service():
    """Returns Ann, her invitation and her service's connection."""
    with listen() as listener:
        ann, invitation = start_ann("--to", address_of(listener))
        return ann, invitation, listener.accept()[0]


def join_with_service(invitation):
    """Returns Bob and his service's connection."""
    with listen() as listener:
        return start_bob(invitation, "--to", address_of(listener)), listener.accept()[0]


def start_with_service():
    """Returns Ann, Bob and Bob's service's connection."""
    ann, invitation = start_ann()
    return ann, *join_with_service(invitation)


def send_all(client, blocks):
    with client.stdin:
        client.stdin.writelines(blocks)


def send_endlessly(client):
    with contextlib.suppress(BrokenPipeError):
        send_all(client, itertools.repeat(BLOCK))


# Checks


def expect_blocks(reader, count):
    for _ in range(count):
        assert reader.read(len(BLOCK)) == BLOCK


def expect_success(*clients):
    for client in clients:
        assert client.wait(20) == 0, client.stderr.read()
        assert client.stdout.read() == b""


def expect_abandoned(client):
    assert client.wait(5) == 1
    said = client.stderr.read()
    assert b"abandoned" in said, said


def expect_reset(service):
    service.settimeout(5)
    with contextlib.suppress(ConnectionResetError):
        raise AssertionError(f"the service read {service.recv(9)}, and not a reset")


def expect_all(is_right, cases):
    """Runs the cases side by side."""
    with ThreadPoolExecutor(30) as pool:
        runs = {case: pool.submit(is_right, *case) for case in cases}
    wrong = [case for case, run in runs.items() if not run.result()]
    assert not wrong, wrong


def expect_answer_after_close(size, close):
    """Ann's service sends `size` bytes, and Bob only joins once `close` has dealt with it."""
    ann, invitation, service = open_with_service()
    answer = os.urandom(size)
    service.sendall(answer)
    close(service)
    bob = start_bob(invitation, stdin=DEVNULL)
    output = bob.stdout.read()
    assert output == answer, f"Bob got {len(output)} of {size} bytes"
    expect_success(ann, bob)
