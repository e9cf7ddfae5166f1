#!/usr/bin/env python3
"""Runs built clients at full size, on real pipes and sockets.

The program's path is in PROGRAM, and a free port is in PORT. STALL is how many seconds a reader
stalls for, which slow/stall.sh raises past every timeout.
"""
import contextlib
import itertools
import os
import random
import select
import signal
import socket
import struct
import subprocess
import threading
import time
from concurrent.futures import ThreadPoolExecutor
from subprocess import PIPE

PROGRAM, PORT = os.environ["PROGRAM"], int(os.environ["PORT"])
STALL = float(os.environ.get("STALL", 2))
RELAY = f"127.0.0.1:{PORT}"
BLOCK = os.urandom(1_000_000)
running = []

# A client would inherit these if they were ignored, as they can be in a background job.
for inherited in signal.SIGINT, signal.SIGHUP:
    signal.signal(inherited, signal.default_int_handler)


def start(*words, stdin=PIPE, under=()):
    process = subprocess.Popen([*under, PROGRAM, *words], stdin=stdin, stdout=PIPE, stderr=PIPE)
    running.append(process)
    return process


@contextlib.contextmanager
def relay(*flags):
    try:
        assert start("--listen", RELAY, *flags).stdout.readline().startswith(b"listening")
        yield
    finally:
        while running:
            process = running.pop()
            process.kill()
            process.wait()


def start_pair(address, *bobs_flags):
    ann = start("open", address)
    for line in ann.stderr:
        if line.startswith(b"invitation "):
            return ann, start("join", address, line.split()[1], *bobs_flags)
    raise AssertionError("Ann printed no invitation")


def start_with_service():
    with socket.create_server(("127.0.0.1", 0)) as listener:
        ann, bob = start_pair(RELAY, "--to", "%s:%d" % listener.getsockname())
        return ann, bob, listener.accept()[0]


def reset(service):
    service.setsockopt(socket.SOL_SOCKET, socket.SO_LINGER, struct.pack("ii", 1, 0))
    service.close()


def in_background(work, *arguments):
    threading.Thread(target=work, args=arguments, daemon=True).start()


def send_all(process, blocks):
    with process.stdin:
        process.stdin.writelines(blocks)


def send_endlessly(process):
    with contextlib.suppress(BrokenPipeError):
        send_all(process, itertools.repeat(BLOCK))


def expect_blocks(reader, count):
    for _ in range(count):
        assert reader.read(len(BLOCK)) == BLOCK


def expect_success(*clients):
    for client in clients:
        assert client.wait(20) == 0, client.stderr.read()
        assert client.stdout.read() == b""


def expect_abandoned(client):
    assert client.wait(5) == 1
    said = client.stderr.read()
    assert b"abandoned" in said, said


def expect_reset(service):
    service.settimeout(5)
    with contextlib.suppress(ConnectionResetError):
        raise AssertionError(f"the service read {service.recv(9)}, and not a reset")


def expect_all(is_right, cases):
    with ThreadPoolExecutor(30) as pool:
        runs = {case: pool.submit(is_right, *case) for case in cases}
    wrong = [case for case, run in runs.items() if not run.result()]
    assert not wrong, wrong


def peak_memory(process):
    with open(f"/proc/{process.pid}/status") as status:
        return next(int(line.split()[1]) * 1024 for line in status if line.startswith("VmHWM"))


def stalled_reader(*relay_flags):
    with relay(*relay_flags):
        ann, bob = start_pair(RELAY)
        in_background(send_all, ann, [BLOCK] * 1000)
        for _ in range(2):
            time.sleep(STALL / 2)
            bob.stdin.raw.write(b"x")
            assert select.select([ann.stdout], [], [], 1)[0] and ann.stdout.read(1) == b"x"
        expect_blocks(bob.stdout, 1000)
        peaks = [peak_memory(ann), peak_memory(bob)]
        print("a stalled gigabyte took", peaks, "bytes of memory")
        assert max(peaks) <= 100_000_000
        bob.stdin.close()
        expect_success(ann, bob)
        assert ann.stderr.read() == bob.stderr.read() == b""


def stalled_service():
    with relay():
        ann, bob, service = start_with_service()
        in_background(send_all, ann, [BLOCK] * 50)
        service.shutdown(socket.SHUT_WR)
        time.sleep(STALL)
        reader = service.makefile("rb")
        expect_blocks(reader, 50)
        expect_success(ann, bob)
        assert reader.read() == b""


def cut_every_connection(listener):
    while True:
        in_background(forward, listener.accept()[0], random.randint(0, 500_000))


def forward(caller, budget):
    with caller, socket.create_connection(("127.0.0.1", PORT)) as far, contextlib.suppress(OSError):
        while budget > 0:
            source = random.choice(select.select([caller, far], [], [])[0])
            piece = source.recv(min(budget, 65_536))
            if not piece:
                return
            (far if source is caller else caller).sendall(piece)
            budget -= len(piece)


def many_cuts():
    with relay():
        listener = socket.create_server(("127.0.0.1", 0))
        in_background(cut_every_connection, listener)
        clients = start_pair("%s:%d" % listener.getsockname())
        inputs = [os.urandom(20_000_000) for _ in clients]
        for client, sent in zip(clients, inputs):
            in_background(send_all, client, [sent])
        outputs = ThreadPoolExecutor().map(lambda client: client.stdout.read(), clients)
        assert list(outputs) == inputs[::-1]
        expect_success(*clients)


def cut_short(victim, how):
    with relay("--max-absence", "2s"):
        ann, bob, service = start_with_service()
        ann.stdin.raw.write(b"hel")
        assert service.recv(9) == b"hel"
        {"ann": ann, "bob": bob}[victim].send_signal(how)
        if victim == "ann":
            assert bob.wait(5) == 1 and b"expired" in bob.stderr.read()
        expect_reset(service)


def quits_at(how):
    with relay("--max-sessions", "1"):
        ann, bob, service = start_with_service()
        ann.stdin.raw.write(b"hel")
        assert service.recv(9) == b"hel"
        ann.send_signal(how)
        ann.stdin.close()  # Ctrl-C also ends whatever feeds the client in a pipeline.
        assert ann.wait(3) == -how and ann.stderr.read() == b""
        expect_reset(service)
        expect_abandoned(bob)


# This plays a relay that has stopped reading, so that the signal comes in the middle of a write.
def quits_under_a_write():
    with relay(), socket.create_server(("127.0.0.1", 0)) as listener:
        ann = start("open", "%s:%d" % listener.getsockname())
        in_background(send_endlessly, ann)
        link = listener.accept()[0]
        link.sendall(b"opened token invitation\nresumed 0 1000000000\n")
        time.sleep(0.5)
        ann.send_signal(signal.SIGINT)
        stream = bytearray()
        with link, link.makefile("rb") as reader:
            while (words := reader.readline().split()) != [b"quit"]:
                assert words[0] in (b"open", b"resume", b"ping", b"data")
                if words[0] == b"data":
                    stream += reader.read(int(words[2]))
        assert stream and (BLOCK * (len(stream) // len(BLOCK) + 1)).startswith(stream)
        assert ann.wait(3) == -signal.SIGINT


def quits_with_a_stalled_reader():
    with relay():
        ann, bob = start_pair(RELAY)
        in_background(send_endlessly, ann)
        assert bob.stdout.read(1000) == BLOCK[:1000]
        time.sleep(0.5)
        bob.send_signal(signal.SIGTERM)
        assert bob.wait(3) == -signal.SIGTERM
        expect_abandoned(ann)


def quits_after_finishing():
    with relay():
        ann, bob = start_pair(RELAY)
        bob.stdin.close()
        send_all(ann, [BLOCK])
        time.sleep(1)
        ann.terminate()
        assert ann.wait(3) == -signal.SIGTERM
        expect_blocks(bob.stdout, 1)
        expect_success(bob)


def keeps_ignoring_a_hangup():
    with relay():
        ann = start("open", RELAY, under=["nohup"])
        bob = start("join", RELAY, ann.stderr.readline().split()[1], stdin=subprocess.DEVNULL)
        ann.stdin.raw.write(b"a")
        assert bob.stdout.read(1) == b"a"
        ann.send_signal(signal.SIGHUP)
        time.sleep(1)
        send_all(ann, [b"b"])
        assert bob.stdout.read(1) == b"b"
        expect_success(ann, bob)
        assert bob.stderr.read() == b""


def output_stays_open_until_the_exit():
    with relay():
        ann, bob = start_pair(RELAY)
        send_all(ann, [b"hi"])
        assert bob.stdout.raw.read(9) == b"hi"
        assert not select.select([bob.stdout], [], [], 2)[0]
        bob.stdin.close()
        expect_success(ann, bob)


# The system reports a reset once. If a write gets that report, a read then looks like a clean end.
def service_resets_under_a_write():
    with relay():
        with socket.create_server(("127.0.0.1", 0)) as listener:
            address = "%s:%d" % listener.getsockname()
            ann = start("open", RELAY, "--to", address)
            anns_service = listener.accept()[0]
            bob = start("join", RELAY, ann.stderr.readline().split()[1], "--to", address)
            bobs_service = listener.accept()[0]
        anns_service.sendall(BLOCK * 15)
        reset(bobs_service)
        assert bob.wait(5) == 1 and b"service" in bob.stderr.read()
        expect_abandoned(ann)
        expect_reset(anns_service)


def output_closes():
    with relay():
        ann, bob = start_pair(RELAY)
        bob.stdout.close()
        send_all(ann, [b"hello"])
        assert bob.wait(5) == 1 and b"standard output" in bob.stderr.read()


def output_closes_under_an_endless_input():
    with relay("--max-sessions", "1"):
        ann, bob = start_pair(RELAY)
        in_background(send_endlessly, ann)
        assert bob.stdout.read(1000) == BLOCK[:1000]
        bob.stdout.close()
        assert bob.wait(5) == 1
        expect_abandoned(ann)
        assert start("open", RELAY).stderr.readline().startswith(b"invitation ")


def input_fails_in_a_session():
    with relay():
        near, far = socket.socketpair()
        ann = start("open", RELAY, stdin=far)
        bob = start("join", RELAY, ann.stderr.readline().split()[1])
        near.sendall(b"hel")
        assert bob.stdout.read(3) == b"hel"
        far.sendall(b"x")  # Closing a socket with unread input resets it.
        near.close()
        assert ann.wait(5) == 1 and b"standard input" in ann.stderr.read()
        expect_abandoned(bob)


def input_fails():
    with relay():
        folder = os.open(".", os.O_RDONLY)
        ann = subprocess.run([PROGRAM, "open", RELAY], stdin=folder, stderr=PIPE, timeout=5)
        assert ann.returncode == 1 and b"standard input" in ann.stderr, ann


if __name__ == "__main__":
    many_cuts()
    cut_short("ann", signal.SIGKILL)
    cut_short("bob", signal.SIGKILL)
    cut_short("bob", signal.SIGTERM)
    for how in [signal.SIGINT, signal.SIGTERM, signal.SIGHUP] * 10:
        quits_at(how)
    quits_under_a_write()
    quits_with_a_stalled_reader()
    quits_after_finishing()
    keeps_ignoring_a_hangup()
    output_stays_open_until_the_exit()
    service_resets_under_a_write()
    output_closes()
    output_closes_under_an_endless_input()
    input_fails_in_a_session()
    input_fails()
    stalled_reader()
    stalled_reader("--max-sessions", "1")  # This relay sends further ahead than a client holds.
    stalled_service()
