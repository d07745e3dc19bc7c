# Runs the built collector for the scripts here, and plays the bench and the engineer.
# The records are packed from PROTOCOL.md, with none of the collector's code.
import os
import socket
import struct
import subprocess
import time

ADDRESS = ("127.0.0.1", int(os.environ["PORT"]))
MAX_RECORD_BYTES = 65507 - 17  # the largest datagram, less its header
MARKER = 1000  # a trace that shows when all that was sent before has been read

bench = socket.socket(type=socket.SOCK_DGRAM)


def record(kind, tick, layout="", *fields): return struct.pack(">BQ" + layout, kind, tick, *fields)
def ready(tick, actor, deadline): return record(1, tick, "BBIQ", *actor, deadline)
def switch(tick, actor): return record(2, tick, "BBI", *actor)
def idle(tick): return record(3, tick)
def take(tick, actor, lock): return record(4, tick, "BBIH", *actor, lock)
def release(tick, actor, lock): return record(5, tick, "BBIH", *actor, lock)
def wait(tick, actor, lock, holder): return record(6, tick, "BBIHBB", *actor, lock, *holder[:2])
def finish(tick, actor): return record(8, tick, "BBI", *actor)
def clock(tick): return record(9, tick)
def lock_name(tick, lock, name): return record(11, tick, "HB", lock, len(name)) + name
def sleep(tick, actor): return record(12, tick, "BBI", *actor)


def ask(command):
    engineer.write(command + "\n")
    engineer.flush()
    lines = []
    while (line := engineer.readline()) != "ok\n":
        assert line and not line.startswith("error"), (command, line)
        lines.append(line.rstrip("\n"))
    return lines


def post(trace, first, batch):
    bench.sendto(b"LATE\1" + struct.pack(">IQ", trace, first) + b"".join(batch), ADDRESS)


def send(trace, records, first=0):
    """Waits for each datagram to be taken in, so that a slow machine loses none."""
    def flush(batch):
        post(trace, first, batch)
        give_up = time.monotonic() + 60
        while settled(trace) < first + len(batch):
            assert time.monotonic() < give_up, ask("traces")
            time.sleep(0.001)
        return first + len(batch)

    batch, size = [], 0
    for item in records:
        if size + len(item) > MAX_RECORD_BYTES:
            first, batch, size = flush(batch), [], 0
        batch.append(item)
        size += len(item)
    return flush(batch)


def wait_until_read():
    """Returns once the collector has read every datagram that was posted before."""
    send(MARKER, [clock(0)], first=settled(MARKER))


def settled(trace):
    for line in ask("traces"):
        if line.startswith(f"trace {trace}:"):
            counts = dict(part.split() for part in line.split(": ")[1].split(", "))
            assert counts["contradictions"] == "0", line
            return int(counts["received"]) + int(counts["lost"])
    return 0


def run(check, **settings):
    global engineer, server
    address = "%s:%d" % ADDRESS
    server = subprocess.Popen([os.environ["PROGRAM"], "--records", address, "--reports", address],
                              stdout=subprocess.PIPE, env=os.environ | settings)
    try:
        assert server.stdout.readline(), "the collector didn't start"
        began = time.monotonic()
        with socket.create_connection(ADDRESS, timeout=60) as link, link.makefile("rw") as engineer:
            check()
        print(f"{check.__name__}: {time.monotonic() - began:.1f} s")
        server.terminate()
        assert server.wait(10) == 0
    finally:
        server.kill()
