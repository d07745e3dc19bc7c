#!/usr/bin/env python3
# Checks that a datagram costs the built collector about the same whatever its trace holds. If it
# cost much more, the collector would fall behind a bench that it had kept up with, and lose records.
import itertools
import time

import rig
from rig import ask, finish, post, ready, release, run, send, switch, take

MARKER = 1000  # a trace that shows when all that was sent before has been read


def frames(count, first_run=1):
    for number in range(first_run, first_run + count):
        task = (0, 30, number)
        yield from [ready(0, task, 50), switch(0, task), take(0, task, 0), release(0, task, 0),
                    finish(0, task)]


def cpu_seconds():
    return time.clock_gettime(~rig.server.pid << 3 | 2)  # Linux's CPU clock for that process


def cost(trace, records, first=0, lose_every=None):
    """Sends each record in a datagram of its own, and returns the processor time for each."""
    marks = itertools.count(rig.settled(MARKER))
    began = cpu_seconds()
    for at, record in enumerate(records):
        if not lose_every or at % lose_every > 0: post(trace, first + at, [record])
        if at % 200 == 199: send(MARKER, [rig.clock(0)], first=next(marks))
    return (cpu_seconds() - began) / len(records)


def expect_usual_cost(measure):
    """Noise only ever adds time, so the best of a few tries is the one to go by."""
    usual, tried = [], []
    for _ in range(3):
        usual.append(cost(1, list(frames(2000))))
        tried.append(measure(2))
        for trace in 1, 2: ask(f"forget {trace}")
    assert min(tried) < 3 * min(usual), f"{min(tried) * 1e6:.0f} us, not {min(usual) * 1e6:.0f}"


def a_few_losses_dont_slow_the_intake():
    expect_usual_cost(lambda trace: cost(trace, list(frames(2000)), lose_every=500))


run(a_few_losses_dont_slow_the_intake)
