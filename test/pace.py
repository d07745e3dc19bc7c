#!/usr/bin/env python3
# Checks that a datagram costs the built collector about the same whatever its trace holds. If it
# cost much more, the collector would fall behind a bench that it had kept up with, and lose records.
import itertools
import time

import rig
from rig import (ask, clock, finish, idle, lock_name, post, ready, release, run, send, sleep, switch,
                 take, wait, wait_until_read)

TICK = 100_000  # later than anything that a trace is filled with


def frames():
    for number in range(1, 1501):
        task = (0, 30, number)
        yield from [ready(TICK, task, 50), switch(TICK, task), lock_name(TICK, 0, b"%d" % number),
                    take(TICK, task, 0), release(TICK, task, 0), finish(TICK, task)]


def cpu_seconds():
    return time.clock_gettime(~rig.server.pid << 3 | 2)  # Linux's CPU clock for that process


def cost_of_posting(datagrams, then, burst=200):
    """Posts each (trace, first, records), calls `then`, and returns the collector's processor time.

    It waits after each burst of datagrams, so that a slow machine loses none."""
    began = cpu_seconds()
    for count, datagram in enumerate(datagrams, 1):
        post(*datagram)
        if count % burst == 0: wait_until_read()
    then()
    return cpu_seconds() - began


def singly(trace, first, records):
    """Puts each record in a datagram of its own. None is a record that's lost."""
    return ((trace, first + at, [record]) for at, record in enumerate(records) if record)


def cost(trace, first=0, lose_every=None):
    """Returns the processor time for `frames`, when they're sent singly."""
    records = [None if lose_every and at % lose_every == 0 else record
               for at, record in enumerate(frames())]
    return cost_of_posting(singly(trace, first, records), then=wait_until_read)


def slowdown(fill=(), lose_every=None):
    """Noise only ever adds time, so the best of a few tries is the one to go by."""
    usual, tried = [], []
    for _ in range(3):
        usual.append(cost(1))
        first = 0
        for stretch in fill: first = send(2, stretch, first + 1)  # Each follows a loss.
        tried.append(cost(2, first, lose_every))
        for trace in 1, 2: ask(f"forget {trace}")
    return min(tried) / min(usual)


def a_few_losses_dont_slow_the_intake():
    ratio = slowdown(lose_every=500)
    assert ratio < 3, ratio


def a_long_run_doesnt_make_each_loss_cost_more():
    def cost_of_losses(ticks):
        task, handler = (1, 10, 1), (2, 200, 0)
        first = send(3, [ready(0, task, 5)])
        first = send(3, [switch(at, handler if at % 2 else task) for at in range(ticks)], first + 1)
        each_after_a_loss = ((3, first + at + 1, [switch(TICK + at, task), clock(TICK + at + 1)])
                             for at in range(0, 3000, 3))
        spent = cost_of_posting(each_after_a_loss, burst=100,
                                then=lambda: send(3, [clock(TICK + 2998)], first + 3000))
        assert f"followed for {ticks - 1 + 1000}," in ask("incomplete 3")[0]
        ask("forget 3")
        return spent

    short, long = (min(cost_of_losses(ticks) for _ in range(3)) for ticks in (2, 20_000))
    print(long / short)
    assert long / short < 3, long / short


def backlogs_of(behind): return [ready(0, (task, 30, number), 10)
                                 for task in range(30) for number in range(1, behind + 1)]


def turns(behind):
    """30 tasks take turns. Each begins a run, and then finishes its oldest."""
    for tick in itertools.count():
        task, oldest = tick % 30, tick // 30 + 1
        yield from [ready(tick, (task, 30, oldest + behind), 10), switch(tick, (task, 30, oldest)),
                    finish(tick + 1, (task, 30, oldest))]


def losses_in_a_backlog_cost_what_the_two_do_apart():
    """The benches wait for the collector, so it's the processor time that shows it falling behind."""
    healthy = [record for number in range(1, 2501) for task, at in [((0, 30, number), 10 * number)]
               for record in (ready(at, task, 10), switch(at, task), finish(at + 5, task), idle(at + 5))]

    def cost_of_benches(behind, has_losses):
        first = send(1, backlogs_of(behind)) if behind else 0

        def datagrams():
            for at, record in zip(range(200_000), turns(behind)):
                if not has_losses or at % 100 != 50: yield 1, first + at, [record]
                if at % 20 == 0: yield 2, at // 20, [healthy[at // 20]]

        def end_both():
            send(1, [clock(TICK)], first + 200_000)
            send(2, [clock(TICK)], 10_000)

        spent = cost_of_posting(datagrams(), then=end_both)
        lagging, beside = ask("traces")[:2]
        assert f"lost {2000 if has_losses else 0}," in lagging and "lost 0," in beside
        assert ask("tasks 2")[0].startswith("task 0: on time 2500, late 0, incomplete 0, open 0,")
        for trace in 1, 2: ask(f"forget {trace}")
        return spent

    losses, backlogs, both = (cost_of_benches(*case) for case in [(0, True), (900, False), (900, True)])
    print(losses, backlogs, both)
    assert both < 1.5 * (losses + backlogs), (losses, backlogs, both)


def no_fault_costs_more_in_a_backlog():
    """A fault gives what's sent in place of a turn's records, where None is one that's lost."""
    def later(tick): return (tick % 30, 30, tick // 30 + 890)
    faults = {
        "a lost ready": lambda tick, turn: [None, *turn[1:]],
        "a lost finish": lambda tick, turn: [*turn[:2], None],
        "a finish that's left out": lambda tick, turn: turn[:2],
        "a contradiction": lambda tick, turn: [*turn, finish(tick + 1, (99, 1, 0))],
        "a stray tick": lambda tick, turn: [*turn, clock(2**40 - tick)],
        "a run out of order": lambda tick, turn: [*turn[:2], switch(tick, later(tick)), *turn[1:]],
    }

    def cost_of_turns(behind, fault=None):
        first = send(1, backlogs_of(behind)) if behind else 0
        if fault: first = send(1, [clock(0)], first + 1)  # Every run is watched from here on.
        records, sent = turns(behind), []
        for tick in range(2000):
            turn = list(itertools.islice(records, 3))
            sent += fault(tick, turn) if fault and tick % 7 == 0 else turn

        def end():  # `send` would refuse a trace that has contradictions.
            post(1, first + len(sent), [clock(TICK)])
            while not ask("traces")[0].startswith(f"trace 1: tick {TICK},"): time.sleep(0.01)

        spent = cost_of_posting(singly(1, first, sent), then=end)
        ask("forget 1")
        return spent

    def best(*case): return min(cost_of_turns(*case) for _ in range(3))

    backlogs = best(900)
    ratios = {name: round(best(900, fault) / (best(0, fault) + backlogs), 1)
              for name, fault in faults.items()}
    print(ratios)
    assert max(ratios.values()) < 2, ratios


def late_runs_cost_the_same_whatever_came_before():
    def cost_of_backlog(waits, locks, are_queued):
        runs, low = [(1, 30, number) for number in range(1, 1001)], (3, 10, 0)
        blocked = [record for at in range(waits) for record in
                   (switch(at, runs[0]), wait(at, runs[0], at % locks, low))]
        later = [ready(0 if are_queued else TICK, run, 0) for run in runs[1:]]
        first = send(3, [ready(0, runs[0], 0), *(later + blocked if are_queued else blocked + later),
                         switch(TICK, runs[0]), finish(TICK, runs[0])])
        finishes = ((3, first + 2 * at, [switch(TICK + at, run), finish(TICK + at + 1, run)])
                    for at, run in enumerate(runs[1:]))
        spent = cost_of_posting(finishes, then=lambda: send(3, [clock(TICK + 999)], first + 2 * 999))
        assert ask("causes 3")[0].startswith("task 1: late 1000,")
        ask("forget 3")
        return spent

    usual, behind_a_long_run, in_a_full_block = (
        min(cost_of_backlog(*case) for _ in range(3))
        for case in [(5, 5, True), (40_000, 5, True), (2000, 2000, False)])
    print(behind_a_long_run / usual, in_a_full_block / usual)
    assert max(behind_a_long_run, in_a_full_block) / usual < 3


def nothing_that_a_trace_holds_slows_the_intake():
    backlogs = [ready(0, (task, 1, number), 5) for task in range(1, 51) for number in range(1, 1001)]
    switches = [switch(tick, (254 + tick % 2, 9, 0)) for tick in range(90_000)]
    late = [record for number in range(1, 30_001) for task in [(1, 1, number)] for record in
            (ready(number, task, 0), switch(number, task), finish(number + 1, task))]
    ratios = {name: round(slowdown(fill), 1) for name, fill in {
        "open runs": [backlogs],
        "watched and incomplete runs": [backlogs, [clock(0)]],
        "resumed runs": [backlogs, [switch(0, (task, 1, 1)) for task in range(1, 51)]],
        "history": [backlogs[:1] + switches],
        "misses": [late],
        "held locks": [[take(0, (1, 1, 0), lock) for lock in range(1, 65_536)]],
        "sleepers": [[kind(0, (task, 1, 0)) for task in range(256) for kind in (switch, sleep)]],
        "names": [[lock_name(0, lock, b"lock %d" % lock) for lock in range(10_000)]],
    }.items()}
    print(ratios)
    assert max(ratios.values()) < 3, ratios


run(a_few_losses_dont_slow_the_intake)
run(a_long_run_doesnt_make_each_loss_cost_more)
run(losses_in_a_backlog_cost_what_the_two_do_apart)
run(no_fault_costs_more_in_a_backlog)
run(late_runs_cost_the_same_whatever_came_before)
run(nothing_that_a_trace_holds_slows_the_intake)
