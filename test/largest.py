#!/usr/bin/env python3
# Sends the largest inputs to the built collector over real sockets, and checks its reports.
import re

from rig import (ask, clock, finish, lock_name, post, ready, release, run, send, sleep, switch, take,
                 wait)


def blocks(command):
    """Returns each block's lines, once it has checked that they add up."""
    def field(line, name): return int(re.findall(name + r" (\d+)", line)[-1])

    found = []
    for line in ask(command):
        if line.startswith("task"): found.append([])
        found[-1].append(line)
    for heading, *lines in found:
        whole = field(heading, "(?:followed for|response)")
        assert sum(field(line, "ticks") for line in lines if line[2] != " ") == whole, heading
    return found


def a_million_records():
    def frames():
        for run in range(1, 80_001):
            high, low, at = (1, 30, run), (3, 10, run), run * 100
            held = 40 if run == 54_321 else 10 + run % 20
            yield from [
                ready(at, low, 90), switch(at, low), take(at, low, 5),
                ready(at + 1, high, 30), switch(at + 1, high), wait(at + 2, high, 5, low),
                switch(at + 2, low), release(at + 2 + held, low, 5), finish(at + 2 + held, low),
                switch(at + 2 + held, high), take(at + 2 + held, high, 5),
                release(at + 3 + held, high, 5), finish(at + 3 + held, high),
            ]

    send(1, frames())
    assert ask("tasks 1")[0] == ("task 1: on time 75999, late 4001, incomplete 0, open 0, overdue 0, "
                                 "inverted 80000, tightest margin -12 in run 54321")
    assert len(ask("misses 1")) == 4001
    assert ask("inversions 1") == ask("worst 1 1") == ask("explain 1 1 54321")
    assert blocks("causes 1 1")[0][1].endswith("runs 4001, enough for 4001")


def the_longest_run():
    task, handler = (1, 10, 1), (2, 200, 0)
    switches = (switch(tick, handler if tick % 2 == 0 else task) for tick in range(100_000))
    send(2, [ready(0, task, 99_999), *switches, finish(100_000, task)])
    told = ask("worst 2 1")
    assert told[0].endswith("margin -1, working 50000, interrupted 50000, blocked 0, inverted 0")
    assert len(told) == 100_001 and told[-1] == "  99999..100000 working"
    assert blocks("causes 2")[0][1:] == blocks("causes 2 1 1")[0][1:]


def the_longest_chain():
    tasks = [(task, 9 if task == 255 else 10, 1) for task in range(256)]
    records = [ready(0, task, 5) for task in tasks]
    for waiter, holder in zip(tasks, tasks[1:]):
        records += [switch(0, waiter), wait(0, waiter, holder[0], holder)]
    send(3, records + [clock(9)])
    step = ask("explain 3 0 1")[1]
    assert step.count("held by") == 255 and step.endswith("task 255 has priority 9, below 10")
    assert len(ask("misses 3")) == len(blocks("causes 3")) == 256


def every_task_asleep_through_the_longest_run():
    tasks = [(task, 255 - task, 1) for task in range(256)]
    first, *others = tasks
    records = [ready(0, task, 5) for task in tasks]
    records += [kind(0, task) for task in tasks for kind in (switch, sleep)]
    for tick in range(100_000):
        records += [switch(tick, others[tick % 255]), sleep(tick + 1, others[tick % 255])]
    send(3, records + [switch(100_000, first), finish(100_000, first)])
    assert ask("worst 3 0") == [
        "task 0 run 1: late, ready at 0, deadline 5, response 100000, margin -99995, "
        "working 0, interrupted 100000, blocked 0, inverted 0", "  0..100000 asleep"]
    assert ask("inversions 3") == []
    assert blocks("causes 3 255")[0][1].startswith("  asleep: ticks 99608, queued 0, inverted 0,")


def every_backlog_full_and_every_lock_named():
    names = [lock_name(0, lock, b"%064d" % lock) for lock in range(65_536)]
    runs = [ready(0, (task, 1, run), 5) for run in range(1, 1001) for task in range(256)]
    end = send(4, names + runs + [clock(9)])
    assert len(ask("misses 4")) == 256_000
    assert [block[1] for block in blocks("causes 4")] == 256 * [
        "  interrupted while no task ran: ticks 9000, queued 8991, inverted 0, runs 1000, enough for 0"]

    send(4, [clock(10)], first=end + 1)
    assert all("on time 0, late 0, incomplete 1000, open 0" in line for line in ask("tasks 4"))
    dropped, *kept = ask("incomplete 4")
    assert int(dropped.split()[-1]) + len(kept) == 256_000


def every_task_with_a_thousand_runs_watched():
    tasks = range(256)
    end = send(6, [ready(0, (task, 1, run), 50) for run in range(1, 1001) for task in tasks])
    end = send(6, [switch(9, (task, 1, 1)) for task in tasks] + [clock(60)], first=end + 1)

    def expect_all_overdue(by):
        assert all("incomplete 1000, open 0, overdue 1000," in line for line in ask("tasks 6"))
        for report in "misses", "incomplete":
            dropped, *kept = ask(report + " 6")
            assert int(dropped.split()[-1]) + len(set(kept)) == 256_000
            assert all(f"followed for {51 if ' run 1:' in line else 0}, already {by} overdue" in line
                       for line in kept)
        assert f"already {by} overdue" in ask("explain 6 255 1000")[0]
        assert sum("late 0, overdue 1000," in block[0] for block in blocks("causes 6")) == 256

    expect_all_overdue(by=10)
    end = send(6, [clock(70)], first=end + 1)
    expect_all_overdue(by=10)
    send(6, [kind(80, (task, 1, run))
             for task in tasks for run in range(1, 1001) for kind in (switch, finish)], first=end)
    expect_all_overdue(by=30)


def the_longest_run_after_a_loss():
    task, handler = (1, 10, 1), (2, 5, 0)
    switches = [switch(tick, handler if tick % 2 else task) for tick in range(220_000)]
    end = send(2, [ready(0, task, 5), *switches[:100_000]])
    for at in range(100_000, len(switches), 40_000):
        end = send(2, switches[at + 1:at + 40_000], first=end + 1)
    send(2, [finish(220_000, task)], first=end + 1)
    told = ask("inversions 2")
    assert "were lost, ready at 0, deadline 5, followed for 200000, already 219995 overdue" in told[0]
    assert len(told) == 1 + 200_000 + 3 and ask("misses 2") == ask("incomplete 2") == told[:1]
    assert blocks("causes 2")[0][0] == "task 1: late 0, overdue 1, followed for 200000"


def more_misses_than_are_kept():
    send(7, (record for run in range(1, 100_501) for task in [(1, 30, run)] for record in
             (ready(10 * run, task, 1), switch(10 * run, task), finish(10 * run + 2, task))))
    assert ask("misses 7")[0].startswith("older entries dropped:")
    assert ask("causes 7 1") == [
        "task 1: late 100500, overdue 0, followed for 201000",
        "  working: ticks 201000, queued 0, inverted 0, runs 100500, enough for 100500"]


def a_full_backlog_behind_more_causes_than_fit():
    runs, low = [(1, 30, run) for run in range(1, 1001)], (3, 10, 0)
    waits = (record for lock in range(30_000) for record in
             (switch(2 * lock, runs[0]), wait(2 * lock + 1, runs[0], lock, low)))
    end = send(8, [*(ready(0, run, 5) for run in runs), *waits, clock(60_000)])

    def expect_traced(heading):
        [block] = blocks("causes 8")
        assert block[0].startswith(heading) and len(block) == 1 + 1000 + 999 + 1
        assert block[2].startswith("  blocked on lock 0 held by task 3: ticks 1000, queued 999,")
        assert blocks("causes 8 1 1000")[0][1].startswith("  working: ticks 10000, queued 10000,")

    expect_traced("task 1: late 0, overdue 1000,")
    send(8, [kind(60_000, run) for run in runs for kind in (switch, finish)], end)
    expect_traced("task 1: late 1000, overdue 0,")
    assert blocks("causes 8 1 2")[0][1].startswith("  interrupted by its own earlier run: ticks 60000,")


def the_widest_block():
    tasks = [(task, 10, 0) for task in range(256)]

    def records():
        for lock in range(1000):
            yield lock_name(0, lock, b"%064d" % lock)
        for waiter, holder in zip(tasks[1:], tasks[2:]):
            yield from [switch(0, waiter), wait(0, waiter, 2000 + holder[0], holder)]
        for lock in range(1000):
            run = (0, 10, lock + 1)
            yield from [ready(lock, run, 0), switch(lock, run), wait(lock, run, lock, tasks[1]),
                        switch(lock + 1, run), finish(lock + 1, run)]

    send(9, records())
    [block] = blocks("causes 9")
    assert len(block) == 2001 and block[1].count("held by") == 255


def the_tallest_block():
    def records():
        for lock in range(1000):
            run, at = (0, 10, lock + 1), 256 * lock
            yield from [ready(at, run, 0), switch(at, run), wait(at, run, lock, (1, 10))]
            yield from (switch(at + task, (task, 10, 0)) for task in range(1, 256))
            yield from [switch(at + 256, run), finish(at + 256, run)]

    send(9, records())
    assert len(blocks("causes 9")[0]) == 1 + 1000 * 257


def a_backlog_of_long_runs_doesnt_stay_in_memory():
    def records():
        yield from (ready(0, (1, 30, run), 5) for run in range(1, 1001))
        for number in range(1, 1001):
            run, handler = (1, 30, number), (4, 40, 0)
            yield from (switch(tick, handler if tick % 2 else run)
                        for tick in range(3000 * (number - 1), 3000 * number + 1))
            yield finish(3000 * number, run)

    send(10, records())
    assert blocks("causes 10")[0][0].startswith("task 1: late 1000, overdue 0,")


def starve(tasks, ticks, priority=1):
    return ([ready(0, (task, priority, 1), 5) for task in range(tasks)]
            + [switch(tick, (254 + tick % 2, 9, 0)) for tick in range(ticks)])


def a_loss_that_is_too_big_to_explain():
    end = send(5, starve(tasks=100, ticks=90_000))
    task = (0, 1, 2)
    send(5, [ready(90_000, task, 5), switch(90_000, task), finish(90_001, task)], first=end + 1)
    assert sum("ran out of memory" in line for line in ask("incomplete 5")) == 100
    assert sum("already 89994 overdue" in line for line in ask("misses 5")) == 100
    assert ask("tasks 5")[0].startswith("task 0: on time 1, late 0, incomplete 1, open 0, overdue 1")


def many_long_runs_that_are_still_open():
    send(5, starve(tasks=100, ticks=90_000))
    assert len(ask("misses 5")) == 100
    assert all("open 1, overdue 1, inverted 0" in line for line in ask("tasks 5")[:100])
    assert ask("inversions 5") == [] and len(blocks("causes 5")) == 100


def more_open_inversions_than_fit_in_memory():
    send(5, starve(tasks=40, ticks=40_000, priority=20))
    assert all("open 1, overdue 1, inverted 1" in line for line in ask("tasks 5")[:40])
    assert len(ask("inversions 5")) == 40 * 40_000


def starve_after_a_loss(tasks, ticks):
    records = starve(tasks, ticks)
    end = send(5, records[:tasks])
    return send(5, [switch(0, (task, 1, 1)) for task in range(tasks)] + records[tasks:], end + 1)


def many_long_runs_after_a_loss():
    end = starve_after_a_loss(tasks=100, ticks=90_000)

    def expect_all_listed(followed):
        for report in "misses", "incomplete":
            told = ask(report + " 5")
            assert len(told) == 100, told[0]
            assert all(f"followed for {followed}, already 89994 overdue" in line for line in told)
        assert all("incomplete 1, open 0, overdue 1," in line for line in ask("tasks 5")[:100])
        assert len(blocks("causes 5")) == 100

    expect_all_listed(followed=89_999)
    send(5, [clock(90_000)], first=end + 1)  # Explaining them all at this loss is too much.
    expect_all_listed(followed=0)


def long_runs_after_a_loss_dont_stay_for_ever():
    end = starve_after_a_loss(tasks=20, ticks=90_000)
    send(5, [kind(90_000, (task, 1, 1)) for task in range(20) for kind in (switch, finish)], end)
    dropped, *kept = ask("incomplete 5")
    assert dropped == "older entries dropped: 9" and len(kept) == 11


def expect_to_go_on(first, lost, refused):
    task = (0, 1, 2)
    end = send(5, [ready(200_000, task, 5), switch(200_000, task), finish(200_001, task)], first)
    assert ask("tasks 5")[0].startswith("task 0: on time 1, late 0, incomplete 1, open 0")
    assert ask("traces")[0].startswith(f"trace 5: tick 200001, received {end - lost}, lost {lost},")
    assert ask("traces")[-1] == f"datagrams dropped: malformed 0, no room {refused}"


def too_much_to_explain_with_no_loss():
    end = send(5, starve(tasks=100, ticks=110_000))
    expect_to_go_on(end, lost=0, refused=0)
    assert len(ask("misses 5")) == 100


def too_much_to_explain_behind_a_loss():
    records = starve(tasks=100, ticks=110_000)
    for count, at in enumerate(range(0, len(records), 4000)):
        post(5, 1 + at, records[at:at + 4000])
        send(6, [clock(0)], first=count)  # Once this is in, the other has been read.
    expect_to_go_on(1 + len(records), lost=1, refused=0)
    assert len(ask("misses 5")) == 100


def too_much_to_explain_in_one_datagram():
    records = starve(tasks=254, ticks=3900) + [clock(0)]
    post(5, 1, records)
    expect_to_go_on(1 + len(records), lost=1 + len(records), refused=1)


run(a_million_records)
run(more_misses_than_are_kept)
run(the_longest_run)
run(the_longest_run_after_a_loss)
run(the_longest_chain)
run(every_backlog_full_and_every_lock_named)
run(every_task_with_a_thousand_runs_watched)
run(long_runs_after_a_loss_dont_stay_for_ever)
run(the_widest_block)
run(the_tallest_block)
run(a_full_backlog_behind_more_causes_than_fit, STET_MEMORY="200M")
run(every_task_asleep_through_the_longest_run, STET_MEMORY="120M")
run(a_backlog_of_long_runs_doesnt_stay_in_memory, STET_MEMORY="120M")
run(many_long_runs_that_are_still_open, STET_MEMORY="200M")
run(more_open_inversions_than_fit_in_memory, STET_MEMORY="50M")
run(many_long_runs_after_a_loss, STET_MEMORY="200M")
run(a_loss_that_is_too_big_to_explain, STET_MEMORY="200M")
run(too_much_to_explain_with_no_loss, STET_MEMORY="200M")
run(too_much_to_explain_behind_a_loss, STET_MEMORY="200M")
run(too_much_to_explain_in_one_datagram, STET_MEMORY="50M")
