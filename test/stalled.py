#!/usr/bin/env python3
# Holds the built collector up for longer than it waits for a missing datagram, as a long report or
# a busy machine does, while datagrams arrive out of order.
import itertools
import signal
import time

import rig
from rig import ask, clock, finish, post, ready, run, switch, wait_until_read

TASK = (1, 30, 1)
RECORDS = [ready(0, TASK, 50), switch(1, TASK), clock(5), finish(9, TASK)]


def stall_between(cases):
    """Each case has the record numbers to send before the stall, and those to send during it."""
    for _ in range(20):
        began = time.monotonic()
        for trace, (before, _) in enumerate(cases):
            for number in before: post(trace, number, [RECORDS[number]])
        wait_until_read()
        rig.server.send_signal(signal.SIGSTOP)
        for trace, (_, during) in enumerate(cases):
            for number in during: post(trace, number, [RECORDS[number]])
        was_prompt = time.monotonic() - began < 0.19
        time.sleep(0.3)
        rig.server.send_signal(signal.SIGCONT)
        wait_until_read()

        told = [ask(f"tasks {trace}") for trace in range(len(cases))]
        for trace in range(len(cases)): ask(f"forget {trace}")
        if was_prompt: return told
    raise AssertionError("this machine couldn't send the datagrams within the collector's 200 ms")


def expect_no_loss(cases):
    on_time = ["task 1: on time 1, late 0, incomplete 0, open 0, overdue 0, inverted 0, "
               "tightest margin 41 in run 1"]
    wrong = [(case, told) for case, told in zip(cases, stall_between(cases)) if told != on_time]
    assert not wrong, f"{len(wrong)} of {len(cases)} are wrong, such as {wrong[0]}"


def a_datagram_that_came_in_time_isnt_lost():
    expect_no_loss([((0, 2), (3, 1))])


def no_order_of_arrival_around_a_stall_changes_a_result():
    orders = itertools.permutations(range(len(RECORDS)))
    expect_no_loss([(order[:at], order[at:]) for order in orders for at in range(1, len(order))])


run(a_datagram_that_came_in_time_isnt_lost)
run(no_order_of_arrival_around_a_stall_changes_a_result)
