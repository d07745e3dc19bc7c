// The blocks that `causes` shows.
import server/scenarios
import ../bench { at, high, job, low, medium, pathfinder, work }
import ../main { ask, send, send_after_loss, send_around_loss, with_collector }
import ../records { Record, Task }
import ./replies { pathfinder_explained }

with scenarios

// Run 1 begins at tick 0, and then works for a tick and waits for a tick for each lock in turn.
fn wait_for_locks(count: Size) -> List<Record> {
  [at(0, :ready(job(high), 9))]
    + List
      .filled_by(count, lock => [
        at(2 * lock, :switch(job(high))),
        at(2 * lock + 1, :wait(job(high), u16(lock), low)),
      ])
      .flat_map(pair => copy pair[..])
}

test "a run's ticks are added up by cause, and a blockage's by what ran" {
  with_collector(() => {
    send(0, pathfinder())
    expect ask("causes 7 1 1") == [
      pathfinder_explained()[0],
      "  blocked on lock 5 held by task 3: ticks 70, queued 0, inverted 70, runs 1, enough for 1",
      "    while task 2 ran: ticks 60",
      "    while task 3 ran: ticks 10",
      "  working: ticks 13, queued 0, inverted 0, runs 1, enough for 0",
      "  interrupted by task 3: ticks 2, queued 0, inverted 2, runs 1, enough for 0",
      "ok",
    ]
    expect ask("causes 7 2 1") == [
      ask("explain 7 2 1")[0],
      "  working: ticks 60, queued 0, inverted 0, runs 1, enough for 0",
      "ok",
    ]
    expect ask("causes 7 1 99") == ["error: that run isn't kept"]
    expect ask("causes 8 1 1") == ["error: there's no such trace"]
  })
}

test "only the wording without names tells causes apart, and breaks their ties" {
  with_collector(() => {
    tenth = Task { id: 10, priority: 40 }
    send_after_loss(1, [
      at(0, :name(:task(2), "a")),
      at(0, :name(:task(10), "a")),
      at(0, :ready(job(high), 99)),
      at(2, :switch(job(medium, 0))),
      at(3, :switch(job(Task { ..medium, priority: 50 }, 4))),
      at(4, :switch(job(tenth, 0))),
      at(6, :switch(job(high))),
      at(6, :wait(job(high), 5, low)),
      at(8, :switch(job(medium, 0))),
      at(9, :give_up(job(low, 0))),  // It's known from here on that the holder isn't blocked.
      at(10, :switch(job(tenth, 0))),
      at(12, :clock),
    ])
    expect ask("causes 7 1 1")[1..] == [
      "  blocked on lock 5 held by task 3: ticks 6, queued 0, inverted 6, runs 1, enough for 0",
      "    while no task ran: ticks 2",
      "    while task 10 (a) ran: ticks 2",
      "    while task 2 (a) ran: ticks 2",
      "  interrupted by task 10 (a): ticks 2, queued 0, inverted 0, runs 1, enough for 0",
      "  interrupted by task 2 (a): ticks 2, queued 0, inverted 1, runs 1, enough for 0",
      "  interrupted while it's unknown what ran: ticks 2, queued 0, inverted 0, runs 1, enough for 0",
      "ok",
    ]
  })
}

test "the causes after the thousandth share a line, and the others go on adding up" {
  locks = each(999, 1002)
  with_collector(() => {
    send(0, wait_for_locks(locks) + [at(2 * locks, :clock)])
    told = ask("causes 7 1 1")
    expect told[1] == "  working: ticks {locks}, queued 0, inverted 0, runs 1, enough for 0"
    expect told[1998].starts_with("  blocked on lock 998 held by task 3: ticks 1,")
    expect told[2000..]
      == if locks == 999 { ["ok"] } else { ["  other causes: ticks 3, queued 0, inverted 3", "ok"] }
  })
}

test "each task with a miss has a block, in task order, until its trace is forgotten" {
  with_collector(() => {
    var story = pathfinder()
    story[0] = at(0, :ready(job(low), 99))
    story[4] = at(10, :switch(job(high)))
    send(
      0,
      story + [
        at(100, :name(:task(1), "control")),
        at(100, :name(:task(2), "radio")),
        at(100, :name(:task(3), "weather")),
        at(100, :name(:lock(5), "bus")),
      ],
    )
    control: List<Text> = [
      "task 1 (control): late 1, overdue 0, followed for 85",
      "  blocked on lock 5 (bus) held by task 3 (weather): "
        + "ticks 70, queued 0, inverted 70, runs 1, enough for 1",
      "    while task 2 (radio) ran: ticks 60",
      "    while task 3 (weather) ran: ticks 10",
      "  working: ticks 15, queued 0, inverted 0, runs 1, enough for 0",
    ]
    expect ask("causes 7 1") == control + ["ok"]
    expect ask("causes 7") == control + ask("causes 7 3")
    expect ask("causes 7 3")[0] == "task 3 (weather): late 1, overdue 0, followed for 100"
    expect ask("causes 7 2") == ["ok"] and ask("causes 7 9") == ["ok"]

    expect ask("forget 7") == ["ok"]
    for rest in ["7", "7 1", "7 1 1", "8", "8 1", "8 1 1"] {
      expect ask("causes {rest}") == ["error: there's no such trace"]
    }

    expect ask("causes") == ["error: that isn't a command"]
  })
}

test "an open run joins its task's block once it's overdue, with each chain as a cause" {
  with_collector(() => {
    send(0, [
      at(0, :switch(job(low, 0))),
      at(0, :acquire(job(low, 0), 6)),
      at(0, :switch(job(medium, 0))),
      at(0, :acquire(job(medium, 0), 5)),
      at(0, :wait(job(medium, 0), 6, low)),
      at(10, :ready(job(high), 50)),
      at(10, :switch(job(high))),
      at(12, :wait(job(high), 5, medium)),
      at(15, :switch(job(low, 0))),
      at(20, :wait(job(low, 0), 5, medium)),
      at(60, :clock),
    ])
    expect ask("causes 7 1") == ["ok"]

    send(11, [at(61, :clock)])
    chain = "  blocked on lock 5 held by task 2, which is blocked on lock 6 held by task 3"
    expect ask("causes 7 1") == [
      "task 1: late 0, overdue 1, followed for 51",
      "{chain}, which is blocked on lock 5 held by task 2: "
        + "ticks 41, queued 0, inverted 41, runs 1, enough for 0",
      "    in a DEADLOCK: ticks 41",
      "{chain}: ticks 8, queued 0, inverted 8, runs 1, enough for 0",
      "    while task 3 ran: ticks 5",
      "    while no task ran: ticks 3",
      "  working: ticks 2, queued 0, inverted 0, runs 1, enough for 0",
      "ok",
    ]
  })
}

test "a run that's retold or explained again changes its task's block" {
  with_collector(() => {
    send_around_loss(work(deadline: 100), [
      at(20, :switch(job(low, 0))),
      at(30, :ready(job(high, 2), 5)),
      at(40, :clock),
    ])
    expect ask("causes 7 1") == [
      "task 1: late 0, overdue 1, followed for 10",
      "  interrupted by task 3: ticks 10, queued 0, inverted 10, runs 1, enough for 0",
      "ok",
    ]

    send_after_loss(7, [
      at(45, :switch(job(high))),
      at(48, :finish(job(high))),
      at(48, :switch(job(high, 2))),
      at(55, :finish(job(high, 2))),
    ])
    expect ask("causes 7 1") == [
      "task 1: late 0, overdue 1, followed for 17",
      "  interrupted by its own earlier run: ticks 10, queued 10, inverted 0, runs 1, enough for 0",
      "  working: ticks 7, queued 0, inverted 0, runs 1, enough for 0",
      "ok",
    ]
  })
}

test "a block's ticks may add up to more than a tick can be" {
  with_collector(() => {
    end = Int.max_value()
    send(0, [at(0, :ready(job(high), 0)), at(0, :switch(job(high))), at(end, :finish(job(high)))])
    send(3, [at(0, :ready(job(high, 2), 0)), at(0, :switch(job(high, 2)))])
    send(5, [at(end, :finish(job(high, 2)))])
    expect ask("causes 7") == [
      "task 1: late 2, overdue 0, followed for 18446744073709551614",
      "  working: ticks 18446744073709551614, queued 0, inverted 0, runs 2, enough for 2",
      "ok",
    ]
  })
}
