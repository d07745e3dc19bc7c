// Which cause a queued tick takes from its task's earlier runs.
import server/scenarios
import ../bench { at, high, job, low, work }
import ../main { ask, send, send_after_loss, send_around_loss, with_collector }
import ../records { Task }

with scenarios

test "a queued tick takes its cause from the run that was under way, however far back that is" {
  with_collector(() => {
    send(0, [
      at(0, :switch(job(low, 0))),
      at(1, :acquire(job(low, 0), 5)),
      at(10, :ready(job(high), 20)),
      at(10, :switch(job(high))),
      at(15, :wait(job(high), 5, low)),
      at(15, :switch(job(low, 0))),
      at(30, :ready(job(high, 2), 20)),
      at(50, :ready(job(high, 3), 20)),
      at(60, :release(job(low, 0), 5)),
      at(60, :switch(job(high))),
      at(60, :acquire(job(high), 5)),
      at(65, :release(job(high), 5)),
      at(65, :finish(job(high))),
      at(65, :switch(job(high, 2))),
      at(70, :finish(job(high, 2))),
      at(70, :switch(job(high, 3))),
      at(75, :finish(job(high, 3))),
    ])
    expect ask("causes 7 1") == [
      "task 1: late 3, overdue 0, followed for 120",
      "  blocked on lock 5 held by task 3: ticks 85, queued 40, inverted 45, runs 3, enough for 3",
      "    while task 3 ran: ticks 85",
      "  working: ticks 35, queued 15, inverted 0, runs 3, enough for 1",
      "ok",
    ]
    expect ask("causes 7 1 3") == [
      "task 1 run 3: late, ready at 50, deadline 20, response 25, margin -5, "
        + "working 5, interrupted 20, blocked 0, inverted 0",
      "  working: ticks 15, queued 10, inverted 0, runs 1, enough for 1",
      "  blocked on lock 5 held by task 3: ticks 10, queued 10, inverted 0, runs 1, enough for 1",
      "    while task 3 ran: ticks 10",
      "ok",
    ]
  })
}

test "the earlier run may be on time, and a cause is enough only for a late run that it made late" {
  deadline = each(5, 6, 12)
  with_collector(() => {
    send(0, [
      at(0, :ready(job(high), 100)),
      at(0, :switch(job(high))),
      at(2, :switch(job(Task { id: 4, priority: 40 }, 0))),
      at(4, :ready(job(high, 2), deadline)),
      at(10, :switch(job(high))),
      at(12, :finish(job(high))),
      at(12, :switch(job(high, 2))),
      at(16, :finish(job(high, 2))),
    ])
    enough = if deadline == 6 { 1 } else { 0 }
    lines: List<Text> = [
      "  interrupted by task 4: ticks 6, queued 6, inverted 0, runs 1, enough for {enough}",
      "  working: ticks 6, queued 2, inverted 0, runs 1, enough for {enough}",
      "ok",
    ]
    expect ask("causes 7 1 2")[1..] == lines
    expect ask("causes 7 1")
      == if deadline == 12 {
        ["ok"]
      } else {
        ["task 1: late 1, overdue 0, followed for 12"] + lines
      }
  })
}

test "the earlier run may be incomplete, and its unknown ticks explain nothing" {
  with_collector(() => {
    send_around_loss(work(deadline: 25, until: 2), [
      at(10, :ready(job(high, 2), 15)),
      at(20, :switch(job(high))),
      at(22, :wait(job(high), 5, low)),
      at(25, :switch(job(low, 0))),
      at(30, :release(job(low, 0), 5)),
      at(30, :switch(job(high))),
      at(30, :acquire(job(high), 5)),
      at(32, :release(job(high), 5)),
      at(32, :finish(job(high))),
      at(32, :switch(job(high, 2))),
      at(35, :finish(job(high, 2))),
    ])
    expect ask("causes 7 1") == [
      "task 1: late 1, overdue 1, followed for 39",
      "  blocked on lock 5 held by task 3: ticks 16, queued 8, inverted 8, runs 2, enough for 0",
      "    while task 3 ran: ticks 10",
      "    while no task ran: ticks 6",
      "  working: ticks 13, queued 4, inverted 0, runs 2, enough for 0",
      "  interrupted by its own earlier run: ticks 10, queued 10, inverted 0, runs 1, enough for 1",
      "ok",
    ]
  })
}

test "if a loss has hidden the run that was under way, the next one's sequence is gone by" {
  with_collector(() => {
    send(0, [
      at(0, :ready(job(high), 99)),
      at(0, :switch(job(high))),
      at(1, :wait(job(high), 5, low)),
    ])
    send_after_loss(4, [
      at(2, :idle),
      at(2, :ready(job(high, 2), 99)),
      at(3, :ready(job(high, 3), 99)),
    ])
    send(7, [at(7, :clock)])
    expect ask("causes 7 1 3")[1]
      == "  interrupted while no task ran: ticks 4, queued 4, inverted 0, runs 1, enough for 0"

    send(8, [at(7, :switch(job(high)))])
    expect ask("causes 7 1 3")[1]
      == "  interrupted by its own earlier run: ticks 4, queued 4, inverted 0, runs 1, enough for 0"
  })
}

test "a tick that comes again isn't charged to what was done when it first came" {
  with_collector(() => {
    send(0, [at(0, :ready(job(high), 99)), at(0, :switch(job(low, 0))), at(20, :clock)])
    send_after_loss(4, [at(5, :switch(job(high))), at(6, :ready(job(high, 2), 9)), at(25, :clock)])
    expect ask("causes 7 1") == [
      "task 1: late 0, overdue 1, followed for 19",
      "  interrupted by its own earlier run: ticks 14, queued 14, inverted 0, runs 1, enough for 0",
      "  working: ticks 5, queued 5, inverted 0, runs 1, enough for 0",
      "ok",
    ]
  })
}
