// Chains of waiting that end at a task that's asleep.
import server/scenarios
import ../bench { at, high, job, low, urgent }
import ../main { ask, send, send_after_loss, with_collector }
import ../records { Actor, Record }

with scenarios

// Task 4 takes lock 5 and sleeps, and task 1 waits for the lock. Task 4 has a `ready` at tick 5.
fn ready_while_holder_sleeps(holder: Actor, next: u32) -> List<Record> {
  [
    at(0, :switch(holder)),
    at(0, :acquire(holder, 5)),
    at(1, :sleep(holder)),
    at(2, :ready(job(high), 10)),
    at(2, :switch(job(high))),
    at(3, :wait(job(high), 5, urgent)),
    at(3, :switch(job(low, 0))),
    at(5, :ready(job(urgent, next), 10)),
    at(20, :clock),
  ]
}

test "a blockage says that its holder slept, and what ran meanwhile isn't blamed" {
  with_collector(() => {
    send(0, [
      at(0, :name(:task(4), "imu")),
      at(0, :switch(job(urgent, 0))),
      at(1, :acquire(job(urgent, 0), 5)),
      at(2, :sleep(job(urgent, 0))),
      at(3, :ready(job(high), 10)),
      at(3, :switch(job(high))),
      at(5, :wait(job(high), 5, urgent)),
      at(6, :switch(job(low, 0))),
      at(20, :wake(urgent)),
      at(20, :switch(job(urgent, 0))),
      at(22, :release(job(urgent, 0), 5)),
      at(22, :switch(job(high))),
      at(22, :acquire(job(high), 5)),
      at(24, :release(job(high), 5)),
      at(24, :finish(job(high))),
    ])
    expect ask("worst 7 1") == [
      "task 1 run 1: late, ready at 3, deadline 10, response 21, margin -11, "
        + "working 4, interrupted 0, blocked 17, inverted 0",
      "  3..5 working",
      "  5..20 blocked on lock 5 held by task 4 (imu), while task 4 (imu) slept",
      "  20..22 blocked on lock 5 held by task 4 (imu), while task 4 (imu) ran",
      "  22..24 working",
      "ok",
    ]
    expect ask("causes 7") == [
      "task 1: late 1, overdue 0, followed for 21",
      "  blocked on lock 5 held by task 4 (imu): "
        + "ticks 17, queued 0, inverted 0, runs 1, enough for 1",
      "    while task 4 (imu) slept: ticks 15",
      "    while task 4 (imu) ran: ticks 2",
      "  working: ticks 4, queued 0, inverted 0, runs 1, enough for 0",
      "ok",
    ]
  })
}

test "it's the last holder that slept, and a less urgent holder is still blamed" {
  with_collector(() => {
    send(0, [
      at(0, :switch(job(low, 0))),
      at(0, :sleep(job(low, 0))),
      at(0, :switch(job(urgent, 0))),
      at(0, :wait(job(urgent, 0), 6, low)),
      at(0, :ready(job(high), 10)),
      at(0, :switch(job(high))),
      at(0, :wait(job(high), 5, urgent)),
      at(4, :clock),
    ])
    expect ask("inversions 7")[1]
      == "  0..4 blocked on lock 5 held by task 4, which is blocked on lock 6 held by task 3, "
        + "while task 3 slept; INVERSION: task 3 has priority 10, below 30"
  })
}

test "if a loss may have hidden a holder's wake, it isn't said to have slept" {
  with_collector(() => {
    send(0, [at(0, :switch(job(urgent, 0))), at(0, :sleep(job(urgent, 0)))])
    send_after_loss(3, [
      at(0, :ready(job(high), 9)),
      at(0, :switch(job(high))),
      at(0, :wait(job(high), 5, urgent)),
      at(0, :switch(job(low, 0))),
      at(1, :clock),
    ])
    expect ask("explain 7 1 1")[1]
      == "  0..1 blocked on lock 5 held by task 4, which may be blocked too, while task 3 ran; "
        + "INVERSION: task 3 has priority 10, below 30"
  })
}

test "a ready ends its task's sleep in run 0, or in a run that has finished" {
  slept_in: u32 = each(0, 1)
  with_collector(() => {
    holder = job(urgent, slept_in)
    var story = List<Record>()
    if slept_in > 0 {
      story = [at(0, :ready(holder, 10)), at(0, :switch(holder)), at(0, :finish(holder))]
    }

    send(0, story + ready_while_holder_sleeps(holder, next: slept_in + 1))
    expect ask("explain 7 1 1") == [
      "task 1 run 1: open, ready at 2, deadline 10, followed for 18, already 8 overdue, "
        + "working 1, interrupted 0, blocked 17, inverted 15",
      "  2..3 working",
      "  3..5 blocked on lock 5 held by task 4, while task 4 slept",
      "  5..20 blocked on lock 5 held by task 4, while task 3 ran; "
        + "INVERSION: task 3 has priority 10, below 30",
      "ok",
    ]
    expect ask("explain 7 4 {slept_in + 1}")[1..]
      == ["  5..20 interrupted by task 3; INVERSION: task 3 has priority 10, below 40", "ok"]
  })
}

test "a ready doesn't end the sleep of a run that's going on" {
  with_collector(() => {
    send(0, [at(0, :ready(job(urgent), 10))] + ready_while_holder_sleeps(job(urgent), next: 2))
    expect ask("inversions 7") == ["ok"]
    expect ask("explain 7 1 1")[2..]
      == ["  3..20 blocked on lock 5 held by task 4, while task 4 slept", "ok"]
  })
}
