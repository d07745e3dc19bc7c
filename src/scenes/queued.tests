// When a run is queued behind an earlier run of its own task, and when it isn't.
import server/scenarios
import ../bench { at, high, job, low, work }
import ../main { ask, send, send_after_loss, send_around_loss, with_collector }
import ../records { Event, Record }
import ./replies { cut_off, unknown }

with scenarios

// Records 0 to 4. A loss cuts run 1 off, and run 2 becomes ready while a less urgent task runs.
fn begin_second_run(deadline: Int, low_from: Int, ready: Int) {
  send_around_loss(work(deadline), [
    at(low_from, :switch(job(low, 0))),
    at(ready, :ready(job(high, 2), deadline)),
  ])
}

// Task 3 takes lock 5. Run 1 finishes at tick 5, and then has another `switch`.
fn go_on_after_finish() -> List<Record> {
  [
    at(0, :switch(job(low, 0))),
    at(0, :acquire(job(low, 0), 5)),
    at(0, :ready(job(high), 10)),
    at(0, :switch(job(high))),
    at(5, :finish(job(high))),
    at(5, :switch(job(high))),
  ]
}

test "a run that's queued behind one that outlasts the history is still judged" {
  with_collector(options: ["--history", "3"], scenario: () => {
    send(0, [at(0, :ready(job(high), 50)), at(0, :switch(job(high))), at(1, :clock), at(2, :clock)])
    send(4, [at(3, :ready(job(high, 2), 50)), at(4, :clock), at(5, :finish(job(high)))])
    send(7, [at(5, :switch(job(high, 2))), at(8, :finish(job(high, 2)))])
    expect ask("worst 7 1") == [
      "task 1 run 2: on time, ready at 3, deadline 50, response 5, margin 45, "
        + "working 3, interrupted 2, blocked 0, inverted 0",
      "  3..5 interrupted by its own earlier run",
      "  5..8 working",
      "ok",
    ]
  })
}

test "a run behind an incomplete one of its own task isn't given an inversion" {
  with_collector(() => {
    begin_second_run(deadline: 10, low_from: 5, ready: 10)
    send(5, [
      at(15, :switch(job(high))),
      at(16, :finish(job(high))),
      at(16, :switch(job(high, 2))),
      at(18, :finish(job(high, 2))),
    ])
    expect ask("worst 7 1") == [
      "task 1 run 2: on time, ready at 10, deadline 10, response 8, margin 2, "
        + "working 2, interrupted 6, blocked 0, inverted 0",
      "  10..16 interrupted by its own earlier run",
      "  16..18 working",
      "ok",
    ]
    expect ask("inversions 7") == ["ok"]
    expect ask("misses 7") == [
      "task 1 run 1: incomplete because records were lost, ready at 0, deadline 10, "
        + "followed for 1, already 6 overdue, working 1, interrupted 0, blocked 0, inverted 0",
      "ok",
    ]
  })
}

test "a run keeps its inversion if the earlier one is never heard of again" {
  with_collector(() => {
    begin_second_run(deadline: 10, low_from: 5, ready: 10)
    send(5, [at(15, :switch(job(high, 2))), at(17, :finish(job(high, 2)))])
    expect ask("misses 7") == ["ok"]
    expect ask("worst 7 1") == [
      "task 1 run 2: on time, ready at 10, deadline 10, response 7, margin 3, "
        + "working 2, interrupted 5, blocked 0, inverted 5",
      "  10..15 interrupted by task 3; INVERSION: task 3 has priority 10, below 30",
      "  15..17 working",
      "ok",
    ]
  })
}

test "a run that a loss cut off loses its inversion once an earlier run turns out to have gone on" {
  finishes = each(true, false)
  with_collector(() => {
    begin_second_run(deadline: 50, low_from: 20, ready: 30)
    send(5, [at(40, :clock)])
    send_after_loss(7, [at(45, :switch(job(high)))])
    if finishes { send(8, [at(48, :finish(job(high)))]) }
    expect ask("inversions 7") == ["ok"]
    expect ask("explain 7 1 2") == [
      "task 1 run 2: {cut_off}, ready at 30, deadline 50, followed for 10, "
        + "working 0, interrupted 10, blocked 0, inverted 0",
      "  30..40 interrupted by its own earlier run",
      "ok",
    ]
  })
}

test "a run that's retold keeps its unknown ticks, and is explained again in its turn" {
  with_collector(() => {
    begin_second_run(deadline: 50, low_from: 20, ready: 30)
    send(5, [at(40, :clock)])
    send_after_loss(7, [
      at(45, :switch(job(high))),
      at(48, :finish(job(high))),
      at(48, :switch(job(high, 2))),
      at(55, :finish(job(high, 2))),
    ])
    expect ask("inversions 7") == ["ok"] and ask("misses 7") == ["ok"]
    expect ask("tasks 7")[0].contains("incomplete 2, open 0, overdue 0, inverted 0,")
    expect ask("explain 7 1 1") == [
      "task 1 run 1: {cut_off}, ready at 0, deadline 50, followed for 3, "
        + "working 3, interrupted 0, blocked 0, inverted 0",
      "  0..45 {unknown}",
      "  45..48 working",
      "ok",
    ]
    expect ask("explain 7 1 2") == [
      "task 1 run 2: {cut_off}, ready at 30, deadline 50, followed for 17, "
        + "working 7, interrupted 10, blocked 0, inverted 0",
      "  30..40 interrupted by its own earlier run",
      "  40..48 {unknown}",
      "  48..55 working",
      "ok",
    ]
  })
}

test "a run that a contradiction came after isn't retold" {
  with_collector(() => {
    begin_second_run(deadline: 50, low_from: 20, ready: 30)
    send(5, [at(40, :clock)])
    send_after_loss(7, [at(44, :clock), at(43, :clock), at(45, :switch(job(high)))])
    expect ask("inversions 7")[1..]
      == ["  30..40 interrupted by task 3; INVERSION: task 3 has priority 10, below 30", "ok"]
  })
}

test "a run isn't queued behind a finished one that waits or sleeps, and its inversion is told" {
  leaves: Event = each(:wait(job(high), 5, low), :sleep(job(high)))
  with_collector(() => {
    send(0, go_on_after_finish())
    send(6, [
      at(6, leaves),
      at(6, :switch(job(low, 0))),
      at(10, :ready(job(high, 2), 10)),
      at(50, :release(job(low, 0), 5)),
      at(50, :switch(job(high, 2))),
      at(55, :finish(job(high, 2))),
    ])
    expect ask("worst 7 1") == [
      "task 1 run 2: late, ready at 10, deadline 10, response 45, margin -35, "
        + "working 5, interrupted 40, blocked 0, inverted 40",
      "  10..50 interrupted by task 3; INVERSION: task 3 has priority 10, below 30",
      "  50..55 working",
      "ok",
    ]
    expect ask("inversions 7") == ask("worst 7 1")
    expect ask("traces")[0].ends_with("contradictions 0")
  })
}

test "a run is interrupted by its own task while a finished one keeps the processor" {
  with_collector(() => {
    send(0, go_on_after_finish())
    send(6, [
      at(10, :ready(job(high, 2), 10)),
      at(50, :switch(job(high, 2))),
      at(55, :finish(job(high, 2))),
    ])
    expect ask("worst 7 1")[1..] == ["  10..50 interrupted by task 1", "  50..55 working", "ok"]
    expect ask("inversions 7") == ["ok"]
  })
}

test "a sleep straight after a finish is a contradiction, but queues no run" {
  with_collector(() => {
    send(0, go_on_after_finish()[..5])
    send(5, [at(5, :sleep(job(high))), at(10, :ready(job(high, 2), 10)), at(15, :clock)])
    expect ask("traces")[0].ends_with("contradictions 1")
    expect ask("explain 7 1 2")[1..] == ["  10..15 interrupted while no task ran", "ok"]
  })
}
