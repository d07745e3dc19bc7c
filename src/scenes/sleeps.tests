// A run's own sleeps, and the wakes that end them.
import server/scenarios
import ../bench { at, datagram_of_kind, high, job, low, urgent, wake_kind, work }
import ../main { ask, send, send_around_loss, send_bytes, with_collector }
import ../records { Actor, Record }
import ./replies { cut_off }

with scenarios

// Run 1 is ready at tick 0, and works until it goes to sleep.
fn work_then_sleep(deadline: Int, tick: Int) -> List<Record> {
  work(deadline) + [at(tick, :sleep(job(high)))]
}

fn send_wake(first: Int, tick: Int, actor: Actor) {
  send_bytes(datagram_of_kind(7, first, wake_kind, tick, actor), "bench-7")
}

test "a sleep is no inversion, whatever runs meanwhile, and needs no wake" {
  has_wake = each(true, false)
  with_collector(() => {
    var story =
      work_then_sleep(deadline: 50, tick: 5) + [at(5, :switch(job(low, 0))), at(15, :idle)]
    if has_wake { story.push(at(20, :wake(high))) }
    send(0, story + [at(20, :switch(job(high))), at(25, :finish(job(high)))])
    expect ask("inversions 7") == ["ok"]
    expect ask("worst 7 1") == [
      "task 1 run 1: on time, ready at 0, deadline 50, response 25, margin 25, "
        + "working 10, interrupted 15, blocked 0, inverted 0",
      "  0..5 working",
      "  5..20 asleep",
      "  20..25 working",
      "ok",
    ]
  })
}

test "a run is interrupted from its wake on, and its sleep is a cause of its own" {
  with_collector(() => {
    send(0, work_then_sleep(deadline: 20, tick: 5))
    send(3, [
      at(10, :switch(job(urgent, 0))),
      at(20, :wake(high)),
      at(28, :switch(job(high))),
      at(30, :finish(job(high))),
    ])
    expect ask("worst 7 1") == [
      "task 1 run 1: late, ready at 0, deadline 20, response 30, margin -10, "
        + "working 7, interrupted 23, blocked 0, inverted 0",
      "  0..5 working",
      "  5..20 asleep",
      "  20..28 interrupted by task 4",
      "  28..30 working",
      "ok",
    ]
    expect ask("causes 7") == [
      "task 1: late 1, overdue 0, followed for 30",
      "  asleep: ticks 15, queued 0, inverted 0, runs 1, enough for 1",
      "  interrupted by task 4: ticks 8, queued 0, inverted 0, runs 1, enough for 0",
      "  working: ticks 7, queued 0, inverted 0, runs 1, enough for 0",
      "ok",
    ]
  })
}

test "a run behind one that's asleep is queued, and its ticks are charged to the sleep" {
  with_collector(() => {
    send(0, work_then_sleep(deadline: 10, tick: 2))
    send(3, [
      at(10, :ready(job(high, 2), 10)),
      at(18, :switch(job(high))),
      at(20, :finish(job(high))),
      at(20, :switch(job(high, 2))),
      at(23, :finish(job(high, 2))),
    ])
    expect ask("explain 7 1 2") == [
      "task 1 run 2: late, ready at 10, deadline 10, response 13, margin -3, "
        + "working 3, interrupted 10, blocked 0, inverted 0",
      "  10..20 interrupted by its own earlier run",
      "  20..23 working",
      "ok",
    ]
    expect ask("causes 7") == [
      "task 1: late 2, overdue 0, followed for 33",
      "  asleep: ticks 24, queued 8, inverted 0, runs 2, enough for 2",
      "  working: ticks 9, queued 2, inverted 0, runs 2, enough for 1",
      "ok",
    ]
  })
}

test "a run that sleeps past its deadline is a miss, with no inversion" {
  with_collector(() => {
    send(0, work_then_sleep(deadline: 10, tick: 2) + [at(4, :switch(job(low, 0))), at(30, :clock)])
    expect ask("misses 7") == [
      "task 1 run 1: open, ready at 0, deadline 10, followed for 30, already 20 overdue, "
        + "working 2, interrupted 28, blocked 0, inverted 0",
      "ok",
    ]
  })
}

test "a wake with no sleep is harmless, but a sleep without the processor is a contradiction" {
  with_collector(() => {
    send(0, [
      at(0, :ready(job(high), 10)),
      at(0, :switch(job(high))),
      at(3, :wake(high)),
      at(5, :finish(job(high))),
    ])
    told = ask("worst 7 1")
    expect told[0].starts_with("task 1 run 1: on time,") and told[1..] == ["  0..5 working", "ok"]
    expect ask("traces")[0].ends_with("contradictions 0")

    send(4, [
      at(10, :ready(job(high, 2), 10)),
      at(10, :switch(job(urgent, 0))),
      at(12, :sleep(job(high, 2))),
    ])
    expect ask("incomplete 7")[0].starts_with("task 1 run 2: incomplete because a record contra")

    send_bytes(datagram_of_kind(7, first: 7, kind: 14, tick: 13, job(high, 0)))
    expect ask("traces") == [
      "trace 7: tick 12, received 7, lost 0, ignored 0, contradictions 1",
      "datagrams dropped: malformed 1, no room 0",
      "ok",
    ]
  })
}

test "a wake just before each ready hides no miss" {
  with_collector(() => {
    for i in 0..3 {
      run = job(high, u32(i + 1))
      tick = 100 * (i + 1)
      send_wake(4 * i, tick, run)
      send(4 * i + 1, [
        at(tick, :ready(run, 10)),
        at(tick, :switch(run)),
        at(tick + 45, :finish(run)),
      ])
    }

    late = "deadline 10, response 45, margin -35, working 45, interrupted 0, blocked 0, inverted 0"
    expect ask("traces")[0].ends_with("contradictions 0")
    expect ask("misses 7") == [
      "task 1 run 1: late, ready at 100, {late}",
      "task 1 run 2: late, ready at 200, {late}",
      "task 1 run 3: late, ready at 300, {late}",
      "ok",
    ]
  })
}

test "a wake that names a queued run ends its task's sleep, and is no contradiction" {
  with_collector(() => {
    send(0, work_then_sleep(deadline: 10, tick: 2))
    send(3, [at(2, :switch(job(low, 0))), at(10, :ready(job(high, 2), 10))])
    send_wake(5, 12, job(high, 2))
    send(6, [
      at(14, :switch(job(high))),
      at(15, :finish(job(high))),
      at(15, :switch(job(high, 2))),
      at(18, :finish(job(high, 2))),
    ])
    expect ask("traces")[0].ends_with("contradictions 0")
    expect ask("tasks 7")[0].starts_with("task 1: on time 1, late 1, incomplete 0,")
    expect ask("worst 7 1") == [
      "task 1 run 1: late, ready at 0, deadline 10, response 15, margin -5, "
        + "working 3, interrupted 12, blocked 0, inverted 2",
      "  0..2 working",
      "  2..12 asleep",
      "  12..14 interrupted by task 3; INVERSION: task 3 has priority 10, below 30",
      "  14..15 working",
      "ok",
    ]
  })
}

test "a wake doesn't make a miss of a run whose finish was lost" {
  with_collector(() => {
    send_around_loss(work(deadline: 10), [at(5, :idle)])
    send_wake(4, 100, job(high))
    expect ask("misses 7") == ["ok"]
    expect ask("incomplete 7") == [
      "task 1 run 1: {cut_off}, ready at 0, deadline 10, followed for 0, "
        + "working 0, interrupted 0, blocked 0, inverted 0",
      "ok",
    ]
  })
}
