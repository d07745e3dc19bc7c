// The answers that README.md warns can mislead.
import server/scenarios
import ../bench { at, high, job, low, urgent }
import ../main { ask, send, send_after_loss, with_collector }
import ../records { Record, Task }

with scenarios

const blames_low = "while task 3 ran; INVERSION: task 3 has priority 10, below 30"

// Run 1 begins at tick 2, and waits for task 4's lock from 3 to 20, while task 3 runs.
fn wait_for_urgent() -> List<Record> {
  [
    at(2, :ready(job(high), 10)),
    at(2, :switch(job(high))),
    at(3, :wait(job(high), 5, urgent)),
    at(3, :switch(job(low, 0))),
    at(20, :clock),
  ]
}

const steps_behind_sleeper: List<Text> = [
  "  2..3 working",
  "  3..20 blocked on lock 5 held by task 4, while task 4 slept",
  "ok",
]

test "a run is judged by the priority in its ready" {
  with_collector(() => {
    send(0, [
      at(0, :switch(job(low, 0))),
      at(0, :acquire(job(low, 0), 5)),
      at(1, :ready(job(Task { ..high, priority: 5 }), 10)),
      at(1, :switch(job(high))),
      at(3, :wait(job(high), 5, low)),
      at(3, :switch(job(low, 0))),
      at(40, :release(job(low, 0), 5)),
      at(40, :switch(job(high))),
      at(42, :finish(job(high))),
    ])
    expect ask("inversions 7") == ["ok"]
    expect ask("worst 7 1") == [
      "task 1 run 1: late, ready at 1, deadline 10, response 41, margin -31, "
        + "working 4, interrupted 0, blocked 37, inverted 0",
      "  1..3 working",
      "  3..40 blocked on lock 5 held by task 3, while task 3 ran",
      "  40..42 working",
      "ok",
    ]
  })
}

test "a test that starts with tasks asleep needs a switch before each sleep" {
  has_switches = each(true, false)
  with_collector(() => {
    start = [
      at(0, :acquire(job(urgent, 0), 5)),
      at(0, :switch(job(urgent, 0))),
      at(0, :sleep(job(urgent, 0))),
      at(0, :switch(job(low, 0))),
      at(0, :sleep(job(low, 0))),
    ]
    send(0, start.filter(it => has_switches or it.event is not :switch(_)) + wait_for_urgent())
    if has_switches {
      expect ask("traces")[0].ends_with("contradictions 0")
      expect ask("explain 7 1 1")[1..] == steps_behind_sleeper
    } else {
      expect ask("traces")[0].ends_with("contradictions 2")
      expect ask("explain 7 1 1")[2..] == [
        "  3..20 blocked on lock 5 held by task 4, which may be blocked too, {blames_low}",
        "ok",
      ]
    }
  })
}

test "if a holder keeps its lock between runs, a less urgent task that runs is blamed" {
  with_collector(() => {
    send(0, [
      at(0, :ready(job(urgent), 10)),
      at(0, :switch(job(urgent))),
      at(0, :acquire(job(urgent), 5)),
      at(1, :finish(job(urgent))),
    ])
    send(4, wait_for_urgent())
    expect ask("explain 7 1 1")[2..]
      == ["  3..20 blocked on lock 5 held by task 4, {blames_low}", "ok"]
  })
}

test "a sleep in run 0 that comes after a ready isn't that run's own" {
  with_collector(() => {
    send(0, [
      at(0, :ready(job(urgent), 10)),
      at(0, :switch(job(urgent, 0))),
      at(0, :acquire(job(urgent, 0), 5)),
      at(1, :sleep(job(urgent, 0))),
    ])
    send(4, wait_for_urgent())
    expect ask("explain 7 1 1")[1..] == steps_behind_sleeper
    expect ask("explain 7 4 1")[1..] == [
      "  0..1 interrupted by task 4",
      "  1..2 interrupted while no task ran",
      "  2..3 interrupted by task 1; INVERSION: task 1 has priority 30, below 40",
      "  3..20 interrupted by task 3; INVERSION: task 3 has priority 10, below 40",
      "ok",
    ]
  })
}

test "if a loss hides a deadlock, the stuck run is no miss, and the next one blames a bystander" {
  with_collector(() => {
    send(0, [
      at(0, :switch(job(urgent, 0))),
      at(0, :acquire(job(urgent, 0), 6)),
      at(1, :ready(job(high), 10)),
      at(1, :switch(job(high))),
      at(1, :acquire(job(high), 5)),
      at(2, :wait(job(high), 6, urgent)),
      at(2, :switch(job(urgent, 0))),
      at(3, :wait(job(urgent, 0), 5, high)),
    ])
    send_after_loss(9, [
      at(5, :switch(job(low, 0))),
      at(100, :ready(job(high, 2), 10)),
      at(200, :clock),
    ])
    expect ask("misses 7") == [
      "task 1 run 2: open, ready at 100, deadline 10, followed for 100, already 90 overdue, "
        + "working 0, interrupted 100, blocked 0, inverted 100",
      "ok",
    ]
  })
}

test "a run whose ready was lost is never explained" {
  with_collector(() => {
    send(0, [at(0, :switch(job(low, 0))), at(0, :acquire(job(low, 0), 5))])
    send_after_loss(3, [
      at(1, :switch(job(high))),
      at(5, :wait(job(high), 5, low)),
      at(5, :switch(job(low, 0))),
      at(500, :release(job(low, 0), 5)),
      at(500, :switch(job(high))),
      at(502, :finish(job(high))),
    ])
    expect ask("misses 7") == ["ok"] and ask("inversions 7") == ["ok"]
    expect ask("explain 7 1 1") == ["error: that run isn't kept"]
    expect ask("incomplete 7") == ["task 1 run 1: incomplete because no ready record came", "ok"]
  })
}

test "one stray high tick makes a miss" {
  with_collector(() => {
    send(0, [
      at(0, :ready(job(high), 10)),
      at(0, :switch(job(high))),
      at(1_000_000, :clock),
      at(5, :finish(job(high))),
    ])
    expect ask("traces")[0].ends_with("contradictions 1")
    expect ask("misses 7") == [
      "task 1 run 1: incomplete because a record contradicted earlier ones, ready at 0, "
        + "deadline 10, followed for 1000000, already 999990 overdue, "
        + "working 1000000, interrupted 0, blocked 0, inverted 0",
      "ok",
    ]
  })
}
