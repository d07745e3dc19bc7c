// Inversions, and the chains of waiting that lead to them.
import server/scenarios
import ../bench { at, high, job, low, medium, pathfinder }
import ../main { ask, send, send_after_loss, with_collector }
import ../records { Task }
import ./replies { behind_low, pathfinder_explained }

with scenarios

// The urgent task begins to wait for the lock at tick 15, and is still waiting at 100.
fn get_stuck() {
  send(0, [
    at(0, :switch(job(low, 0))),
    at(1, :acquire(job(low, 0), 5)),
    at(10, :ready(job(high), 50)),
    at(10, :switch(job(high))),
    at(15, :wait(job(high), 5, low)),
    at(15, :switch(job(low, 0))),
    at(100, :clock),
  ])
}

test "an inversion is caught even if the run is on time" {
  with_collector(() => {
    var story = pathfinder()
    story[3] = at(10, :ready(job(high), 85))
    send(0, story)
    expect ask("misses 7") == ["ok"]
    told = ask("inversions 7")
    expect told[0].starts_with(
      "task 1 run 1: on time, ready at 10, deadline 85, response 85, margin 0,"
    )
    expect told[1..] == pathfinder_explained()[1..]
  })
}

test "a task that's still stuck is among the inversions" {
  with_collector(() => {
    get_stuck()
    expect ask("inversions 7") == [
      "task 1 run 1: open, ready at 10, deadline 50, followed for 90, already 40 overdue, "
        + "working 5, interrupted 0, blocked 85, inverted 85",
      "  10..15 working",
      "  15..100 {behind_low}",
      "ok",
    ]
    expect ask("tasks 7")[0]
      == "task 1: on time 0, late 0, incomplete 0, open 1, overdue 1, inverted 1, no complete run"
  })
}

test "an open run is shown once it has lost more ticks than an earlier one, and each counts once" {
  with_collector(() => {
    get_stuck()
    send(7, [
      at(100, :release(job(low, 0), 5)),
      at(100, :switch(job(high))),
      at(100, :acquire(job(high), 5)),
      at(105, :release(job(high), 5)),
      at(105, :finish(job(high))),
      at(105, :switch(job(low, 0))),
      at(105, :acquire(job(low, 0), 5)),
      at(200, :ready(job(high, 2), 500)),
      at(200, :switch(job(high, 2))),
      at(200, :wait(job(high, 2), 5, low)),
      at(200, :switch(job(low, 0))),
      at(285, :clock),
    ])
    counts = "task 1: on time 0, late 1, incomplete 0, open 1, overdue 0, inverted 2, "
      + "tightest margin -45 in run 1"
    expect ask("inversions 7") == [
      "task 1 run 1: late, ready at 10, deadline 50, response 95, margin -45, "
        + "working 10, interrupted 0, blocked 85, inverted 85",
      "  10..15 working",
      "  15..100 {behind_low}",
      "  100..105 working",
      "ok",
    ]
    expect ask("tasks 7")[0] == counts

    send(19, [at(286, :clock)])
    expect ask("inversions 7") == [
      "task 1 run 2: open, ready at 200, deadline 500, followed for 86, "
        + "working 0, interrupted 0, blocked 86, inverted 86",
      "  200..286 {behind_low}",
      "ok",
    ]
    expect ask("tasks 7")[0] == counts
  })
}

test "each link of a long chain names its own lock and holder" {
  with_collector(() => {
    chain = [high, Task { id: 8, priority: 30 }, Task { id: 9, priority: 40 }, low]
    send(0, [at(0, :ready(job(high), 9))])
    for i in 0..3 {
      waiter = job(chain[i])
      send(1 + 2 * i, [at(0, :switch(waiter)), at(0, :wait(waiter, u16(5 + i), chain[i + 1]))])
    }

    send(7, [at(4, :clock)])
    expect ask("explain 7 1 1")[1]
      == "  0..4 blocked on lock 5 held by task 8, which is blocked on lock 6 held by task 9, "
        + "which is blocked on lock 7 held by task 3, while no task ran; "
        + "INVERSION: task 3 has priority 10, below 30"
  })
}

test "a chain is told link by link, with what a loss has left unknown" {
  with_collector(() => {
    send_after_loss(50, [
      at(0, :ready(job(high), 9)),
      at(1, :switch(job(high))),
      at(1, :wait(job(high), 5, medium)),
      at(2, :switch(job(medium, 0))),
      at(2, :wait(job(medium, 0), 6, high)),
      at(3, :switch(job(high))),
      at(3, :finish(job(high))),
    ])
    inversion = "INVERSION: task 2 has priority 20, below 30"
    expect ask("worst 7 1")[1..] == [
      "  0..1 interrupted while it's unknown what ran",
      "  1..2 blocked on lock 5 held by task 2, which may be blocked too, while no task ran; {inversion}",
      "  2..3 blocked on lock 5 held by task 2, which is blocked on lock 6 held by task 1, "
        + "in a DEADLOCK; {inversion}",
      "ok",
    ]
  })
}

test "if a loss may have hidden a deadlock, a less urgent task that runs is still blamed" {
  with_collector(() => {
    send_after_loss(1, [
      at(0, :ready(job(high), 9)),
      at(0, :switch(job(high))),
      at(0, :wait(job(high), 5, Task { id: 8, priority: 30 })),
      at(0, :switch(job(low, 0))),
      at(1, :switch(job(high))),
      at(1, :finish(job(high))),
    ])
    expect ask("worst 7 1")[1]
      == "  0..1 blocked on lock 5 held by task 8, which may be blocked too, while task 3 ran; "
        + "INVERSION: task 3 has priority 10, below 30"
  })
}
