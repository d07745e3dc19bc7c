// Runs that a loss, a contradiction or the history cut off, and when they become misses.
import server/scenarios
import ../bench { at, high, job, low, work }
import ../main { ask, send, send_after_loss, send_around_loss, with_collector }
import ./replies { unknown }

with scenarios

// Run 1 worked until tick 5. `steps` tell of the ticks that it was blocked or worked for after the
// loss.
fn expect_cut_off_and_overdue(by: Int, blocked: Int = 0, worked: Int = 0, steps: [Text] = []) {
  line = "task 1 run 1: incomplete because records were lost, ready at 0, deadline 50, "
    + "followed for {5 + blocked + worked}, already {by} overdue, working {5 + worked}, "
    + "interrupted 0, blocked {blocked}, inverted {blocked}"
  expect ask("misses 7") == [line, "ok"] and ask("incomplete 7") == [line, "ok"]
  expect ask("explain 7 1 1") == [line, "  0..5 working"] + steps + ["ok"]
  expect ask("tasks 7")[0]
    == "task 1: on time 0, late 0, incomplete 1, open 0, overdue 1, "
      + "inverted {min(blocked, 1)}, no complete run"
}

fn hung_from_9(until: Int) -> List<Text> {
  [
    "  5..9 {unknown}",
    "  9..{until} blocked on lock 7 held by task 3, which may be blocked too, while no task ran; "
      + "INVERSION: task 3 has priority 10, below 30",
  ]
}

test "a run that looks on time across a loss is incomplete" {
  with_collector(() => {
    send(0, work(deadline: 100))
    send_after_loss(9, [at(4, :finish(job(high))), at(5, :ready(job(low, 3), 100))])
    expect ask("incomplete 7") == [
      "task 1 run 1: incomplete because records were lost, ready at 0, deadline 100, "
        + "followed for 0, working 0, interrupted 0, blocked 0, inverted 0",
      "task 3 runs 1 to 2: incomplete because no ready record came",
      "ok",
    ]
    expect ask("tasks 7")[0]
      == "task 1: on time 0, late 0, incomplete 1, open 0, overdue 0, inverted 0, no complete run"
  })
}

test "a contradiction is counted, and named as what cut its runs off" {
  with_collector(() => {
    story = [
      at(0, :ready(job(high, 1), 50)),
      at(0, :ready(job(high, 2), 50)),
      at(0, :switch(job(high, 1))),
      at(5, :acquire(job(high, 1), 5)),
      at(6, :acquire(job(low, 0), 5)),
      at(7, :finish(job(high, 1))),
    ]
    send(0, story)
    send(0, story[..2])
    expect ask("traces")[0] == "trace 7: tick 7, received 6, lost 0, ignored 2, contradictions 1"
    why = "incomplete because a record contradicted earlier ones, ready at 0, deadline 50"
    expect ask("incomplete 7") == [
      "task 1 run 1: {why}, followed for 5, working 5, interrupted 0, blocked 0, inverted 0",
      "task 1 run 2: {why}, followed for 5, working 0, interrupted 5, blocked 0, inverted 0",
      "ok",
    ]
    expect ask("tasks 7")[0]
      == "task 1: on time 0, late 0, incomplete 2, open 0, overdue 0, inverted 0, no complete run"
  })
}

test "a run that finishes late after a loss is a miss" {
  with_collector(() => {
    send_around_loss(work(deadline: 50, until: 5), [at(200, :finish(job(high)))])
    expect_cut_off_and_overdue(by: 150)
  })
}

test "a run that finished in time after a loss, or may have, isn't a miss" {
  finishes = each(true, false)
  with_collector(() => {
    if finishes {
      send_around_loss(work(deadline: 50, until: 5), [at(50, :finish(job(high))), at(200, :clock)])
    } else {
      send_around_loss(work(deadline: 50, until: 5), [at(200, :clock)])
    }

    expect ask("misses 7") == ["ok"]
    expect ask("tasks 7")[0]
      == "task 1: on time 0, late 0, incomplete 1, open 0, overdue 0, inverted 0, no complete run"
  })
}

test "a run that hangs after a loss is a miss" {
  with_collector(() => {
    send_around_loss(work(deadline: 50, until: 5), [
      at(9, :wait(job(high), 7, low)),
      at(10_000, :clock),
    ])
    expect_cut_off_and_overdue(by: 9950, blocked: 9991, steps: hung_from_9(until: 10_000))
  })
}

test "a run is known to last until the next loss, and again once it's heard from" {
  with_collector(() => {
    send_around_loss(work(deadline: 50, until: 5), [
      at(9, :wait(job(high), 7, low)),
      at(60, :clock),
    ])
    send_after_loss(7, [at(10_000, :clock)])
    expect_cut_off_and_overdue(by: 10, blocked: 51, steps: hung_from_9(until: 60))

    send(8, [at(10_001, :switch(job(high))), at(10_002, :finish(job(high)))])
    steps = hung_from_9(until: 60) + ["  60..10001 {unknown}", "  10001..10002 working"]
    expect_cut_off_and_overdue(by: 9952, blocked: 51, worked: 1, steps)
  })
}

test "a run that outlasts the history and then its deadline is a miss" {
  with_collector(options: ["--history", "3"], scenario: () => {
    send(0, work(deadline: 50))
    send(2, List.filled_by(5, i => at(i + 1, :clock)))
    send(7, [at(80, :finish(job(high)))])
    expect ask("misses 7") == [
      "task 1 run 1: incomplete because it outlasted the history, ready at 0, deadline 50, "
        + "followed for 4, already 30 overdue, working 4, interrupted 0, blocked 0, inverted 0",
      "ok",
    ]
  })
}
