// Runs that are explained again after a loss.
import server/scenarios
import ../bench { at, high, job, low, work }
import ../main { ask, send, send_after_loss, send_around_loss, with_collector }
import ./replies { behind_low, cut_off, unknown }

with scenarios

// A run works from 10 to 12, and then a record is lost. It waits from 15 until a later tick.
fn wait_after_loss(until: Int) {
  send_around_loss(work(deadline: 50, from: 10, until: 12), [
    at(15, :wait(job(high), 5, low)),
    at(15, :switch(job(low, 0))),
    at(until, :clock),
  ])
}

fn steps_after_loss(until: Int) -> List<Text> {
  ["  10..12 working", "  12..15 {unknown}", "  15..{until} {behind_low}"]
}

test "an inversion that begins after a loss is in every report" {
  with_collector(() => {
    wait_after_loss(until: 200)
    line = "task 1 run 1: {cut_off}, ready at 10, deadline 50, followed for 187, "
      + "already 140 overdue, working 2, interrupted 0, blocked 185, inverted 185"
    expect ask("inversions 7") == [line] + steps_after_loss(until: 200) + ["ok"]
    expect ask("explain 7 1 1") == ask("inversions 7")
    expect ask("misses 7") == [line, "ok"] and ask("incomplete 7") == [line, "ok"]
    expect ask("tasks 7")[0]
      == "task 1: on time 0, late 0, incomplete 1, open 0, overdue 1, inverted 1, no complete run"
  })
}

test "a run is explained again after each loss" {
  with_collector(() => {
    wait_after_loss(until: 30)
    send_after_loss(8, [at(35, :clock), at(40, :switch(job(high))), at(45, :finish(job(high)))])
    line = "task 1 run 1: {cut_off}, ready at 10, deadline 50, followed for 22, "
      + "working 7, interrupted 0, blocked 15, inverted 15"
    expect ask("inversions 7")
      == [line] + steps_after_loss(until: 30) + ["  30..40 {unknown}", "  40..45 working", "ok"]
    expect ask("misses 7") == ["ok"]
    expect ask("tasks 7")[0]
      == "task 1: on time 0, late 0, incomplete 1, open 0, overdue 0, inverted 1, no complete run"
  })
}

test "only a switch, a wait or a sleep has a run explained again" {
  with_collector(() => {
    send_around_loss(work(deadline: 50, from: 10, until: 12), [
      at(15, :release(job(high), 5)),
      at(16, :wake(high)),
      at(90, :finish(job(high))),
    ])
    expect ask("explain 7 1 1") == [
      "task 1 run 1: {cut_off}, ready at 10, deadline 50, followed for 2, already 30 overdue, "
        + "working 2, interrupted 0, blocked 0, inverted 0",
      "  10..12 working",
      "ok",
    ]
  })
}

test "a run that a loss cut off is explained again from its sleep" {
  with_collector(() => {
    send_around_loss(work(deadline: 100, until: 2), [
      at(10, :sleep(job(high))),
      at(20, :wake(high)),
      at(20, :switch(job(high))),
      at(25, :finish(job(high))),
    ])
    expect ask("explain 7 1 1") == [
      "task 1 run 1: {cut_off}, ready at 0, deadline 100, followed for 17, "
        + "working 7, interrupted 10, blocked 0, inverted 0",
      "  0..2 working",
      "  2..10 {unknown}",
      "  10..20 asleep",
      "  20..25 working",
      "ok",
    ]
  })
}

test "a contradiction ends a run's account for good" {
  with_collector(() => {
    wait_after_loss(until: 30)
    send(7, [at(20, :clock), at(40, :switch(job(high))), at(45, :finish(job(high)))])
    line = "task 1 run 1: {cut_off}, ready at 10, deadline 50, followed for 17, "
      + "working 2, interrupted 0, blocked 15, inverted 15"
    expect ask("explain 7 1 1") == [line] + steps_after_loss(until: 30) + ["ok"]
  })
}
