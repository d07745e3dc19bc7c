import ./bench { at, high, job, low, pathfinder }

fn Schedule.play(edit self, first: RecordNumber, batch: [Record]) -> List<Text> {
  var briefs = List<Text>()
  for i, record in batch {
    for outcome in @apply(first + i, record) {
      if brief(outcome) is some(text) { briefs.push(text) }
    }
  }

  briefs
}

// The task and run, how it ended, and its working, interrupted and blocked ticks.
fn brief(outcome: Outcome) -> Text? {
  match outcome {
    :resumed(_) | :lasted(_) | :gone(_) => none
    :unseen(runs) => "{runs.task}.{runs.first} to {runs.last} unseen"
    :ended(run) => {
      it = run.summary
      ending: Str = if it.ending is :incomplete(reason) { reason.name } else { it.verdict().name }
      actor = it.start.actor
      "{actor.task.id}.{actor.run} {ending} {it.working}+{it.interrupted}+{it.blocked}"
    }
  }
}

fn play(batch: [Record]) -> List<Text> {
  var schedule = Schedule(max_history: 100)
  schedule.play(0, batch)
}

expect play(pathfinder()) == ["2.1 on_time 60+0+0", "1.1 late 13+2+70", "3.1 on_time 27+73+0"]

test "a run that's ready before the last one ends is queued" {
  expect play([
    at(0, :ready(job(high, 1), 10)),
    at(0, :switch(job(high, 1))),
    at(2, :wait(job(high, 1), 5, low)),
    at(10, :ready(job(high, 2), 10)),
    at(12, :switch(job(high, 1))),
    at(14, :finish(job(high, 1))),
    at(15, :switch(job(high, 2))),
    at(19, :finish(job(high, 2))),
  ]) == ["1.1 late 4+0+10", "1.2 on_time 4+5+0"]
}

test "a loss makes the open and the hidden runs incomplete, but not later ones" {
  var schedule = Schedule(max_history: 100)
  expect schedule.play(0, [at(0, :ready(job(high, 1), 10)), at(1, :switch(job(high, 1)))]) == []
  expect schedule.play(9, [at(30, :finish(job(high, 3)))])
    == ["1.1 lost_records 0+1+0", "1.2 to 3 unseen"]
  expect schedule.play(10, [
    at(40, :ready(job(high, 4), 10)),
    at(41, :switch(job(high, 4))),
    at(45, :finish(job(high, 4))),
  ]) == ["1.4 on_time 4+1+0"]
}

test "a record that can't be true makes the open runs incomplete" {
  var schedule = Schedule(max_history: 100)
  _ = schedule.play(0, [at(5, :ready(job(high), 10)), at(6, :switch(job(high)))])
  wrong = each(
    at(5, :finish(job(high))),
    at(7, :finish(job(low))),
    at(7, :sleep(job(low, 0))),
    at(7, :ready(job(high, 1), 10)),
    at(7, :ready(job(high, 3), 10)),
    at(7, :switch(job(high, 2))),
  )
  expect schedule.play(2, [wrong]).first() == "1.1 contradiction 0+1+0"
  expect schedule.timeline.contradictions == 1
}

test "a run can't finish or sleep without a switch, even just after a loss" {
  var schedule = Schedule(max_history: 100)
  event: Event = each(:finish(job(high)), :sleep(job(high)))
  expect schedule.play(4, [at(5, :ready(job(high), 10)), at(6, event)])
    == ["1.1 contradiction 0+0+0"]
}

test "after its finish, a run's number and run 0 stand for each other, except in another finish" {
  var schedule = Schedule(max_history: 100)
  for number in 1..=2 {
    actor = job(high, u32(number))
    _ = schedule.play(schedule.timeline.next, [
      at(0, :ready(actor, 9)),
      at(0, :switch(actor)),
      at(0, :finish(actor)),
    ])
  }

  switched = job(high, each(0, 1, 2))
  named = job(high, each(1, 2))
  event: Event = each(:wait(named, 5, low), :sleep(named), :sleep(job(high, 0)), :finish(named))
  _ = schedule.play(6, [at(1, :switch(switched)), at(2, event)])
  expect schedule.timeline.contradictions
    == if event is :finish(_) and named != switched { 1 } else { 0 }
}

test "only the run that outlasts the history is given up" {
  var schedule = Schedule(max_history: 3)
  expect schedule.play(0, [
    at(0, :ready(job(low), 100)),
    at(1, :clock),
    at(2, :ready(job(high), 100)),
    at(3, :switch(job(high))),
  ]) == []
  expect schedule.play(4, [at(4, :clock)]) == ["3.1 too_long 0+4+0"]
  expect schedule.play(5, [at(5, :finish(job(high)))]) == ["1.1 on_time 2+1+0"]
  expect schedule.play(6, [at(6, :switch(job(low))), at(7, :finish(job(low)))]) == []
  expect schedule.timeline.contradictions == 0 and schedule.timeline.history.weight == 0
}

test "a task can have a thousand runs open, and then they're given up" {
  var schedule = Schedule(max_history: 100)
  expect schedule.play(0, List.filled_by(1000, i => at(0, :ready(job(high, u32(i + 1)), 1)))) == []
  briefs = schedule.play(1000, [at(2, :ready(job(high, 1001), 1))])
  expect briefs.size == 1000 and briefs.last() == "1.1000 backlog 0+2+0"
  expect schedule.open_runs(high.id).size == 1
}
