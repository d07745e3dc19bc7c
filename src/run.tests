import ./bench { high, job, low }

fn ready_at_10(deadline: Tick) -> Run {
  Run(Start { actor: job(high), tick: 10, deadline, record: 0 })
}

test "like steps are joined, and empty ones are left out" {
  preempted: Activity = :interrupted(:running(job(low)))
  var run = ready_at_10(deadline: 50)
  run.extend(12, :queued)
  run.extend(15, :working)
  run.extend(15, preempted)
  run.extend(20, :working)
  run.extend(27, preempted)
  expect run.steps.map(step => (step.from, step.to)) == [(10, 12), (12, 20), (20, 27)]
  expect (run.summary.working, run.summary.interrupted, run.summary.inverted) == (8, 9, 7)
}

test "a run that's explained again has one unknown step for each gap, and none where there's no gap" {
  var run = ready_at_10(deadline: 50)
  run.extend(12, :working)
  run.end(:incomplete(:lost_records), lasted: 90)
  var told = Account(run)
  told.resume([
    Step { from: 12, to: 15, activity: :working },
    Step { from: 20, to: 27, activity: :interrupted(:running(job(low))) },
    Step { from: 27, to: 30, activity: :working },
  ])
  expect told.steps.map(step => (step.from, step.to)) == [(10, 15), (15, 20), (20, 27), (27, 30)]
  expect told.steps[1].activity == :unknown
  expect (told.summary.followed(), told.summary.inverted, told.summary.overdue()) == (15, 7, 30)
}

fn verdict_at(until: Tick, deadline: Tick, ending: Ending) -> Verdict {
  var run = ready_at_10(deadline)
  run.extend(until, :working)
  run.end(ending, lasted: run.summary.until)
  run.summary.verdict()
}

expect verdict_at(15, deadline: 5, ending: :finished) == :on_time
expect verdict_at(16, deadline: 5, ending: :finished) == :late
expect verdict_at(10, deadline: 0, ending: :finished) == :on_time
expect verdict_at(Int.max_value(), deadline: Int.max_value(), ending: :finished) == :on_time
expect verdict_at(11, deadline: 5, ending: :incomplete(:lost_records)) == :incomplete
