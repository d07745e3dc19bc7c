// The odd records and the limits, which the simulated flight computer never reaches.
import ./activity { Activity }
import ./bench { at, high, job, low }
import ./feeding { feed }
import ./records { Record }
import ./run { Ending }
import ./trace { Trace }

fn Trace.play(edit self, batch: [Record], lost: Size = 0) {
  feed(edit self, @sequencer.next + lost, batch)
}

// Each listed miss's run number, and how far overdue it is.
fn Trace.overdue_runs(self) -> List<(Int, Int)> {
  var runs = List<(Int, Int)>()
  @all_misses().entries.each(entry => {
    if entry.summary() is some(it) { runs.push((it.start.actor.run, it.overdue())) }
  })

  expect @tally(high.id).overdue == runs.size
  runs.sorted()
}

// These runs become ready at tick 0, with deadlines of 50.
fn with_open_runs(count: Size) -> Trace {
  var trace = Trace(max_history: 100)
  trace.play(List.filled_by(count, i => at(0, :ready(job(high, u32(i + 1)), 50))))
  trace
}

test "a record shows that its own run and the later ones go on, and no others" {
  var trace = with_open_runs(3)
  trace.play([at(60, :switch(job(high, 0))), at(60, :switch(job(low, 1)))], lost: 1)
  trace.play([at(60, :ready(job(high, 4), 50))])
  expect trace.overdue_runs() == []
  trace.play([at(70, :switch(job(high, 2))), at(75, :finish(job(high, 2))), at(80, :clock)])
  expect trace.overdue_runs() == [(2, 25), (3, 30)]
}

test "a contradiction ends what's known, and the record that makes it counts as heard after it" {
  var trace = with_open_runs(1)
  trace.play([at(9, :wait(job(high), 7, low)), at(60, :clock)], lost: 1)
  trace.play([at(each(3, 90), :finish(job(low))), at(100, :clock)])
  expect trace.overdue_runs() == [(1, 10)]
  trace.play([at(200, :finish(job(high)))])
  expect trace.schedule.timeline.contradictions == 2 and trace.overdue_runs() == [(1, 150)]
}

test "a tick that goes back neither excuses a run nor accuses a later one" {
  var trace = with_open_runs(1)
  trace.play([at(900, :switch(job(high)))], lost: 1)
  trace.play([at(5, :ready(job(high, 2), 50))])
  trace.play([at(6, :switch(job(high))), at(7, :finish(job(high)))], lost: 1)
  expect trace.overdue_runs() == [(1, 850)]
}

test "a run isn't accused once its task has moved on, even if its finish was left out" {
  var trace = with_open_runs(1)
  trace.play([at(9, :switch(job(high))), at(50, :ready(job(high, 2), 900))], lost: 1)
  trace.play([at(60, :switch(job(high, 2))), at(100, :clock)])
  expect trace.overdue_runs() == [] and trace.schedule.timeline.contradictions == 0
  expect trace.find_run(high.id, 2)?.summary.working == 40
}

test "a record that names a finished run shows nothing" {
  var trace = with_open_runs(2)
  trace.play([at(9, :finish(job(high)))], lost: 1)
  trace.play([at(100, :release(job(high), 7)), at(200, :clock)], lost: 1)
  expect trace.overdue_runs() == []
}

test "a run is queued behind one whose ready was lost, though nothing else was heard of it" {
  var trace = with_open_runs(1)
  trace.play([at(9, :finish(job(high))), at(10, :switch(job(low, 0)))], lost: 1)
  trace.play([at(10, :ready(job(high, 3), 50)), at(15, :clock)])
  told = trace.find_run(high.id, 3) else panic("it's open")
  expect told.steps.map(step => (step.from, step.to, step.activity)) == [(10, 15, :queued)]
}

test "a backlog that's given up is known to go on, and its latest thousand runs are watched" {
  var trace = with_open_runs(1001)
  trace.play([at(60, :clock)])
  expect trace.overdue_runs() == List.filled_by(1000, i => (i + 1, 10))

  trace.play([at(70, :switch(job(high))), at(80, :clock)], lost: 1)
  expect trace.overdue_runs() == List.filled_by(1001, i => (i + 1, if i == 0 { 20 } else { 30 }))
}

test "a run that's given up for lack of memory isn't watched, but the others still are" {
  var trace = with_open_runs(1)
  trace.play([at(9, :switch(job(high))), at(60, :ready(job(high, 2), 0))], lost: 1)
  trace.shed()
  expect trace.overdue_runs() == [(1, 10)]
  trace.play([at(70, :finish(job(high))), at(80, :clock)], lost: 1)
  expect trace.overdue_runs() == [(1, 20)]
}

test "a run that's overdue when it's given up for lack of memory is still a miss" {
  var trace = with_open_runs(1)
  trace.play([at(10, :ready(job(high, 2), 50)), at(60, :clock)])
  trace.shed()
  expect trace.overdue_runs() == [(1, 10)]
}

test "if there's nothing else to give up, watched runs keep what's known of them so far" {
  var trace = with_open_runs(1)
  trace.play([at(60, :switch(job(high)))], lost: 1)
  trace.shed()
  trace.shed()
  trace.play([at(70, :finish(job(high)))], lost: 1)
  expect trace.overdue_runs() == [(1, 10)] and trace.tally(high.id).incomplete == 1
}

test "a run that was given up loses its inversion once an earlier run turns out to have gone on" {
  var trace = Trace(max_history: 100)
  trace.play([at(0, :switch(job(low, 0))), at(0, :ready(job(high, 2), 900))], lost: 1)
  trace.play([at(3, :switch(job(high, 2))), at(4, :finish(job(high, 2)))])
  trace.play([at(5, :switch(job(low, 0))), at(5, :ready(job(high, 4), 900))], lost: 1)
  if each(true, false) {
    trace.play(List.filled_by(101, i => at(6 + i, :clock)))
  } else {
    trace.play(List.filled_by(1000, i => at(106, :ready(job(high, u32(5 + i)), 900))))
  }

  before = trace.tally(high.id)
  expect before.inverted == 2 and before.most_inverted?.summary.inverted == 101

  trace.play([at(200, :switch(job(high, 3)))])
  if each(true, false) {
    trace.play([at(201, :switch(job(high, 4))), at(202, :finish(job(high, 4)))])
  }

  after = trace.tally(high.id)
  expect after.inverted == 1 and after.most_inverted?.summary.inverted == 3
  told = trace.find_run(high.id, 4) else panic("it's kept")
  expect told.steps.map(step => (step.from, step.to, step.activity)) == [(5, 106, :queued)]
}

// Where each of a run's steps ends, and what it is.
fn Trace.sequence(self, number: RunNumber) -> List<(Int, Activity)> {
  told = @find_run(high.id, number) else panic("it's kept")
  told.steps.map(step => (step.to, step.activity))
}

test "a resumed run is let go when its task moves on, and queued if an earlier run comes back" {
  var trace = with_open_runs(2)
  trace.play([at(5, :switch(job(high))), at(7, :clock), at(9, :switch(job(high, 2)))], lost: 1)
  trace.play([at(12, :clock)])
  expect trace.sequence(1) == [(5, :unknown), (7, :working)]
  expect trace.sequence(2) == [(9, :unknown), (12, :working)]

  trace.play([at(14, :switch(job(high))), at(16, :finish(job(high))), at(18, :clock)])
  expect trace.sequence(1) == [(5, :unknown), (7, :working), (14, :unknown), (16, :working)]
  expect trace.sequence(2) == [(9, :unknown), (16, :queued), (18, :interrupted(:idle))]
}

test "what a run did between two losses is retold too" {
  var trace = with_open_runs(2)
  trace.play([at(5, :wait(job(high, 2), 7, low)), at(9, :clock)], lost: 1)
  trace.play([at(20, :switch(job(high, 2))), at(22, :clock)], lost: 1)
  expect trace.tally(high.id).inverted == 1

  trace.play([at(30, :finish(job(high))), at(31, :switch(job(high, 2))), at(33, :clock)], lost: 1)
  expect trace.tally(high.id).inverted == 0
  expect trace.sequence(2)
    == [(5, :unknown), (9, :queued), (20, :unknown), (22, :queued), (31, :unknown), (33, :working)]
}

test "if the ticks go back in a loss, none is told twice" {
  var trace = with_open_runs(1)
  trace.play([at(0, :switch(job(low, 0))), at(20, :clock)])
  before = trace.sequence(1)
  trace.play([at(5, :switch(job(high))), at(each(10, 20), :clock)], lost: 1)
  expect trace.sequence(1) == before

  trace.play([at(25, :clock)])
  expect trace.sequence(1) == before + [(25, :working)]
}

test "a run's stretches after losses share one history, and it's still watched once that's used up" {
  var trace = with_open_runs(1)
  for from in [100, 200, 300] {
    trace.play([at(from, :switch(job(high)))], lost: 1)
    trace.play(List.filled_by(60, i => at(from + 1 + i, :clock)))
  }

  expect trace.sequence(1) == [(100, :unknown), (160, :working), (200, :unknown), (241, :working)]
  expect trace.overdue_runs() == [(1, 310)]
  expect trace.find_run(high.id, 1)?.summary.ending == Ending.incomplete(:lost_records)
}

test "a resumed run that's no longer watched keeps what it had been told by then" {
  var trace = with_open_runs(1)
  trace.play([at(5, :switch(job(high)))], lost: 1)
  trace.play(List.filled_by(1001, i => at(9, :ready(job(high, u32(2 + i)), 900))))
  trace.play([at(20, :clock)])
  trace.play([at(30, :switch(job(high))), at(40, :finish(job(high)))], lost: each(0, 1))
  expect trace.sequence(1) == [(5, :unknown), (9, :working)]
}

test "for lack of memory, a resumed run loses its latest stretch, and isn't explained again" {
  var trace = with_open_runs(1)
  trace.play([at(5, :switch(job(high))), at(9, :clock)], lost: 1)
  trace.play([at(20, :switch(job(high))), at(60, :clock)], lost: 1)
  trace.shed()
  if each(true, false) { trace.shed() }
  expect trace.overdue_runs() == [(1, 10)]

  trace.play([at(70, :switch(job(high))), at(80, :clock)], lost: each(0, 1))
  expect trace.sequence(1) == [(5, :unknown), (9, :working)]
}
