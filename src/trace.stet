// All that's known of one trace, which is one boot or test of one bench.
import shared_state { Table, Visitor }
import ./journal { Journal }
import ./names { Names }
import ./records { Batch, Record, RunNumber, TaskId }
import ./run { Run }
import ./schedule { Outcome, Schedule }
import ./sequencer { Sequencer }
import ./tally { Tally }

pub type Trace {
  pub readonly sequencer: Sequencer = Sequencer(),
  pub readonly schedule: Schedule,
  pub readonly misses: Journal = Journal(),
  pub readonly incomplete: Journal = Journal(),
  pub readonly names: Frozen<Names> = Frozen.of(Names()),
  tallies: Table<TaskId, Tally> = Table(),
}

pub fn Trace.new(max_history: Size) -> Trace { Trace { schedule: Schedule(max_history) } }

pub fn Trace.visit_tables(edit self, edit visitor: Visitor) {
  @schedule.visit_tables(edit visitor)
  @misses.visit_tables(edit visitor)
  @incomplete.visit_tables(edit visitor)
  @tallies.visit(edit visitor)
}

pub fn Trace.receive(edit self, take batch: Batch, now: MonotonicTime) {
  @sequencer.push(batch, now)
  @catch_up(now)
}

// Takes in the records that have nothing left to wait for.
pub fn Trace.catch_up(edit self, now: MonotonicTime) {
  while @sequencer.pop(now) is some(stretch) {
    @learn_names(stretch.records)
    for i, record in stretch.records {
      outcomes = @schedule.apply(stretch.first + i, record)
      for outcome in take outcomes { @settle(outcome) }
    }
  }
}

pub fn Trace.shed(edit self) {
  outcomes = @schedule.shed()
  for outcome in take outcomes { @settle(outcome) }
}

// An edit copies all the names, so there's one for a whole datagram, and none for mere repeats.
fn Trace.learn_names(edit self, batch: [Record]) {
  has_news = batch.any(
    record => record.event is :name(subject, name) and not @names.is_called(subject, name)
  )
  if not has_news { return }
  @names.edit_value(all => {
    for record in batch {
      if record.event is :name(subject, name) { all.give(subject, name) }
    }
  })
}

fn Trace.settle(edit self, take outcome: Outcome) {
  match take outcome {
    :ended(ended) => {
      run = Frozen.of(ended)
      @tallies.get_or_insert(run.summary.start.actor.task.id, Tally()).add(run)
      if run.summary.has_missed_deadline() { @misses.add(:run(run)) }
      if run.summary.verdict() is :incomplete { @incomplete.add(:run(run)) }
    }
    :unseen(runs) => {
      @tallies.get_or_insert(runs.task, Tally()).add_unseen(runs)
      @incomplete.add(:unseen(runs))
    }
  }
}

pub fn Trace.tally(self, task: TaskId) -> Tally { @tallies.get(task) else Tally() }

// Finds a run that's open or has been kept.
pub fn Trace.find_run(self, task: TaskId, number: RunNumber) -> Frozen<Run>? {
  if @schedule.open_runs(task).find_where(start => start.actor.run == number) is some(place) {
    return Frozen.of(@schedule.explain_open(task, place))
  }

  tally = @tally(task)
  for kept in [tally.worst, tally.most_inverted] {
    if kept is some(run) and run.is_named(task, number) { return run }
  }

  @misses.find(task, number) else @incomplete.find(task, number)
}
