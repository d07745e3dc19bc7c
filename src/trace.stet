// All that's known of one trace, which is one boot or test of one bench.
import shared_state { Table, Visitor }
import ./journal { Journal }
import ./names { Names }
import ./records { Actor, Batch, Record, RunNumber, TaskId }
import ./run { Account }
import ./outcome { Outcome }
import ./schedule { Schedule }
import ./sequencer { Sequencer }
import ./tally { Tally }
import ./watch { Watch, Watched }

pub type Trace {
  pub readonly sequencer: Sequencer = Sequencer(),
  pub readonly schedule: Schedule,
  pub readonly names: Frozen<Names> = Frozen.of(Names()),

  // A watched run isn't in the tallies yet, and the journals have it as it was when it was cut off.
  watch: Watch = Watch(),
  tallies: Table<TaskId, Tally> = Table(),
  misses: Journal = Journal(),
  incomplete: Journal = Journal(),
}

pub fn Trace.new(max_history: Size) -> Trace { Trace { schedule: Schedule(max_history) } }

pub fn Trace.visit_tables(edit self, edit visitor: Visitor) {
  @schedule.visit_tables(edit visitor)
  @misses.visit_tables(edit visitor)
  @incomplete.visit_tables(edit visitor)
  @tallies.visit(edit visitor)
  @watch.visit_tables(edit visitor)
}

pub fn Trace.receive(edit self, take batch: Batch, now: MonotonicTime) {
  @sequencer.push(batch, now)
  @catch_up(now)
}

// Takes in the records that have nothing left to wait for.
pub fn Trace.catch_up(edit self, now: MonotonicTime) {
  while @sequencer.pop(now) is some(stretch) {
    @learn_names(stretch.records)
    for i, record in stretch.records {
      outcomes = @schedule.apply(stretch.first + i, record)
      for outcome in take outcomes { @settle(outcome) }
    }
  }
}

// Makes the next try at catching up cheaper. If the schedule has nothing left to give up, it's the
// watched runs that cost too much.
pub fn Trace.shed(edit self) {
  outcomes = @schedule.shed()
  if outcomes.is_empty() {
    for watched in @watch.shed() { @conclude(watched) }
  }

  for outcome in take outcomes { @settle(outcome) }
}

// An edit copies all the names, so there's one for a whole datagram, and none for mere repeats.
fn Trace.learn_names(edit self, batch: [Record]) {
  has_news = batch.any(
    record => record.event is :name(subject, name) and not @names.is_called(subject, name)
  )
  if not has_news { return }
  @names.edit_value(all => {
    for record in batch {
      if record.event is :name(subject, name) { all.give(subject, name) }
    }
  })
}

fn Trace.settle(edit self, take outcome: Outcome) {
  match take outcome {
    :ended(run) => @add_run(Account(run))
    :lasted(news) => @watch.learn(news)
    :gone(actor) => @release(actor)
    :unseen(runs) => {
      @tallies.get_or_insert(runs.task, Tally()).add_unseen(runs)
      @incomplete.add(:unseen(runs))
    }
  }
}

fn Trace.add_run(edit self, run: Account) {
  actor = run.summary.start.actor
  if run.summary.ending is :finished { @release(actor) }
  miss_place: Int? = if run.summary.has_missed_deadline() { @misses.add(:run(run)) } else { none }
  :incomplete(cause) = run.summary.ending else return @count(run)
  incomplete_place = @incomplete.add(:run(run))
  if cause is :overload { return @count(run) }

  watched = Watched { run, incomplete_place, miss_place }
  if @watch.add(watched, @schedule.ongoing(actor.task.id)) is some(oldest) { @conclude(oldest) }
}

fn Trace.release(edit self, finished: Actor) {
  for watched in @watch.release(finished) { @conclude(watched) }
}

// Records the last word on a run that's no longer watched.
fn Trace.conclude(edit self, watched: Watched) {
  @count(watched.run)
  watched.update_misses(edit @misses)
  watched.update_incomplete(edit @incomplete)
}

fn Trace.count(edit self, run: Account) {
  @tallies.get_or_insert(run.summary.start.actor.task.id, Tally()).add(run)
}

fn Trace.watched(self, task: TaskId) -> List<Watched> { @watch.runs(task, @schedule.ongoing(task)) }

pub fn Trace.tally(self, task: TaskId) -> Tally {
  var tally = @tallies.get(task) else Tally()
  for watched in @watched(task) { tally.add(watched.run) }
  tally
}

// The runs that aren't open, and are known to have missed their deadlines.
pub fn Trace.all_misses(self) -> Journal {
  var misses = @misses
  for task in @schedule.tasks() {
    for watched in @watched(task) { watched.update_misses(edit misses) }
  }

  misses
}

pub fn Trace.all_incomplete(self) -> Journal {
  var incomplete = @incomplete
  for task in @schedule.tasks() {
    for watched in @watched(task) { watched.update_incomplete(edit incomplete) }
  }

  incomplete
}

// Finds a run that's open or has been kept.
pub fn Trace.find_run(self, task: TaskId, number: RunNumber) -> Account? {
  if @schedule.open_runs(task).find_where(start => start.actor.run == number) is some(place) {
    return Account(@schedule.explain_open(task, place))
  }

  for watched in @watched(task) {
    if watched.run.summary.is_named(task, number) { return watched.run }
  }

  tally = @tally(task)
  for kept in [tally.worst, tally.most_inverted] {
    if kept is some(run) and run.summary.is_named(task, number) { return run }
  }

  @misses.find(task, number) else @incomplete.find(task, number)
}
