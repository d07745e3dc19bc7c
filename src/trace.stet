// All that's known of one trace, which is one boot or test of one bench.
import shared_state { Visitor }
import ./block { Block }
import ./causes { Causes }
import ./journal { Journal }
import ./names { Names }
import ./records { Actor, Batch, RunNumber, TaskId }
import ./results { Results }
import ./run { Account }
import ./schedule { Schedule }
import ./sequencer { Sequencer }
import ./tally { Tally }

pub type Trace {
  pub readonly sequencer: Sequencer = Sequencer(),
  pub readonly schedule: Schedule,
  pub readonly names: Names = Names(),
  results: Results = Results(),
}
  // **No run goes missing.** Each run that has begun is open, or else counted once.
  claim every task: TaskId { @results.run_count(task) == @schedule.settled(task) }

pub fn Trace.new(max_history: Size) -> Trace { Trace { schedule: Schedule(max_history) } }

pub fn Trace.visit_tables(edit self, edit visitor: Visitor) {
  @sequencer.visit_tables(edit visitor)
  @schedule.visit_tables(edit visitor)
  @names.visit_tables(edit visitor)
  @results.visit_tables(edit visitor)
}

// Holds a datagram until `take_next` takes it in.
pub fn Trace.receive(edit self, take batch: Batch, now: MonotonicTime) {
  @sequencer.push(batch, now)
}

// Takes in the next datagram's records, if they have nothing left to wait for.
pub fn Trace.take_next(edit self, now: MonotonicTime) {
  delivery = @sequencer.pop(now) else return
  for i, record in delivery.records {
    if record.event is :name(subject, name) { @names.give(subject, name) }
    outcomes = @schedule.apply(delivery.first + i, record)
    @results.settle_all(outcomes, @schedule)
    if @schedule.reappearance(record.event) is some(actor) { @resume(actor) }
  }
}

// Has a run explained again, if a loss cut it off and it's still within the limits.
fn Trace.resume(edit self, actor: Actor) {
  bookmark = @results.watch.bookmark(actor.task.id, actor.run) else return
  @schedule.resume(bookmark)
}

// Makes the next datagram cheaper to take in, by giving up the open runs, or else some of the
// watched ones. Returns false if there's nothing left to give up.
pub fn Trace.shed(edit self) -> ignorable Bool {
  outcomes = @schedule.shed()
  if outcomes.is_empty() { return @results.shed(@schedule) }
  @results.settle_all(outcomes, @schedule)
  true
}

pub fn Trace.drop_next(edit self) { @sequencer.drop_lowest() }

pub fn Trace.tally(self, task: TaskId) -> Tally {
  claim result.run_count() + @schedule.open_runs(task).size == @schedule.latest_run(task)

  @results.tally(task, @schedule)
}

// The same, with the open runs' inversions too. It costs more, since one has to be explained.
pub fn Trace.tally_so_far(self, task: TaskId) -> Tally {
  claim result.run_count() + @schedule.open_runs(task).size == @schedule.latest_run(task)

  // **Open runs.** None has lost more ticks to inversion than the run that's shown.
  claim every place in 0..@schedule.open_runs(task).size {
    if @schedule.explain_open(task, place) returns run {
      run.summary.inverted <= (result.most_inverted?.summary.inverted else 0)
    }
  }

  var tally = @tally(task)

  // Only the oldest can have any, since the others are queued behind it.
  if @schedule.open_runs(task).size > 0 {
    tally.count_inversion(Account(@schedule.explain_open(task, 0)))
  }

  tally
}

// The runs that aren't open, and are known to have missed their deadlines.
pub fn Trace.all_misses(self) -> Journal {
  // **Misses.** Each run that a tally counts as late or overdue is listed once, and no other is.
  claim result.has_no_repeats() and result.has_only_misses()
  claim every task: TaskId {
    if @tally(task) returns counts { result.run_count(task) == counts.miss_count() }
  }

  @results.all_misses(@schedule)
}

pub fn Trace.all_incomplete(self) -> Journal {
  claim result.has_no_repeats()

  @results.all_incomplete(@schedule)
}

// Finds a run that's open or has been kept.
pub fn Trace.find_run(self, task: TaskId, number: RunNumber) -> Account? {
  if @schedule.open_runs(task).find_where(start => start.actor.run == number) is some(place) {
    return Account(@schedule.explain_open(task, place))
  }

  if @results.watch.find_revised(task, number, @schedule) is some(revised) { return revised.run }

  tally = @tally(task)
  for kept in [tally.worst, tally.most_inverted] {
    if kept is some(run) and run.summary.is_named(task, number) { return run }
  }

  @results.misses.find(task, number) else @results.incomplete.find(task, number)
}

// The same, with what it inherits from its task's earlier runs.
pub fn Trace.find_run_with_causes(self, task: TaskId, number: RunNumber) -> Account? {
  var found: Account? = none
  _ = @causes_so_far(task, run => if run.summary.is_named(task, number) { found = run })
  found else @find_run(task, number)
}

// A task's misses by cause.
pub fn Trace.block(self, task: TaskId) -> Block? {
  @causes_so_far(task, _ => {}).block(task)
}

// The causes, with a task's watched and open runs added as they're told now. Each is then visited.
fn Trace.causes_so_far(self, task: TaskId, visit: fn(Account)) -> Causes {
  var causes = copy @results.causes
  for revised in @results.watch.all_revised(task, @schedule) {
    var run = copy revised.run
    causes.add(edit run, @schedule, revised.rewinds)
    visit(run)
  }

  for place in 0..@schedule.open_runs(task).size {
    var run = Account(@schedule.explain_open(task, place))
    causes.add(edit run, @schedule)
    visit(run)
  }

  causes
}
