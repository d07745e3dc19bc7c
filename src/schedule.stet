// Follows each run from `ready` to `finish`, and gives up on those that it can't be sure of.
import shared_state { Visitor }
import ./history { History }
import ./kernel { Kernel }
import ./records { Actor, Event, Record, RecordNumber, RunNumber, TaskId, Tick }
import ./run { Cause, Ending, Run, Start }

const max_backlog = 1000

// Runs whose `ready` never came, though a later record shows that they began.
pub data Unseen { task: TaskId, first: RunNumber, last: RunNumber }

// A task's runs from `first` to `last`, or those of them that had begun, lasted up to a tick.
pub data Lasted { task: TaskId, first: Int, last: Int, tick: Tick }

pub type Outcome =
  | ended(Run)
  | unseen(Unseen)
  | lasted(Lasted)  // news of runs that aren't open
  | gone(Actor)     // A run that wasn't open has finished.

// A task's open runs, oldest first. All but the oldest are queued.
data Backlog {
  starts: List<Start>,
  turn_tick: Tick,     // The oldest one was queued until then, at least.
  turn_position: Int,  // where the history ended when it became the oldest
}

pub type Schedule {
  pub readonly now: Tick = 0,
  pub readonly contradictions: Int = 0,
  max_history: Size,
  next: RecordNumber = 0,
  unbroken_since: RecordNumber = 0,  // No record has been lost from this one on.
  kernel: Kernel = Kernel(),
  history: History = History(),
  open: Map<TaskId, Backlog> = Map(),
  latest_runs: Map<TaskId, RunNumber> = Map(),
  finished_runs: Map<TaskId, RunNumber> = Map(),  // the latest whose `finish` came

  // A task's oldest run that's known to be going on, if that isn't an open one. Runs finish in
  // order, so the later ones that have begun are going on too.
  lingering: Map<TaskId, Int> = Map(),
}
  claim @unbroken_since <= @next

  // No open run overlaps a lost record.
  claim every _, backlog in @open {
    every start in backlog.starts { @unbroken_since <= start.record < @next }
  }

pub fn Schedule.new(max_history: Size) -> Schedule { Schedule { max_history } }

pub fn Schedule.visit_tables(edit self, edit visitor: Visitor) {
  @history.visit_tables(edit visitor)
}

// Whether each run that counts as finished began at this record or later.
spec fn finished_since(outcomes: [Outcome], record: Int) -> Bool {
  every outcome in outcomes {
    if outcome is :ended(run) and run.summary.ending is :finished {
      run.summary.start.record >= record
    }
  }
}

// Whether each run that they end is incomplete.
spec fn are_incomplete(outcomes: [Outcome]) -> Bool {
  every outcome in outcomes {
    if outcome is :ended(run) { run.summary.ending is :incomplete(_) }
  }
}

// Takes in a record, and returns the runs that it settles. Any numbers that are skipped are lost.
pub fn Schedule.apply(edit self, number: RecordNumber, record: Record) -> List<Outcome> {
  require @next <= number < Int.max_value()

  // **Losses.** A run counts as finished only if no record was skipped since its `ready`.
  claim @next == number + 1
  claim @unbroken_since == if number == old @next { old @unbroken_since } else { number }
  claim finished_since(result, @unbroken_since)

  var outcomes = List<Outcome>()
  if number != @next {
    outcomes = @break_off(:lost_records)
    @now = record.tick
    @unbroken_since = number
  }

  @next = number + 1
  if not @allows(record) {
    outcomes.append(@break_off(:contradiction))
    @contradictions += 1
  }

  outcomes.append(@follow_lingering(record))
  if record.tick > @now and not @open.is_empty() { @history.push(record.tick, @kernel.scene) }
  @now = record.tick
  @kernel.apply(record.event)

  outcomes.append(@follow_run(number, record.event))
  while @history.weight > @max_history {
    task = @open.keys().min_by(task => @backlog(task).turn_position)
      else panic("history is kept only for open runs")
    outcomes.append(@abandon(task, :too_long))
  }

  outcomes
}

// Notes which of its task's runs a record shows to be going on. `now` is still the tick before it.
fn Schedule.follow_lingering(edit self, record: Record) -> List<Outcome> {
  claim result.all(outcome => outcome is not :ended(_))

  actor = record.event.actor() else return []
  task = actor.task.id
  if actor.run <= (@finished_runs.get(task) else 0) { return [] }
  if record.event is :ready(_, _) and actor.run > @latest_run(task) { return [] }

  // If the task has moved on to a later run, the bench has left out a `finish`.
  var outcomes = List<Outcome>()
  if @lingering.get(task) is some(first) and first < actor.run {
    outcomes.push(@note_lasted(Lasted { task, first, last: actor.run, tick: @now }))
  }

  if record.event is :finish(_) { @finished_runs[task] = actor.run }
  if @oldest_open_run(task) == actor.run {
    _ = @lingering.swap_remove(task)
  } else if record.event is :finish(_) {
    next = Int(actor.run) + 1
    outcomes.push(@note_lasted(Lasted { task, first: actor.run, last: next, tick: record.tick }))
    outcomes.push(:gone(actor))
    @lingering[task] = next
  } else {
    @lingering[task] = actor.run
  }

  outcomes
}

// An open run was queued for as long as an earlier run lasted, whatever the history says.
fn Schedule.note_lasted(edit self, news: Lasted) -> Outcome {
  if edit @open.get(news.task) is some(backlog) and news.first < backlog.starts[0].actor.run {
    backlog.turn_tick = news.tick
  }

  :lasted(news)
}

// What's known now of a task's runs that aren't open, and that no outcome has told yet.
pub fn Schedule.ongoing(self, task: TaskId) -> Lasted? {
  Lasted { task, first: try @lingering.get(task), last: @latest_run(task), tick: @now }
}

// From here on, any lingering run may have finished unnoticed.
fn Schedule.lose_sight(edit self) -> List<Outcome> {
  claim result.all(outcome => outcome is not :ended(_))

  var outcomes = List<Outcome>()
  for task in @lingering.keys() {
    outcomes.push(@note_lasted(@ongoing(task) else panic("the task has a lingering run")))
  }

  @lingering = Map()
  outcomes
}

// Begins or ends the event's run, and notices any runs that were never announced.
fn Schedule.follow_run(edit self, number: RecordNumber, event: Event) -> List<Outcome> {
  proved require @unbroken_since <= number < @next
  claim finished_since(result, @unbroken_since)

  actor = event.actor() else return []
  task = actor.task.id
  if event is :finish(_) and @oldest_open_run(task) == actor.run { return [:ended(@finish(task))] }

  latest = @latest_run(task)
  if actor.run <= latest { return [] }
  @latest_runs[task] = actor.run

  var outcomes = List<Outcome>()
  last = if event is :ready(_, _) { actor.run - 1 } else { actor.run }
  if last > latest {
    outcomes.push(:unseen(Unseen { task, first: latest + 1, last }))
  }

  if event is :ready(_, deadline) {
    if @open_runs(task).size >= max_backlog { outcomes.append(@abandon(task, :backlog)) }
    @begin(Start { actor, tick: @now, deadline, record: number })
  }

  outcomes
}

// Marks every open run incomplete without explaining it, for when that would cost too much.
pub fn Schedule.shed(edit self) -> List<Outcome> {
  claim @open.is_empty() and are_incomplete(result)

  var outcomes = @lose_sight()
  for task in @open.keys().sorted() {
    for start in @backlog(task).starts {
      var run = Run(start)
      run.end(:incomplete(:overload))
      outcomes.push(:ended(run))
    }
  }

  @open = Map()
  @trim_history()
  outcomes
}

// The tasks that have had a run, in order.
pub fn Schedule.tasks(self) -> List<TaskId> { @latest_runs.keys().sorted() }

pub fn Schedule.open_runs(self, task: TaskId) -> [Start] {
  backlog = @open.get(task) else return []
  backlog.starts
}

// Accounts for one of `open_runs` up to now.
pub fn Schedule.explain_open(self, task: TaskId, place: Int) -> Run { @explain(task, place, :open) }

fn Schedule.latest_run(self, task: TaskId) -> RunNumber { @latest_runs.get(task) else 0 }

fn Schedule.oldest_open_run(self, task: TaskId) -> RunNumber? {
  @open_runs(task).first()?.actor.run
}

// A record that can't follow the earlier ones shows that the bench has left something out.
fn Schedule.allows(self, record: Record) -> Bool {
  if record.tick < @now or not @kernel.allows(record.event) { return false }
  actor = record.event.actor() else return true
  oldest = @oldest_open_run(actor.task.id)
  if record.event is :ready(_, _) {
    ahead = Int(actor.run) - @latest_run(actor.task.id)
    return ahead == 1 or (ahead > 1 and oldest is none)
  }

  // An open run began after the last loss, so its switch would have been seen.
  needs_processor = record.event is :wait(_, _, _) | :finish(_)
  if needs_processor and oldest == actor.run { return @kernel.scene.processor is not :unknown }
  if oldest is some(run) { actor.run <= run } else { true }
}

fn Schedule.begin(edit self, start: Start) {
  proved require @unbroken_since <= start.record < @next

  fresh = Backlog { starts: [], turn_tick: @now, turn_position: @history.end() }
  @open.get_or_insert(start.actor.task.id, fresh).starts.push(start)
}

// Ends a task's oldest run.
fn Schedule.finish(edit self, task: TaskId) -> Run {
  claim result.summary.start.record >= @unbroken_since

  run = @explain(task, 0, :finished)
  edit backlog = @open.get(task) else panic("the task has an open run")
  _ = backlog.starts.remove(0)
  backlog.turn_tick = @now
  backlog.turn_position = @history.end()
  if backlog.starts.is_empty() { _ = @open.swap_remove(task) }
  @trim_history()
  run
}

// Marks every open run incomplete, and forgets what the kernel was doing.
fn Schedule.break_off(edit self, cause: Cause) -> List<Outcome> {
  claim @open.is_empty() and are_incomplete(result)

  var outcomes = @lose_sight()
  outcomes.append(@open.keys().sorted().flat_map(task => @as_incomplete(task, cause)))
  @open = Map()
  @kernel = Kernel.after_loss()
  @trim_history()
  outcomes
}

// Marks one task's open runs incomplete. Nothing was lost, so they're known to go on.
fn Schedule.abandon(edit self, task: TaskId, cause: Cause) -> List<Outcome> {
  claim are_incomplete(result)

  outcomes = @as_incomplete(task, cause)
  if not @lingering.has(task) { @lingering[task] = @backlog(task).starts[0].actor.run }
  _ = @open.swap_remove(task)
  @trim_history()
  outcomes
}

fn Schedule.as_incomplete(self, task: TaskId, cause: Cause) -> List<Outcome> {
  claim are_incomplete(result)

  var outcomes = List<Outcome>()
  for place in 0..@backlog(task).starts.size {
    outcomes.push(:ended(@explain(task, place, :incomplete(cause))))
  }

  outcomes
}

fn Schedule.backlog(self, task: TaskId) -> read Backlog {
  @open.get(task) else panic("the task has an open run")
}

// Accounts for an open run up to now.
fn Schedule.explain(self, task: TaskId, place: Int, ending: Ending) -> Run {
  claim result.summary.ending == ending
  claim result.summary.start.record >= @unbroken_since

  backlog = @backlog(task)
  var run = Run(backlog.starts[place])
  is_behind = @lingering.get(task) is some(first) and first < run.summary.start.actor.run
  if place == 0 and not is_behind {
    run.extend(backlog.turn_tick, :queued)
    @history.replay(backlog.turn_position, edit run)
  } else {
    run.extend(@now, :queued)
  }

  run.end(ending)
  run
}

fn Schedule.trim_history(edit self) {
  var needed_from = @history.end()
  for _, backlog in @open { needed_from = min(needed_from, backlog.turn_position) }
  @history.forget_before(needed_from)
}
