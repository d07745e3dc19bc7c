// Follows each run from `ready` to `finish`, and gives up on those that it can't be sure of.
import shared_state { Visitor }
import ./kernel { Kernel }
import ./lingering { Lingering }
import ./outcome { Lasted, Outcome, Unseen, settle_nothing }
import ./records { Actor, Event, Record, RecordNumber, RunNumber, TaskId, Tick }
import ./run { Cause, Ending, Run, Start, Step }
import ./timeline { Timeline }

const max_backlog = 1000

// A task's open runs, oldest first. All but the oldest are queued.
data Backlog {
  starts: Frozen<List<Start>>,  // A change copies only those of the tasks that it begins or ends.
  turn_tick: Tick,              // The oldest one was queued until then, at least.
  turn_position: Int,           // where the history ended when it became the oldest
}

pub type Schedule {
  pub readonly timeline: Timeline,
  kernel: Kernel = Kernel(),
  open: Map<TaskId, Backlog> = Map(),
  latest_runs: Map<TaskId, RunNumber> = Map(),
  lingering: Lingering = Lingering(),
}
  // No open run overlaps a loss or a contradiction, and each began as its `ready` said.
  claim every _, backlog in @open {
    every start in backlog.starts { @timeline.has_announced(start) }
  }

  // A task's open runs are its latest ones, in order and with none left out.
  claim every task, backlog in @open {
    latest = @latest_runs.get(task) else 0
    backlog.starts.size > 0 and every i, start in backlog.starts {
      start.actor.task.id == task and start.actor.run == latest - backlog.starts.size + i + 1
    }
  }

  // The history takes each task's oldest run up to now, and no further.
  claim every _, backlog in @open {
    @timeline.history.leads(backlog.turn_position, backlog.turn_tick, @timeline.now)
  }

pub fn Schedule.new(max_history: Size) -> Schedule { Schedule { timeline: Timeline(max_history) } }

pub fn Schedule.visit_tables(edit self, edit visitor: Visitor) {
  @kernel.visit_tables(edit visitor)
  @timeline.visit_tables(edit visitor)
}

// Whether an outcome says that the run which an event finishes is complete.
spec fn completes(told: Outcome, event: Event) -> Bool {
  told is :ended(run)
    and run.summary.ending is :finished
    and event is :finish(actor)
    and run.summary.start.actor.task.id == actor.task.id
    and run.summary.start.actor.run == actor.run
}

// Whether each run that they end is incomplete, or else was followed all the way to this `finish`.
spec fn Schedule.vouches_for(self, outcomes: [Outcome], event: Event) -> Bool {
  every told in outcomes {
    if told is :ended(run) and run.summary.ending is not :incomplete(_) {
      completes(told, event) and @timeline.has_followed(run)
    }
  }
}

spec fn Schedule.has_turn(self, event: Event) -> Bool {
  event is :finish(actor)
    and @open.get(actor.task.id) is some(backlog)
    and backlog.starts.first()?.actor.run == actor.run
}

spec fn Schedule.has_same_open_runs(self, before: Schedule) -> Bool {
  every task: TaskId { @open.get(task)?.starts == before.open.get(task)?.starts }
}

// Whether each run that they end is incomplete, and is a miss exactly if it's overdue by now.
spec fn are_given_up(outcomes: [Outcome], now: Tick) -> Bool {
  every told in outcomes {
    if told is :ended(run) {
      start = run.summary.start
      run.summary.ending is :incomplete(_)
        and run.summary.is_miss() == (now > start.tick + start.deadline)
    }
  }
}

// How many of a task's runs have begun and are no longer open.
pub spec fn Schedule.settled(self, task: TaskId) -> Int {
  (@latest_runs.get(task) else 0) - (@open.get(task)?.starts.size else 0)
}

// Whether the outcomes tell of each run that was settled since `before`, once and in order.
pub spec fn Schedule.reports(self, outcomes: [Outcome], before: Schedule) -> Bool {
  every task: TaskId {
    outcome.settle_in_turn(outcomes, task, before.settled(task), @settled(task))
  }
}

// Takes in a record, and returns the runs that it settles. Any numbers that are skipped are lost.
pub fn Schedule.apply(edit self, number: RecordNumber, record: Record) -> List<Outcome> {
  require @timeline.next <= number < Int.max_value()

  claim @timeline.next == number + 1 and @timeline.now == record.tick
  claim @timeline.heard == (old @timeline.heard).with_entry(number, record)

  // **Breaks.** A skipped number, a contradiction or a tick that goes back is a break.
  claim if number == old @timeline.next
      and @timeline.contradictions == old @timeline.contradictions {
    @timeline.unbroken_since == old @timeline.unbroken_since and record.tick >= old @timeline.now
  } else {
    @timeline.unbroken_since == number
  }

  // **Complete runs.** A run is complete only at its own `finish`, with no break since its `ready`.
  // It begins at the tick of the one, and ends at the tick of the other.
  claim @vouches_for(result, record.event)

  // A task's oldest open run is complete if its `finish` comes with no break.
  claim if @timeline.unbroken_since < number and (old self).has_turn(record.event) {
    any told in result { completes(told, record.event) }
  }

  // **Every run.** A run begins once it or a later one is mentioned, and is then open or settled.
  claim every task: TaskId {
    mentioned = if record.event.actor() is some(actor) and actor.task.id == task {
      actor.run
    } else {
      0
    }

    @latest_run(task) == max((old self).latest_run(task), mentioned)
  }

  claim @reports(result, old self)

  // A run is finished from its `finish` on, whatever comes after.
  claim every task: TaskId {
    named = if record.event is :finish(actor) and actor.task.id == task { actor.run } else { 0 }
    @kernel.finished.latest(task) == max((old @kernel).finished.latest(task), named)
  }

  var outcomes = List<Outcome>()
  if number != @timeline.next {
    outcomes = @break_off(:lost_records)
    @timeline.skip_to(number, record.tick)
  }

  if not @allows(record) {
    outcome.append(edit outcomes, @break_off(:contradiction))
    @timeline.note_contradiction()
  }

  witness = @witness(record.event)
  if witness is some(actor) { outcome.append(edit outcomes, @leave_behind(actor)) }
  is_following = not @open.is_empty() or not @lingering.resumed.is_empty()
  if is_following { @timeline.keep_scene(@kernel.scene, until: record.tick) }
  @timeline.add(record)
  outcome.append(edit outcomes, @follow_lingering(witness, record.event))
  @kernel.apply(record.event)

  outcome.append(edit outcomes, @follow_run(number, record.event))
  while @timeline.history.is_overfull() {
    invariant @reports(outcomes, old self)

    task = @open.keys().min_by(task => @backlog(task).turn_position)
      else panic("only an open run can still need that much history")
    outcome.append(edit outcomes, @abandon_oldest(task))
  }

  outcomes
}

// The run that an event shows to be going on, unless it only begins there or has finished already.
fn Schedule.witness(self, event: Event) -> Actor? {
  actor = try event.actor()
  if @kernel.finished.is_outside_runs(actor) { return none }
  if event is :ready(_, _) and actor.run > @latest_run(actor.task.id) { return none }
  actor
}

fn Schedule.leave_behind(edit self, actor: Actor) -> List<Outcome> {
  claim @has_same_open_runs(old self) and settle_nothing(result)

  outcomes = @lingering.leave_behind(actor, @timeline)
  @heed_lingering(outcomes)
  outcomes
}

fn Schedule.follow_lingering(edit self, witness: Actor?, event: Event) -> List<Outcome> {
  claim @has_same_open_runs(old self) and settle_nothing(result)

  var outcomes = List<Outcome>()
  if witness is some(actor) {
    if @oldest_open_run(actor.task.id) == actor.run {
      @lingering.remove(actor.task.id)
    } else {
      outcomes = @lingering.follow(actor, event, @timeline)
    }
  }

  if not @lingering.resumed.is_empty() {
    outcome.append(edit outcomes, @lingering.end_overlong_stretches(@timeline))
  }

  @heed_lingering(outcomes)
  outcomes
}

// An open run was queued for as long as a lingering one lasted, and a stretch that has ended needs
// no history.
fn Schedule.heed_lingering(edit self, outcomes: [Outcome]) {
  claim @has_same_open_runs(old self)

  for it in outcomes {
    :lasted(lasted) = it else continue
    if edit @open.get(lasted.task) is some(backlog) and lasted.first < backlog.starts[0].actor.run {
      backlog.turn_tick = @timeline.now
    }
  }

  if outcomes.any(it => it is :resumed(_)) { @trim_history() }
}

pub fn Schedule.ongoing(self, task: TaskId) -> Lasted? { @lingering.ongoing(task, @timeline) }

pub fn Schedule.reappearance(self, latest: Event) -> Actor? { @lingering.reappearance(latest) }

pub fn Schedule.resume(edit self, start: Start, explained_until: Tick, entries: Size) {
  @lingering.resume(start, explained_until, entries, @timeline)
}

pub fn Schedule.stretch_so_far(self, task: TaskId, number: RunNumber) -> List<Step> {
  @lingering.stretch_so_far(task, number, @timeline)
}

// Begins or ends the event's run, and notices any runs that were never announced.
fn Schedule.follow_run(edit self, number: RecordNumber, event: Event) -> List<Outcome> {
  proved require @timeline.unbroken_since <= number < @timeline.next
  proved require @timeline.heard.get(number) == Record { tick: @timeline.now, event }
  proved require @is_in_order(event)
  claim @vouches_for(result, event)
  claim if (old self).has_turn(event) {
    any told in result { completes(told, event) }
  }

  claim @reports(result, old self)

  actor = event.actor() else return []
  task = actor.task.id
  if event is :finish(_) and @oldest_open_run(task) == actor.run {
    return [:ended(@end_oldest(task, :finished))]
  }

  latest = @latest_run(task)
  if actor.run <= latest { return [] }
  :ready(_, deadline) = event else return [@skip_to(task, actor.run)]

  var outcomes = List<Outcome>()
  if actor.run - 1 > latest {
    outcomes = [@skip_to(task, actor.run - 1)]
  } else if @open_runs(task).size >= max_backlog {
    outcomes = @abandon_backlog(task)
  }

  @begin(Start { actor, tick: @timeline.now, deadline, record: number, era: @timeline.era })
  outcomes
}

// Passes over a task's runs that were never announced.
fn Schedule.skip_to(edit self, task: TaskId, last: RunNumber) -> Outcome {
  proved require not @open.has(task)

  first = @latest_run(task) + 1
  @latest_runs[task] = last
  :unseen(Unseen { task, first, last })
}

// Marks every open run incomplete without explaining it, for when that would cost too much.
pub fn Schedule.shed(edit self) -> List<Outcome> {
  claim @open.is_empty() and are_given_up(result, @timeline.now)
  claim @reports(result, old self)

  @close_all(:overload)
}

// The tasks that have had a run, in order.
pub fn Schedule.tasks(self) -> List<TaskId> { @latest_runs.keys().sorted() }

pub fn Schedule.open_runs(self, task: TaskId) -> [Start] {
  backlog = @open.get(task) else return []
  backlog.starts
}

// The highest of a task's run numbers that any record has mentioned.
pub fn Schedule.latest_run(self, task: TaskId) -> RunNumber { @latest_runs.get(task) else 0 }

fn Schedule.oldest_open_run(self, task: TaskId) -> RunNumber? {
  @open_runs(task).first()?.actor.run
}

// Whether an event leaves no gap in the run numbers after an open run.
spec fn Schedule.is_in_order(self, event: Event) -> Bool {
  actor = event.actor() else return true
  latest = @latest_runs.get(actor.task.id) else 0
  not @open.has(actor.task.id) or actor.run <= latest + if event is :ready(_, _) { 1 } else { 0 }
}

// A record that can't follow the earlier ones shows that the bench has left something out.
fn Schedule.allows(self, record: Record) -> Bool {
  if record.tick < @timeline.now or not @kernel.allows(record.event) { return false }
  actor = record.event.actor() else return true
  oldest = @oldest_open_run(actor.task.id)
  if record.event is :ready(_, _) {
    ahead = Int(actor.run) - @latest_run(actor.task.id)
    return ahead == 1 or (ahead > 1 and oldest is none)
  }

  // An open run began after the last loss, so its switch would have been seen.
  needs_processor = record.event is :wait(_, _, _) | :sleep(_) | :finish(_)
  if needs_processor and oldest == actor.run { return @kernel.scene.processor is not :unknown }
  if oldest is some(run) { actor.run <= run } else { true }
}

fn Schedule.begin(edit self, start: Start) {
  proved require @timeline.has_announced(start)
  proved require start.actor.run == @latest_run(start.actor.task.id) + 1

  @latest_runs[start.actor.task.id] = start.actor.run
  fresh = Backlog {
    starts: Frozen.of([]),
    turn_tick: @timeline.now,
    turn_position: @timeline.history.end(),
  }

  @open.get_or_insert(start.actor.task.id, fresh).starts.edit_value(it => it.push(start))
}

// Ends a task's oldest run, which gives the next one its turn.
fn Schedule.end_oldest(edit self, task: TaskId, ending: Ending) -> Run {
  claim @timeline.has_followed(result) and result.summary.ending == ending
  claim result.summary.start == (old self).open_runs(task)[0]
    and result.summary.lasted == @timeline.now

  var run = @explain_open(task, 0)
  run.end(ending, lasted: @timeline.now)
  edit backlog = @open.get(task) else panic("the task has an open run")
  _ = backlog.starts.edit_value(it => it.remove(0))
  backlog.turn_tick = @timeline.now
  backlog.turn_position = @timeline.history.end()
  if backlog.starts.is_empty() { _ = @open.swap_remove(task) }
  @trim_history()
  run
}

// Marks every open run incomplete, and forgets what the kernel was doing.
fn Schedule.break_off(edit self, cause: Cause) -> List<Outcome> {
  claim @open.is_empty() and are_given_up(result, @timeline.now)
  claim @reports(result, old self)

  @kernel.lose_track()
  @close_all(cause)
}

fn Schedule.close_all(edit self, cause: Cause) -> List<Outcome> {
  claim @open.is_empty() and are_given_up(result, @timeline.now)
  claim @reports(result, old self)

  var outcomes = @lingering.lose_sight(@timeline, is_shed: cause is :overload)
  @heed_lingering(outcomes)
  while @open.keys().min() is some(task) { outcome.append(edit outcomes, @close(task, cause)) }

  @trim_history()
  outcomes
}

// Gives up the run that has outlasted the history. Those that are queued behind it have used none.
fn Schedule.abandon_oldest(edit self, task: TaskId) -> List<Outcome> {
  claim are_given_up(result, @timeline.now)
  claim @reports(result, old self)

  run = @end_oldest(task, :incomplete(:too_long))
  @lingering.add(run.summary.start.actor)
  [:ended(run)]
}

fn Schedule.abandon_backlog(edit self, task: TaskId) -> List<Outcome> {
  claim are_given_up(result, @timeline.now)
  claim @reports(result, old self)

  @lingering.add(@backlog(task).starts[0].actor)
  outcomes = @close(task, :backlog)
  @trim_history()
  outcomes
}

fn Schedule.close(edit self, task: TaskId, cause: Cause) -> List<Outcome> {
  claim are_given_up(result, @timeline.now)
  claim @reports(result, old self)

  var outcomes = List<Outcome>()
  for place, start in @backlog(task).starts {
    invariant are_given_up(outcomes, @timeline.now)
    invariant outcomes.size == place and every i, told in outcomes {
      told is :ended(run) and run.summary.start == @backlog(task).starts[i]
    }

    var run = if cause is :overload { Run(start) } else { @explain_open(task, place) }
    run.end(:incomplete(cause), lasted: @timeline.now)
    outcomes.push(:ended(run))
  }

  _ = @open.swap_remove(task)
  outcomes
}

fn Schedule.backlog(self, task: TaskId) -> read Backlog {
  @open.get(task) else panic("the task has an open run")
}

// Accounts for one of `open_runs` up to now.
pub fn Schedule.explain_open(self, task: TaskId, place: Int) -> Run {
  claim result.summary.ending is :open
  claim @timeline.has_followed(result) and result.summary.start == @open_runs(task)[place]
  claim place == 0 or result.summary.inverted == 0

  backlog = @backlog(task)
  var run = Run(backlog.starts[place])
  if place == 0 and not @lingering.has_run_before(run.summary.start.actor) {
    run.extend(backlog.turn_tick, :queued)
    @timeline.history.replay(backlog.turn_position, edit run)
  } else {
    run.extend(@timeline.now, :queued)
  }

  run
}

fn Schedule.trim_history(edit self) {
  var needed_from = @lingering.resumed.needed_from(@timeline.history)
  for _, backlog in @open { needed_from = min(needed_from, backlog.turn_position) }
  @timeline.forget_before(needed_from)
}
