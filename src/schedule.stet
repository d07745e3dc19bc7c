// Takes a trace's records in order, and hands each to the parts that rebuild the schedule: the
// timeline, the kernel, the lingering runs and the open ones.
import shared_state { Visitor }
import ./contradiction { contradicts }
import ./kernel { Kernel }
import ./lingering { Lingering }
import ./open_runs { OpenRuns }
import ./outcome { Lasted, Outcome, are_given_up, settle_nothing }
import ./records { Actor, Event, Record, RecordNumber, RunNumber, TaskId }
import ./resumed { Bookmark }
import ./run { CutoffReason, Run, Start, Step }
import ./timeline { Timeline }

pub type Schedule {
  pub readonly timeline: Timeline,
  kernel: Kernel = Kernel(),
  open: OpenRuns = OpenRuns(),
  lingering: Lingering = Lingering(),
}
  // No open run overlaps a loss or a contradiction, and each began as its `ready` said.
  claim @open.fit(@timeline)

pub fn Schedule.new(max_history: Size) -> Schedule { Schedule { timeline: Timeline(max_history) } }

pub fn Schedule.visit_tables(edit self, edit visitor: Visitor) {
  @kernel.visit_tables(edit visitor)
  @timeline.visit_tables(edit visitor)
}

spec fn Schedule.has_same_open_runs(self, before: Schedule) -> Bool {
  every task: TaskId { @open.of(task) == before.open.of(task) }
}

// How many of a task's runs have begun and are no longer open.
pub spec fn Schedule.settled(self, task: TaskId) -> Int { @open.settled(task) }

// Takes in a record, and returns the runs that it settles. Any numbers that are skipped are lost.
pub fn Schedule.apply(edit self, number: RecordNumber, record: Record) -> List<Outcome> {
  require @timeline.next <= number < Int.max_value()

  claim @timeline.next == number + 1 and @timeline.now == record.tick
  claim @timeline.heard == (old @timeline.heard).with_entry(number, record)

  // **Breaks.** A skipped number, a contradiction or a tick that goes back is a break.
  claim if number == old @timeline.next
      and @timeline.contradictions == old @timeline.contradictions {
    @timeline.unbroken_since == old @timeline.unbroken_since and record.tick >= old @timeline.now
  } else {
    @timeline.unbroken_since == number
  }

  // **Complete runs.** A run is complete only at its own `finish`, with no break since its `ready`.
  // It begins at the tick of the one, and ends at the tick of the other.
  claim @timeline.vouches_for(result, record.event)

  // A task's oldest open run is complete if its `finish` comes with no break.
  claim if @timeline.unbroken_since < number and (old @open).has_turn(record.event) {
    any it in result { it.completes(record.event) }
  }

  // **Every run.** A run begins once it or a later one is mentioned, and is then open or settled.
  claim @open.have_begun(old @open, record.event)
  claim @open.report(result, old @open)

  // A run is finished from its `finish` on, whatever comes after.
  claim @kernel.finished.follows(old @kernel.finished, record.event)

  // These end runs at the record before, so they come before the timeline moves on.
  var outcomes = @break_if_needed(number, record)
  witness = @witness(record.event)
  if witness is some(actor) { outcome.append(edit outcomes, @leave_behind(actor)) }

  @advance(record)

  // An open run's outcome can end the watch on earlier runs, so theirs have to come first.
  outcome.append(edit outcomes, @follow_lingering(witness, record.event))
  outcome.append(edit outcomes, @follow_open(record.event))
  outcomes
}

// Gives up what's known if records were lost before this one, or if it contradicts earlier ones.
fn Schedule.break_if_needed(edit self, number: RecordNumber, record: Record) -> List<Outcome> {
  claim @open.report(result, old @open)

  var outcomes = List<Outcome>()
  if number != @timeline.next {
    outcomes = @break_off(:lost_records)
    @timeline.skip_to(number, record.tick)
  }

  if contradicts(record, @timeline.now, @kernel, @open) {
    outcome.append(edit outcomes, @break_off(:contradiction))
    @timeline.note_contradiction()
  }

  outcomes
}

// Marks every open run incomplete, and forgets what the kernel was doing.
fn Schedule.break_off(edit self, reason: CutoffReason) -> List<Outcome> {
  claim @open.is_empty() and are_given_up(result, @timeline.now)
  claim @open.report(result, old @open)

  @kernel.lose_track()
  @give_up_all(reason)
}

// Marks every open run incomplete without explaining it, for when that would cost too much.
pub fn Schedule.shed(edit self) -> List<Outcome> {
  claim @open.is_empty() and are_given_up(result, @timeline.now)
  claim @open.report(result, old @open)

  @give_up_all(:overload)
}

fn Schedule.give_up_all(edit self, reason: CutoffReason) -> List<Outcome> {
  claim @open.is_empty() and are_given_up(result, @timeline.now)
  claim @open.report(result, old @open)

  var outcomes = @lingering.lose_sight(@timeline, is_shed: reason is :overload)
  @heed_lingering(outcomes)
  outcome.append(edit outcomes, @open.give_up_all(reason, @timeline, @lingering))
  @trim_history()
  outcomes
}

// The run that an event shows to be going on, unless it only begins there or has finished already.
fn Schedule.witness(self, event: Event) -> Actor? {
  actor = try event.actor()
  if @kernel.finished.is_outside_runs(actor) { return none }
  if event is :ready(_, _) and actor.run > @latest_run(actor.task.id) { return none }
  actor
}

fn Schedule.leave_behind(edit self, actor: Actor) -> List<Outcome> {
  claim @has_same_open_runs(old self) and settle_nothing(result)

  outcomes = @lingering.leave_behind(actor, @timeline)
  @heed_lingering(outcomes)
  outcomes
}

// Moves on to just after a record. The scene that held until then is kept if a run needs it.
fn Schedule.advance(edit self, record: Record) {
  proved require @open.is_empty() or record.tick >= @timeline.now

  if not @open.is_empty() or not @lingering.resumed.is_empty() {
    @timeline.keep_scene(@kernel.scene, until: record.tick)
  }

  @timeline.add(record)
  @kernel.apply(record.event)
}

fn Schedule.follow_lingering(edit self, witness: Actor?, event: Event) -> List<Outcome> {
  claim @has_same_open_runs(old self) and settle_nothing(result)

  var outcomes = List<Outcome>()
  if witness is some(actor) {
    if @open.oldest_run(actor.task.id) == actor.run {
      @lingering.remove(actor.task.id)
    } else {
      outcomes = @lingering.follow(actor, event, @timeline)
    }
  }

  if not @lingering.resumed.is_empty() {
    outcome.append(edit outcomes, @lingering.end_overlong_stretches(@timeline))
  }

  @heed_lingering(outcomes)
  outcomes
}

// An open run was queued for as long as a lingering one lasted, and a stretch that has ended needs
// no history.
fn Schedule.heed_lingering(edit self, outcomes: [Outcome]) {
  claim @has_same_open_runs(old self)

  for it in outcomes {
    if it is :lasted(lasted) { @open.note_lasted(lasted.task, lasted.first, @timeline) }
  }

  if outcomes.any(it => it is :resumed(_)) { @trim_history() }
}

fn Schedule.follow_open(edit self, event: Event) -> List<Outcome> {
  proved require @open.is_in_order(event) and @timeline.ends_with(event)
  claim @timeline.vouches_for(result, event)
  claim if (old @open).has_turn(event) {
    any it in result { it.completes(event) }
  }

  claim @open.have_begun(old @open, event) and @open.report(result, old @open)

  var outcomes = @open.follow(event, @timeline, edit @lingering)
  if outcomes.any(it => it is :ended(_)) { @trim_history() }
  while @timeline.history.is_overfull() {
    outcome.append(edit outcomes, @open.give_up_longest(@timeline, edit @lingering))
    @trim_history()
  }

  outcomes
}

fn Schedule.trim_history(edit self) {
  resumed_from = @lingering.resumed.needed_from(@timeline.history)
  @timeline.forget_before(min(@open.needed_from(@timeline.history), resumed_from))
}

pub fn Schedule.tasks(self) -> List<TaskId> { @open.tasks() }

pub fn Schedule.latest_run(self, task: TaskId) -> RunNumber { @open.latest_run(task) }

pub fn Schedule.open_runs(self, task: TaskId) -> [Start] { @open.of(task) }

// Accounts for one of `open_runs` up to now.
pub fn Schedule.explain_open(self, task: TaskId, place: Int) -> Run {
  claim result.summary.ending is :open
  claim @timeline.has_followed(result) and result.summary.start == @open_runs(task)[place]
  claim place == 0 or result.summary.inverted == 0

  @open.explain(task, place, @timeline, @lingering)
}

pub fn Schedule.ongoing(self, task: TaskId) -> Lasted? { @lingering.ongoing(task, @timeline) }

pub fn Schedule.reappearance(self, latest: Event) -> Actor? { @lingering.reappearance(latest) }

pub fn Schedule.resume(edit self, bookmark: Bookmark) { @lingering.resume(bookmark, @timeline) }

pub fn Schedule.stretch_so_far(self, task: TaskId, number: RunNumber) -> List<Step> {
  @lingering.stretch_so_far(task, number, @timeline)
}
