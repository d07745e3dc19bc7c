// Follows each run from its `ready` until it finishes or is given up.
import ./history { History }
import ./lingering { Lingering }
import ./outcome { Outcome, Unseen, are_given_up }
import ./records { Event, RunNumber, TaskId, Tick }
import ./run { CutoffReason, Ending, Run, Start }
import ./timeline { Timeline }

const max_backlog = 1000

// A task's open runs, oldest first. All but the oldest are queued.
data Backlog {
  starts: Frozen<List<Start>>,  // A change copies only those of the tasks that it begins or ends.
  turn_tick: Tick,              // The oldest one was queued until then, at least.
  turn_position: Int,           // where the history ended when it became the oldest
}

pub type OpenRuns {
  backlogs: Map<TaskId, Backlog> = Map(),
  latest_runs: Map<TaskId, RunNumber> = Map(),
}
  // A task's open runs are its latest ones, in order and with none left out.
  claim every task, backlog in @backlogs {
    latest = @latest_runs.get(task) else 0
    backlog.starts.size > 0 and every i, start in backlog.starts {
      start.actor.task.id == task and start.actor.run == latest - backlog.starts.size + i + 1
    }
  }

// Whether each began as its `ready` said, with no break since, and the history takes each task's
// oldest one up to now and no further.
pub spec fn OpenRuns.fit(self, timeline: Timeline) -> Bool {
  every _, backlog in @backlogs {
    timeline.history.leads(backlog.turn_position, backlog.turn_tick, timeline.now)
      and every start in backlog.starts { timeline.has_announced(start) }
  }
}

// Whether an event finishes its task's oldest open run.
pub spec fn OpenRuns.has_turn(self, event: Event) -> Bool {
  event is :finish(actor)
    and @backlogs.get(actor.task.id) is some(backlog)
    and backlog.starts.first()?.actor.run == actor.run
}

// Whether an event leaves no gap in the run numbers after an open run.
pub spec fn OpenRuns.is_in_order(self, event: Event) -> Bool {
  actor = event.actor() else return true
  latest = @latest_runs.get(actor.task.id) else 0
  not @backlogs.has(actor.task.id)
    or actor.run <= latest + if event is :ready(_, _) { 1 } else { 0 }
}

// Whether the runs that have begun since `before` are just those up to the one that an event names.
pub spec fn OpenRuns.have_begun(self, before: OpenRuns, event: Event) -> Bool {
  every task: TaskId {
    mentioned = if event.actor() is some(actor) and actor.task.id == task { actor.run } else { 0 }
    @latest_run(task) == max(before.latest_run(task), mentioned)
  }
}

// How many of a task's runs have begun and are no longer open.
pub spec fn OpenRuns.settled(self, task: TaskId) -> Int {
  (@latest_runs.get(task) else 0) - (@backlogs.get(task)?.starts.size else 0)
}

// Whether the outcomes have each run that was settled since `before`, once and in order.
pub spec fn OpenRuns.report(self, outcomes: [Outcome], before: OpenRuns) -> Bool {
  every task: TaskId {
    outcome.settle_in_turn(outcomes, task, before.settled(task), @settled(task))
  }
}

pub fn OpenRuns.new() -> OpenRuns { OpenRuns {} }

pub fn OpenRuns.is_empty(self) -> Bool { @backlogs.is_empty() }

// The tasks that have had a run, in order.
pub fn OpenRuns.tasks(self) -> List<TaskId> { @latest_runs.keys().sorted() }

// The highest of a task's run numbers that any record has mentioned.
pub fn OpenRuns.latest_run(self, task: TaskId) -> RunNumber { @latest_runs.get(task) else 0 }

pub fn OpenRuns.of(self, task: TaskId) -> [Start] {
  backlog = @backlogs.get(task) else return []
  backlog.starts
}

pub fn OpenRuns.oldest_run(self, task: TaskId) -> RunNumber? { @of(task).first()?.actor.run }

fn OpenRuns.backlog(self, task: TaskId) -> read Backlog {
  @backlogs.get(task) else panic("the task has an open run")
}

// The first position in the history that any of them needs.
pub fn OpenRuns.needed_from(self, history: History) -> Int {
  var position = history.end()
  for _, backlog in @backlogs { position = min(position, backlog.turn_position) }
  position
}

// Accounts for one of a task's runs up to now.
pub fn OpenRuns.explain(
  self,
  task: TaskId,
  place: Int,
  timeline: Timeline,
  lingering: Lingering,
) -> Run {
  proved require @fit(timeline)
  claim result.summary.ending is :open
  claim timeline.has_followed(result) and result.summary.start == @of(task)[place]
  claim place == 0 or result.summary.inverted == 0

  backlog = @backlog(task)
  var run = Run(backlog.starts[place])
  if place == 0 and not lingering.has_run_before(run.summary.start.actor) {
    run.extend(backlog.turn_tick, :queued)
    timeline.history.replay(backlog.turn_position, edit run)
  } else {
    run.extend(timeline.now, :queued)
  }

  run
}

// Notes that one of a task's runs has lasted until now, and so the later ones were queued, whatever
// the history says.
pub fn OpenRuns.note_lasted(edit self, task: TaskId, number: Int, timeline: Timeline) {
  proved require @fit(timeline)
  claim @fit(timeline) and every other: TaskId { @of(other) == (old self).of(other) }

  if edit @backlogs.get(task) is some(backlog) and number < backlog.starts[0].actor.run {
    backlog.turn_tick = timeline.now
  }
}

// Begins or ends the latest record's run, and notices any runs that were never announced.
pub fn OpenRuns.follow(
  edit self,
  event: Event,
  timeline: Timeline,
  edit lingering: Lingering,
) -> List<Outcome> {
  proved require @fit(timeline) and @is_in_order(event) and timeline.ends_with(event)
  claim @fit(timeline) and timeline.vouches_for(result, event)
  claim if (old self).has_turn(event) {
    any it in result { it.completes(event) }
  }

  claim @have_begun(old self, event) and @report(result, old self)

  actor = event.actor() else return []
  task = actor.task.id
  if event is :finish(_) and @oldest_run(task) == actor.run {
    return [:ended(@end_oldest(task, :finished, timeline, lingering))]
  }

  latest = @latest_run(task)
  if actor.run <= latest { return [] }
  :ready(_, deadline) = event else return [@skip_to(task, actor.run)]

  var outcomes = List<Outcome>()
  if actor.run - 1 > latest {
    outcomes = [@skip_to(task, actor.run - 1)]
  } else if @of(task).size >= max_backlog {
    lingering.add(@of(task)[0].actor)
    outcomes = @give_up_task(task, :backlog, timeline, lingering)
  }

  @begin(
    Start { actor, tick: timeline.now, deadline, record: timeline.next - 1, era: timeline.era },
    timeline,
  )
  outcomes
}

// Passes over a task's runs that were never announced.
fn OpenRuns.skip_to(edit self, task: TaskId, last: RunNumber) -> Outcome {
  proved require not @backlogs.has(task)

  first = @latest_run(task) + 1
  @latest_runs[task] = last
  :unseen(Unseen { task, first, last })
}

fn OpenRuns.begin(edit self, start: Start, timeline: Timeline) {
  proved require @fit(timeline) and timeline.has_announced(start)
  proved require start.actor.run == @latest_run(start.actor.task.id) + 1
  claim @fit(timeline)

  @latest_runs[start.actor.task.id] = start.actor.run
  fresh = Backlog {
    starts: Frozen.of([]),
    turn_tick: timeline.now,
    turn_position: timeline.history.end(),
  }

  @backlogs.get_or_insert(start.actor.task.id, fresh).starts.edit_value(it => it.push(start))
}

// Ends a task's oldest run, which gives the next one its turn.
fn OpenRuns.end_oldest(
  edit self,
  task: TaskId,
  ending: Ending,
  timeline: Timeline,
  lingering: Lingering,
) -> Run {
  proved require @fit(timeline)
  claim @fit(timeline) and timeline.has_followed(result) and result.summary.ending == ending
  claim result.summary.start == (old self).of(task)[0] and result.summary.lasted == timeline.now

  var run = @explain(task, 0, timeline, lingering)
  run.end(ending, lasted: timeline.now)
  edit backlog = @backlogs.get(task) else panic("the task has an open run")
  _ = backlog.starts.edit_value(it => it.remove(0))
  backlog.turn_tick = timeline.now
  backlog.turn_position = timeline.history.end()
  if backlog.starts.is_empty() { _ = @backlogs.swap_remove(task) }
  run
}

// Gives up the run that has taken the most history. Those that are queued behind it have used none.
pub fn OpenRuns.give_up_longest(
  edit self,
  timeline: Timeline,
  edit lingering: Lingering,
) -> List<Outcome> {
  proved require @fit(timeline)
  claim @fit(timeline) and are_given_up(result, timeline.now)
  claim @report(result, old self)

  task = @backlogs.keys().min_by(task => @backlog(task).turn_position)
    else panic("only an open run can still need that much history")
  run = @end_oldest(task, :incomplete(:too_long), timeline, lingering)
  lingering.add(run.summary.start.actor)
  [:ended(run)]
}

pub fn OpenRuns.give_up_all(
  edit self,
  reason: CutoffReason,
  timeline: Timeline,
  lingering: Lingering,
) -> List<Outcome> {
  proved require @fit(timeline)
  claim @is_empty() and are_given_up(result, timeline.now)
  claim @report(result, old self)

  var outcomes = List<Outcome>()
  while @backlogs.keys().min() is some(task) {
    outcome.append(edit outcomes, @give_up_task(task, reason, timeline, lingering))
  }

  outcomes
}

fn OpenRuns.give_up_task(
  edit self,
  task: TaskId,
  reason: CutoffReason,
  timeline: Timeline,
  lingering: Lingering,
) -> List<Outcome> {
  proved require @fit(timeline)
  claim @fit(timeline) and are_given_up(result, timeline.now)
  claim @report(result, old self)

  var outcomes = List<Outcome>()
  for place, start in @backlog(task).starts {
    invariant are_given_up(outcomes, timeline.now)
    invariant outcomes.size == place and every i, it in outcomes {
      it is :ended(run) and run.summary.start == @backlog(task).starts[i]
    }

    var run = if reason is :overload {
      Run(start)
    } else {
      @explain(task, place, timeline, lingering)
    }

    run.end(:incomplete(reason), lasted: timeline.now)
    outcomes.push(:ended(run))
  }

  _ = @backlogs.swap_remove(task)
  outcomes
}
