// Follows the runs that aren't open but are known to be going on, such as one that acts again after
// a loss cut it off. Some of them are resumed, which means that they're being explained again.
import ./outcome { Lasted, Outcome, settle_nothing }
import ./records { Actor, Event, RunNumber, TaskId }
import ./resumed { Bookmark, Resumed, Resumption }
import ./run { Step }
import ./timeline { Timeline }

const last_run: Int = RunNumber.max_value()

pub type Lingering {
  // Runs finish in order, so a task's later runs that have begun are going on too.
  oldest_runs: Map<TaskId, Int> = Map(),
  pub readonly resumed: Resumed = Resumed(),
}

pub fn Lingering.new() -> Lingering { Lingering {} }

// Takes a run that was given up with nothing lost, and so is known to go on.
pub fn Lingering.add(edit self, actor: Actor) {
  if not @oldest_runs.has(actor.task.id) { @oldest_runs[actor.task.id] = actor.run }
}

// Lets go of a task whose oldest open run has acted.
pub fn Lingering.remove(edit self, task: TaskId) { _ = @oldest_runs.swap_remove(task) }

pub fn Lingering.has_run_before(self, actor: Actor) -> Bool {
  @oldest_runs.get(actor.task.id) is some(first) and first < actor.run
}

// What's known now of a task's runs, and isn't in any outcome yet.
pub fn Lingering.ongoing(self, task: TaskId, timeline: Timeline) -> Lasted? {
  lasted_until_now(task, first: try @oldest_runs.get(task), last: last_run, timeline)
}

// If a task has moved on to a later run, the bench has left out a `finish`. The earlier runs lasted
// until the record before, so call this before the timeline moves on.
pub fn Lingering.leave_behind(edit self, actor: Actor, timeline: Timeline) -> List<Outcome> {
  claim settle_nothing(result)

  task = actor.task.id
  first = @oldest_runs.get(task) else return []
  if first >= actor.run { return [] }
  var outcomes: List<Outcome> = [@note_lasted(task, first, last: actor.run, timeline)]
  outcome.append(edit outcomes, @end_stretches(task, it => it.number() < actor.run, timeline))
  outcomes
}

// Notes which of its task's runs are going on, now that one that isn't open has acted.
pub fn Lingering.follow(
  edit self,
  actor: Actor,
  event: Event,
  timeline: Timeline,
) -> List<Outcome> {
  claim settle_nothing(result)

  task = actor.task.id
  if event is not :finish(_) {
    @oldest_runs[task] = actor.run
    return []
  }

  next = Int(actor.run) + 1
  @oldest_runs[task] = next
  var outcomes = @end_stretches(task, it => it.number() == actor.run, timeline)
  lasted = @note_lasted(task, first: actor.run, last: next, timeline)
  outcome.append(edit outcomes, [lasted, :gone(actor)])
  outcomes
}

// From here on, any of them may have finished unnoticed.
pub fn Lingering.lose_sight(edit self, timeline: Timeline, is_shed: Bool) -> List<Outcome> {
  claim settle_nothing(result)

  var outcomes = List<Outcome>()
  for task in @oldest_runs.keys() {
    outcomes.push(@note_lasted(task, first: @oldest_runs[task], last: last_run, timeline))
    outcome.append(edit outcomes, @end_stretches(task, _ => true, timeline, is_shed))
  }

  @oldest_runs = Map()
  outcomes
}

fn Lingering.note_lasted(
  edit self,
  task: TaskId,
  first: Int,
  last: Int,
  timeline: Timeline,
) -> Outcome {
  @resumed.note_lasted(task, first, timeline.now)
  :lasted(lasted_until_now(task, first, last, timeline))
}

fn lasted_until_now(task: TaskId, first: Int, last: Int, timeline: Timeline) -> Lasted {
  Lasted { task, first, last, tick: timeline.now, consistent_since: timeline.consistent_since }
}

// The run that the latest record has switched to, made wait or put to sleep, if it's going on
// unexplained.
pub fn Lingering.reappearance(self, latest: Event) -> Actor? {
  :switch(actor) | :wait(actor, _, _) | :sleep(actor) = latest else return none
  is_lingering = @oldest_runs.get(actor.task.id) == Int(actor.run)
  if is_lingering and @resumed.find(actor.task.id, actor.run) is none { actor } else { none }
}

// Takes up a run that has reappeared, unless a contradiction has come since it began.
pub fn Lingering.resume(edit self, bookmark: Bookmark, timeline: Timeline) {
  if bookmark.start.record < timeline.consistent_since { return }
  @resumed.add(Resumption(bookmark, timeline))
}

// What a run has done since it was taken up again, if it's still being followed.
pub fn Lingering.stretch_so_far(
  self,
  task: TaskId,
  number: RunNumber,
  timeline: Timeline,
) -> List<Step> {
  run = @resumed.find(task, number) else return []
  run.steps(timeline, is_queued: @has_run_before(run.start.actor))
}

pub fn Lingering.end_overlong_stretches(edit self, timeline: Timeline) -> List<Outcome> {
  claim settle_nothing(result)

  var outcomes = List<Outcome>()
  total = timeline.history.total
  while @resumed.overlong_task(timeline.history) is some(task) {
    outcome.append(edit outcomes, @end_stretches(task, it => total > it.limit, timeline))
  }

  outcomes
}

// Lets go of some of a task's resumed runs. If they're shed, their stretches aren't explained.
fn Lingering.end_stretches(
  edit self,
  task: TaskId,
  ends: fn(Resumption) -> Bool,
  timeline: Timeline,
  is_shed: Bool = false,
) -> List<Outcome> {
  claim settle_nothing(result) and result.all(it => it is :resumed(_))

  var outcomes = List<Outcome>()
  for run in @resumed.remove_where(task, ends) {
    is_queued = @has_run_before(run.start.actor)
    outcomes.push(:resumed(if is_shed { run.shed(timeline) } else { run.end(timeline, is_queued) }))
  }

  outcomes
}
