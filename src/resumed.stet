// The runs that a loss cut off, and that are being followed again.
import ./history { History }
import ./outcome { Stretch }
import ./records { RunNumber, TaskId, Tick }
import ./run { Run, Start, Step }
import ./timeline { Timeline }

// How far a run has been explained, and how many entries of history its stretches have taken.
pub data Bookmark { start: Start, explained_until: Tick, entries_used: Size }

// A run that's being followed, from the `switch`, `wait` or `sleep` at which it was taken up.
pub data Resumption {
  start: Start,        // Its tick is the first that's still to be explained.
  position: Int,       // where the history ended then
  queued_until: Tick,  // An earlier run lasted until then, at least.
  limit: Int,          // It has outlasted the history once the history's total is above this.
}

pub fn Resumption.new(bookmark: Bookmark, timeline: Timeline) -> Resumption {
  history = timeline.history
  Resumption {
    start: Start { ..bookmark.start, tick: max(timeline.now, bookmark.explained_until) },
    position: history.end(),
    queued_until: timeline.now,
    limit: history.total + history.max_weight - bookmark.entries_used,
  }
}

pub fn Resumption.number(self) -> RunNumber { @start.actor.run }

// What it did up to now. If it `is_queued` now, it has been all along.
pub fn Resumption.steps(self, timeline: Timeline, is_queued: Bool) -> List<Step> {
  var run = Run(@start)
  queued_until = if is_queued { timeline.now } else { @queued_until }

  // The ticks may have gone back in the loss, and those that were explained before it stay so.
  if queued_until > @start.tick { run.extend(queued_until, :queued) }
  timeline.history.replay(@position, edit run)
  run.steps
}

pub fn Resumption.end(self, timeline: Timeline, is_queued: Bool) -> Stretch {
  spare = @limit - timeline.history.total
  Stretch {
    actor: @start.actor,
    era: timeline.era,
    steps: @steps(timeline, is_queued),
    resumability: if spare < 0 {
      :never_again
    } else {
      :resumable(timeline.history.max_weight - spare)
    },
  }
}

// Ends it without explaining it, for when that would cost too much.
pub fn Resumption.shed(self, timeline: Timeline) -> Stretch {
  Stretch { actor: @start.actor, era: timeline.era, steps: [], resumability: :never_again }
}

// A task has more than one only if its runs act out of order. They're in the order that they were
// taken up, and `limit` is the least of theirs.
data TaskRuns { runs: Frozen<List<Resumption>>, limit: Int }

pub type Resumed { tasks: Map<TaskId, TaskRuns> = Map() }

pub fn Resumed.new() -> Resumed { Resumed {} }

pub fn Resumed.is_empty(self) -> Bool { @tasks.is_empty() }

fn Resumed.runs(self, task: TaskId) -> [Resumption] {
  found = @tasks.get(task) else return []
  found.runs
}

fn Resumed.put(edit self, task: TaskId, take runs: List<Resumption>) {
  if runs.min_by(it => it.limit)?.limit is some(limit) {
    @tasks[task] = TaskRuns { runs: Frozen.of(runs), limit }
  } else {
    _ = @tasks.swap_remove(task)
  }
}

pub fn Resumed.find(self, task: TaskId, number: RunNumber) -> Resumption? {
  @runs(task).last_where(it => it.number() == number)
}

pub fn Resumed.add(edit self, run: Resumption) {
  task = run.start.actor.task.id
  @put(task, @runs(task) + [run])
}

pub fn Resumed.remove_where(
  edit self,
  task: TaskId,
  ends: fn(Resumption) -> Bool,
) -> List<Resumption> {
  removed = @runs(task).filter(it => ends(it))
  if not removed.is_empty() { @put(task, @runs(task).filter(it => not ends(it))) }
  removed
}

// Notes that one of a task's runs has lasted until now, and so the later ones were queued.
pub fn Resumed.note_lasted(edit self, task: TaskId, number: Int, now: Tick) {
  if not @runs(task).any(it => it.number() > number) { return }
  var runs = copy @runs(task)
  for edit run in runs {
    if run.number() > number { run.queued_until = now }
  }

  @put(task, runs)
}

// A task with a run that has outlasted the history.
pub fn Resumed.overlong_task(self, history: History) -> TaskId? {
  for task, it in @tasks {
    if history.total > it.limit { return task }
  }

  none
}

// The first position in the history that any of them needs.
pub fn Resumed.needed_from(self, history: History) -> Int {
  var position = history.end()
  for _, it in @tasks { position = min(position, it.runs[0].position) }
  position
}
