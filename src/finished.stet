// The runs that have finished. A task may go on for a moment under a finished run's number, and
// what it does then is outside any run, just as what it does in run 0 is.
import ./records { Actor, Event, RunNumber, TaskId }

// A scene has this number for run 0 and for every finished run.
pub const outside_runs: RunNumber = 0

pub type FinishedRuns { latest_runs: Map<TaskId, RunNumber> = Map() }

// Whether it has just the runs that it had before, and any that an event finishes.
pub spec fn FinishedRuns.follows(self, before: FinishedRuns, event: Event) -> Bool {
  every task: TaskId {
    named = if event is :finish(actor) and actor.task.id == task { actor.run } else { 0 }
    @latest(task) == max(before.latest(task), named)
  }
}

pub fn FinishedRuns.new() -> FinishedRuns { FinishedRuns {} }

// The highest of a task's run numbers that a `finish` has named.
pub fn FinishedRuns.latest(self, task: TaskId) -> RunNumber { @latest_runs.get(task) else 0 }

// Whether the actor is in run 0 or in a finished run. A task finishes its runs in order.
pub fn FinishedRuns.is_outside_runs(self, actor: Actor) -> Bool {
  actor.run <= @latest(actor.task.id)
}

// The actor as a scene has it.
pub fn FinishedRuns.renumber(self, actor: Actor) -> Actor {
  if @is_outside_runs(actor) { Actor { ..actor, run: outside_runs } } else { actor }
}

pub fn FinishedRuns.add(edit self, actor: Actor) {
  if not @is_outside_runs(actor) { @latest_runs[actor.task.id] = actor.run }
}
