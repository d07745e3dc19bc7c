// What the schedule tells the rest of a trace, as records settle its runs.
import ./records { Actor, Event, RecordNumber, RunNumber, TaskId, Tick }
import ./run { Run, Step }

// Runs whose `ready` never came, though a later record shows that they began.
pub data Unseen { task: TaskId, first: RunNumber, last: RunNumber }

// A task's runs from `first` to `last`, or those of them that had begun, lasted up to a tick.
pub data Lasted {
  task: TaskId,
  first: Int,
  last: Int,
  tick: Tick,
  consistent_since: RecordNumber,  // the last contradiction before this was known, or else 0
}

// Whether an incomplete run may be explained again. If so, all its stretches share one history.
pub type Resumability = resumable(entries_used: Size) | never_again

// What a run that a loss had cut off did, from when it was taken up again until it was let go.
pub data Stretch { actor: Actor, era: Int, steps: List<Step>, resumability: Resumability }

pub type Outcome =
  | ended(Run)
  | unseen(Unseen)
  | resumed(Stretch)
  | lasted(Lasted)  // Runs that aren't open have gone on.
  | gone(Actor)     // A run that wasn't open has finished.

// Whether it says that the run which an event finishes is complete.
pub spec fn Outcome.completes(self, event: Event) -> Bool {
  self is :ended(run)
    and run.summary.ending is :finished
    and event is :finish(actor)
    and run.summary.start.actor.task.id == actor.task.id
    and run.summary.start.actor.run == actor.run
}

// Whether each run that they end is incomplete, and is a miss exactly if it's overdue by now.
pub spec fn are_given_up(outcomes: [Outcome], now: Tick) -> Bool {
  every it in outcomes {
    if it is :ended(run) {
      start = run.summary.start
      run.summary.ending is :incomplete(_)
        and run.summary.is_miss() == (now > start.tick + start.deadline)
    }
  }
}

// How many of a task's runs it settles.
pub spec fn Outcome.run_count(self, task: TaskId) -> Int {
  match self {
    :ended(run) if run.summary.start.actor.task.id == task => 1
    :unseen(runs) if runs.task == task => runs.last - runs.first + 1
    else => 0
  }
}

// Whether it takes up a task's runs just after the first `settled` of them, or leaves them alone.
pub spec fn Outcome.comes_after(self, task: TaskId, settled: Int) -> Bool {
  match self {
    :ended(run) if run.summary.start.actor.task.id == task =>
      run.summary.start.actor.run == settled + 1
    :unseen(runs) if runs.task == task => runs.first == settled + 1 and runs.first <= runs.last
    else => true
  }
}

pub spec fn run_count(outcomes: [Outcome], task: TaskId) -> Int {
  outcomes.sum(outcome => outcome.run_count(task))
}

// Whether they settle a task's runs after `from` and up to `to`, once each and in order.
pub spec fn settle_in_turn(outcomes: [Outcome], task: TaskId, from: Int, to: Int) -> Bool {
  opaque
  to == from + run_count(outcomes, task) and every i in 0..outcomes.size {
    outcomes[i].comes_after(task, from + run_count(outcomes[..i], task))
  }
}

// Whether they're all about runs that were settled before.
pub spec fn settle_nothing(outcomes: [Outcome]) -> Bool {
  outcomes.all(it => it is :resumed(_) | :lasted(_) | :gone(_))
    and every task: TaskId, settled: Int { settle_in_turn(outcomes, task, settled, settled) }
}

pub fn append(edit outcomes: List<Outcome>, take more: List<Outcome>) {
  claim outcomes == old outcomes + old more
  claim every task: TaskId, from: Int, middle: Int, to: Int {
    if settle_in_turn(old outcomes, task, from, middle)
        and settle_in_turn(old more, task, middle, to) {
      settle_in_turn(outcomes, task, from, to)
    }
  }

  if not more.is_empty() { outcomes.append(more) }  // Most records have none.
}
