// Adds up each task's misses by cause as they become final, since `misses` doesn't keep them all.
import shared_state { Table, Visitor }
import ./block { Block }
import ./lead { Lead }
import ./records { TaskId }
import ./run { Account, Rewind }
import ./schedule { Schedule }

pub type Causes { blocks: Table<TaskId, Block> = Table(), leads: Table<TaskId, Lead> = Table() }

pub fn Causes.new() -> Causes { Causes {} }

pub fn Causes.visit_tables(edit self, edit visitor: Visitor) {
  @blocks.visit_with_rows(edit visitor, Block.visit_tables)
  @leads.visit_with_rows(edit visitor, Lead.visit_tables)
}

// Gives a run what it inherits from the earlier ones, and counts it if it's a miss. Call this once
// for each of a task's runs, in order. One that has no steps may come out of turn.
pub fn Causes.add(edit self, edit run: Account, schedule: Schedule, rewinds: [Rewind] = []) {
  claim run.summary == old run.summary and run.steps == old run.steps

  // **Misses.** A miss adds its own ticks to its own task's block, and nothing else changes one.
  claim every task: TaskId {
    before = (old @blocks).get(task)
    if task == run.summary.start.actor.task.id and run.summary.is_miss() {
      @blocks.get(task) is some(after) and after.has_added(before else Block(), run.summary)
    } else {
      identical(@blocks.get(task), before)
    }
  }

  task = run.summary.start.actor.task.id

  // A run that hasn't begun yet can't have been queued in any tick that has been told.
  has_follower = run.summary.start.actor.run < schedule.latest_run(task)
  if not run.steps.is_empty() and (has_follower or @leads.has(task)) {
    shares = @leads.get_or_insert(task, Lead()).pass(run, rewinds)
    if not shares.is_empty() { run.inherited = Frozen.of(shares) }
    if not has_follower { @leads.remove(task) }
  }

  if run.summary.has_missed_deadline() { @blocks.get_or_insert(task, Block()).add(run) }
}

// A task has a block once it has a miss.
pub fn Causes.block(self, task: TaskId) -> Block? { @blocks.get(task) }
