// Adds up each task's misses by cause as they become final, since `misses` doesn't keep them all.
import shared_state { Table, Visitor }
import ./block { Block }
import ./records { TaskId }
import ./run { Account }

pub type Causes { blocks: Table<TaskId, Block> = Table() }

pub fn Causes.new() -> Causes { Causes {} }

pub fn Causes.visit_tables(edit self, edit visitor: Visitor) {
  @blocks.visit_with_rows(edit visitor, Block.visit_tables)
}

// Call this once for each of a task's runs, in order.
pub fn Causes.add(edit self, run: Account) {
  if run.summary.has_missed_deadline() {
    @blocks.get_or_insert(run.summary.start.actor.task.id, Block()).add(run)
  }
}

// A task has a block once it has a miss.
pub fn Causes.block(self, task: TaskId) -> Block? { @blocks.get(task) }
