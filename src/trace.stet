// All that's known of one trace, which is one boot or test of one bench.
import shared_state { Table, Visitor }
import ./records { Batch, TaskId }
import ./schedule { Outcome, Schedule }
import ./sequencer { Sequencer }
import ./tally { Tally }

pub type Trace {
  pub readonly sequencer: Sequencer = Sequencer(),
  pub readonly schedule: Schedule = Schedule(),
  tallies: Table<TaskId, Tally> = Table(),
}

pub fn Trace.new() -> Trace { Trace {} }

pub fn Trace.visit_tables(edit self, edit visitor: Visitor) {
  @schedule.visit_tables(edit visitor)
  @tallies.visit(edit visitor)
}

pub fn Trace.receive(edit self, take batch: Batch, now: MonotonicTime) {
  @sequencer.push(batch, now)
  @catch_up(now)
}

// Takes in the records that have nothing left to wait for.
pub fn Trace.catch_up(edit self, now: MonotonicTime) {
  while @sequencer.pop(now) is some(stretch) {
    for i, record in stretch.records {
      outcomes = @schedule.apply(stretch.first + i, record)
      for outcome in take outcomes { @settle(outcome) }
    }
  }
}

fn Trace.settle(edit self, take outcome: Outcome) {
  match take outcome {
    :ended(ended) => {
      run = Frozen.of(ended)
      @tallies.get_or_insert(run.summary.start.actor.task.id, Tally()).add(run)
    }
    :unseen(runs) => @tallies.get_or_insert(runs.task, Tally()).add_unseen(runs)
  }
}

pub fn Trace.tally(self, task: TaskId) -> Tally { @tallies.get(task) else Tally() }
