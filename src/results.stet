// The runs of a trace that are no longer open: their counts, and those that are kept to be shown.
import shared_state { Table, Visitor }
import ./journal { Journal }
import ./outcome { Lasted, Outcome }
import ./records { Actor, TaskId }
import ./run { Account, Summary }
import ./schedule { Schedule }
import ./tally { Tally }
import ./watch { Watch, Watched }

const max_watched = 1000  // for each task

// A watched run isn't in the tallies yet, and the journals have it as it was when it was cut off.
pub type Results {
  pub readonly watch: Watch = Watch(),
  tallies: Table<TaskId, Tally> = Table(),
  pub readonly misses: Journal = Journal(),
  pub readonly incomplete: Journal = Journal(),
}
  claim every task: TaskId {
    every watched in @watch.of(task) { watched.number() <= settled_runs(@tallies, @watch, task) }
  }

spec fn stored_tally(tallies: Table<TaskId, Tally>, task: TaskId) -> Tally {
  tallies.get(task) else Tally()
}

spec fn settled_runs(tallies: Table<TaskId, Tally>, watch: Watch, task: TaskId) -> Int {
  stored_tally(tallies, task).run_count() + watch.of(task).size
}

// How many of a task's runs are in its tally, or will be once they're no longer watched.
pub spec fn Results.run_count(self, task: TaskId) -> Int { settled_runs(@tallies, @watch, task) }

// Whether every task has the same complete runs as before, apart from this one if it's complete.
spec fn Results.has_judged(self, before: Results, run: Summary?) -> Bool {
  every task: TaskId {
    stored_tally(@tallies, task).has_judged(
      stored_tally(before.tallies, task),
      if run?.start.actor.task.id == task { run } else { none },
    )
  }
}

pub fn Results.new() -> Results {
  claim every task: TaskId { result.run_count(task) == 0 }

  Results {}
}

pub fn Results.visit_tables(edit self, edit visitor: Visitor) {
  claim every task: TaskId { @run_count(task) == (old self).run_count(task) }

  @misses.visit_tables(edit visitor)
  @incomplete.visit_tables(edit visitor)
  @tallies.visit(edit visitor)
  @watch.visit_tables(edit visitor)
}

pub fn Results.settle_all(edit self, take outcomes: List<Outcome>, schedule: Schedule) {
  proved require every task: TaskId {
    outcome.settle_in_turn(outcomes, task, @run_count(task), schedule.settled(task))
  }

  claim every task: TaskId { @run_count(task) == schedule.settled(task) }

  for at, news in take outcomes {
    invariant every task: TaskId {
      @run_count(task) == (old self).run_count(task) + outcome.run_count((old outcomes)[..at], task)
    }

    @settle(news, schedule)
  }
}

fn Results.settle(edit self, take news: Outcome, schedule: Schedule) {
  proved require every task: TaskId { news.comes_after(task, @run_count(task)) }

  // **Counting.** Each run that's settled is counted once, and nothing else changes a count.
  claim every task: TaskId {
    @run_count(task) == (old self).run_count(task) + (old news).run_count(task)
  }

  claim @has_judged(old self, if old news is :ended(run) { some(run.summary) } else { none })

  match take news {
    :ended(run) => @add_run(Account(run), schedule)
    :lasted(lasted) => @watch.learn(lasted)
    :gone(actor) => @release(actor)
    :unseen(runs) => {
      @tallies.get_or_insert(runs.task, Tally()).add_unseen(runs)
      @incomplete.add(:unseen(runs))
    }
  }
}

fn Results.add_run(edit self, run: Account, schedule: Schedule) {
  spec actor = run.summary.start.actor
  proved require actor.run == @run_count(actor.task.id) + 1
  claim every task: TaskId {
    @run_count(task) == (old self).run_count(task) + if task == actor.task.id { 1 } else { 0 }
  }

  claim @has_judged(old self, run.summary)

  task = run.summary.start.actor.task.id
  if run.summary.ending is :finished { @release(run.summary.start.actor) }
  miss_place: Int? = if run.summary.has_missed_deadline() { @misses.add(:run(run)) } else { none }
  :incomplete(cause) = run.summary.ending else return count(edit @tallies, run)
  incomplete_place = @incomplete.add(:run(run))
  if cause is :overload { return count(edit @tallies, run) }

  @watch.add(Watched { run, incomplete_place, miss_place })
  if @watch.size(task) > max_watched { @conclude_oldest(task, schedule.ongoing(task)) }
}

// Stops watching a run that has finished, and its task's earlier runs, which finished before it.
fn Results.release(edit self, finished: Actor) {
  claim every task: TaskId { @run_count(task) == (old self).run_count(task) }
  claim @has_judged(old self, none)

  while @watch.oldest_run(finished.task.id) is some(oldest) and oldest <= finished.run {
    @conclude_oldest(finished.task.id, ongoing: none)
  }
}

// Stops watching the task that has most runs. Stopping for every task could cost too much at once.
pub fn Results.shed(edit self) {
  claim every task: TaskId { @run_count(task) == (old self).run_count(task) }
  claim @has_judged(old self, none)

  busiest = @watch.busiest_task() else return
  while @watch.size(busiest) > 0 { @conclude_oldest(busiest, ongoing: none) }
}

// Stops watching a task's oldest run, and records the last word on it.
fn Results.conclude_oldest(edit self, task: TaskId, ongoing: Lasted?) {
  claim every any_task: TaskId { @run_count(any_task) == (old self).run_count(any_task) }
  claim @has_judged(old self, none)

  watched = @watch.remove_oldest(task).told(ongoing)
  count(edit @tallies, watched.run)
  watched.update_misses(edit @misses)
  watched.update_incomplete(edit @incomplete)
}

fn count(edit tallies: Table<TaskId, Tally>, run: Account) {
  tallies.get_or_insert(run.summary.start.actor.task.id, Tally()).add(run)
}

// A task's counts, with its watched runs as they would be if they were told what's `ongoing`.
pub fn Results.tally(self, task: TaskId, ongoing: Lasted?) -> Tally {
  claim result.run_count() == @run_count(task)
  claim result.has_judged(stored_tally(@tallies, task), none)

  var tally = @tallies.get(task) else Tally()
  for watched in @watch.runs(task, ongoing) { tally.add(watched.run) }
  tally
}
