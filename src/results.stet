// The runs of a trace that are no longer open: their counts, and those that are kept to be shown.
import shared_state { Table, Visitor }
import ./causes { Causes }
import ./journal { Journal, id_of }
import ./outcome { Lasted, Outcome }
import ./records { Actor, TaskId }
import ./revised { Filing }
import ./run { Account, Summary }
import ./schedule { Schedule }
import ./tally { Tally }
import ./watch { Watch }
import ./watched { Watched }

const max_watched = 1000  // for each task

// A watched run isn't in the tallies or the causes yet, and the journals have it as it was when it
// was cut off.
pub type Results {
  pub readonly watch: Watch = Watch(),
  tallies: Table<TaskId, Tally> = Table(),
  pub readonly causes: Causes = Causes(),
  pub readonly misses: Journal = Journal(),
  pub readonly incomplete: Journal = Journal(),
}
  claim every task: TaskId {
    every watched in @watch.of(task) {
      watched.number() <= settled_runs(@tallies, @watch, task)
        and watched.filing.fits(watched.until_cutoff, @misses, @incomplete)
    }
  }

  // **Listing.** No run is listed twice, and none among the misses unless it passed its deadline.
  claim @misses.has_no_repeats() and @misses.has_only_misses() and @incomplete.has_no_repeats()
  claim every id in @misses.listed { id.number <= settled_runs(@tallies, @watch, id.task) }
  claim every id in @incomplete.listed { id.number <= settled_runs(@tallies, @watch, id.task) }

  // No miss is counted without being listed.
  claim every task: TaskId {
    @misses.run_count(task)
      == stored_tally(@tallies, task).miss_count()
        + @watch.of(task).count(it => it.filing.miss_place is not none)
  }

spec fn stored_tally(tallies: Table<TaskId, Tally>, task: TaskId) -> Tally {
  tallies.get(task) else Tally()
}

spec fn settled_runs(tallies: Table<TaskId, Tally>, watch: Watch, task: TaskId) -> Int {
  stored_tally(tallies, task).run_count() + watch.of(task).size
}

// How many of a task's runs are in its tally, or will be once they're no longer watched.
pub spec fn Results.run_count(self, task: TaskId) -> Int { settled_runs(@tallies, @watch, task) }

// How many of those are known to have passed their deadlines, given what's `ongoing`.
pub spec fn Results.miss_count(self, task: TaskId, ongoing: Lasted?) -> Int {
  stored_tally(@tallies, task).miss_count() + @watch.miss_count(task, @watch.of(task).size, ongoing)
}

// Whether every task has the same complete runs as before, apart from this one if it's complete.
spec fn Results.has_judged(self, before: Results, run: Summary?) -> Bool {
  every task: TaskId {
    stored_tally(@tallies, task).has_judged(
      stored_tally(before.tallies, task),
      if run?.start.actor.task.id == task { run } else { none },
    )
  }
}

pub fn Results.new() -> Results {
  claim every task: TaskId { result.run_count(task) == 0 }

  Results {}
}

pub fn Results.visit_tables(edit self, edit visitor: Visitor) {
  claim every task: TaskId { @run_count(task) == (old self).run_count(task) }

  @misses.visit_tables(edit visitor)
  @incomplete.visit_tables(edit visitor)
  @tallies.visit(edit visitor)
  @causes.visit_tables(edit visitor)
  @watch.visit_tables(edit visitor)
}

pub fn Results.settle_all(edit self, take outcomes: List<Outcome>, schedule: Schedule) {
  proved require every task: TaskId {
    outcome.settle_in_turn(outcomes, task, @run_count(task), schedule.settled(task))
  }

  claim every task: TaskId { @run_count(task) == schedule.settled(task) }

  for at, it in take outcomes {
    invariant every task: TaskId {
      @run_count(task) == (old self).run_count(task) + outcome.run_count((old outcomes)[..at], task)
    }

    @settle(it, schedule)
  }
}

fn Results.settle(edit self, take outcome: Outcome, schedule: Schedule) {
  proved require every task: TaskId { outcome.comes_after(task, @run_count(task)) }

  // **Counting.** Each run that's settled is counted once, and nothing else changes a count.
  claim every task: TaskId {
    @run_count(task) == (old self).run_count(task) + (old outcome).run_count(task)
  }

  claim @has_judged(old self, if old outcome is :ended(run) { some(run.summary) } else { none })

  match take outcome {
    :ended(run) => @add_run(Account(run), schedule)
    :lasted(lasted) => @watch.gather_news(lasted)
    :resumed(stretch) => @watch.add_stretch(stretch)
    :gone(actor) => @release(actor, schedule)
    :unseen(runs) => {
      @tallies.get_or_insert(runs.task, Tally()).add_unseen(runs)
      @incomplete.add(:unseen(runs))
    }
  }
}

fn Results.add_run(edit self, take run: Account, schedule: Schedule) {
  spec actor = (old run).summary.start.actor
  proved require @is_next(run)
  claim every task: TaskId {
    @run_count(task) == (old self).run_count(task) + if task == actor.task.id { 1 } else { 0 }
  }

  claim @has_judged(old self, (old run).summary)

  task = run.summary.start.actor.task.id
  if run.summary.ending is :finished { @release(run.summary.start.actor, schedule) }
  if run.summary.ending is :incomplete(reason) and reason is not :overload {
    @begin_watching(run)
    if @watch.size(task) > max_watched { @conclude_oldest(task, schedule) }
  } else {
    @causes.add(edit run, schedule)
    @add_final(run)
  }
}

spec fn Results.is_next(self, run: Account) -> Bool {
  id_of(run).number == @run_count(id_of(run).task) + 1
}

// Whether it has one more run than before, which is listed if it's a miss, and if it's incomplete.
spec fn Results.has_added(self, before: Results, run: Account) -> Bool {
  id = id_of(run)
  is_incomplete = run.summary.ending is :incomplete(_)
  (every task: TaskId {
    @run_count(task) == before.run_count(task) + if task == id.task { 1 } else { 0 }
  })
    and @misses.listed
      == (if run.summary.is_miss() { before.misses.listed + [id] } else { before.misses.listed })
    and @incomplete.listed
      == (if is_incomplete { before.incomplete.listed + [id] } else { before.incomplete.listed })
}

// Adds a run that no later record can change.
fn Results.add_final(edit self, run: Account) {
  proved require @is_next(run)
  claim @has_added(old self, run) and @has_judged(old self, run.summary)

  _ = list_if_missed(edit @misses, run)
  if run.summary.ending is :incomplete(_) { @incomplete.add(:run(run)) }
  count(edit @tallies, run)
}

fn Results.begin_watching(edit self, run: Account) {
  proved require @is_next(run) and run.summary.ending is :incomplete(_)
  claim @has_added(old self, run) and @has_judged(old self, none)

  miss_place = list_if_missed(edit @misses, run)
  incomplete_place = @incomplete.add(:run(run))
  @watch.add(Watched(run, Filing { incomplete_place, miss_place }))
}

fn list_if_missed(edit misses: Journal, run: Account) -> Int? {
  if run.summary.has_missed_deadline() { misses.add(:run(run)) } else { none }
}

// Stops watching a run that has finished, and its task's earlier runs, which finished before it.
fn Results.release(edit self, finished: Actor, schedule: Schedule) {
  claim every task: TaskId { @run_count(task) == (old self).run_count(task) }
  claim @has_judged(old self, none)

  while @watch.oldest_run(finished.task.id) is some(oldest) and oldest <= finished.run {
    @conclude_oldest(finished.task.id, schedule)
  }
}

// Stops watching the task that has most runs. Stopping for every task could cost too much at once.
// Returns false if no run is watched.
pub fn Results.shed(edit self, schedule: Schedule) -> Bool {
  claim every task: TaskId { @run_count(task) == (old self).run_count(task) }
  claim @has_judged(old self, none)

  busiest = @watch.busiest_task() else return false
  while @watch.size(busiest) > 0 { @conclude_oldest(busiest, schedule) }
  true
}

// Stops watching a task's oldest run, and records the last word on it.
fn Results.conclude_oldest(edit self, task: TaskId, schedule: Schedule) {
  claim every any_task: TaskId { @run_count(any_task) == (old self).run_count(any_task) }
  claim @has_judged(old self, none)

  var revised = @watch.remove_oldest(task, schedule)
  @causes.add(edit revised.run, schedule, revised.rewinds)
  count(edit @tallies, revised.run)
  revised.update_misses(edit @misses)
  revised.update_incomplete(edit @incomplete)
}

fn count(edit tallies: Table<TaskId, Tally>, run: Account) {
  spec task = id_of(run).task
  spec before = stored_tally(old tallies, task)
  claim stored_tally(tallies, task).run_count() == before.run_count() + 1
  claim stored_tally(tallies, task).miss_count()
    == before.miss_count() + if run.summary.is_miss() { 1 } else { 0 }
  claim stored_tally(tallies, task).has_judged(before, run.summary)
  claim every other: TaskId {
    other == task or identical(tallies.get(other), (old tallies).get(other))
  }

  tallies.get_or_insert(run.summary.start.actor.task.id, Tally()).add(run)
}

// A task's counts, with its watched runs brought up to date.
pub fn Results.tally(self, task: TaskId, schedule: Schedule) -> Tally {
  claim result.run_count() == @run_count(task)
  claim result.miss_count() == @miss_count(task, schedule.ongoing(task))
  claim result.has_judged(stored_tally(@tallies, task), none)

  var tally = @tallies.get(task) else Tally()
  for revised in @watch.all_revised(task, schedule) { tally.add(revised.run) }
  tally
}

// The misses, with the watched runs brought up to date.
pub fn Results.all_misses(self, schedule: Schedule) -> Journal {
  claim result.has_no_repeats() and result.has_only_misses()
  claim every task: TaskId {
    result.run_count(task) == @miss_count(task, schedule.ongoing(task))
  }

  var misses = @misses.brief_copy()
  for next in 0..Int(TaskId.max_value()) + 1 {
    invariant every task: TaskId {
      if task < next {
        misses.run_count(task) == @miss_count(task, schedule.ongoing(task))
      } else {
        @has_filed(task, misses)
      }
    }

    @list_misses(u8(next), schedule, edit misses)
  }

  misses
}

// Whether a copy of the misses has a task's runs just as the original does.
spec fn Results.has_filed(self, task: TaskId, misses: Journal) -> Bool {
  misses.run_count(task) == @misses.run_count(task) and every watched in @watch.of(task) {
    watched.filing.fits_misses(watched.until_cutoff, misses)
  }
}

fn Results.list_misses(self, task: TaskId, schedule: Schedule, edit misses: Journal) {
  spec ongoing = schedule.ongoing(task)
  proved require misses.has_no_repeats() and misses.has_only_misses() and @has_filed(task, misses)
  claim misses.has_no_repeats() and misses.has_only_misses()
  claim misses.run_count(task) == @miss_count(task, ongoing)
  claim every other: TaskId {
    other == task
      or (misses.run_count(other) == (old misses).run_count(other)
        and (not @has_filed(other, old misses) or @has_filed(other, misses)))
  }

  runs = @watch.all_revised(task, schedule)
  for at, revised in runs {
    invariant misses.has_no_repeats() and misses.has_only_misses()
    invariant every i in at..runs.size { runs[i].filing.fits_misses(runs[i].run, misses) }
    invariant misses.run_count(task)
      == stored_tally(@tallies, task).miss_count()
        + @watch.miss_count(task, at, ongoing)
        + @watch.of(task)[at..].count(it => it.filing.miss_place is not none)
    invariant every other: TaskId {
      other == task
        or (misses.run_count(other) == (old misses).run_count(other)
          and (not @has_filed(other, old misses) or @has_filed(other, misses)))
    }

    revised.update_misses(edit misses)
  }
}

pub fn Results.all_incomplete(self, schedule: Schedule) -> Journal {
  claim result.listed == @incomplete.listed

  var incomplete = @incomplete.brief_copy()
  for task in schedule.tasks() {
    for revised in @watch.all_revised(task, schedule) { revised.update_incomplete(edit incomplete) }
  }

  incomplete
}
