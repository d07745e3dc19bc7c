// The results of one task's runs. An open run counts only toward the inversions.
import ./run { Account, Summary }
import ./outcome { Unseen }

pub type Tally {
  pub readonly on_time: Int = 0,
  pub readonly late: Int = 0,
  pub readonly incomplete: Int = 0,
  pub readonly overdue: Int = 0,   // incomplete runs that had already missed their deadlines
  pub readonly inverted: Int = 0,  // runs that a less urgent task held up
  pub readonly worst: Account? = none,
  pub readonly most_inverted: Account? = none,
}
  claim if @worst is some(run) { run.summary.ending is :finished }

  // A task that has a complete run has a worst one, whose margin is negative if any run was late.
  claim @on_time >= 0 and @late >= 0 and (@worst is none) == (@on_time + @late == 0)
  claim (@late > 0) == (@worst is some(run) and spare_ticks(run) < 0)

  // A task that has had an inversion has a run to show for it.
  claim @inverted >= 0 and (@most_inverted is none) == (@inverted == 0)

pub fn Tally.new() -> Tally { Tally {} }

spec fn spare_ticks(run: Account) -> Int {
  run.summary.start.tick + run.summary.start.deadline - run.summary.until
}

pub spec fn Tally.run_count(self) -> Int { @on_time + @late + @incomplete }

pub spec fn Tally.miss_count(self) -> Int { @late + @overdue }

// Whether it has the same complete runs as before, apart from this one if it's complete.
pub spec fn Tally.has_judged(self, before: Tally, run: Summary?) -> Bool {
  worst = @worst?.summary
  if run is some(it) and it.ending is :finished {
    spare = it.start.tick + it.start.deadline - it.until
    is_worse = not (before.worst is some(other) and spare_ticks(other) <= spare)
    @on_time == before.on_time + (if spare >= 0 { 1 } else { 0 })
      and @late == before.late + (if spare < 0 { 1 } else { 0 })
      and worst == if is_worse { run } else { before.worst?.summary }
  } else {
    @on_time == before.on_time and @late == before.late and worst == before.worst?.summary
  }
}

pub fn Tally.add(edit self, run: Account) {
  require run.summary.ending is not :open
  spec is_complete = run.summary.ending is :finished

  // **Counting.** Each run counts once, and as on time only if it's complete and met its deadline.
  claim @on_time == old @on_time + if is_complete and spare_ticks(run) >= 0 { 1 } else { 0 }
  claim @late == old @late + if is_complete and spare_ticks(run) < 0 { 1 } else { 0 }
  claim @incomplete == old @incomplete + if is_complete { 0 } else { 1 }
  claim @overdue == old @overdue + if not is_complete and run.summary.is_miss() { 1 } else { 0 }
  claim @has_counted_inversion(old self, run)

  // **The worst run.** It's replaced exactly when a complete run has a smaller margin.
  spec is_worse = not (old @worst is some(worst) and spare_ticks(worst) <= spare_ticks(run))
  claim if is_complete and is_worse { @worst == run } else { @worst == old @worst }

  @count_inversion(run)
  summary = run.summary
  if summary.ending is :incomplete(_) {
    @incomplete += 1
    if summary.has_missed_deadline() { @overdue += 1 }
    return
  }

  if summary.verdict() is :on_time { @on_time += 1 } else { @late += 1 }
  if @worst is some(worst) and worst.summary.margin() <= summary.margin() { return }
  @worst = run
}

// **The most inverted run.** It's replaced exactly when a run lost more ticks to inversion.
spec fn Tally.has_counted_inversion(self, before: Tally, run: Account) -> Bool {
  most = before.most_inverted?.summary.inverted else 0
  @inverted == before.inverted + (if run.summary.inverted > 0 { 1 } else { 0 })
    and @most_inverted == if run.summary.inverted > most { some(run) } else { before.most_inverted }
}

// Call this in the order of the runs, so that the earliest wins a tie.
pub fn Tally.count_inversion(edit self, run: Account) {
  claim @has_counted_inversion(old self, run)

  if run.summary.inverted > 0 { @inverted += 1 }
  if run.summary.inverted > (@most_inverted?.summary.inverted else 0) { @most_inverted = run }
}

pub fn Tally.add_unseen(edit self, runs: Unseen) {
  claim @incomplete == old @incomplete + runs.last - runs.first + 1
  claim identical(self, Tally { ..old self, incomplete: @incomplete })

  @incomplete += Int(runs.last) - runs.first + 1
}
