// The results of one task's runs that have ended.
import ./run { Account }
import ./schedule { Unseen }

pub type Tally {
  pub readonly on_time: Int = 0,
  pub readonly late: Int = 0,
  pub readonly incomplete: Int = 0,
  pub readonly overdue: Int = 0,   // incomplete runs that had already missed their deadlines
  pub readonly inverted: Int = 0,  // runs that a less urgent task held up
  pub readonly worst: Account? = none,
  pub readonly most_inverted: Account? = none,
}
  claim if @worst is some(run) { run.summary.ending is :finished }

pub fn Tally.new() -> Tally { Tally {} }

spec fn spare_ticks(run: Account) -> Int {
  run.summary.start.tick + run.summary.start.deadline - run.summary.until
}

pub fn Tally.add(edit self, run: Account) {
  require run.summary.ending is not :open
  spec is_complete = run.summary.ending is :finished

  // **Counting.** Each run counts once, and as on time only if it's complete and met its deadline.
  claim @on_time == old @on_time + if is_complete and spare_ticks(run) >= 0 { 1 } else { 0 }
  claim @late == old @late + if is_complete and spare_ticks(run) < 0 { 1 } else { 0 }
  claim @incomplete == old @incomplete + if is_complete { 0 } else { 1 }

  // **The worst run.** It's replaced exactly when a complete run has a smaller margin.
  spec is_worse = not (old @worst is some(worst) and spare_ticks(worst) <= spare_ticks(run))
  claim if is_complete and is_worse { @worst == run } else { @worst == old @worst }

  summary = run.summary
  if summary.inverted > 0 { @inverted += 1 }
  if summary.inverted > (@most_inverted?.summary.inverted else 0) { @most_inverted = run }
  if summary.ending is :incomplete(_) {
    @incomplete += 1
    if summary.has_missed_deadline() { @overdue += 1 }
    return
  }

  if summary.verdict() is :on_time { @on_time += 1 } else { @late += 1 }
  if @worst is some(worst) and worst.summary.margin() <= summary.margin() { return }
  @worst = run
}

pub fn Tally.add_unseen(edit self, runs: Unseen) {
  claim identical(self, Tally { ..old self, incomplete: @incomplete })

  @incomplete += Int(runs.last) - runs.first + 1
}
