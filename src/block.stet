// The ticks of some of a task's runs, added up by cause.
import shared_state { Table, Visitor }
import ./charge { Charge, Meanwhile, Cause }
import ./fifo { Fifo }
import ./run { Account, Step, Summary, inverted_ticks, unknown_ticks }
import ./records { Tick }

const max_causes = 1000

// Runs overlap, so their ticks can add up to more than an Int holds.
pub data Ticks { all: i128 = 0, queued: i128 = 0, inverted: i128 = 0 }

fn Ticks.add(edit self, more: Ticks) {
  @all += more.all
  @queued += more.queued
  @inverted += more.inverted
}

pub data Line {
  cause: Cause,
  ticks: Ticks = Ticks {},
  splits: Map<Meanwhile, i128> = Map(),
  runs: Int = 0,
  enough_for: Int = 0,      // the late runs that would have been on time without it
  latest_run: Int = 0,      // the number of the last run that had it
  in_latest_run: i128 = 0,  // and how many of that run's ticks
}

fn Line.add(edit self, run: Summary, meanwhile: Meanwhile?, more: Ticks) {
  @ticks.add(more)
  if meanwhile is some(it) { @splits.get_or_insert(it, 0) += more.all }
  if @latest_run != run.start.actor.run {
    @runs += 1
    @latest_run = run.start.actor.run
    @in_latest_run = 0
  }

  before = @in_latest_run
  @in_latest_run += more.all
  if run.verdict() is :late and before < run.overdue() <= @in_latest_run { @enough_for += 1 }
}

pub type Block {
  pub readonly late: Int = 0,
  pub readonly overdue: Int = 0,  // open and incomplete runs that have missed their deadlines
  pub readonly followed: i128 = 0,
  pub readonly lines: Fifo<Line> = Fifo(),  // in the order that their causes came
  places: Table<Cause, Int> = Table(),
  pub readonly other: Ticks = Ticks {},  // those of the causes that came too late to fit
}
  // **Adding up.** Its lines and its other causes have all the ticks that its runs were followed
  // for.
  claim @lines.items.sum(line => line.ticks.all) + @other.all == @followed

  // **Causes.** Each has one line at most, and none goes without until the block is full.
  claim every place, line in @lines.items { @places.get(line.cause) == place }
  claim every cause: Cause {
    if @places.get(cause) is some(place) { @lines.items.get(place)?.cause == cause }
  }

  claim @other.all == 0 or @lines.items.size >= 1000

pub spec fn Block.inverted(self) -> Int {
  @lines.items.sum(line => line.ticks.inverted) + @other.inverted
}

// Whether it has just one run's ticks and inverted ticks more than before.
pub spec fn Block.has_added(self, before: Block, run: Summary) -> Bool {
  @followed == before.followed + run.working + run.interrupted + run.blocked
    and @inverted() == before.inverted() + run.inverted
}

pub fn Block.new() -> Block { Block {} }

pub fn Block.visit_tables(edit self, edit visitor: Visitor) {
  @lines.visit(edit visitor)
  @places.visit(edit visitor)
}

pub fn Block.add(edit self, run: Account) {
  claim @has_added(old self, run.summary)

  summary = run.summary
  if summary.verdict() is :late {
    @late += 1
  } else if summary.has_missed_deadline() {
    @overdue += 1
  }

  // The queued ticks that no earlier run explains are left as they're told.
  var left: Tick = run.steps.sum(step => queued_ticks(step))
  spec queued = left
  if run.inherited is some(shares) {
    for share in shares {
      invariant @followed + left == old @followed + queued and @inverted() == (old self).inverted()

      @add_ticks(summary, share.charge, Ticks { all: share.ticks, queued: share.ticks })
      left -= share.ticks
    }
  }

  if left > 0 {
    @add_ticks(summary, Charge { cause: :queued }, Ticks { all: left, queued: left })
  }

  for at, step in run.steps.value {
    invariant @followed
        - old @followed
        - queued
        + run.steps.value[..at].sum(it => queued_ticks(it))
        + run.steps.value[..at].sum(it => unknown_ticks(it))
      == if at == 0 { 0 } else { run.steps[at - 1].to - summary.start.tick }
    invariant @inverted()
      == (old self).inverted()
        + run.steps.value[..at].sum(it => inverted_ticks(it, summary.start.actor.task))

    if step.activity is :queued { continue }
    charged = charge.of(step.activity) else continue
    length = step.to - step.from
    is_inverted = step.activity.culprit(summary.start.actor.task) is not none
    @add_ticks(summary, charged, Ticks {
      all: length,
      inverted: if is_inverted { length } else { 0 },
    })
  }
}

fn queued_ticks(step: Step) -> Int {
  if step.activity is :queued { step.to - step.from } else { 0 }
}

fn Block.add_ticks(edit self, run: Summary, charged: Charge, ticks: Ticks) {
  claim @followed == old @followed + ticks.all
  claim @inverted() == (old self).inverted() + ticks.inverted

  if @place_for(charged.cause) is some(place) {
    @lines.update(place, line => line.add(run, charged.meanwhile, ticks))
  } else {
    @other.add(ticks)
  }

  @followed += ticks.all
}

// Finds a cause's line, or else begins one if there's room.
fn Block.place_for(edit self, cause: Cause) -> Int? {
  if @places.get(cause) is some(place) { return place }
  place = @lines.size()
  if place >= max_causes { return none }
  @places.put(cause, place)
  @lines.push_back(Line { cause })
  place
}
