// The ticks of some of a task's runs, added up by cause.
import shared_state { Table, Visitor }
import ./charge { Charge, Meanwhile, TickCause }
import ./fifo { Fifo }
import ./run { Account, Summary }
import ./records { Tick }

const max_causes = 1000

// Runs overlap, so their ticks can add up to more than an Int holds.
pub data Ticks { all: i128 = 0, queued: i128 = 0, inverted: i128 = 0 }

fn Ticks.add(edit self, more: Ticks) {
  @all += more.all
  @queued += more.queued
  @inverted += more.inverted
}

pub data Line {
  cause: TickCause,
  ticks: Ticks = Ticks {},
  splits: Map<Meanwhile, i128> = Map(),
  runs: Int = 0,
  enough_for: Int = 0,      // the late runs that would have been on time without it
  latest_run: Int = 0,      // the number of the last run that had it
  in_latest_run: i128 = 0,  // and how many of that run's ticks
}

fn Line.add(edit self, run: Summary, meanwhile: Meanwhile?, more: Ticks) {
  @ticks.add(more)
  if meanwhile is some(it) { @splits.get_or_insert(it, 0) += more.all }
  if @latest_run != run.start.actor.run {
    @runs += 1
    @latest_run = run.start.actor.run
    @in_latest_run = 0
  }

  before = @in_latest_run
  @in_latest_run += more.all
  if run.verdict() is :late and before < run.overdue() <= @in_latest_run { @enough_for += 1 }
}

pub type Block {
  pub readonly late: Int = 0,
  pub readonly overdue: Int = 0,  // open and incomplete runs that have missed their deadlines
  pub readonly followed: i128 = 0,
  pub readonly lines: Fifo<Line> = Fifo(),  // in the order that their causes came
  places: Table<TickCause, Int> = Table(),
  pub readonly other: Ticks = Ticks {},  // those of the causes that came too late to fit
}

pub fn Block.new() -> Block { Block {} }

pub fn Block.visit_tables(edit self, edit visitor: Visitor) {
  @lines.visit(edit visitor)
  @places.visit(edit visitor)
}

pub fn Block.add(edit self, run: Account) {
  summary = run.summary
  if summary.verdict() is :late {
    @late += 1
  } else if summary.has_missed_deadline() {
    @overdue += 1
  }

  @followed += summary.followed()

  // The queued ticks that no earlier run explains are left as they're told.
  var left: Tick =
    run.steps.sum(step => if step.activity is :queued { step.to - step.from } else { 0 })
  if run.inherited is some(shares) {
    for share in shares {
      @add_ticks(summary, share.charge, Ticks { all: share.ticks, queued: share.ticks })
      left -= share.ticks
    }
  }

  if left > 0 {
    @add_ticks(summary, Charge { cause: :queued }, Ticks { all: left, queued: left })
  }

  for step in run.steps {
    if step.activity is :queued { continue }
    charged = charge.of(step.activity) else continue
    length = step.to - step.from
    is_inverted = step.activity.culprit(summary.start.actor.task) is not none
    @add_ticks(summary, charged, Ticks {
      all: length,
      inverted: if is_inverted { length } else { 0 },
    })
  }
}

fn Block.add_ticks(edit self, run: Summary, charged: Charge, ticks: Ticks) {
  place = @place_for(charged.cause) else return @other.add(ticks)
  @lines.update(place, line => line.add(run, charged.meanwhile, ticks))
}

// Finds a cause's line, or else begins one if there's room.
fn Block.place_for(edit self, cause: TickCause) -> Int? {
  if @places.get(cause) is some(place) { return place }
  place = @lines.size()
  if place >= max_causes { return none }
  @places.put(cause, place)
  @lines.push_back(Line { cause })
  place
}
