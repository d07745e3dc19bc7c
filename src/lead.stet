// What a task's earlier runs were doing, for the later ones that were queued behind them.
//
// A thousand runs can be queued through the same long sequence, so it isn't read again for each.
// Its totals are kept for a window of ticks, which slides from one run's queued ticks to the
// next's.
import shared_state { Queue, Visitor }
import ./charge { Charge, Share }
import ./records { Tick }
import ./run { Account, Rewind, Step }

// Some ticks within one era. Ticks go back only between eras, so `(era, tick)` never does.
data Period { era: Int, from: Tick, to: Tick }

// A run's steps, of which only those in the period count.
data Part { period: Period, steps: Frozen<List<Step>> }

pub type Lead {
  max_steps: Size = 1_000_000,   // in the parts, which bounds its memory
  max_charges: Size = 10_000,    // in the totals, which bounds what each run costs
  parts: Queue<Part> = Queue(),  // in order, with no overlap
  step_count: Int = 0,
  window: Period = Period { era: 0, from: 0, to: 0 },
  totals: Map<Charge, Tick> = Map(),  // of the parts within the window
}

pub fn Lead.new() -> Lead { Lead {} }

pub fn Lead.visit_tables(edit self, edit visitor: Visitor) { @parts.visit(edit visitor) }

// Takes a task's next run, and returns what the earlier ones were doing while it was queued.
pub fn Lead.pass(edit self, run: Account, rewinds: [Rewind]) -> List<Share> {
  var shares = List<Share>()
  periods = periods_of(run, rewinds)
  for period in periods {
    for step in steps_in(run.steps, period) {
      if step.activity is not :queued { continue }
      @slide_to(period.clip(step.from, step.to))
      for charge, ticks in @totals { shares.push(Share { charge, ticks }) }
    }
  }

  // No later run began before this one did.
  start = run.summary.start
  while @parts.first() is some(oldest) and oldest.period.ends_by(start.era, start.tick) {
    @drop_oldest()
  }

  for period in periods { @append(period, run.steps) }
  shares
}

fn Period.ends_by(self, era: Int, tick: Tick) -> Bool { (@era, @to) <= (era, tick) }

// The result may be empty, and may then end before it begins.
fn Period.clip(self, from: Tick, to: Tick) -> Period {
  Period { era: @era, from: max(@from, from), to: min(@to, to) }
}

fn Period.is_empty(self) -> Bool { @from >= @to }

fn periods_of(run: Account, rewinds: [Rewind]) -> List<Period> {
  var periods = List<Period>(), era = run.summary.start.era, from = run.summary.start.tick
  for rewind in rewinds {
    periods.push(Period { era, from, to: rewind.from })
    era = rewind.era
    from = rewind.from
  }

  periods.push(Period { era, from, to: run.summary.until })
  periods
}

fn steps_in(steps: [Step], period: Period) -> [Step] {
  if period.is_empty() { return [] }
  first = steps.partition_point(step => step.to <= period.from)
  steps[first..steps.partition_point(step => step.from < period.to)]
}

// A run was queued for as long as an earlier one lasted, so it has nothing to add about those
// ticks.
fn Lead.append(edit self, period: Period, steps: Frozen<List<Step>>) {
  var rest = period
  if @parts.get(@parts.size() - 1)?.period is some(last) {
    if period.ends_by(last.era, last.to) { return }
    if last.era == period.era { rest.from = max(period.from, last.to) }
  }

  if steps_in(steps, rest).all(step => step.activity is :queued | :unknown) { return }
  @step_count += steps.size
  @parts.push_back(Part { period: rest, steps })
  while @step_count > @max_steps and @parts.size() > 1 { @drop_oldest() }
}

fn Lead.drop_oldest(edit self) {
  oldest = part_at(@parts, 0).period
  @step_count -= part_at(@parts, 0).steps.size
  if oldest.era == @window.era { @subtract(@window.clip(oldest.from, oldest.to)) }
  @parts.pop_front()
}

// The window ends with the last step that it takes in, since a later part may fill the rest.
fn Lead.slide_to(edit self, wanted: Period) {
  if wanted.era == @window.era and @window.from <= wanted.from < @window.to <= wanted.to {
    @subtract(Period { ..@window, to: wanted.from })
    @window.from = wanted.from
  } else {
    @totals.clear()
    @window = Period { ..wanted, to: wanted.from }
  }

  @totals.retain((_, ticks) => ticks > 0)
  each_share(@parts, Period { ..wanted, from: @window.to }, (share, until) => {
    if @totals.size >= @max_charges and not @totals.has(share.charge) { return false }
    @totals.get_or_insert(share.charge, 0) += share.ticks
    @window.to = until
    true
  })
}

fn Lead.subtract(edit self, period: Period) {
  each_share(@parts, period, (share, _) => {
    @totals[share.charge] -= share.ticks
    true
  })
}

// Visits what the runs were doing in a period, with the tick at which each share ends, until
// `visit` returns false. A run that was queued itself, or whose ticks are unknown, explains
// nothing.
fn each_share(parts: Queue<Part>, period: Period, visit: fn(Share, Tick) -> Bool) {
  for place in first_after(parts, period.era, period.from)..parts.size() {
    part = part_at(parts, place)
    if period.ends_by(part.period.era, part.period.from) { return }
    within = period.clip(part.period.from, part.period.to)
    for step in steps_in(part.steps, within) {
      if step.activity is :queued { continue }
      charged = charge.of(step.activity) else continue
      ticks = within.clip(step.from, step.to)
      if not visit(Share { charge: charged, ticks: ticks.to - ticks.from }, ticks.to) { return }
    }
  }
}

// The place of the first part that ends after a tick.
fn first_after(parts: Queue<Part>, era: Int, tick: Tick) -> Int {
  var low = 0, high = Int(parts.size())
  while low < high {
    middle = (low + high) / 2
    if part_at(parts, middle).period.ends_by(era, tick) { low = middle + 1 } else { high = middle }
  }

  low
}

fn part_at(parts: Queue<Part>, place: Int) -> read Part {
  parts.get(place) else panic("the place is in the queue")
}
