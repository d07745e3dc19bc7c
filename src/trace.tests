// Compares what the collector rebuilds with what the machine really did.
import random
import ./activity { Activity }
import ./bench
import ./machine { TrueRun, TrueTick }
import ./records { Actor, Event, Task }
import ./run { Run, Summary }

fn as_tick(what: Activity, summary: Summary) -> TrueTick {
  is_inverted = what.culprit(summary.start.actor.task) is not none
  match what {
    :working => TrueTick { kind: :working, is_inverted }
    :queued | :interrupted(_) => TrueTick { kind: :interrupted, is_inverted }
    :blocked(by) => {
      chain = by.links.map(link => (Int(link.lock), Int(link.holder.id)))
      TrueTick { kind: :blocked, chain, is_inverted }
    }
  }
}

fn expect_true_account(run: Run, truth: TrueRun, lost: Set<Int>) {
  is_after_loss = lost.any(number => number < truth.ready_record)
  for step in run.steps {
    told = as_tick(step.activity, run.summary)
    for tick in step.from..step.to {
      actual = truth.ticks[tick - run.summary.start.tick]
      if not is_after_loss { expect told == actual }

      // A loss may hide an inversion, but a complete run is never given one that it didn't have.
      if run.summary.ending is :finished and told.is_inverted { expect actual.is_inverted }

      // After a loss a chain may be cut short, but then it says so.
      may_go_on = step.activity is :blocked(by) and by.end is :unheard(_)
      expect told.kind == actual.kind
      expect told.chain[..]
        == actual.chain.first_items(if may_go_on { told.chain.size } else { 99 })
    }
  }

  if run.summary.ending is :finished {
    expect run.summary.response() == truth.ticks.size
    expect run.summary.interrupted == truth.ticks.count(tick => tick.kind is :interrupted)
    if not is_after_loss {
      expect run.summary.inverted == truth.ticks.count(tick => tick.is_inverted)
    }
  }
}

test "every tick is told as it happened, and just the runs that overlap no loss are complete" (
  seed: u64,
) {
  var rng = random.new(seed), rebuilt = Schedule(max_history: 10_000), told = List<Run>()
  computer = machine.play(edit rng, moves: 600)
  lost = computer.choose_losses(edit rng, most: 3)
  for number, record in computer.records {
    if lost.has(number) { continue }
    for outcome in rebuilt.apply(number, record) {
      if outcome is :ended(run) { told.push(run) }
    }
  }

  for task in rebuilt.tasks() {
    for place in 0..rebuilt.open_runs(task).size { told.push(rebuilt.explain_open(task, place)) }
  }

  expect rebuilt.contradictions == 0
  for truth in computer.runs {
    accounts = told.filter(run => run.summary.is_named(u8(truth.task), truth.number))
    expect accounts.size == if lost.has(truth.ready_record) { 0 } else { 1 }
    expect accounts.any(run => run.summary.ending is :finished) == truth.is_complete(lost)
    for run in accounts { expect_true_account(run, truth, lost) }
  }
}

test "the tallies are right, whatever is lost, repeated or out of order" (seed: u64) {
  var rng = random.new(seed), trace = Trace(max_history: 10_000), sent = List<Batch>()
  computer = machine.play(edit rng, moves: 600)
  lost = computer.choose_losses(edit rng, most: 3)
  for first in 0..computer.records.size {
    size = 1 + rng.below(3)
    end = min(first + size, lost.keys().filter(n => n >= first).min() else computer.records.size)
    if end > first {
      sent.push(Batch { trace: 7, first, records: copy computer.records[first..end] })
    }
  }

  rng.shuffle(edit sent)
  now = Clock.monotonic()
  for batch in sent { trace.receive(batch, now) }
  trace.catch_up(now + 1s)

  expect trace.sequencer.lost == lost.size
  for task in 0..machine.task_count {
    runs = computer.runs.filter(run => run.task == task)
    complete = runs.filter(run => run.is_complete(lost))
    tally = trace.tally(u8(task))
    expect tally.on_time == complete.count(run => run.ticks.size <= run.deadline)
    expect tally.late == complete.count(run => run.ticks.size > run.deadline)

    worst = complete.min_by(run => run.deadline - run.ticks.size)
    expect tally.worst?.summary.start.actor.run == worst?.number
    expect tally.worst?.summary.margin() == worst.map(run => run.deadline - run.ticks.size)
    for run in complete.filter(run => run.ticks.size > run.deadline) {
      expect trace.misses.find(u8(task), run.number) is not none
    }

    // Every run is counted, up to the last that any record mentioned.
    var last_mentioned = 0
    for number, record in computer.records {
      if record.event.actor() is some(actor) and actor.task.id == task and not lost.has(number) {
        last_mentioned = max(last_mentioned, Int(actor.run))
      }
    }

    open = trace.schedule.open_runs(u8(task)).size
    expect tally.on_time + tally.late + tally.incomplete + open == last_mentioned
  }
}

test "the machine reaches long chains, deadlocks and both verdicts" {
  var rng = random.new(1)
  runs = machine.play(edit rng, moves: 6000).runs.filter(run => run.finish_record is not none)
  expect runs.any(run => run.ticks.size > run.deadline)
  expect runs.any(run => run.ticks.size <= run.deadline)
  expect runs.any(run => run.ticks.any(tick => tick.chain.size >= 2))
  expect runs.any(run => run.ticks.any(tick => tick.chain.last()?.1 == run.task))
}

type Few = Int where 0 <= it < 3

// Folds a generated event onto a few tasks, runs and locks, so that records refer to each other.
fn crowded(event: Event, task: Few, number: Few, lock: Few) -> Event {
  actor = bench.job([bench.high, bench.medium, bench.low][task], u32(number))
  match event {
    :ready(_, deadline) => :ready(Actor { ..actor, run: actor.run + 1 }, deadline)
    :switch(_) => :switch(actor)
    :acquire(_, _) => :acquire(actor, u16(lock))
    :release(_, _) => :release(actor, u16(lock))
    :wait(_, _, holder) => :wait(actor, u16(lock), Task { ..holder, id: holder.id % 4 })
    :give_up(_) => :give_up(actor)
    :finish(_) => :finish(actor)
    else => event
  }
}

test "records that make no sense never cause a panic" (
  sent: List<(Record, Few, Few, Few, Few)>,
  keeps_time: Bool,
) {
  var trace = Trace(max_history: 4), first = 0
  for (record, task, number, lock, skip) in sent {
    tick = if keeps_time { first } else { record.tick }
    records = [Record { tick, event: crowded(record.event, task, number, lock) }, record]
    size = if keeps_time { 1 } else { 2 }
    trace.receive(Batch { trace: 7, first, records: copy records[..size] }, Clock.monotonic())
    trace.catch_up(Clock.monotonic() + 1s)
    first += size + skip / 2
    for run in 1..4 { _ = trace.find_run(u8(task + 1), u32(run)) }
    _ = (trace.all_misses(), trace.all_incomplete())
  }
}
