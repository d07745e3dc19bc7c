// Compares what the collector rebuilds with what the machine really did.
import random
import ./activity { Activity }
import ./bench
import ./feeding { end_of_wait, feed, feed_singly }
import ./machine { TrueRun, TrueTick }
import ./plain { Heard }
import ./records { Actor, Event, Record, Task }
import ./run { Ending, Run, Summary }

const ample_history = 10_000

fn as_tick(what: Activity, summary: Summary) -> TrueTick {
  is_inverted = what.culprit(summary.start.actor.task) is not none
  match what {
    :working => TrueTick { kind: :working, is_inverted }
    :queued | :interrupted(_) => TrueTick { kind: :interrupted, is_inverted }
    :asleep => TrueTick { kind: :asleep, is_inverted }
    :unknown => TrueTick { kind: :unknown, is_inverted }
    :blocked(by) => {
      chain = by.links.map(link => (Int(link.lock), Int(link.holder.id)))
      TrueTick { kind: :blocked, chain, last_holder_sleeps: by.end is :asleep, is_inverted }
    }
  }
}

fn as_ticks(told: Account) -> List<TrueTick> {
  told.steps.flat_map(
    step => List.filled(step.to - step.from, as_tick(step.activity, told.summary))
  )
}

fn expect_true_account(run: Run, truth: TrueRun, lost: Set<Int>) {
  is_after_loss = lost.any(number => number < truth.ready_record)
  for step in run.steps {
    told = as_tick(step.activity, run.summary)
    for tick in step.from..step.to {
      actual = truth.ticks[tick - run.summary.start.tick]
      if not is_after_loss { expect told == actual }

      // After a loss a chain may be cut short, but then it says so.
      may_go_on = step.activity is :blocked(by) and by.end is :unheard(_)
      expect told.kind == actual.kind
      expect told.chain[..]
        == actual.chain.first_items(if may_go_on { told.chain.size } else { 99 })
      expect may_go_on or told.last_holder_sleeps == actual.last_holder_sleeps

      // A loss may hide an inversion, but a complete run is never given one that it didn't have,
      // unless the loss hid a deadlock or a holder's sleep, when it makes no difference who has the
      // processor.
      if run.summary.ending is :finished and told.is_inverted {
        expect actual.is_inverted or (may_go_on and actual.is_stuck(truth.task))
      }
    }
  }

  if run.summary.ending is :finished {
    expect run.summary.response() == truth.ticks.size
    expect run.summary.interrupted == truth.ticks.count(tick => tick.kind is :interrupted | :asleep)
    if not is_after_loss {
      expect run.summary.inverted == truth.ticks.count(tick => tick.is_inverted)
    }
  }
}

test "every tick is told as it happened, and just the runs that overlap no loss are complete" (
  seed: u64,
) {
  var rng = random.new(seed), rebuilt = Schedule(max_history: ample_history), told = List<Run>()
  computer = machine.play(edit rng, moves: 600)
  lost = computer.choose_losses(edit rng, most: 3)
  for number, record in computer.records {
    if lost.has(number) { continue }
    for outcome in rebuilt.apply(number, record) {
      if outcome is :ended(run) { told.push(run) }
    }
  }

  for task in rebuilt.tasks() {
    for place in 0..rebuilt.open_runs(task).size { told.push(rebuilt.explain_open(task, place)) }
  }

  expect rebuilt.timeline.contradictions == 0
  for truth in computer.runs {
    accounts = told.filter(run => run.summary.is_named(u8(truth.task), truth.number))
    expect accounts.size == if lost.has(truth.ready_record) { 0 } else { 1 }
    expect accounts.any(run => run.summary.ending is :finished) == truth.is_complete(lost)
    for run in accounts { expect_true_account(run, truth, lost) }
  }
}

test "however much is lost, each tick that the records leave no doubt of is told as it happened" (
  seed: u64,
) {
  var rng = random.new(seed), trace = Trace(max_history: ample_history)
  computer = machine.play(edit rng, moves: 600)
  lost = computer.choose_losses(edit rng, most: 20)
  feed_singly(edit trace, computer.records, lost)

  for truth in computer.runs {
    if lost.has(truth.ready_record) or truth.is_complete(lost) { continue }
    told = as_ticks(trace.find_run(u8(truth.task), truth.number) else panic("it's kept"))
    for tick in computer.evident_ticks(truth, lost) {
      actual = truth.ticks[tick]
      expect told.get(tick)?.kind == actual.kind
      expect told[tick].chain.first() == actual.chain.first()

      // A loss may hide the rest of a chain or its last holder's sleep, but never a less urgent
      // task that's in the way itself.
      if told[tick].chain != actual.chain { continue }
      if actual.last_holder_sleeps and not told[tick].last_holder_sleeps {
        expect told[tick].is_inverted or not actual.is_inverted
      } else {
        expect told[tick] == actual
      }
    }

    for tick, it in told {
      expect it.kind is :unknown or it.kind == truth.ticks[tick].kind
    }
  }
}

test "the tallies are right, whatever is lost, repeated or out of order" (seed: u64) {
  var rng = random.new(seed), trace = Trace(max_history: ample_history), sent = List<Batch>()
  computer = machine.play(edit rng, moves: 600)
  lost = computer.choose_losses(edit rng, most: 3)
  for first in 0..computer.records.size {
    size = 1 + rng.below(3)
    end = min(first + size, lost.keys().filter(n => n >= first).min() else computer.records.size)
    if end > first {
      sent.push(Batch { trace: 7, first, records: copy computer.records[first..end] })
    }
  }

  rng.shuffle(edit sent)
  now = Clock.monotonic()
  for batch in sent {
    trace.receive(batch, now)
    while trace.sequencer.is_due(now) { trace.take_next(now) }
  }

  while trace.sequencer.is_due(end_of_wait()) { trace.take_next(end_of_wait()) }

  expect trace.sequencer.lost == lost.size
  for task in 0..machine.task_count {
    runs = computer.runs.filter(run => run.task == task)
    complete = runs.filter(run => run.is_complete(lost))
    tally = trace.tally(u8(task))
    expect tally.on_time == complete.count(run => run.ticks.size <= run.deadline)
    expect tally.late == complete.count(run => run.ticks.size > run.deadline)

    worst = complete.min_by(run => run.deadline - run.ticks.size)
    expect tally.worst?.summary.start.actor.run == worst?.number
    expect tally.worst?.summary.margin() == worst.map(run => run.deadline - run.ticks.size)
    for run in complete.filter(run => run.ticks.size > run.deadline) {
      expect trace.results.misses.find(u8(task), run.number) is not none
    }

    // Every run is counted, up to the last that any record mentioned.
    var last_mentioned = 0
    for number, record in computer.records {
      if record.event.actor() is some(actor) and actor.task.id == task and not lost.has(number) {
        last_mentioned = max(last_mentioned, Int(actor.run))
      }
    }

    open = trace.schedule.open_runs(u8(task)).size
    expect tally.on_time + tally.late + tally.incomplete + open == last_mentioned
  }
}

test "the machine reaches long chains, deadlocks, sleeps and both verdicts" {
  var rng = random.new(1)
  runs = machine.play(edit rng, moves: 6000).runs.filter(run => run.finish_record is not none)
  expect runs.any(run => run.ticks.size > run.deadline)
  expect runs.any(run => run.ticks.size <= run.deadline)
  expect runs.any(run => run.ticks.any(tick => tick.chain.size >= 2))
  expect runs.any(run => run.ticks.any(tick => tick.chain.last()?.1 == run.task))
  expect runs.any(run => run.ticks.any(tick => tick.kind is :asleep))
  expect runs.any(run => run.ticks.any(tick => tick.last_holder_sleeps and tick.is_inverted))
  expect runs.any(run => run.ticks.any(tick => tick.last_holder_sleeps and not tick.is_inverted))
}

type Few = Int where 0 <= it < 3

// Folds a generated event onto a few tasks, runs and locks, so that records refer to each other.
fn crowded(event: Event, task: Few, number: Few, lock: Few) -> Event {
  actor = bench.job([bench.high, bench.medium, bench.low][task], u32(number))
  match event {
    :ready(_, deadline) => :ready(Actor { ..actor, run: actor.run + 1 }, deadline)
    :switch(_) => :switch(actor)
    :acquire(_, _) => :acquire(actor, u16(lock))
    :release(_, _) => :release(actor, u16(lock))
    :wait(_, _, holder) => :wait(actor, u16(lock), Task { ..holder, id: holder.id % 4 })
    :give_up(_) => :give_up(actor)
    :sleep(_) => :sleep(actor)
    :wake(_) => :wake(actor.task)
    :finish(_) => :finish(actor)
    else => event
  }
}

test "records that make no sense never cause a panic" (
  sent: List<(Record, Few, Few, Few, Few)>,
  keeps_time: Bool,
) {
  var trace = Trace(max_history: 4), first = 0
  for (record, task, number, lock, skip) in sent {
    tick = if keeps_time { first } else { record.tick }
    records = [Record { tick, event: crowded(record.event, task, number, lock) }, record]
    size = if keeps_time { 1 } else { 2 }
    feed(edit trace, first, records[..size])
    first += size + skip / 2
    for run in 1..4 { _ = trace.find_run(u8(task + 1), u32(run)) }
    _ = (trace.all_misses(), trace.all_incomplete())
  }
}

// Takes in a faulty bench's records, and loses a few. It calls `check` after each one.
fn hear_garbled(seed: u64, max_history: Size, check: fn(Trace, [Heard])) {
  var rng = random.new(seed), trace = Trace(max_history), log = List<Heard>()
  rarity = [3, 10, 30][rng.below(3)]
  for record in machine.play(edit rng, moves: 300, is_brisk: true)
      .garbled_records(edit rng, rarity) {
    lost = if rng.below(60) == 0 { 1 } else { 0 }
    before = trace.schedule.timeline.contradictions
    feed(edit trace, trace.sequencer.next + lost, [record])
    contradicts = trace.schedule.timeline.contradictions > before
    log.push(Heard { record, follows_loss: lost > 0, contradicts })
    check(trace, log)
  }
}

test "just the records that can't follow the earlier ones are contradictions" (seed: u64) {
  hear_garbled(seed, max_history: ample_history, (_, log) => {
    expect log[log.size - 1].contradicts == plain.ends_in_contradiction(log)
  })
}

test "the faulty bench contradicts itself in every way, and still completes runs" {
  var found = List<Event>(), late = 0
  for seed in 0..20 {
    hear_garbled(u64(seed), max_history: ample_history, (trace, log) => {
      last = log[log.size - 1]
      if last.contradicts { found.push(last.record.event) }
      if log.size == 120 and trace.schedule.timeline.contradictions > 0 {
        late += trace.schedule.tasks().sum(task => trace.tally(task).late)
      }
    })
  }

  expect found.has(:idle)  // Only its tick can be wrong.
  expect found.any(it => it is :ready(_, _)) and found.any(it => it is :switch(_))
  expect found.any(it => it is :acquire(_, _)) and found.any(it => it is :release(_, _))
  expect found.any(it => it is :wait(_, _, _)) and found.any(it => it is :finish(_))
  expect found.any(it => it is :sleep(_)) and found.any(it => it is :wake(_))
  expect late >= 10
}

fn Journal.summaries(self, task: Int) -> List<Summary> {
  var found = List<Summary>()
  @entries.each(entry => {
    if entry.summary() is some(it) and it.start.actor.task.id == task { found.push(it) }
  })

  found.sorted_by(summary => summary.start.actor.run)
}

// What the plain reading makes of a run. It can't tell where a short history cuts one off.
data Reading { ending: Str, ticks: List<TrueTick>, overdue: Int }

fn read_plainly(
  log: [Heard],
  task: Int,
  ready: Int,
  too_long_after: Int?,
  complete: [Int],
  max_history: Size,
) -> Reading {
  :ready(actor, deadline) = log[ready].record.event else panic("it's an announcement")
  (fate, last) = plain.fate(log, task, ready)

  // Later records retell a run, but after a contradiction only one that the history cut off.
  evidence = if too_long_after is none { plain.until_contradiction(log, ready) } else { log }
  var queued_to = 0
  for earlier in 1..Int(actor.run) {
    queued_to = max(queued_to, plain.known_at(evidence, task, earlier, complete).last() else 0)
  }

  known = plain.known_at(log, task, actor.run, complete).filter(at => at >= ready)
  var explained = List.filled_by(last - ready, i => ready + 1 + i)
  if fate is :lost_records and too_long_after is none {
    explained.append(plain.resumed_at(log, ready, last, known, max_history))
  }

  var ticks = plain.ticks(log, ready, explained, queued_to)
  if too_long_after is some(count) { ticks.truncate(count) }
  lasted = known.map(at => log[at].record.tick).max() else panic("its ready came")
  Reading {
    ending: if too_long_after is none { fate.name } else { "too_long" },
    ticks,
    overdue: lasted - log[ready].record.tick - deadline,
  }
}

fn expect_as_read(told: Account, reading: Reading) {
  summary = told.summary
  ending: Str = match summary.ending {
    :incomplete(reason) => reason.name
    :finished => "finished"
    :open => "open"
  }

  expect ending == reading.ending and summary.overdue() == reading.overdue
  expect reading.ticks == as_ticks(told)
}

fn expect_task_as_read(trace: Trace, log: [Heard], task: Int, max_history: Size) {
  var readings = List<Reading>(), misses = List<Summary>(), incomplete = List<Summary>()
  var finished = List<Int>()
  announced = plain.announcements(log, task)
  for ready in announced {
    number = log[ready].record.event.actor()?.run else panic("a ready has an actor")
    told = trace.find_run(u8(task), number)
    is_too_long =
      max_history < ample_history and told?.summary.ending == Ending.incomplete(:too_long)
    too_long_after = if is_too_long { told?.summary.response() } else { none }
    reading = read_plainly(log, task, ready, too_long_after, finished, max_history)
    readings.push(reading)
    if reading.ending == "finished" { finished.push(number) }
    run = told else {
      expect reading.ending == "finished" and reading.overdue <= 0
      continue
    }

    expect_as_read(run, reading)
    if reading.ending != "open" and reading.overdue > 0 { misses.push(run.summary) }
    if run.summary.ending is :incomplete(_) { incomplete.push(run.summary) }
  }

  expect trace.all_misses().summaries(task) == misses
  expect trace.all_incomplete().summaries(task) == incomplete

  tally = trace.tally_so_far(u8(task))
  complete = readings.filter(run => run.ending == "finished")
  inverted =
    readings.map(run => run.ticks.count(tick => tick.is_inverted)).filter(count => count > 0)
  expect tally.on_time == complete.count(run => run.overdue <= 0)
  expect tally.late == complete.count(run => run.overdue > 0)
  expect tally.incomplete == incomplete.size + plain.latest_run(log, task) - announced.size
  expect tally.overdue == misses.size - tally.late
  expect tally.inverted == inverted.size and tally.most_inverted?.summary.inverted == inverted.max()
  expect tally.worst?.summary.margin() == complete.map(run => -run.overdue).min()
}

test "after contradictions too, each run is told, counted and listed as NOTES.md says" (
  seed: u64,
  has_short_history: Bool,
) {
  max_history = if has_short_history { 4 } else { ample_history }
  hear_garbled(seed, max_history, (trace, log) => {
    // Each task takes its turn, since the plain reading is slow.
    if log.size % 3 == 0 {
      expect_task_as_read(trace, log, log.size / 3 % machine.task_count, max_history)
    }
  })
}

test "no run is told as queued for ticks that come after the finish of the run before it" (
  seed: u64,
  has_short_history: Bool,
) {
  hear_garbled(
    seed,
    max_history: if has_short_history { 4 } else { ample_history },
    (trace, log) => {
      task = log.size % machine.task_count
      for ready in plain.announcements(log, task) {
        number = log[ready].record.event.actor()?.run else panic("a ready has an actor")
        told = trace.find_run(u8(task), number) else continue
        finish = log.find_where(
          it => it.record.event is :finish(actor)
            and actor.task.id == task
            and actor.run == number - 1
        ) else continue

        // The ticks may have gone back, so "after" goes by the order of the records.
        for step in told.steps.filter(step => step.activity is :queued) {
          expect ready < finish and log[ready..=finish].any(it => step.to <= it.record.tick)
        }
      }
    },
  )
}

test "no run is given up until it has taken more than the whole history itself" (seed: u64) {
  hear_garbled(seed, max_history: 4, (trace, log) => {
    if log.size % 10 == 0 {
      for task in 0..machine.task_count {
        for run in trace.all_incomplete().summaries(task) {
          if run.ending is :incomplete(:lost_records | :contradiction) { continue }
          ready = plain.announcements(log, task)
              .first_where(at => log[at].record.event.actor() == run.start.actor)
            else panic("its ready came")
          expect plain.entries(log, ready, run.until) > 4
        }
      }
    }
  })
}
