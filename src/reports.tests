// Compares the reports with what the machine really did, partway through a lossy trace and at its
// end.
import random
import ./bench
import ./feeding { feed }
import ./machine { Machine, TrueRun }
import ./records { Actor, Batch }
import ./wording

// A trace that has taken in the machine's records before `end`, apart from the lost ones.
data Trial { computer: Machine, lost: Set<Int>, trace: Trace, end: Int = 0 }

fn run_trial(seed: u64, check: fn(Trial), is_faultless: Bool = false) {
  var rng = random.new(seed)
  computer = machine.play(edit rng, moves: 600)
  lost = computer.choose_losses(edit rng, most: if is_faultless { 0 } else { 12 })
  max_history = if is_faultless { 10_000 } else { [3, 20, 10_000][rng.below(3)] }
  var trial = Trial { computer, lost, trace: Trace(max_history) }
  for first, record in computer.records {
    if lost.has(first) { continue }
    feed(edit trial.trace, first, [record])
    trial.end = first + 1
    if rng.below(30) == 0 or trial.end == computer.records.size { check(trial) }
  }
}

fn Trial.announced_runs(self) -> List<TrueRun> {
  @computer.runs.filter(run => run.ready_record < @end and not @lost.has(run.ready_record))
}

fn all_items(trace: Trace, topic: Topic) -> List<Item> {
  items = items_about(7, trace, topic) catch _ { [] }
  items.flat_map(item => if item is :later(:about(_, rest)) {
    all_items(trace, rest)
  } else {
    [item]
  })
}

fn Trial.items(self, topic: Topic) -> List<Item> { all_items(@trace, topic) }

// The lines that a report has about one run.
fn Trial.lines(self, topic: Topic, run: TrueRun) -> List<Text> {
  summaries = @items(topic).filter_map(item => match item {
    :summary(summary) => summary
    :sequence(told) => told.summary
    :line(_) | :unseen(_) | :causes(_, _) | :later(_) => none
  })

  summaries
    .filter(it => it.start.actor.task.id == run.task and it.start.actor.run == run.number)
    .map(it => wording.summary(Names(), it))
}

test "the misses are just the runs that the records show to have passed their deadlines" (
  seed: u64,
) {
  run_trial(seed, trial => {
    var overdue = List.filled(machine.task_count, 0)
    for run in trial.announced_runs() {
      due = trial.computer.records[run.ready_record].tick + run.deadline
      until = trial.computer.known_until(run, trial.lost, trial.end) else panic("its ready came")
      misses = trial.lines(:misses, run)
      expect misses.size == if until > due { 1 } else { 0 }

      // Whatever the rule says, no run that met its deadline is accused, and no late one is hidden
      // if both of its ends came.
      is_late = run.ticks.size > run.deadline
      if not is_late { expect misses.is_empty() }
      if run.finish_record is some(last) and last < trial.end and not trial.lost.has(last) {
        expect misses.is_empty() != is_late
      }

      [line] = misses else continue
      if not line.contains(": late,") {
        expect line.contains("already {until - due} overdue")
        overdue[run.task] += 1
      }

      expect trial.lines(:explain(u8(run.task), run.number), run) == misses
      expect trial.lines(:inversions, run).all(other => other == line)
      if line.contains(": incomplete") { expect trial.lines(:incomplete, run) == misses }
    }

    for task, count in overdue {
      expect task_line(trial.trace, u8(task)).contains("overdue {count},")
    }
  })
}

// The run of a task's that `inversions` shows.
fn Trial.most_inverted(self, task: Int) -> Summary? {
  @items(:inversions)
    .filter_map(item => if item is :sequence(told) { some(told.summary) } else { none })
    .first_where(it => it.start.actor.task.id == task)
}

// How many of a run's ticks so far were really inverted.
fn Trial.inverted_ticks(self, run: TrueRun) -> Int {
  elapsed = @computer.records[@end - 1].tick - @computer.records[run.ready_record].tick
  run.ticks.first_items(elapsed).count(tick => tick.is_inverted)
}

test "whenever it's asked, each run that has been held up is counted, and the worst is shown" (
  seed: u64,
) {
  run_trial(seed, is_faultless: true, check: trial => {
    for task in 0..machine.task_count {
      held_up =
        trial.announced_runs().filter(it => it.task == task and trial.inverted_ticks(it) > 0)
      expect task_line(trial.trace, u8(task)).contains("inverted {held_up.size},")

      worst = held_up.min_by(run => (-trial.inverted_ticks(run), run.number))
      expect trial.most_inverted(task).map(it => (it.start.actor.run, it.inverted))
        == worst.map(run => (run.number, trial.inverted_ticks(run)))
    }
  })
}

test "whatever is lost, no run that can be explained has a worse inversion than the one shown" (
  seed: u64,
) {
  run_trial(seed, trial => {
    shown = List.filled_by(machine.task_count, task => trial.most_inverted(task)?.inverted else 0)
    for run in trial.announced_runs() {
      told = trial.trace.find_run(u8(run.task), run.number) else continue
      expect told.summary.inverted <= shown[run.task]
    }
  })
}

test "a run is queued for as long as an earlier one of its task is known to have lasted" (
  seed: u64,
) {
  run_trial(seed, trial => {
    for run in trial.announced_runs() {
      told = trial.trace.find_run(u8(run.task), run.number) else continue
      var known = told.summary.start.tick
      for earlier in trial.computer.runs {
        if earlier.task != run.task or earlier.number >= run.number { continue }
        if trial.computer.known_until(earlier, trial.lost, trial.end) is some(tick) {
          known = max(known, tick)
        }
      }

      for step in told.steps {
        if step.activity is :unknown { continue }
        expect if step.activity is :queued { step.to <= known } else { step.from >= known }
      }

      expect told.summary.inverted <= told.summary.until - min(known, told.summary.until)

      line = wording.summary(Names(), told.summary)
      expect trial.lines(:inversions, run).all(other => other == line)
    }
  })
}

test "repeated and shuffled datagrams change no report, even a faulty bench's" (seed: u64) {
  var rng = random.new(seed), batches = List<Batch>()
  sent = machine.play(edit rng, moves: 300, is_brisk: true).garbled_records(edit rng, rarity: 20)
  for first in 0..sent.size {
    end = min(first + 1 + rng.below(4), sent.size)
    batches.push(Batch { trace: 7, first, records: copy sent[first..end] })
  }

  rng.shuffle(edit batches)
  now = Clock.monotonic()
  var tidy = Trace(max_history: 20), untidy = Trace(max_history: 20)
  feed(edit tidy, 0, sent)
  for batch in batches {
    untidy.receive(batch, now)
    while untidy.sequencer.is_due(now) { untidy.take_next(now) }
  }

  expect tidy.sequencer.received == sent.size
  expect_same_reports(untidy, tidy)
}

fn expect_same_reports(untidy: Trace, tidy: Trace) {
  expect untidy.schedule.timeline.contradictions == tidy.schedule.timeline.contradictions

  var topics: List<Topic> = [:tasks, :misses, :incomplete, :inversions, :causes]
  for task in tidy.schedule.tasks() {
    topics.push(:worst(task))
    for run in 1..=tidy.schedule.latest_run(task) {
      topics.append([:explain(task, run), :run_causes(task, run)])
    }
  }

  for topic in topics { expect all_items(untidy, topic) == all_items(tidy, topic) }
}

fn Trace.take_datagram(edit self, datagram: [u8]) {
  batch = records.decode(datagram) else panic("it's well formed")
  feed(edit self, batch.first, batch.records)
}

test "the run number in a wake never changes any report" (seed: u64) {
  var rng = random.new(seed), tidy = Trace(max_history: 20), untidy = Trace(max_history: 20)
  sent = machine.play(edit rng, moves: 300, is_brisk: true).garbled_records(edit rng, rarity: 20)
  for first, record in sent {
    if rng.below(30) == 0 { continue }
    tidy.take_datagram(bench.datagram(7, first, [record]))
    if record.event is :wake(task) {
      run = u32(rng.below(tidy.schedule.latest_run(task.id) + 3))
      untidy.take_datagram(bench.datagram_of_kind(7, first, bench.wake_kind, record.tick, Actor {
        task,
        run,
      }))
    } else {
      untidy.take_datagram(bench.datagram(7, first, [record]))
    }
  }

  expect_same_reports(untidy, tidy)
}
