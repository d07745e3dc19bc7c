// Compares `causes` with adding up by hand what `explain` says, and with what the machine really
// did.
import random
import ./charge { Cause }
import ./feeding { feed_singly, feed_state }
import ./machine { TrueTick }
import ./names { Names }
import ./records { Record, RunNumber }
import ./reports { Topic }
import ./run { Summary }
import ./state { State }
import ./trace { Trace }
import ./wording

const own_run = "interrupted by its own earlier run"
const unknown = "unknown, because records were lost"

// `era` counts the times that the ticks had gone back before this one was first told.
data ToldTick { words: Text, is_inverted: Bool, era: Int }

data ToldRun { summary: Summary, ticks: List<ToldTick> }

// An engineer who asks for each run's sequence after every record, and keeps the latest.
data Notebook { state: State, era: Int = 0, runs: Map<(TaskId, RunNumber), ToldRun> = Map() }

fn Notebook.hear(edit self, record: Record, lost: Size) {
  var first = lost
  if @state.traces.get(7) is some(before) {
    first += before.sequencer.next
    if record.tick < before.schedule.timeline.now { @era += 1 }

    // A run that's on time may not be kept, so it's caught as it ends.
    var schedule = copy before.schedule
    for outcome in schedule.apply(first, record) {
      if outcome is :ended(run) { @note(Account(run)) }
    }
  }

  feed_state(edit @state, first, [record])
  trace = copy @state.traces.at(7)
  for task in trace.schedule.tasks() {
    for number in 1..=trace.schedule.latest_run(task) {
      if @runs.get((task, number))?.summary.ending is some(:finished) { continue }
      if trace.find_run(task, number) is some(run) { @note(run) }
    }
  }
}

fn Notebook.note(edit self, run: Account) {
  actor = run.summary.start.actor
  before = @runs.get((actor.task.id, actor.run))?.ticks else []
  var ticks = List<ToldTick>()
  for step in run.steps {
    (words, remark) = wording.step(Names(), actor.task, step).cut_text("; INVERSION")
    for _ in step.from..step.to {
      ticks.push(ToldTick {
        words: words.trim().cut(' ').1 else panic("a step has words"),
        is_inverted: remark is not none,
        era: before.get(ticks.size)?.era else @era,
      })
    }
  }

  @runs[(actor.task.id, actor.run)] = ToldRun { summary: run.summary, ticks }
}

fn Notebook.runs_of(self, task: TaskId) -> List<ToldRun> {
  @runs.values().filter(it => it.summary.start.actor.task.id == task)
}

// What the earlier runs say of a queued tick.
fn Notebook.underway(self, run: Summary, tick: Int, era: Int) -> Text {
  found = @runs_of(run.start.actor.task.id)
    .filter(it => it.summary.start.actor.run < run.start.actor.run)
    .filter_map(it => it.ticks.get(tick - it.summary.start.tick).map(told => copy told))
    .filter(it => it.era == era and it.words != own_run and it.words != unknown)
  expect found.size <= 1
  found.first()?.words else own_run
}

data Entry { run: Summary, cause: Text, split: Text?, is_queued: Bool, is_inverted: Bool }

fn Notebook.entries(self, run: ToldRun) -> List<Entry> {
  var entries = List<Entry>()
  for at, tick in run.ticks {
    if tick.words == unknown { continue }
    is_queued = tick.words == own_run
    words: Text = if is_queued {
      @underway(run.summary, run.summary.start.tick + at, tick.era)
    } else {
      tick.words
    }

    plain = words.replace(", which may be blocked too", "")
    (cause, split) = plain.cut_last(',')
    entries.push(Entry {
      run: run.summary,
      cause,
      split: split.map(it => copy it.trim()),
      is_queued,
      is_inverted: tick.is_inverted,
    })
  }

  entries
}

fn by_count(words: [Text]) -> List<Text> {
  Set.of(words).keys().sorted().sorted_by(one => -words.count(it => it == one))
}

fn Notebook.add_up(self, runs: [ToldRun]) -> List<Text> {
  entries = runs.flat_map(run => @entries(run))
  var lines = List<Text>()
  for cause in by_count(entries.map(it => it.cause)) {
    own = entries.filter(it => it.cause == cause)
    having = runs.map(run => run.summary).filter(run => own.any(it => it.run == run))
    enough = having.count(
      run => run.ending is :finished
        and run.margin() < 0
        and run.margin() + own.count(it => it.run == run) >= 0
    )
    lines.push(
      "  {cause}: ticks {own.size}, queued {own.count(it => it.is_queued)}, "
        + "inverted {own.count(it => it.is_inverted)}, runs {having.size}, enough for {enough}"
    )
    splits = own.filter_map(it => it.split)
    for split in by_count(splits) {
      lines.push("    {split}: ticks {splits.count(it => it == split)}")
    }
  }

  lines
}

fn ask(state: State, topic: Topic) -> List<Text> {
  reports.gather(state, :about(7, topic)).items.flat_map(item => match item {
    :line(text) => [text]
    :summary(run) => [wording.summary(Names(), run)]
    :causes(lines, _) => wording.ranked(lines).flat_map(line => wording.cause_lines(Names(), line))
    :unseen(_) | :sequence(_) | :later(_) => []
  })
}

fn Notebook.expect_as_added_up(self, task: TaskId) {
  trace = @state.traces.at(7)
  runs = @runs_of(task)
  for run in runs {
    number = run.summary.start.actor.run
    if trace.find_run(task, number) is none { continue }
    expect ask(@state, :run_causes(task, number))
      == [wording.summary(Names(), run.summary)] + @add_up([run])
  }

  misses = runs.filter(run => run.summary.has_missed_deadline())
  tally = trace.tally(task)
  open =
    trace.schedule.open_runs(task).count(start => start.is_overdue(trace.schedule.timeline.now))
  followed = misses.sum(run => run.ticks.count(tick => tick.words != unknown))
  heading =
    "task {task}: late {tally.late}, overdue {tally.overdue + open}, followed for {followed}"
  expect ask(@state, :task_causes(task))
    == if misses.is_empty() { [] } else { [heading] + @add_up(misses) }
}

test "each block is what its runs' sequences add up to, even for a faulty bench" (
  seed: u64,
  is_brisk: Bool,
) {
  var rng = random.new(seed)
  var notebook = Notebook { state: State([4, 10_000][rng.below(2)]) }
  rarity = [5, 30, 1000][rng.below(3)]
  var sent = machine.play(edit rng, moves: 400, is_brisk).garbled_records(edit rng, rarity)
  for _ in 0..rng.below(3) {
    by = rng.below(15)
    for edit record in sent[..rng.below(sent.size)] { record.tick += by }
  }

  for at, record in sent {
    // If the ticks go back in a loss, a run's sequence can go on in the next era.
    goes_back = at > 0 and record.tick < sent[at - 1].tick
    notebook.hear(
      record,
      lost: if rng.below(if goes_back { 2 } else { rarity }) == 0 { 1 } else { 0 },
    )
    if at % 8 == 0 { notebook.expect_as_added_up(u8(at / 8 % machine.task_count)) }
  }
}

// Whether a cause is true of a tick. A loss may have hidden the end of its chain.
fn fits(cause: Cause, tick: TrueTick, is_whole: Bool) -> Bool {
  match cause {
    :working => tick.kind is :working
    :interrupted(_) => tick.kind is :interrupted
    :asleep => tick.kind is :asleep
    :blocked(holds) => {
      chain = holds.links().map(it => (Int(it.lock), Int(it.holder)))
      chain[..] == tick.chain.first_items(if is_whole { 99 } else { chain.size })
    }
    :queued => false
  }
}

test "a queued tick is charged to nothing that the machine's earlier runs weren't doing then" (
  seed: u64,
) {
  var rng = random.new(seed), trace = Trace(max_history: 10_000)
  computer = machine.play(edit rng, moves: 600)
  lost = computer.choose_losses(edit rng, most: [0, 12][rng.below(2)])
  feed_singly(edit trace, computer.records, lost)

  for truth in computer.runs {
    run = trace.find_run_with_causes(u8(truth.task), truth.number) else continue

    // The run that's under way is the first that hasn't finished, unless a loss has hidden that
    // one.
    earlier = computer.runs.filter(it => it.task == truth.task and it.number < truth.number)
    var behind = List<List<TrueTick>>()
    for step in run.steps.filter(step => step.activity is :queued) {
      for tick in step.from..step.to {
        var actual = List<TrueTick>()
        for it in earlier {
          if it.ticks.get(tick - computer.records[it.ready_record].tick) is some(then) {
            actual.push(then)
          }
        }

        if lost.is_empty() { actual.truncate(1) }
        behind.push(actual)
      }
    }

    var block = Block()
    block.add(run)
    block.lines.each(line => {
      possible = behind.count(it => it.any(tick => fits(line.cause, tick, lost.is_empty())))
      if line.cause is :queued {
        expect not lost.is_empty()
      } else {
        expect line.ticks.queued <= possible
      }
    })
  }
}
