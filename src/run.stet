// One run of a task, with an account of every tick since it became ready.
import ./activity { Activity }
import ./charge { Share }
import ./records { Actor, RecordNumber, RunNumber, Task, TaskId, Tick }

// What a `ready` record says, and that record's number. A new era begins whenever the ticks go
// back.
pub data Start { actor: Actor, tick: Tick, deadline: Tick, record: RecordNumber, era: Int = 0 }

// From this tick on, a run's sequence is from a later era than before.
pub data Rewind { from: Tick, era: Int }

pub fn Start.is_overdue(self, now: Tick) -> Bool {
  claim result == (now > @tick + @deadline)

  now - @tick > @deadline
}

// Why a run couldn't be followed to its end.
pub table CutoffReason | text: Str {
  lost_records         | "records were lost"
  contradiction        | "a record contradicted earlier ones"
  too_long             | "it outlasted the history"
  backlog              | "its task had too many runs open"
  overload             | "the collector ran out of memory or time"
}

pub type Ending = open | finished | incomplete(CutoffReason)
pub type Verdict = on_time | late | open | incomplete

pub data Summary {
  start: Start,
  ending: Ending = :open,
  until: Tick,       // when it finished, or else how far it was followed
  lasted: Tick = 0,  // how far the records show that it went on, if it's incomplete
  working: Int = 0,
  interrupted: Int = 0,
  blocked: Int = 0,
  inverted: Int = 0,  // the interrupted and blocked ticks that a less urgent task caused
  unknown: Int = 0,   // the ticks before `until` that it wasn't followed for
}

pub fn Summary.response(self) -> Int { @until - @start.tick }

pub fn Summary.followed(self) -> Int { @working + @interrupted + @blocked }

pub fn Summary.margin(self) -> Int { @start.deadline - @response() }

// The latest tick that it's known to have lasted to.
fn Summary.known_until(self) -> Tick {
  if @ending is :incomplete(_) { max(@until, @lasted) } else { @until }
}

pub spec fn Summary.is_miss(self) -> Bool {
  due = @start.tick + @start.deadline
  @until > due or (@ending is :incomplete(_) and @lasted > due)
}

// This can be certain even of a run that's open or incomplete.
pub fn Summary.has_missed_deadline(self) -> Bool {
  claim result == @is_miss()

  @start.is_overdue(@known_until())
}

pub fn Summary.overdue(self) -> Int { @known_until() - @start.tick - @start.deadline }

pub fn Summary.is_named(self, task: TaskId, number: RunNumber) -> Bool {
  @start.actor.task.id == task and @start.actor.run == number
}

pub fn Summary.verdict(self) -> Verdict {
  claim (result is :on_time) == (@ending is :finished and @until <= @start.tick + @start.deadline)
  claim (result is :incomplete) == (@ending is :incomplete(_))

  match @ending {
    :finished => if @has_missed_deadline() { :late } else { :on_time }
    :open => :open
    :incomplete(_) => :incomplete
  }
}

pub data Step { from: Tick, to: Tick, activity: Activity }

// A run that has been followed without a break.
pub type Run { pub readonly summary: Summary, pub readonly steps: List<Step> = [] }
  // **Adding up.** The three kinds of tick add up exactly to the response time.
  claim @summary.working + @summary.interrupted + @summary.blocked
    == @summary.until - @summary.start.tick
  claim @summary.working >= 0 and @summary.interrupted >= 0 and @summary.blocked >= 0
  claim 0 <= @summary.inverted <= @summary.interrupted + @summary.blocked

  // **The sequence.** The steps cover the run with no gap or overlap, and agree with its totals.
  claim covers(@steps, @summary.start.tick, @summary.until)
  claim @summary.working == @steps.sum(step => working_ticks(step))
  claim @summary.blocked == @steps.sum(step => blocked_ticks(step))
  claim @summary.inverted == @steps.sum(step => inverted_ticks(step, @summary.start.actor.task))
  claim @summary.unknown == 0 and every step in @steps { step.activity is not :unknown }

spec fn covers(steps: [Step], from: Int, to: Int) -> Bool {
  if steps.size == 0 { return from == to }
  steps[0].from == from
    and steps[steps.size - 1].to == to
    and (every step in steps { step.from < step.to })
    and (every i in 1..steps.size { steps[i - 1].to == steps[i].from })
}

spec fn working_ticks(step: Step) -> Int {
  if step.activity is :working { step.to - step.from } else { 0 }
}

spec fn blocked_ticks(step: Step) -> Int {
  if step.activity is :blocked(_) { step.to - step.from } else { 0 }
}

pub spec fn unknown_ticks(step: Step) -> Int {
  if step.activity is :unknown { step.to - step.from } else { 0 }
}

pub spec fn inverted_ticks(step: Step, victim: Task) -> Int {
  if step.activity.is_inversion(victim) { step.to - step.from } else { 0 }
}

pub fn Run.new(start: Start) -> Run { Run { summary: Summary { start, until: start.tick } } }

// Records what the run did from where its account ends, up to a tick.
pub fn Run.extend(edit self, to: Tick, take activity: Activity) {
  require to >= @summary.until
  proved require activity is not :unknown
  claim @summary.until == to

  // The new ticks are told as this activity, and the earlier ones as they were.
  claim every step in @steps {
    if step.to > old @summary.until { step.activity == old activity }
  }

  claim @steps.size >= (old @steps).size
  claim every i, step in old @steps {
    @steps[i].from == step.from and @steps[i].to >= step.to and @steps[i].activity == step.activity
  }

  spec is_inverted = (old activity).culprit(old @summary.start.actor.task) is not none
  claim @summary.inverted
    == old @summary.inverted + if is_inverted { to - old @summary.until } else { 0 }
  claim @summary.start == old @summary.start and @summary.ending == old @summary.ending

  add_ticks(edit @summary, edit @steps, to, activity)
}

fn add_ticks(edit summary: Summary, edit steps: List<Step>, to: Tick, take activity: Activity) {
  require to >= summary.until

  from = summary.until
  if to == from { return }
  match activity {
    :working => summary.working += to - from
    :queued | :interrupted(_) | :asleep => summary.interrupted += to - from
    :blocked(_) => summary.blocked += to - from
    :unknown => summary.unknown += to - from
  }

  if activity.culprit(summary.start.actor.task) is not none { summary.inverted += to - from }
  summary.until = to
  last = steps.size - 1
  if last >= 0 and steps[last].activity == activity {
    steps[last].to = to
  } else {
    steps.push(Step { from, to, activity })
  }
}

// It may have lasted beyond where its account ends.
pub fn Run.end(edit self, ending: Ending, lasted: Tick) {
  @summary.ending = ending
  @summary.lasted = lasted
}

// A run as it's kept and reported. Copies share the steps, even if their summaries are revised.
pub type Account {
  pub readonly summary: Summary,
  pub readonly steps: Frozen<List<Step>>,

  // What earlier runs were doing in its queued ticks, once the causes have taken it in.
  pub inherited: Frozen<List<Share>>? = none,
}
  // However it's revised, it still adds up as a Run does, apart from its unknown ticks.
  claim adds_up(@summary, @steps.value)

  // **Unknown ticks.** Only a run that a loss cut off has any, and they never come last.
  claim @summary.ending is :incomplete(:lost_records)
    or (@summary.unknown == 0 and every step in @steps.value { step.activity is not :unknown })
  claim ends_known(@steps.value)

spec fn adds_up(summary: Summary, steps: [Step]) -> Bool {
  summary.working + summary.interrupted + summary.blocked + summary.unknown
      == summary.until - summary.start.tick
    and summary.working >= 0
    and summary.interrupted >= 0
    and summary.blocked >= 0
    and 0 <= summary.inverted <= summary.interrupted + summary.blocked
    and covers(steps, summary.start.tick, summary.until)
    and summary.working == steps.sum(step => working_ticks(step))
    and summary.blocked == steps.sum(step => blocked_ticks(step))
    and summary.unknown == steps.sum(step => unknown_ticks(step))
    and summary.inverted == steps.sum(step => inverted_ticks(step, summary.start.actor.task))
}

spec fn ends_known(steps: [Step]) -> Bool {
  steps.size == 0 or steps[steps.size - 1].activity is not :unknown
}

pub fn Account.new(take run: Run) -> Account {
  claim result.summary == (old run).summary and result.steps.value == (old run).steps

  Run { summary, steps } = take run
  Account { summary, steps: Frozen.of(steps) }
}

// Notes that the run was still going on at a tick. That adds nothing to its ticks or steps.
pub fn Account.note_lasted(edit self, tick: Tick) {
  claim @summary == Summary { ..old @summary, lasted: max(old @summary.lasted, tick) }
  claim @steps == old @steps

  @summary.lasted = max(@summary.lasted, tick)
}

// Adds steps that were explained after a loss, in order. The ticks that they skip are unknown.
pub fn Account.resume(edit self, later: [Step]) {
  require @summary.ending is :incomplete(:lost_records)
  require every step in later {
    step.from < step.to <= @summary.lasted and step.activity is not :unknown
  }

  // It's the same run, and is known to have lasted just as long.
  claim @summary.start == old @summary.start and @summary.ending == old @summary.ending
  claim @summary.lasted == old @summary.lasted
  claim old @summary.until <= @summary.until <= max(old @summary.until, @summary.lasted)

  // Each of its new inverted ticks counts.
  claim @summary.inverted
    == old @summary.inverted + later.sum(step => inverted_ticks(step, @summary.start.actor.task))

  var summary = @summary, steps = copy @steps.value
  for at, step in later {
    invariant adds_up(summary, steps) and ends_known(steps)
    invariant summary.inverted
      == @summary.inverted + later[..at].sum(it => inverted_ticks(it, @summary.start.actor.task))

    add_ticks(edit summary, edit steps, step.from, :unknown)
    add_ticks(edit summary, edit steps, step.to, step.activity)
  }

  self = Account { summary, steps: Frozen.of(steps) }
}

// Retells the run as having spent all the ticks that it was followed for behind an earlier run.
pub fn Account.retell_as_queued(edit self) {
  require @summary.unknown == 0
  claim @summary == Summary {
    ..old @summary,
    working: 0,
    interrupted: (old @summary).response(),
    blocked: 0,
    inverted: 0,
  }

  // Every loss brings the same news of a task that's hung, so this is the usual case.
  if @steps.all(step => step.activity is :queued) { return }

  var run = Run(@summary.start)
  run.extend(@summary.until, :queued)
  run.end(@summary.ending, @summary.lasted)
  self = Account(run)
}
