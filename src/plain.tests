// A plain reading of NOTES.md, for records that needn't make sense. It keeps no state, answers each
// question by searching the records, and shares none of the collector's code.
import ./machine { TrueTick }
import ./records { Actor, Event, Record, Task }

// A record that was taken in, and whether the collector found that it contradicts earlier ones.
pub data Heard { record: Record, follows_loss: Bool, contradicts: Bool = false }

fn Heard.is_break(self) -> Bool { @follows_loss or @contradicts }

fn Heard.run_of(self, task: Int) -> Int {
  if @record.event.actor() is some(actor) and actor.task.id == task { Int(actor.run) } else { 0 }
}

pub fn latest_run(log: [Heard], task: Int) -> Int { log.map(it => it.run_of(task)).max() else 0 }

// The records since the last loss or contradiction. Nothing from before them is trusted.
fn trusted(log: [Heard]) -> [Heard] { log[log.find_last_where(it => it.is_break()) else 0..] }

fn last_event(log: [Heard], matches: fn(Event) -> Bool) -> Event? {
  trusted(log).last_where(it => matches(it.record.event))?.record.event
}

fn last_dispatch(log: [Heard]) -> Event? {
  last_event(log, event => event is :switch(_) | :idle | :wait(_, _, _) | :sleep(_) | :finish(_))
}

fn running(log: [Heard]) -> Actor? {
  if last_dispatch(log) is some(:switch(actor)) { actor } else { none }
}

// Once a run's `finish` has come, a `switch`, `wait` or `sleep` that names it or an earlier run of
// its task is told as if it named run 0.
fn told_run(log: [Heard], actor: Actor) -> u32 {
  has_finished =
    log.any(it => it.record.event is :finish(_) and it.run_of(actor.task.id) >= actor.run)
  if has_finished { 0 } else { actor.run }
}

fn holder(log: [Heard], lock: u16) -> Task? {
  last = last_event(log, event => match event {
    :acquire(_, named) | :release(_, named) | :wait(_, named, _) => named == lock
    else => false
  })

  match try last {
    :acquire(actor, _) => actor.task
    :wait(_, _, task) => task
    else => none
  }
}

// A task's last record of a kind that ends a wait, or also a sleep if `or_wake`.
fn last_move(log: [Heard], task: u8, or_wake: Bool = false) -> Event? {
  last_event(
    log,
    event => event.actor()?.task.id == task and match event {
      :ready(_, _) | :release(_, _) => false
      :wake(_) => or_wake
      else => true
    },
  )
}

// The run in which a task is asleep. A `ready` ends a sleep in run 0 or in a finished run.
fn sleeping(log: [Heard], task: u8) -> u32? {
  :sleep(actor) = try last_move(log, task, or_wake: true) else return none
  run = told_run(log, actor)
  latest =
    last_event(log, event => event is :sleep(_) | :ready(_, _) and event.actor()?.task.id == task)
  if run == 0 and latest is some(:ready(_, _)) { none } else { run }
}

// The run in which a task is waiting, and the lock that it waits for.
fn waiting(log: [Heard], task: u8) -> (u32, u16)? {
  if last_move(log, task) is some(:wait(actor, lock, _)) {
    (told_run(log, actor), lock)
  } else {
    none
  }
}

// Where each of a task's runs was announced. A `ready` for an old run number announces nothing.
pub fn announcements(log: [Heard], task: Int) -> List<Int> {
  var found = List<Int>(), latest = 0
  for at, it in log {
    if it.record.event is :ready(_, _) and it.run_of(task) > latest { found.push(at) }
    latest = max(latest, it.run_of(task))
  }

  found
}

pub type Fate = open | finished | lost_records | contradiction

// How a run ends if the history is long enough, and the last record that it's followed to.
pub fn fate(log: [Heard], task: Int, ready: Int) -> (Fate, Int) {
  for at in ready + 1..log.size {
    if log[at].follows_loss { return (:lost_records, at - 1) }
    if log[at].contradicts { return (:contradiction, at - 1) }
    if log[at].record.event is :finish(_) and log[at].run_of(task) == log[ready].run_of(task) {
      return (:finished, at)
    }
  }

  (:open, log.size - 1)
}

// The records up to the first contradiction that comes after a run's `ready`.
pub fn until_contradiction(log: [Heard], ready: Int) -> [Heard] {
  count = log[ready + 1..].find_where(it => it.contradicts) else return log
  log[..ready + 1 + count]
}

// Whether the last record contradicts those before it, if the history is long enough.
pub fn ends_in_contradiction(log: [Heard]) -> Bool {
  before = log[..log.size - 1]
  Heard { record, follows_loss, .. } = log[log.size - 1]
  if not follows_loss and record.tick < (before.last()?.record.tick else 0) { return true }
  actor = record.event.actor() else return false
  latest = latest_run(before, actor.task.id)
  if record.event is :ready(_, _) and actor.run <= latest { return true }
  if follows_loss { return false }

  oldest_open = announcements(before, actor.task.id)
    .first_where(ready => fate(before, actor.task.id, ready).0 is :open)
    .map(ready => before[ready].run_of(actor.task.id))
  if oldest_open is some(run)
      and actor.run > if record.event is :ready(_, _) { latest + 1 } else { run } {
    return true
  }

  // A run that began before a break may have been given the processor unnoticed.
  may_be_running = if running(before) is some(current) {
    current.task.id == actor.task.id
      and told_run(before, current) == told_run(before, actor)
      and (record.event is not :finish(_) or actor.run == 0 or actor.run == current.run)
  } else {
    last_dispatch(before) is none and before.any(it => it.is_break()) and oldest_open != actor.run
  }

  match record.event {
    :acquire(_, lock) => holder(before, lock) is not none
    :release(_, lock) => holder(before, lock) is some(task) and task.id != actor.task.id
    :wait(_, lock, named) =>
      not may_be_running or (holder(before, lock) is some(task) and task.id != named.id)
    :sleep(_) | :finish(_) => not may_be_running
    else => false
  }
}

// The records that a run is known to have lasted to, whether or not its `ready` came. A run that
// hasn't been mentioned yet may have begun in a loss, but not after one of the `complete` runs did.
pub fn known_at(log: [Heard], task: Int, number: Int, complete: [Int]) -> List<Int> {
  var known = List<Int>(), is_known = false, latest = 0, finished = 0
  for at, it in log {
    named = it.run_of(task)
    is_announcement = it.record.event is :ready(_, _) and named > latest
    latest = max(latest, named)
    if it.is_break() { is_known = false }
    if is_announcement {
      is_known = is_known or named == number
    } else if named > finished {
      is_known = named <= number and (number <= latest or not complete.has(named))
    }

    if is_known { known.push(at) }
    if it.record.event is :finish(_) { finished = max(finished, named) }
    if finished >= number { break }
  }

  known
}

// The records that a run is explained up to again, each from the one before, once a loss has cut it
// off at record `last`. It's `known` to have lasted to some records.
pub fn resumed_at(
  log: [Heard],
  ready: Int,
  last: Int,
  known: [Int],
  max_history: Int,
) -> List<Int> {
  actor = log[ready].record.event.actor() else panic("a ready has an actor")
  var resumed = List<Int>(), is_followed = false, taken = 0
  for at in last + 1..until_contradiction(log, ready).size {
    is_followed = is_followed and known.has(at) and not log[at].follows_loss
    if is_followed {
      resumed.push(at)
      taken += entries_at(log, at)
      if taken > max_history { break }
    } else if log[at].record.event is :switch(_) | :wait(_, _, _) | :sleep(_) {
      is_followed = known.has(at) and log[at].run_of(actor.task.id) == actor.run
    }
  }

  resumed
}

// What a run did in each tick, if it's `explained` up to some records, each from the one before.
// It's queued up to record `queued_to`. If the ticks have gone back, none is told twice.
pub fn ticks(log: [Heard], ready: Int, explained: [Int], queued_to: Int) -> List<TrueTick> {
  actor = log[ready].record.event.actor() else panic("a ready has an actor")
  start = log[ready].record.tick
  var all = List<TrueTick>()
  for at in explained {
    from = max(log[at - 1].record.tick, start + all.size)
    if log[at].record.tick <= from { continue }
    all.grow_to(from - start, TrueTick { kind: :unknown })
    all.grow_to(
      log[at].record.tick - start,
      if at <= queued_to { TrueTick { kind: :interrupted } } else { doing(log[..at], actor) },
    )
  }

  all
}

fn doing(log: [Heard], actor: Actor) -> TrueTick {
  current = running(log)
  own_run = if current?.task.id == actor.task.id {
    current.map(it => told_run(log, it))
  } else {
    waiting(log, actor.task.id)?.0 else sleeping(log, actor.task.id)
  }

  if own_run is some(run) and 0 < run < actor.run { return TrueTick { kind: :interrupted } }
  if own_run == actor.run and current?.task.id == actor.task.id {
    return TrueTick { kind: :working }
  }

  if sleeping(log, actor.task.id) == actor.run { return TrueTick { kind: :asleep } }

  var chain = List<(Int, Int)>(), ahead = List<Task>(), visited = Set<u8>(), waiter = actor.task.id
  while own_run == actor.run and visited.add(waiter) {
    (_, lock) = waiting(log, waiter) else break
    task = holder(log, lock) else break
    chain.push((lock, task.id))
    ahead.push(task)
    waiter = task.id
  }

  is_deadlock = chain.size > 0 and chain.size == visited.size
  last_holder_sleeps = chain.size > 0 and sleeping(log, waiter) is not none
  if not is_deadlock and not last_holder_sleeps and current is some(other) {
    ahead.push(other.task)
  }

  TrueTick {
    kind: if chain.is_empty() { :interrupted } else { :blocked },
    chain,
    last_holder_sleeps,
    is_inverted: ahead.any(task => task.priority < actor.task.priority),
  }
}

// How many entries of history a run takes from its `ready` up to a tick, as README.md counts them.
pub fn entries(log: [Heard], ready: Int, until: Int) -> Int {
  var count = 0
  for at in ready + 1..log.size {
    if log[at - 1].record.tick >= until { break }
    count += entries_at(log, at)
  }

  count
}

fn entries_at(log: [Heard], at: Int) -> Int {
  if log[at].record.tick > log[at - 1].record.tick { 1 + waiter_count(log[..at]) } else { 0 }
}

fn waiter_count(log: [Heard]) -> Int {
  tasks = Set.of(log.filter_map(it => it.record.event.actor()?.task.id))
  tasks.count(task => waiting(log, task) is not none)
}
