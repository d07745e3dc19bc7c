// A flight computer that acts at random, writes its records, and notes for itself what each run did
// in every tick. It's the model that the collector is tested against, so it shares none of its
// code.
import random
import ./records { Actor, Event, Record, Task }

pub const task_count = 5
const lock_count = 3

// Two of the tasks are equally urgent, and the last has no deadlines.
fn task(id: Int) -> Task { Task { id: u8(id), priority: [u8(40), 30, 30, 20, 10][id] } }

// No tick is really unknown, but an account of it may be.
pub type Kind = working | interrupted | asleep | blocked | unknown

pub data TrueTick {
  kind: Kind,
  chain: List<(Int, Int)> = [],  // each lock and its holder
  last_holder_sleeps: Bool = false,
  is_inverted: Bool = false,
}

// Whether its chain ends so that it makes no difference who has the processor.
pub fn TrueTick.is_stuck(self, task: Int) -> Bool { @last_holder_sleeps or @is_deadlock(task) }

fn TrueTick.is_deadlock(self, task: Int) -> Bool {
  (_, last) = @chain.last() else return false
  last == task or @chain.count(link => link.1 == last) > 1
}

pub data TrueRun {
  task: Int,
  number: u32,
  deadline: Int,
  ready_record: Int,
  finish_record: Int? = none,
  ticks: List<TrueTick> = [],
}

pub type Machine {
  pub readonly records: List<Record> = [],
  pub readonly runs: List<TrueRun> = [],
  now: Int = 0,
  running: Int? = none,
  holders: Map<Int, Int> = Map(),  // by lock
  wanted: Map<Int, Int> = Map(),   // by task
  asleep: Set<Int> = Set(),
}

// A brisk machine has many short runs, so that some are complete even if its records often break.
pub fn play(edit rng: random.Rng, moves: Int, is_brisk: Bool = false) -> Machine {
  var machine = Machine {}
  for _ in 0..moves {
    id = rng.below(task_count)
    lock = rng.below(lock_count)
    match rng.below(if is_brisk { 28 } else { 22 }) {
      0 => if id < task_count - 1 { machine.make_ready(id, deadline: rng.below(20)) }
      22..=23 => if id < task_count - 1 { machine.make_ready(id, deadline: rng.below(4)) }
      24..=27 => {
        machine.switch_to(id)
        machine.finish()
      }
      1..=5 => machine.switch_to(id)
      6..=9 => if machine.running is some(current) { machine.use_lock(current, lock) }
      10 => machine.hand_over(id)
      11 => if machine.wanted.swap_remove(id) is not none {
        machine.log(:give_up(machine.actor(id)))
      }
      12..=13 => machine.finish()
      14 => {
        machine.running = none
        machine.log(:idle)
      }
      15 => machine.sleep()
      16 => machine.wake(id)
      else => machine.tick()
    }
  }

  machine.log(:clock)
  machine
}

fn Machine.log(edit self, event: Event) { @records.push(Record { tick: @now, event }) }

fn Machine.current_run(self, id: Int) -> Int? {
  @runs.find_where(run => run.task == id and run.finish_record is none)
}

fn Machine.actor(self, id: Int) -> Actor {
  Actor { task: task(id), run: if @current_run(id) is some(at) { @runs[at].number } else { 0 } }
}

fn Machine.make_ready(edit self, id: Int, deadline: Int) {
  number = u32(@runs.count(run => run.task == id) + 1)
  @runs.push(TrueRun { task: id, number, deadline, ready_record: @records.size })
  @log(:ready(Actor { task: task(id), run: number }, deadline))
}

fn Machine.switch_to(edit self, id: Int) {
  if @current_run(id) is none and id != task_count - 1 { return }
  _ = @wanted.swap_remove(id)
  _ = @asleep.swap_remove(id)
  @running = id
  @log(:switch(@actor(id)))
}

fn Machine.sleep(edit self) {
  id = @running else return
  @asleep.add(id)
  @running = none
  @log(:sleep(@actor(id)))
}

// The task needn't be asleep.
fn Machine.wake(edit self, id: Int) {
  _ = @asleep.swap_remove(id)
  @log(:wake(task(id)))
}

fn Machine.use_lock(edit self, id: Int, lock: Int) {
  holder = @holders.get(lock) else {
    @holders[lock] = id
    return @log(:acquire(@actor(id), u16(lock)))
  }

  if holder == id {
    _ = @holders.swap_remove(lock)
    @log(:release(@actor(id), u16(lock)))
  } else {
    @wanted[id] = lock
    @running = none
    @log(:wait(@actor(id), u16(lock), task(holder)))
  }
}

fn Machine.hand_over(edit self, id: Int) {
  lock = @wanted.get(id) else return
  if @holders.has(lock) { return }
  _ = @wanted.swap_remove(id)
  @use_lock(id, lock)
}

fn Machine.finish(edit self) {
  id = @running else return
  at = @current_run(id) else return
  @log(:finish(@actor(id)))
  @runs[at].finish_record = @records.size - 1
  @running = none
}

fn Machine.tick(edit self) {
  for at in 0..@runs.size {
    if @runs[at].finish_record is not none { continue }
    id = @runs[at].task
    truth = if @current_run(id) == at { @state_of(id) } else { TrueTick { kind: :interrupted } }
    @runs[at].ticks.push(truth)
  }

  @now += 1
}

fn Machine.state_of(self, id: Int) -> TrueTick {
  if @running == id { return TrueTick { kind: :working } }
  if @asleep.has(id) { return TrueTick { kind: :asleep } }
  var chain = List<(Int, Int)>(), visited = Set<Int>(), waiter = id
  while visited.add(waiter) {
    lock = @wanted.get(waiter) else break
    waiter = @holders.get(lock) else break
    chain.push((lock, waiter))
  }

  var ahead = chain.map(link => link.1)
  is_deadlock = chain.size == visited.size
  last_holder_sleeps = @asleep.has(waiter)
  if not is_deadlock and not last_holder_sleeps and @running is some(other) { ahead.push(other) }
  TrueTick {
    kind: if chain.is_empty() { :interrupted } else { :blocked },
    chain,
    last_holder_sleeps,
    is_inverted: ahead.any(other => task(other).priority < task(id).priority),
  }
}

pub fn TrueRun.is_complete(self, lost: Set<Int>) -> Bool {
  @finish_record is some(end) and not lost.any(number => @ready_record <= number <= end)
}

// Loses up to `most` bursts of records, but never the last record, which reveals the losses.
pub fn Machine.choose_losses(self, edit rng: random.Rng, most: Int) -> Set<Int> {
  var lost = Set<Int>()
  for _ in 0..rng.below(most + 1) {
    first = rng.below(@records.size)
    for number in first..min(first + 1 + rng.below(6), @records.size - 1) { lost.add(number) }
  }

  lost
}

// The latest tick that the records before `end` show a run to have lasted to, if they do. This
// looks at one run at a time, and knows nothing of which runs the collector has given up.
pub fn Machine.known_until(self, run: TrueRun, lost: Set<Int>, end: Int) -> Int? {
  var until: Int? = none, is_known = false
  for number in run.ready_record..min(end, (run.finish_record else end) + 1) {
    record = @records[number]
    if lost.has(number) {
      is_known = false
    } else if record.event.actor() is some(actor) and actor.task.id == run.task {
      if 0 < actor.run <= run.number { is_known = true }
    }

    if is_known { until = record.tick }
  }

  until
}

// The ticks of a run that the records leave no doubt of: those from a `switch`, `wait` or `sleep`
// of its own up to the next loss. They count from its `ready`.
pub fn Machine.evident_ticks(self, run: TrueRun, lost: Set<Int>) -> List<Int> {
  start = @records[run.ready_record].tick
  var evident = List<Int>(), is_evident = false
  for number in run.ready_record + 1..=(run.finish_record else @records.size - 1) {
    if lost.has(number) {
      is_evident = false
    } else if is_evident {
      for tick in @records[number - 1].tick..@records[number].tick { evident.push(tick - start) }
    } else if @records[number].event is :switch(actor) | :wait(actor, _, _) | :sleep(actor) {
      is_evident = actor.task.id == run.task and actor.run == run.number
    }
  }

  evident
}

// The records as a faulty bench might send them. About one in `rarity` is left out without a gap in
// the numbering, sent again, given the wrong tick, or made up. A task may also go on after a
// `finish`, in run 0 or under an old run number.
pub fn Machine.garbled_records(self, edit rng: random.Rng, rarity: Int) -> List<Record> {
  var sent = List<Record>()
  for at, record in @records {
    if rng.below(rarity) > 0 {
      sent.push(record)
      if record.event is :finish(actor) and rng.below(rarity) < 2 {
        for event in afterthought(edit rng, actor) { sent.push(Record { ..record, event }) }
      }

      continue
    }

    match rng.below(6) {
      0 => {}
      1 => sent.append([record, Record { ..record, event: @records[rng.below(at + 1)].event }])
      2 => sent.push(Record { ..record, tick: max(record.tick + rng.below(21) - 10, 0) })
      else => {
        near =
          @records[rng.below(at + 1)..=at].filter_map(it => it.event.actor()).last() else continue
        run = u32(max(Int(near.run) + rng.below(6) - 2, 0))
        event = made_up(edit rng, Actor { ..near, run })
        sent.append([record, Record { ..record, event }])
      }
    }
  }

  sent
}

fn afterthought(edit rng: random.Rng, finished: Actor) -> List<Event> {
  runs = [0, finished.run - 1, finished.run, finished.run]
  first = Actor { ..finished, run: runs[rng.below(4)] }
  second = Actor { ..finished, run: runs[rng.below(4)] }
  [:switch(first), if rng.below(3) == 0 { :sleep(second) } else { made_up(edit rng, second) }]
}

fn made_up(edit rng: random.Rng, actor: Actor) -> Event {
  lock = u16(rng.below(lock_count))
  match rng.below(11) {
    0 | 1 => :ready(Actor { ..actor, run: max(actor.run, 1) }, rng.below(20))
    2 => :switch(actor)
    3 => :acquire(actor, lock)
    4 => :release(actor, lock)
    5 => :wait(actor, lock, task(rng.below(task_count)))
    6 => :give_up(actor)
    7 => :sleep(actor)
    8 => :wake(actor.task)
    else => :finish(actor)
  }
}
