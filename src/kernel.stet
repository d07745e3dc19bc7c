// Rebuilds who has the flight computer's processor, who holds each lock, who waits for it and who
// is asleep.
import bitset { BitSet }
import shared_state { Table, Visitor }
import ./activity
import ./records { Actor, Event, LockId, RunNumber, Task, TaskId }
import ./sleepers { Sleepers }

pub type Processor = running(Actor) | idle | unknown

// `holder` is none while the lock is free, and its waiter only lacks the processor.
pub data Wait { run: RunNumber, lock: LockId, holder: Task? }

// All that's needed to say what each run is doing at one moment.
pub data Scene {
  processor: Processor = :idle,
  waits: Map<TaskId, Wait> = Map(),
  sleepers: Sleepers = Sleepers(),
  unheard: BitSet = BitSet(),  // tasks that may have begun a wait or a sleep in lost records
}

pub type Kernel { pub readonly scene: Scene = Scene {}, holders: Table<LockId, TaskId> = Table() }
  // **Holders.** Each wait names whoever holds its lock now, or nobody if it's free.
  claim every _, wait in @scene.waits { wait.holder?.id == @holders.get(wait.lock) }

  // The task that has the processor isn't waiting.
  claim if @scene.processor is :running(actor) { not @scene.waits.has(actor.task.id) }

  // A task that's asleep neither has the processor nor is waiting.
  claim every task: TaskId {
    if @scene.sleepers.get(task) is not none {
      not @scene.waits.has(task) and not (@scene.processor is :running(it) and it.task.id == task)
    }
  }

pub fn Kernel.new() -> Kernel { Kernel {} }

pub fn Kernel.visit_tables(edit self, edit visitor: Visitor) { @holders.visit(edit visitor) }

// Lost records could have changed anything, so nothing from before them is kept.
pub fn Kernel.after_loss() -> Kernel {
  claim result.scene.processor is :unknown
  claim result.scene.waits.is_empty() and result.holders.is_empty()
  claim every task: TaskId {
    result.scene.unheard.has(task) and result.scene.sleepers.get(task) is none
  }

  var unheard = BitSet()
  _ = unheard.add_range(0, Int(TaskId.max_value()) + 1)
  Kernel { scene: Scene { processor: :unknown, unheard } }
}

// Whether the event is possible, as far as is known.
pub fn Kernel.allows(self, event: Event) -> Bool {
  match event {
    :acquire(_, lock) => not @holders.has(lock)
    :release(actor, lock) => @may_hold(actor.task, lock)
    :wait(actor, lock, holder) => @may_be_running(actor) and @may_hold(holder, lock)
    :sleep(actor) | :finish(actor) => @may_be_running(actor)
    :ready(_, _) | :switch(_) | :idle | :give_up(_) | :wake(_) | :clock | :name(_, _) => true
  }
}

fn Kernel.may_hold(self, task: Task, lock: LockId) -> Bool {
  if @holders.get(lock) is some(holder) { holder == task.id } else { true }
}

fn Kernel.may_be_running(self, actor: Actor) -> Bool {
  match @scene.processor {
    :running(current) => current.task.id == actor.task.id and current.run == actor.run
    :idle => false
    :unknown => true
  }
}

// The lock that an event names, and who holds it afterward.
spec fn handover(event: Event) -> (LockId, Task?)? {
  match event {
    :acquire(actor, lock) => (lock, some(actor.task))
    :wait(_, lock, holder) => (lock, some(holder))
    :release(_, lock) => (lock, none)
    else => none
  }
}

// Whether an event shows that a task has stopped waiting or sleeping, if it was.
spec fn ends_wait(event: Event, task: TaskId) -> Bool {
  event is :switch(_) | :acquire(_, _) | :wait(_, _, _) | :give_up(_) | :finish(_) | :sleep(_)
    and event.actor()?.task.id == task
}

spec fn wait_after(event: Event, task: TaskId, before: Wait?) -> Wait? {
  if event is :wait(actor, lock, holder) and actor.task.id == task {
    return Wait { run: actor.run, lock, holder }
  }

  if ends_wait(event, task) { return none }
  wait = try before
  if handover(event) is some((lock, holder)) and lock == wait.lock {
    Wait { ..wait, holder }
  } else {
    wait
  }
}

// The run in which a task is asleep after an event.
spec fn sleep_after(event: Event, task: TaskId, before: RunNumber?) -> RunNumber? {
  if event is :sleep(actor) and actor.task.id == task { return actor.run }
  if event is :wake(woken) and woken.id == task { return none }
  if event is :ready(actor, _) and actor.task.id == task and before == 0 { return none }
  if ends_wait(event, task) { none } else { before }
}

pub fn Kernel.apply(edit self, event: Event) {
  // **Locks.** A lock's holder is the task that last took it, or that a wait last named, until it's
  // released.
  claim every lock: LockId {
    if handover(event) is some((named, holder)) and named == lock {
      @holders.get(lock) == holder?.id
    } else {
      @holders.get(lock) == (old @holders).get(lock)
    }
  }

  // **Waits.** A wait lasts until its own task is heard to go on, and follows its lock's holder.
  claim every task: TaskId {
    @scene.waits.get(task) == wait_after(event, task, (old @scene).waits.get(task))
  }

  // **Sleeps.** A sleep lasts until its own task wakes, or does what would end a wait. One in run 0
  // also ends at its task's `ready`.
  claim every task: TaskId {
    @scene.sleepers.get(task) == sleep_after(event, task, (old @scene).sleepers.get(task))
  }

  // A run never begins held up while its task is still told as asleep to those that wait for it.
  claim if event is :ready(actor, _) and @scene.sleepers.get(actor.task.id) is some(run) {
    run > actor.run or activity.of(@scene, actor) is :queued | :asleep
  }

  claim every task: TaskId {
    @scene.unheard.has(task) == ((old @scene).unheard.has(task) and not ends_wait(event, task))
  }

  claim match event {
    :switch(actor) => @scene.processor == :running(actor)
    :idle | :wait(_, _, _) | :sleep(_) | :finish(_) => @scene.processor == :idle
    else => @scene.processor == old @scene.processor
  }

  match event {
    :switch(actor) => {
      @end_wait(actor.task)
      @scene.processor = :running(actor)
    }
    :idle => @scene.processor = :idle
    :acquire(actor, lock) => {
      @end_wait(actor.task)
      @set_holder(lock, actor.task)
    }
    :release(_, lock) => @set_holder(lock, none)
    :wait(actor, lock, holder) => {
      @end_wait(actor.task)
      @set_holder(lock, holder)
      @scene.waits[actor.task.id] = Wait { run: actor.run, lock, holder }
      @scene.processor = :idle
    }
    :give_up(actor) => @end_wait(actor.task)
    :sleep(actor) => {
      @end_wait(actor.task)
      @scene.sleepers.set(actor.task.id, actor.run)
      @scene.processor = :idle
    }
    :wake(task) => @scene.sleepers.set(task.id, none)
    :finish(actor) => {
      @end_wait(actor.task)
      @scene.processor = :idle
    }
    :ready(actor, _) if @scene.sleepers.get(actor.task.id) == 0 =>
      @scene.sleepers.set(actor.task.id, none)
    :ready(_, _) | :clock | :name(_, _) => {}
  }
}

// Whatever ends a wait ends a sleep too.
fn Kernel.end_wait(edit self, task: Task) {
  _ = @scene.waits.swap_remove(task.id)
  @scene.sleepers.set(task.id, none)
  @scene.unheard.remove(task.id)
}

fn Kernel.set_holder(edit self, lock: LockId, holder: Task?) {
  if holder is some(task) { @holders.put(lock, task.id) } else { @holders.remove(lock) }
  for _, edit wait in @scene.waits {
    if wait.lock == lock { wait.holder = holder }
  }
}
