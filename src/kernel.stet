// Rebuilds who has the flight computer's processor, who holds each lock, who waits for it and who
// is asleep.
import bitset { BitSet }
import shared_state { Table, Visitor }
import ./activity
import ./finished { FinishedRuns, outside_runs }
import ./records { Actor, Event, LockId, RunNumber, Task, TaskId }
import ./sleepers { Sleepers }

pub type Processor = running(Actor) | idle | unknown

// `holder` is none while the lock is free, and its waiter only lacks the processor.
pub data Wait { run: RunNumber, lock: LockId, holder: Task? }

// All that's needed to say what each run is doing at one moment. It names no finished run, since
// those are renumbered as `outside_runs`.
pub data Scene {
  processor: Processor = :idle,
  waits: Map<TaskId, Wait> = Map(),
  sleepers: Sleepers = Sleepers(),
  unheard: BitSet = BitSet(),  // tasks that may have begun a wait or a sleep in lost records
}

pub type Kernel {
  pub readonly scene: Scene = Scene {},
  pub readonly finished: FinishedRuns = FinishedRuns(),
  dispatch: Processor = :idle,  // who has the processor, under the number that the records gave
  holders: Table<LockId, TaskId> = Table(),
}
  // **Holders.** Each wait names whoever holds its lock now, or nobody if it's free.
  claim every _, wait in @scene.waits { wait.holder?.id == @holders.get(wait.lock) }

  // **Finished runs.** No scene has a run behind another once the one before it has finished.
  claim every actor: Actor {
    actor.run - 1 > @finished.latest(actor.task.id) or not activity.is_behind(@scene, actor)
  }

  // The task that has the processor isn't waiting.
  claim if @scene.processor is :running(actor) { not @scene.waits.has(actor.task.id) }

  // A task that's asleep neither has the processor nor is waiting.
  claim every task: TaskId {
    if @scene.sleepers.get(task) is not none {
      not @scene.waits.has(task) and not (@scene.processor is :running(it) and it.task.id == task)
    }
  }

pub fn Kernel.new() -> Kernel { Kernel {} }

pub fn Kernel.visit_tables(edit self, edit visitor: Visitor) { @holders.visit(edit visitor) }

// Lost records could have changed anything, except that a finished run stays finished.
pub fn Kernel.lose_track(edit self) {
  claim @scene.processor is :unknown
  claim @scene.waits.is_empty() and @holders.is_empty()
  claim every task: TaskId {
    @scene.unheard.has(task) and @scene.sleepers.get(task) is none
  }

  var unheard = BitSet()
  _ = unheard.add_range(0, Int(TaskId.max_value()) + 1)
  @scene = Scene { unheard }
  @holders = Table()
  @set_processor(:unknown)
}

// Whether the event is possible, as far as is known. A `finish` isn't renumbered, so a finished run
// can finish again only after a `switch` that named it, as when a task starts again at run 1.
pub fn Kernel.allows(self, event: Event) -> Bool {
  match event {
    :acquire(_, lock) => not @holders.has(lock)
    :release(actor, lock) => @may_hold(actor.task, lock)
    :wait(actor, lock, holder) =>
      @may_be_running(@finished.renumber(actor)) and @may_hold(holder, lock)
    :sleep(actor) => @may_be_running(@finished.renumber(actor))
    :finish(actor) => @may_be_running(actor)
    :ready(_, _) | :switch(_) | :idle | :give_up(_) | :wake(_) | :clock | :name(_, _) => true
  }
}

fn Kernel.may_hold(self, task: Task, lock: LockId) -> Bool {
  if @holders.get(lock) is some(holder) { holder == task.id } else { true }
}

// The task that has the processor answers to the run that its `switch` named, renumbered or not.
fn Kernel.may_be_running(self, actor: Actor) -> Bool {
  match @dispatch {
    :running(current) => current.task.id == actor.task.id
      and (current.run == actor.run or @finished.renumber(current).run == actor.run)
    :idle => false
    :unknown => true
  }
}

// The lock that an event names, and who holds it afterward.
spec fn handover(event: Event) -> (LockId, Task?)? {
  match event {
    :acquire(actor, lock) => (lock, some(actor.task))
    :wait(_, lock, holder) => (lock, some(holder))
    :release(_, lock) => (lock, none)
    else => none
  }
}

// Whether an event shows that a task has stopped waiting or sleeping, if it was.
spec fn ends_wait_or_sleep(event: Event, task: TaskId) -> Bool {
  event is :switch(_) | :acquire(_, _) | :wait(_, _, _) | :give_up(_) | :finish(_) | :sleep(_)
    and event.actor()?.task.id == task
}

// The run that a scene has an actor in. That's run 0 if its own has finished.
spec fn run_in_scene(actor: Actor, finished: FinishedRuns) -> RunNumber {
  if actor.run > finished.latest(actor.task.id) { actor.run } else { 0 }
}

spec fn wait_after(event: Event, task: TaskId, before: Wait?, finished: FinishedRuns) -> Wait? {
  if event is :wait(actor, lock, holder) and actor.task.id == task {
    return Wait { run: run_in_scene(actor, finished), lock, holder }
  }

  if ends_wait_or_sleep(event, task) { return none }
  wait = try before
  if handover(event) is some((lock, holder)) and lock == wait.lock {
    Wait { ..wait, holder }
  } else {
    wait
  }
}

// The run in which a task is asleep after an event.
spec fn sleep_after(
  event: Event,
  task: TaskId,
  before: RunNumber?,
  finished: FinishedRuns,
) -> RunNumber? {
  if event is :sleep(actor) and actor.task.id == task { return run_in_scene(actor, finished) }
  if event is :wake(woken) and woken.id == task { return none }
  if event is :ready(actor, _) and actor.task.id == task and before == 0 { return none }
  if ends_wait_or_sleep(event, task) { none } else { before }
}

pub fn Kernel.apply(edit self, event: Event) {
  // **Locks.** A lock's holder is the task that last took it, or that a wait last named, until it's
  // released.
  claim every lock: LockId {
    if handover(event) is some((named, holder)) and named == lock {
      @holders.get(lock) == holder?.id
    } else {
      @holders.get(lock) == (old @holders).get(lock)
    }
  }

  // **Waits.** A wait lasts until its own task is heard to go on, and follows its lock's holder.
  claim every task: TaskId {
    @scene.waits.get(task) == wait_after(event, task, (old @scene).waits.get(task), old @finished)
  }

  // **Sleeps.** A sleep lasts until its own task wakes, or does what would end a wait. One in run 0
  // or in a finished run also ends at its task's `ready`.
  claim every task: TaskId {
    @scene.sleepers.get(task)
      == sleep_after(event, task, (old @scene).sleepers.get(task), old @finished)
  }

  // A run never begins held up while its task is still told as asleep to those that wait for it.
  claim if event is :ready(actor, _) and @scene.sleepers.get(actor.task.id) is some(run) {
    run > actor.run or activity.of(@scene, actor) is :queued | :asleep
  }

  claim every task: TaskId {
    @scene.unheard.has(task)
      == ((old @scene).unheard.has(task) and not ends_wait_or_sleep(event, task))
  }

  // A run is finished from its `finish` on, whatever comes after.
  claim @finished.follows(old @finished, event)

  claim match event {
    :switch(actor) =>
      @scene.processor == :running(Actor { ..actor, run: run_in_scene(actor, old @finished) })
    :idle | :wait(_, _, _) | :sleep(_) | :finish(_) => @scene.processor == :idle
    else => @scene.processor == old @scene.processor
  }

  match event {
    :switch(actor) => {
      @end_wait_or_sleep(actor.task)
      @set_processor(:running(actor))
    }
    :idle => @set_processor(:idle)
    :acquire(actor, lock) => {
      @end_wait_or_sleep(actor.task)
      @set_holder(lock, actor.task)
    }
    :release(_, lock) => @set_holder(lock, none)
    :wait(actor, lock, holder) => {
      @end_wait_or_sleep(actor.task)
      @set_holder(lock, holder)
      @set_processor(:idle)
      @scene.waits[actor.task.id] = Wait { run: @finished.renumber(actor).run, lock, holder }
    }
    :give_up(actor) => @end_wait_or_sleep(actor.task)
    :sleep(actor) => {
      @end_wait_or_sleep(actor.task)
      @set_processor(:idle)
      @scene.sleepers.set(actor.task.id, @finished.renumber(actor).run)
    }
    :wake(task) => @scene.sleepers.set(task.id, none)
    :finish(actor) => {
      @end_wait_or_sleep(actor.task)
      @set_processor(:idle)
      @finished.add(actor)
    }
    :ready(actor, _) if @scene.sleepers.get(actor.task.id) == outside_runs =>
      @scene.sleepers.set(actor.task.id, none)
    :ready(_, _) | :clock | :name(_, _) => {}
  }
}

fn Kernel.set_processor(edit self, dispatch: Processor) {
  proved require if dispatch is :running(actor) {
    not @scene.waits.has(actor.task.id) and @scene.sleepers.get(actor.task.id) is none
  }

  @dispatch = dispatch
  @scene.processor = if dispatch is :running(actor) {
    :running(@finished.renumber(actor))
  } else {
    dispatch
  }
}

fn Kernel.end_wait_or_sleep(edit self, task: Task) {
  _ = @scene.waits.swap_remove(task.id)
  @scene.sleepers.set(task.id, none)
  @scene.unheard.remove(task.id)
}

fn Kernel.set_holder(edit self, lock: LockId, holder: Task?) {
  if holder is some(task) { @holders.put(lock, task.id) } else { @holders.remove(lock) }
  for _, edit wait in @scene.waits {
    if wait.lock == lock { wait.holder = holder }
  }
}
