// Says what a run is doing in a scene, by following the chain of locks that it waits behind.
import ./kernel { Processor, Scene }
import ./records { Actor, LockId, RunNumber, Task, TaskId }

pub type Activity =
  | working
  | queued                  // behind an earlier run of its own task, which counts as interrupted
  | interrupted(Processor)  // able to run, but without the processor
  | asleep                  // whatever runs meanwhile, which counts as interrupted too
  | blocked(Blockage)
  | unknown  // because records were lost

pub data Link { lock: LockId, holder: Task }

// The run waits for the first link's lock, and each holder waits for the next link's.
pub data Blockage { links: List<Link>, end: ChainEnd } where links.size > 0

pub type ChainEnd =
  | unblocked(Processor)  // The last holder could run, and this is who does.
  | unheard(Processor)    // It's not known whether the last holder is waiting too, or asleep.
  | asleep                // The last holder is, so it makes no difference who runs.
  | deadlock              // The last holder is already in the chain.

// The lock that keeps a task from running, and its holder.
fn obstacle(scene: Scene, task: TaskId) -> Link? {
  wait = try scene.waits.get(task)
  Link { lock: wait.lock, holder: try wait.holder }
}

spec fn waits_behind(scene: Scene, task: TaskId, link: Link) -> Bool {
  scene.waits.get(task) is some(wait) and wait.lock == link.lock and wait.holder == link.holder
}

spec fn is_chain(scene: Scene, task: TaskId, links: [Link]) -> Bool {
  links.size > 0
    and waits_behind(scene, task, links[0])
    and every i in 1..links.size { waits_behind(scene, links[i - 1].holder.id, links[i]) }
}

spec fn is_blocked(scene: Scene, task: TaskId) -> Bool {
  scene.waits.get(task) is some(wait) and wait.holder is not none
}

spec fn has_processor(scene: Scene, actor: Actor) -> Bool {
  scene.processor is :running(current)
    and current.task.id == actor.task.id
    and current.run == actor.run
}

// Whether an earlier run of its task is running, waiting or asleep. Run 0 isn't an earlier run.
pub spec fn is_behind(scene: Scene, actor: Actor) -> Bool {
  (scene.processor is :running(current)
      and current.task.id == actor.task.id
      and 0 < current.run < actor.run)
    or (scene.waits.get(actor.task.id) is some(wait) and 0 < wait.run < actor.run)
    or (scene.sleepers.get(actor.task.id) is some(run) and 0 < run < actor.run)
}

// Whether it's this run's turn, and it has left the processor to sleep.
spec fn is_asleep(scene: Scene, actor: Actor) -> Bool {
  not has_processor(scene, actor)
    and not is_behind(scene, actor)
    and scene.sleepers.get(actor.task.id) == actor.run
}

// Whether it's this run's turn, and it's off the processor for want of a lock that someone holds.
spec fn is_held_up(scene: Scene, actor: Actor) -> Bool {
  not has_processor(scene, actor)
    and not is_behind(scene, actor)
    and not is_asleep(scene, actor)
    and is_blocked(scene, actor.task.id)
    and scene.waits.get(actor.task.id)?.run == actor.run
}

// Whether a chain stops only at a holder that isn't blocked, or where it comes full circle, and
// its end says truly whether that holder is asleep, or else who is running and whether a loss may
// have hidden more.
spec fn is_whole(scene: Scene, task: TaskId, blockage: Blockage) -> Bool {
  links = blockage.links
  last = links[links.size - 1].holder.id
  sleeps = scene.sleepers.get(last) is not none
  match blockage.end {
    :deadlock => last == task or any i in 0..links.size - 1 { links[i].holder.id == last }
    :asleep => not is_blocked(scene, last) and sleeps
    :unblocked(processor) => not is_blocked(scene, last)
      and not sleeps
      and not scene.unheard.has(last)
      and processor == scene.processor
    :unheard(processor) => not is_blocked(scene, last)
      and not sleeps
      and scene.unheard.has(last)
      and processor == scene.processor
  }
}

fn follow_chain(scene: Scene, task: TaskId) -> Blockage? {
  claim (result is not none) == is_blocked(scene, task)
  claim if result is some(blockage) {
    is_chain(scene, task, blockage.links) and is_whole(scene, task, blockage)
  }

  var link = try obstacle(scene, task), links = List<Link>()
  loop {
    holder = link.holder.id
    is_circle = holder == task or links.any(earlier => earlier.holder.id == holder)
    links.push(link)
    if is_circle { return Blockage { links, end: :deadlock } }
    link = obstacle(scene, holder) else {
      if scene.sleepers.get(holder) is not none { return Blockage { links, end: :asleep } }
      if scene.unheard.has(holder) { return Blockage { links, end: :unheard(scene.processor) } }
      return Blockage { links, end: :unblocked(scene.processor) }
    }
  }
}

pub fn of(scene: Scene, actor: Actor) -> Activity {
  // **Kinds of tick.** None is passed off as another.
  claim (result is :working) == has_processor(scene, actor)
  claim (result is :queued) == (is_behind(scene, actor) and not has_processor(scene, actor))
  claim (result is :asleep) == is_asleep(scene, actor)
  claim (result is :blocked(_)) == is_held_up(scene, actor)
  claim if result is :interrupted(processor) { processor == scene.processor }
  claim result is not :unknown

  // **Blockages.** Each link names a lock that's waited for, and the task that holds it.
  claim if result is :blocked(blockage) {
    is_chain(scene, actor.task.id, blockage.links) and is_whole(scene, actor.task.id, blockage)
  }

  if scene.processor is :running(current) and current.task.id == actor.task.id {
    if current.run == actor.run { return :working }
    if is_earlier(current.run, actor) { return :queued }
  }

  waits_in = scene.waits.get(actor.task.id)?.run
  if waits_in is some(run) and is_earlier(run, actor) { return :queued }
  if scene.sleepers.get(actor.task.id) is some(run) {
    if is_earlier(run, actor) { return :queued }
    if run == actor.run { return :asleep }
  }

  if waits_in == actor.run and follow_chain(scene, actor.task.id) is some(blockage) {
    return :blocked(blockage)
  }

  :interrupted(scene.processor)
}

fn is_earlier(run: RunNumber, actor: Actor) -> Bool { 0 < run < actor.run }

// Who has the processor while the run is kept from it. That makes no difference in a deadlock, or
// if the run or its last holder is asleep.
spec fn Activity.runner(self) -> Task? {
  match self {
    :interrupted(:running(other)) => other.task
    :blocked(blockage) => match blockage.end {
      :unblocked(:running(other)) | :unheard(:running(other)) => other.task
      else => none
    }
    else => none
  }
}

spec fn Activity.links(self) -> [Link] {
  if self is :blocked(blockage) { blockage.links } else { [] }
}

pub spec fn Activity.is_inversion(self, victim: Task) -> Bool {
  (any link in @links() { link.holder.priority < victim.priority })
    or (@runner() is some(other) and other.priority < victim.priority)
}

// Returns a less urgent task that holds this one up, which makes this a priority inversion. That's
// the nearest such holder in the chain, or else the task that has the processor.
pub fn Activity.culprit(self, victim: Task) -> Task? {
  // **Inversions.** The nearest less urgent holder is blamed. If there's none, the task that has
  // the processor is blamed if it's less urgent, and otherwise nobody is.
  claim result
    == if @links().first_where(link => link.holder.priority < victim.priority) is some(link) {
      some(link.holder)
    } else if @runner() is some(other) and other.priority < victim.priority {
      some(other)
    } else {
      none
    }

  claim (result is not none) == @is_inversion(victim)

  // Nobody is blamed who isn't less urgent and in the way.
  claim if result is some(culprit) {
    culprit.priority < victim.priority
      and (@runner() == culprit or @links().any(link => link.holder == culprit))
  }

  processor = match self {
    :working | :queued | :asleep | :unknown => return none
    :interrupted(processor) => processor
    :blocked(blockage) => {
      for link in blockage.links {
        if link.holder.priority < victim.priority { return link.holder }
      }

      match blockage.end {
        :unblocked(processor) | :unheard(processor) => processor
        :asleep | :deadlock => return none
      }
    }
  }

  :running(other) = processor else return none
  if other.task.priority < victim.priority { other.task } else { none }
}

// **A sleep is no inversion.** Nobody is blamed while a run is asleep, whatever else is going on.
pub proof fn no_sleep_is_an_inversion(scene: Scene, actor: Actor) {
  require scene.sleepers.get(actor.task.id) == actor.run
  claim of(scene, actor).culprit(actor.task) is none
}

// **Sleeping holders.** If a run's chain ends at one, nobody outside the chain is blamed.
pub proof fn no_bystander_is_blamed(scene: Scene, actor: Actor, blockage: Blockage) {
  require of(scene, actor) == :blocked(blockage)
  require scene.sleepers.get(blockage.links[blockage.links.size - 1].holder.id) is not none
  claim if of(scene, actor).culprit(actor.task) is some(culprit) {
    blockage.links.any(link => link.holder == culprit)
  }
}

// **No inversion is hidden.** If any chain of waiting leads from a run to a less urgent holder,
// however long it is, someone is blamed.
pub proof fn no_inversion_is_hidden(scene: Scene, actor: Actor, chain: [Link]) {
  require is_held_up(scene, actor) and is_chain(scene, actor.task.id, chain)
  require chain[chain.size - 1].holder.priority < actor.task.priority
  claim of(scene, actor).culprit(actor.task) is not none

  if of(scene, actor) is :blocked(blockage) {
    has_every_link(scene, actor.task.id, blockage, chain, chain.size - 1)
  }
}

proof fn has_every_link(scene: Scene, task: TaskId, blockage: Blockage, chain: [Link], at: Int) {
  require is_chain(scene, task, blockage.links) and is_whole(scene, task, blockage)
  require is_chain(scene, task, chain) and 0 <= at < chain.size
  claim blockage.links.has(chain[at])

  if at > 0 { has_every_link(scene, task, blockage, chain, at - 1) }
}
