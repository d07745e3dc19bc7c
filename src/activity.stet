// Says what a run is doing in a scene, by following the chain of locks that it waits behind.
import ./kernel { Processor, Scene }
import ./records { Actor, LockId, RunNumber, Task, TaskId }

pub type Activity =
  | working
  | queued                  // behind an earlier run of its own task, which counts as interrupted
  | interrupted(Processor)  // able to run, but without the processor
  | blocked(Blockage)

pub data Link { lock: LockId, holder: Task }

// The run waits for the first link's lock, and each holder waits for the next link's.
pub data Blockage { links: List<Link>, end: ChainEnd } where links.size > 0

pub type ChainEnd =
  | unblocked(Processor)  // The last holder could run, and this is who does.
  | unheard(Processor)    // It's not known whether the last holder is waiting too.
  | deadlock              // The last holder is already in the chain.

// The lock that keeps a task from running, and its holder.
fn obstacle(scene: Scene, task: TaskId) -> Link? {
  wait = try scene.waits.get(task)
  Link { lock: wait.lock, holder: try wait.holder }
}

spec fn waits_behind(scene: Scene, task: TaskId, link: Link) -> Bool {
  scene.waits.get(task) is some(wait) and wait.lock == link.lock and wait.holder == link.holder
}

spec fn is_chain(scene: Scene, task: TaskId, links: [Link]) -> Bool {
  links.size > 0
    and waits_behind(scene, task, links[0])
    and every i in 1..links.size { waits_behind(scene, links[i - 1].holder.id, links[i]) }
}

spec fn is_blocked(scene: Scene, task: TaskId) -> Bool {
  scene.waits.get(task) is some(wait) and wait.holder is not none
}

// Whether a chain stops only at a holder that isn't blocked, or where it comes full circle.
spec fn is_whole(scene: Scene, task: TaskId, blockage: Blockage) -> Bool {
  links = blockage.links
  last = links[links.size - 1].holder.id
  if blockage.end is :deadlock {
    last == task or any i in 0..links.size - 1 { links[i].holder.id == last }
  } else {
    not is_blocked(scene, last)
  }
}

fn follow_chain(scene: Scene, task: TaskId) -> Blockage? {
  claim (result is not none) == is_blocked(scene, task)
  claim if result is some(blockage) {
    is_chain(scene, task, blockage.links) and is_whole(scene, task, blockage)
  }

  var link = try obstacle(scene, task), links = List<Link>()
  loop {
    holder = link.holder.id
    is_circle = holder == task or links.any(earlier => earlier.holder.id == holder)
    links.push(link)
    if is_circle { return Blockage { links, end: :deadlock } }
    link = obstacle(scene, holder) else {
      if scene.unheard.has(holder) { return Blockage { links, end: :unheard(scene.processor) } }
      return Blockage { links, end: :unblocked(scene.processor) }
    }
  }
}

pub fn of(scene: Scene, actor: Actor) -> Activity {
  claim (result is :working)
    == (scene.processor is :running(current)
      and current.task.id == actor.task.id
      and current.run == actor.run)

  // **Blockages.** Each link names a lock that's waited for, and the task that holds it.
  claim if result is :blocked(blockage) {
    is_chain(scene, actor.task.id, blockage.links) and is_whole(scene, actor.task.id, blockage)
  }

  // No blockage is passed off as an interruption.
  spec is_waiting = scene.waits.get(actor.task.id) is some(wait) and wait.run == actor.run
  claim if is_waiting and is_blocked(scene, actor.task.id) { result is not :interrupted(_) }

  if scene.processor is :running(current) and current.task.id == actor.task.id {
    if current.run == actor.run { return :working }
    if is_earlier(current.run, actor) { return :queued }
  }

  if scene.waits.get(actor.task.id) is some(wait) {
    if is_earlier(wait.run, actor) { return :queued }
    if wait.run == actor.run and follow_chain(scene, actor.task.id) is some(blockage) {
      return :blocked(blockage)
    }
  }

  :interrupted(scene.processor)
}

fn is_earlier(run: RunNumber, actor: Actor) -> Bool { 0 < run < actor.run }

// Returns a less urgent task that holds this one up, which makes this a priority inversion. That's
// the nearest such holder in the chain, or else the task that has the processor.
pub fn Activity.culprit(self, victim: Task) -> Task? {
  // **Inversions.** A less urgent holder is caught anywhere in the chain, and nobody else is blamed
  // unless they're less urgent too.
  claim if self is :blocked(blockage) {
    every link in blockage.links {
      if link.holder.priority < victim.priority { result is not none }
    }
  }

  claim if self is :interrupted(:running(other)) and other.task.priority < victim.priority {
    result == other.task
  }

  claim if result is some(culprit) { culprit.priority < victim.priority }

  processor = match self {
    :working | :queued => return none
    :interrupted(processor) => processor
    :blocked(blockage) => {
      for link in blockage.links {
        if link.holder.priority < victim.priority { return link.holder }
      }

      match blockage.end {
        :unblocked(processor) | :unheard(processor) => processor
        :deadlock => return none
      }
    }
  }

  :running(other) = processor else return none
  if other.task.priority < victim.priority { other.task } else { none }
}
