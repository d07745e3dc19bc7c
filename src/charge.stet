// What a tick is charged to. That's its step's activity, less what the step's wording leaves out,
// such as priorities and run numbers, so two ticks have the same cause just if they read the same.
import ./activity { Activity, Blockage, Link }
import ./kernel { Processor }
import ./records { LockId, TaskId, Tick }

pub data Hold { lock: LockId, holder: TaskId }

// Most chains have just one link, and then they cost no allocation to make or to copy.
pub type Chain { first: Hold, rest: Frozen<List<Hold>>? }

fn Chain.new(blockage: Blockage) -> Chain {
  rest = blockage.links[1..]
  Chain {
    first: hold_of(blockage.links[0]),
    rest: if rest.is_empty() { none } else { Frozen.of(rest.map(hold_of)) },
  }
}

fn hold_of(link: Link) -> Hold { Hold { lock: link.lock, holder: link.holder.id } }

pub fn Chain.links(self) -> List<Hold> {
  var links: List<Hold> = [@first]
  if @rest is some(rest) { links.extend(rest) }
  links
}

pub type Meanwhile = ran(TaskId) | slept(TaskId) | idle | unknown | deadlock

pub type Cause = working | queued | interrupted(Meanwhile) | asleep | blocked(Chain)

// Only a blockage has a `meanwhile`, by which its ticks are split.
pub data Charge { cause: Cause, meanwhile: Meanwhile? = none }

pub data Share { charge: Charge, ticks: Tick }

// Unknown ticks have no cause.
pub fn of(what: Activity) -> Charge? {
  match what {
    :working => Charge { cause: :working }
    :queued => Charge { cause: :queued }
    :interrupted(processor) => Charge { cause: :interrupted(meanwhile_on(processor)) }
    :asleep => Charge { cause: :asleep }
    :blocked(blockage) => {
      meanwhile: Meanwhile = match blockage.end {
        :unblocked(processor) | :unheard(processor) => meanwhile_on(processor)
        :asleep => :slept(blockage.links[blockage.links.size - 1].holder.id)
        :deadlock => :deadlock
      }

      Charge { cause: :blocked(Chain(blockage)), meanwhile }
    }
    :unknown => none
  }
}

fn meanwhile_on(processor: Processor) -> Meanwhile {
  match processor {
    :running(other) => :ran(other.task.id)
    :idle => :idle
    :unknown => :unknown
  }
}
