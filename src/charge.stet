// What a tick is charged to. That's its step's activity, less what the step's wording leaves out,
// such as priorities and run numbers, so two ticks have the same cause just if they read the same.
import ./activity { Activity }
import ./kernel { Processor }
import ./records { LockId, TaskId, Tick }

pub data Hold { lock: LockId, holder: TaskId }

pub type Meanwhile = ran(TaskId) | idle | unknown | deadlock

pub type TickCause = working | queued | interrupted(Meanwhile) | blocked(Frozen<List<Hold>>)

// Only a blockage has a `meanwhile`, by which its ticks are split.
pub data Charge { cause: TickCause, meanwhile: Meanwhile? = none }

pub data Share { charge: Charge, ticks: Tick }

// Unknown ticks have no cause.
pub fn of(what: Activity) -> Charge? {
  match what {
    :working => Charge { cause: :working }
    :queued => Charge { cause: :queued }
    :interrupted(processor) => Charge { cause: :interrupted(meanwhile_on(processor)) }
    :blocked(blockage) => {
      chain = blockage.links.map(link => Hold { lock: link.lock, holder: link.holder.id })
      meanwhile: Meanwhile = match blockage.end {
        :unblocked(processor) | :unheard(processor) => meanwhile_on(processor)
        :deadlock => :deadlock
      }

      Charge { cause: :blocked(Frozen.of(chain)), meanwhile }
    }
    :unknown => none
  }
}

fn meanwhile_on(processor: Processor) -> Meanwhile {
  match processor {
    :running(other) => :ran(other.task.id)
    :idle => :idle
    :unknown => :unknown
  }
}
