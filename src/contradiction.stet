// Judges whether a record can follow the earlier ones. If it can't, the bench has left something
// out.
import ./kernel { Kernel }
import ./open_runs { OpenRuns }
import ./records { Record, Tick }

pub fn contradicts(record: Record, now: Tick, kernel: Kernel, open: OpenRuns) -> Bool {
  claim result or (record.tick >= now and open.is_in_order(record.event))

  if record.tick < now or not kernel.allows(record.event) { return true }
  actor = record.event.actor() else return false
  oldest = open.oldest_run(actor.task.id)
  if record.event is :ready(_, _) {
    ahead = Int(actor.run) - open.latest_run(actor.task.id)
    return ahead < 1 or (ahead > 1 and oldest is not none)
  }

  // An open run began after the last loss, so its switch would have been seen.
  needs_processor = record.event is :wait(_, _, _) | :sleep(_) | :finish(_)
  if needs_processor and oldest == actor.run { return kernel.scene.processor is :unknown }
  oldest is some(run) and actor.run > run
}
