import random
import ./activity { Activity }
import ./bench { high, job }
import ./records { Task }
import ./run { Run, Start }

fn interrupted_by(task: Int) -> Activity {
  :interrupted(:running(job(Task { id: u8(task), priority: 40 }, 0)))
}

// A run that's queued until its turn, and is then interrupted for a tick by each of some tasks.
fn queued_run(ready: Tick, turn: Tick, tasks: [Int]) -> Account {
  var run = Run(Start { actor: job(high), tick: ready, deadline: 0, record: 0 })
  run.extend(turn, :queued)
  for at, task in tasks { run.extend(turn + at + 1, interrupted_by(task)) }
  Account(run)
}

// The task that each of the shares' ticks is charged to, in the order of their numbers.
fn blamed(shares: [Share]) -> List<Int> {
  shares
    .flat_map(share => {
      :interrupted(:ran(task)) = share.charge.cause else panic("nothing else happens here")
      List.filled(share.ticks, Int(task))
    })
    .sorted()
}

test "a run inherits up to the first tick that would be one charge too many" {
  var lead = Lead { max_charges: 2 }
  _ = lead.pass(queued_run(ready: 0, turn: 0, [5, 6, 5, 7, 7, 5, 6]), [])
  expect blamed(lead.pass(queued_run(ready: 0, turn: 7, []), [])) == [5, 5, 6]
  expect blamed(lead.pass(queued_run(ready: 2, turn: 7, []), [])) == [5, 5, 7, 7]
  expect blamed(lead.pass(queued_run(ready: 5, turn: 7, []), [])) == [5, 6]
}

test "at its limit of steps, the oldest run is forgotten" {
  var lead = Lead { max_steps: 5 }
  _ = lead.pass(queued_run(ready: 0, turn: 0, [5, 6]), [])
  expect blamed(lead.pass(queued_run(ready: 0, turn: 2, [7, 8]), [])) == [5, 6]
  expect blamed(lead.pass(queued_run(ready: 0, turn: 4, [9]), [])) == [5, 6, 7, 8]
  expect blamed(lead.pass(queued_run(ready: 0, turn: 5, []), [])) == [7, 8, 9]
}

test "whatever the limits, a run inherits an unbroken stretch of what happened while it was queued" (
  seed: u64,
) {
  var rng = random.new(seed), happened = List<Int>(), ready = 0
  var lead = Lead { max_steps: [3, 12, 999][rng.below(3)], max_charges: [1, 3, 9][rng.below(3)] }
  for _ in 0..30 {
    ready = min(ready + rng.below(6), happened.size)
    tasks = List.filled_by(rng.below(8), _ => rng.below(5))
    inherited = blamed(lead.pass(queued_run(ready, turn: happened.size, tasks), []))
    behind = happened[ready..]
    starts = List.filled_by(behind.size - inherited.size + 1, at => at)
    expect starts.any(at => behind[at..at + inherited.size].sorted() == inherited)
    if lead.max_steps == 999 and lead.max_charges == 9 { expect inherited.size == behind.size }
    expect lead.totals.size <= lead.max_charges
    expect lead.step_count <= lead.max_steps or lead.parts.size() == 1
    happened.extend(tasks)
  }
}
