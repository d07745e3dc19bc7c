import random
import ./feeding { end_of_wait }
import ./machine

type Cost = light | heavy | hopeless

// Takes in all that's due, as the intake does. A try is stopped if it reaches a hopeless record, or
// a heavy one with any run open.
fn State.struggle(edit self, costs: [Cost], now: MonotonicTime) {
  for _ in 0..1000 {
    if @traces_due(now).is_empty() { return }
    var draft = copy self
    draft.take_next(7, now)
    before = @traces.at(7)
    after = draft.traces.at(7).sequencer
    taken = costs[after.next - (after.received - before.sequencer.received)..after.next]
    has_open_runs = before.schedule.tasks().any(task => before.schedule.open_runs(task).size > 0)
    if taken.has(:hopeless) or (taken.has(:heavy) and has_open_runs) {
      @shed(7)
    } else {
      self = draft
    }
  }

  expect @traces_due(now).is_empty()
}

test "a trace gets past whatever is too costly, and loses only what it can never take in" (
  seed: u64,
) {
  var rng = random.new(seed), state = State { max_history: 20 }, costs = List<Cost>()
  var dropped = 0, lost = Set<Int>()
  computer = machine.play(edit rng, moves: 300, is_brisk: true)
  now = Clock.monotonic()
  for batch in computer.records.chunks(5) {
    first = costs.size
    is_last = first + batch.size == computer.records.size
    cost: Cost = match rng.below(15) {
      0 if not is_last => :hopeless
      1 | 2 => :heavy
      else => :light
    }

    costs.grow_by(batch.size, cost)
    if cost is :hopeless {
      dropped += 1
      for number in first..costs.size { lost.add(number) }
    }

    state.receive(Batch { trace: 7, first, records: copy batch }, now)
    if is_last or rng.below(4) == 0 { state.struggle(costs, end_of_wait()) }
  }

  trace = state.traces.at(7)
  expect trace.sequencer.next == costs.size and trace.sequencer.lost == lost.size
  expect state.refused == dropped and trace.schedule.timeline.contradictions == 0

  // Whatever was shed, a run that's judged or listed as a miss is judged rightly.
  for truth in computer.runs {
    run = trace.find_run(u8(truth.task), truth.number) else continue
    told = run.summary
    if told.has_missed_deadline() { expect truth.ticks.size > truth.deadline }
    if told.ending is :finished {
      expect truth.is_complete(lost) and told.response() == truth.ticks.size
      for step in run.steps {
        if step.activity.culprit(told.start.actor.task) is none { continue }

        // If a loss hid a deadlock or a holder's sleep, a less urgent task that has the processor
        // is still blamed.
        may_go_on = step.activity is :blocked(by) and by.end is :unheard(_)
        for actual in truth.ticks[step.from - told.start.tick..step.to - told.start.tick] {
          expect actual.is_inverted or (may_go_on and actual.is_stuck(truth.task))
        }
      }
    }
  }
}
