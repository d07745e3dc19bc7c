import ./bench { high, job, low, medium }
import ./kernel { Kernel }
import ./records { Event }

fn after(events: [Event], actor: Actor, start: Kernel = Kernel()) -> Activity {
  var kernel = copy start
  for event in events { kernel.apply(event) }
  of(kernel.scene, actor)
}

fn blocked(links: [(LockId, Task)], end: ChainEnd) -> Activity {
  :blocked(Blockage { links: links.map(((lock, holder)) => Link { lock, holder }), end })
}

test "an inversion is found behind a holder that's just as urgent" {
  peer = Task { id: 9, priority: high.priority }
  doing =
    after([:wait(job(peer), 6, low), :wait(job(high), 5, peer), :switch(job(medium))], job(high))
  expect doing == blocked([(5, peer), (6, low)], :unblocked(:running(job(medium))))
  expect doing.culprit(high) == low
}

test "waiting for a more urgent task isn't an inversion, unless a less urgent one runs instead" {
  wait: Event = :wait(job(medium), 5, high)
  expect after([wait, :switch(job(high))], job(medium)).culprit(medium) is none
  expect after([wait, :switch(job(low))], job(medium)).culprit(medium) == low
}

test "a waiter is blocked only while someone holds the lock" {
  var events: List<Event> = [:wait(job(high), 5, low), :switch(job(low)), :release(job(low), 5)]
  expect after(events, job(high)) == :interrupted(:running(job(low)))
  events.push(:acquire(job(medium), 5))
  expect after(events, job(high)) == blocked([(5, medium)], :unblocked(:running(job(low))))
  events.push(:give_up(job(high)))
  expect after(events, job(high)) == :interrupted(:running(job(low)))
}

test "a deadlock ends the chain, even if the run is outside the circle" {
  events: List<Event> = [
    :wait(job(low), 6, medium),
    :wait(job(medium), 5, low),
    :wait(job(high), 5, low),
  ]
  expect after(events, job(low)) == blocked([(6, medium), (5, low)], :deadlock)
  expect after(events, job(high)) == blocked([(5, low), (6, medium), (5, low)], :deadlock)
  expect after([:wait(job(low), 5, low)], job(low)) == blocked([(5, low)], :deadlock)
}

test "a run is queued while its task is busy with an earlier one" {
  expect after([each(:switch(job(high)), :wait(job(high), 5, low))], job(high, 2)) == :queued
}

test "after a loss, a chain may go on until its last holder is heard from" {
  wait: Event = :wait(job(high), 5, low)
  expect after([], job(high), Kernel.after_loss()) == :interrupted(:unknown)
  expect after([wait], job(high), Kernel.after_loss()) == blocked([(5, low)], :unheard(:idle))
  expect after([wait, :switch(job(low)), :idle], job(high), Kernel.after_loss())
    == blocked([(5, low)], :unblocked(:idle))
}
