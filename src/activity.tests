import ./bench { high, job, low, medium }
import ./kernel { Kernel }
import ./records { Event }

fn after(events: [Event], actor: Actor, start: Kernel = Kernel()) -> Activity {
  var kernel = copy start
  for event in events { kernel.apply(event) }
  of(kernel.scene, actor)
}

fn Kernel.after_loss() -> Kernel {
  var kernel = Kernel()
  kernel.lose_track()
  kernel
}

fn blocked(links: [(LockId, Task)], end: ChainEnd) -> Activity {
  :blocked(Blockage { links: links.map(((lock, holder)) => Link { lock, holder }), end })
}

test "an inversion is found behind a holder that's just as urgent" {
  peer = Task { id: 9, priority: high.priority }
  doing =
    after([:wait(job(peer), 6, low), :wait(job(high), 5, peer), :switch(job(medium))], job(high))
  expect doing == blocked([(5, peer), (6, low)], :unblocked(:running(job(medium))))
  expect doing.culprit(high) == low
}

test "waiting for a more urgent task isn't an inversion, unless a less urgent one runs instead" {
  wait: Event = :wait(job(medium), 5, high)
  expect after([wait, :switch(job(high))], job(medium)).culprit(medium) is none
  expect after([wait, :switch(job(low))], job(medium)).culprit(medium) == low
}

test "a waiter is blocked only while someone holds the lock" {
  var events: List<Event> = [:wait(job(high), 5, low), :switch(job(low)), :release(job(low), 5)]
  expect after(events, job(high)) == :interrupted(:running(job(low)))
  events.push(:acquire(job(medium), 5))
  expect after(events, job(high)) == blocked([(5, medium)], :unblocked(:running(job(low))))
  events.push(:give_up(job(high)))
  expect after(events, job(high)) == :interrupted(:running(job(low)))
}

test "a deadlock ends the chain, even if the run is outside the circle" {
  events: List<Event> = [
    :wait(job(low), 6, medium),
    :wait(job(medium), 5, low),
    :wait(job(high), 5, low),
  ]
  expect after(events, job(low)) == blocked([(6, medium), (5, low)], :deadlock)
  expect after(events, job(high)) == blocked([(5, low), (6, medium), (5, low)], :deadlock)
  expect after([:wait(job(low), 5, low)], job(low)) == blocked([(5, low)], :deadlock)
}

test "a run is queued while its task is busy with an earlier one" {
  busy: Event = each(:switch(job(high)), :wait(job(high), 5, low), :sleep(job(high)))
  expect after([busy], job(high, 2)) == :queued
}

test "a sleep ends at its task's wake or at what would end a wait, and at nothing else" {
  asleep: List<Event> = [:sleep(job(high)), :switch(job(low))]
  if each(true, false) {
    end: Event = each(:wake(high), :acquire(job(high), 5), :give_up(job(high)))
    expect after(asleep + [end], job(high)) == :interrupted(:running(job(low)))
  } else {
    other: Event = each(:wake(low), :release(job(high), 5), :ready(job(high, 2), 9), :idle)
    expect after(asleep + [other], job(high)) == :asleep
  }
}

test "a sleep in run 0 isn't a run's own" {
  expect after([:sleep(job(high, 0)), :switch(job(low))], job(high)).culprit(high) == low
}

test "if the last holder is asleep, only the holders can be blamed" {
  start = each(Kernel(), Kernel.after_loss())
  asleep: List<Event> = [:sleep(job(high, 0)), :wait(job(medium), 5, high), :switch(job(low))]
  expect after(asleep, job(medium), start) == blocked([(5, high)], :asleep)
  expect after(asleep, job(medium), start).culprit(medium) is none
  expect after(asleep + [:wake(high)], job(medium), start).culprit(medium) == low
  expect after([:sleep(job(low)), :wait(job(high), 5, low)], job(high), start).culprit(high) == low
}

test "a wake ends no wait, nor the doubt that a loss left" {
  events: List<Event> = [:wait(job(high), 5, low), :wake(high), :wake(low)]
  expect after(events, job(high)) == blocked([(5, low)], :unblocked(:idle))
  expect after(events, job(high), Kernel.after_loss()) == blocked([(5, low)], :unheard(:idle))
}

test "after a loss, a chain may go on until its last holder is heard from" {
  wait: Event = :wait(job(high), 5, low)
  expect after([], job(high), Kernel.after_loss()) == :interrupted(:unknown)
  expect after([wait], job(high), Kernel.after_loss()) == blocked([(5, low)], :unheard(:idle))
  expect after([wait, :switch(job(low)), :idle], job(high), Kernel.after_loss())
    == blocked([(5, low)], :unblocked(:idle))
}
