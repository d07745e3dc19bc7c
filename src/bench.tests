// The bench's side of PROTOCOL.md, for tests.
import ./records { Actor, Event, Record, RecordNumber, Task, Tick }

pub fn at(tick: Tick, event: Event) -> Record { Record { tick, event } }

pub const wake_kind: u8 = 13

pub fn datagram(trace: u32, first: RecordNumber, batch: [Record]) -> List<u8> {
  var out = header_bytes(trace, first)
  for record in batch {
    (kind, fields) = kind_and_fields(record.event)
    out.extend(record_bytes(kind, record.tick, fields))
  }

  out
}

// A datagram with one record of any kind, whose fields are an actor. It can say what an Event
// can't, such as a `wake` that names a run.
pub fn datagram_of_kind(
  trace: u32,
  first: RecordNumber,
  kind: u8,
  tick: Tick,
  actor: Actor,
) -> List<u8> {
  header_bytes(trace, first) + record_bytes(kind, tick, actor_bytes(actor))
}

fn header_bytes(trace: u32, first: RecordNumber) -> List<u8> {
  concat(["LATE", [1], trace.be_bytes(), u64(first).be_bytes()])
}

fn record_bytes(kind: u8, tick: Tick, fields: [u8]) -> List<u8> {
  concat([[kind], u64(tick).be_bytes(), fields])
}

fn kind_and_fields(event: Event) -> (u8, List<u8>) {
  match event {
    :ready(actor, deadline) => (1, concat([actor_bytes(actor), u64(deadline).be_bytes()]))
    :switch(actor) => (2, actor_bytes(actor))
    :idle => (3, [])
    :acquire(actor, lock) => (4, concat([actor_bytes(actor), lock.be_bytes()]))
    :release(actor, lock) => (5, concat([actor_bytes(actor), lock.be_bytes()]))
    :wait(actor, lock, holder) =>
      (6, concat([actor_bytes(actor), lock.be_bytes(), [holder.id, holder.priority]]))
    :give_up(actor) => (7, actor_bytes(actor))
    :finish(actor) => (8, actor_bytes(actor))
    :clock => (9, [])
    :name(:task(id), name) => (10, concat([[id, u8(name.size)], name]))
    :name(:lock(id), name) => (11, concat([id.be_bytes(), [u8(name.size)], name]))
    :sleep(actor) => (12, actor_bytes(actor))
    :wake(task) => (wake_kind, actor_bytes(job(task, 0)))
  }
}

fn actor_bytes(actor: Actor) -> List<u8> {
  concat([[actor.task.id, actor.task.priority], actor.run.be_bytes()])
}

pub const high: Task = Task { id: 1, priority: 30 }
pub const medium: Task = Task { id: 2, priority: 20 }
pub const low: Task = Task { id: 3, priority: 10 }
pub const urgent: Task = Task { id: 4, priority: 40 }

pub fn job(task: Task, run: u32 = 1) -> Actor { Actor { task, run } }

// The high task's run 1 is ready at a tick, and gets the processor. If it works `until` a later
// tick, a `clock` comes then.
pub fn work(deadline: Tick, from: Tick = 0, until: Tick? = none) -> List<Record> {
  var story: List<Record> = [at(from, :ready(job(high), deadline)), at(from, :switch(job(high)))]
  if until is some(tick) { story.push(at(tick, :clock)) }
  story
}

// Mars Pathfinder's bug. The urgent task waits for a lock whose holder is kept off the processor.
pub fn pathfinder() -> List<Record> {
  [
    at(0, :ready(job(low), 200)),
    at(0, :switch(job(low))),
    at(5, :acquire(job(low), 5)),
    at(10, :ready(job(high), 50)),
    at(12, :switch(job(high))),
    at(15, :wait(job(high), 5, low)),
    at(15, :switch(job(low))),
    at(20, :ready(job(medium), 100)),
    at(20, :switch(job(medium))),
    at(80, :finish(job(medium))),
    at(80, :switch(job(low))),
    at(85, :release(job(low), 5)),
    at(85, :acquire(job(high), 5)),
    at(85, :switch(job(high))),
    at(90, :release(job(high), 5)),
    at(95, :finish(job(high))),
    at(95, :switch(job(low))),
    at(100, :finish(job(low))),
  ]
}
