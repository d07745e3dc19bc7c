// The bench's side of PROTOCOL.md, for tests.
import ./records { Actor, Event, Record, Task }

pub fn at(tick: records.Tick, event: Event) -> Record { Record { tick, event } }

pub fn datagram(trace: u32, first: records.RecordNumber, batch: [Record]) -> List<u8> {
  var out = concat(["LATE", [1]])
  out.put_be32(trace)
  out.put_be64(u64(first))
  for record in batch {
    (kind, fields) = kind_and_fields(record.event)
    out.push(kind)
    out.put_be64(u64(record.tick))
    out.extend(fields)
  }

  out
}

fn kind_and_fields(event: Event) -> (u8, List<u8>) {
  match event {
    :ready(actor, deadline) => (1, concat([actor_bytes(actor), u64(deadline).be_bytes()]))
    :switch(actor) => (2, actor_bytes(actor))
    :idle => (3, [])
    :acquire(actor, lock) => (4, concat([actor_bytes(actor), lock.be_bytes()]))
    :release(actor, lock) => (5, concat([actor_bytes(actor), lock.be_bytes()]))
    :wait(actor, lock, holder) =>
      (6, concat([actor_bytes(actor), lock.be_bytes(), [holder.id, holder.priority]]))
    :give_up(actor) => (7, actor_bytes(actor))
    :finish(actor) => (8, actor_bytes(actor))
    :clock => (9, [])
  }
}

fn actor_bytes(actor: Actor) -> List<u8> {
  concat([[actor.task.id, actor.task.priority], actor.run.be_bytes()])
}

pub const high: Task = Task { id: 1, priority: 30 }
pub const medium: Task = Task { id: 2, priority: 20 }
pub const low: Task = Task { id: 3, priority: 10 }

pub fn job(task: Task, run: u32 = 1) -> Actor { Actor { task, run } }
