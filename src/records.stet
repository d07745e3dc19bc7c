// The records that a bench sends, and how to read them from a datagram (PROTOCOL.md).
must not panic

import cursor { Cursor }

const magic = "LATE"
const version = 1

pub type TraceId = u32
pub type TaskId = u8
pub type LockId = u16
pub type RunNumber = u32
pub type RecordNumber = Int where it >= 0
pub type Tick = Int where it >= 0

// A higher priority is more urgent.
pub data Task { id: TaskId, priority: u8 }

// A task in one of its runs. Run 0 is work that has no deadline.
pub data Actor { task: Task, run: RunNumber }

pub type Subject = task(TaskId) | lock(LockId)

// A name is printable ASCII, so it can't forge a line of a report or control a terminal.
pub type Name = Text where 1 <= it.size <= 64 and it.bytes.all(byte => byte is ' '..='~')

pub type Event =
  | ready(actor: Actor, deadline: Tick)
  | switch(actor: Actor)
  | idle
  | acquire(actor: Actor, lock: LockId)
  | release(actor: Actor, lock: LockId)
  | wait(actor: Actor, lock: LockId, holder: Task)
  | give_up(actor: Actor)
  | finish(actor: Actor)
  | clock
  | name(subject: Subject, name: Name)
  | sleep(actor: Actor)
  | wake(task: Task)  // A bench can't always tell which run it's for, so it's taken as run 0's.

pub fn Event.actor(self) -> Actor? {
  match self {
    :ready(actor, _) | :switch(actor) | :give_up(actor) | :finish(actor) => actor
    :acquire(actor, _) | :release(actor, _) | :wait(actor, _, _) => actor
    :sleep(actor) => actor
    :wake(task) => Actor { task, run: 0 }
    :idle | :clock | :name(_, _) => none
  }
}

pub data Record { tick: Tick, event: Event }

// One datagram's records, which are numbered on from `first`.
pub data Batch { trace: TraceId, first: RecordNumber, records: List<Record> }
  where records.size > 0 and first <= Int.max_value() - records.size

// Returns none unless the whole datagram is well formed.
pub fn decode(datagram: [u8]) -> Batch? {
  var input = cursor.new(try datagram.strip_prefix(magic))
  read_batch(edit input) catch _ { none }
}

data Malformed {}

fn read_batch(edit input: Cursor) -> Batch {
  if input.u8() != version { fail Malformed {} }
  trace = input.be32()
  first = read_u63(edit input)
  var records = List<Record>()
  while not input.is_at_end() { records.push(read_record(edit input)) }

  if records.is_empty() or first > Int.max_value() - records.size { fail Malformed {} }
  Batch { trace, first, records }
}

fn read_record(edit input: Cursor) -> Record {
  kind = input.u8()
  tick = read_u63(edit input)
  event: Event = match kind {
    1 => {
      actor = read_actor(edit input)
      if actor.run == 0 { fail Malformed {} }
      :ready(actor, read_u63(edit input))
    }
    2 => :switch(read_actor(edit input))
    3 => :idle
    4 => :acquire(read_actor(edit input), input.be16())
    5 => :release(read_actor(edit input), input.be16())
    6 => :wait(read_actor(edit input), input.be16(), read_task(edit input))
    7 => :give_up(read_actor(edit input))
    8 => :finish(read_actor(edit input))
    9 => :clock
    10 => :name(:task(input.u8()), read_name(edit input))
    11 => :name(:lock(input.be16()), read_name(edit input))
    12 => :sleep(read_actor(edit input))
    13 => :wake(read_actor(edit input).task)
    else => fail Malformed {}
  }

  Record { tick, event }
}

fn read_task(edit input: Cursor) -> Task { Task { id: input.u8(), priority: input.u8() } }

fn read_actor(edit input: Cursor) -> Actor {
  Actor { task: read_task(edit input), run: input.be32() }
}

fn read_name(edit input: Cursor) -> Name {
  size = input.u8()
  text = input.bytes(size).utf8() else fail Malformed {}
  Name.of(text) else fail Malformed {}
}

fn read_u63(edit input: Cursor) -> Int {
  claim if succeeds { result >= 0 }

  Int.of(input.be64()) else fail Malformed {}
}
