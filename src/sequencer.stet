// Puts a trace's datagrams back in order, drops repeats, and decides when records are lost.
import shared_state { Table, Visitor }
import ./records { Batch, Record, RecordNumber }

// An early datagram waits this long for the ones before it, unless too many are waiting.
pub const patience = 200ms
pub const max_held = 1024

// A held datagram's place in line. Its records are kept apart, since every change copies the line.
data Held { first: RecordNumber, size: Size, arrived: MonotonicTime, ticket: Int }

pub type Sequencer {
  pub readonly next: RecordNumber = 0,  // the first record that's neither passed on nor lost
  pub readonly received: Int = 0,
  pub readonly lost: Int = 0,
  pub readonly ignored: Int = 0,  // repeats, and records that came after they were given up
  held: List<Held> = [],  // in order of their first records
  batches: Table<Int, Frozen<Batch>> = Table(),  // by ticket
  next_ticket: Int = 0,
}
  claim @received >= 0 and @lost >= 0 and @received + @lost == @next
  claim every i in 0..@held.size, j in i + 1..@held.size {
    @held[i].first <= @held[j].first and @held[i].ticket != @held[j].ticket
  }

  // **Repeats.** No datagram is held twice, so each counts once toward `max_held`.
  claim every i in 0..@held.size, j in i + 1..@held.size {
    @held[i].first != @held[j].first or @held[i].size != @held[j].size
  }

  claim every held in @held {
    held.ticket < @next_ticket
      and @batches.get(held.ticket) is some(batch)
      and batch.first == held.first
      and batch.records.size == held.size
  }

// Whether a held datagram has this record.
spec fn Held.has(self, number: Int) -> Bool { @first <= number < @first + @size }

// Whether each datagram that's still held has the records that it had.
spec fn Sequencer.keeps_records(self, before: Sequencer) -> Bool {
  every held in @held {
    not before.held.has(held) or @batches.get(held.ticket) == before.batches.get(held.ticket)
  }
}

// Records that are numbered on from `first`.
pub data Delivery { first: RecordNumber, records: List<Record> }

pub fn Sequencer.new() -> Sequencer { Sequencer {} }

pub fn Sequencer.visit_tables(edit self, edit visitor: Visitor) { @batches.visit(edit visitor) }

pub fn Sequencer.push(edit self, take batch: Batch, now: MonotonicTime) {
  claim @next == old @next
  claim every number: Int {
    (any held in @held { held.has(number) })
      == ((any held in old @held { held.has(number) })
        or (old batch).first <= number < (old batch).first + (old batch).records.size)
  }

  // A repeat of a held datagram is only counted. Any other is held from now.
  spec size = (old batch).records.size
  claim if any held in old @held { held.first == (old batch).first and held.size == size } {
    identical(self, Sequencer { ..old self, ignored: old @ignored + size })
  } else {
    @keeps_records(old self) and any held in @held {
      held.arrived == now and @batches.get(held.ticket)?.value == old batch
    }
  }

  alike = @held.partition_point(held => held.first < batch.first)
  place = @held.partition_point(held => held.first <= batch.first)
  if @held[alike..place].any(held => held.size == batch.records.size) {
    @ignored += batch.records.size
    return
  }

  @held.insert(place, Held {
    first: batch.first,
    size: batch.records.size,
    arrived: now,
    ticket: @next_ticket,
  })

  @batches.put(@next_ticket, Frozen.of(batch))
  @next_ticket += 1
}

// Whether the lowest held datagram has nothing left to wait for.
pub fn Sequencer.is_due(self, now: MonotonicTime) -> Bool {
  lowest = @held.first() else return false
  lowest.first <= @next or now - lowest.arrived >= patience or @held.size > max_held
}

// Returns the next records that are due. Any that it skips are lost for good.
pub fn Sequencer.pop(edit self, now: MonotonicTime) -> Delivery? {
  // **Once each.** No record is passed on twice, or after a later one.
  claim if result is some(delivery) {
    old @next <= delivery.first and @next == delivery.first + delivery.records.size
  } else {
    @next == old @next
  }

  // Each record is passed on under the number that it came with.
  claim if result is some(delivery) {
    any held in old @held {
      held.has(delivery.first)
        and (old @batches).get(held.ticket) is some(batch)
        and delivery.records[..] == batch.records[delivery.first - held.first..]
    }
  }

  claim @keeps_records(old self)

  // **Losses.** No record that's here is called lost, and a gap is waited for first.
  claim if result is some(delivery) and delivery.first > old @next {
    (every held in old @held, number in old @next..delivery.first { not held.has(number) })
      and ((old @held).size > max_held or any held in old @held { now - held.arrived >= patience })
  }

  // **No delay.** A record whose turn has come isn't kept waiting, and only skipped ones are lost.
  claim if result is none {
    every held in @held { held.first > @next }
  }

  claim @lost == old @lost + (result?.first else old @next) - old @next

  // A datagram is let go only when none of its records is still to come.
  claim every held in old @held { held.first + held.size <= @next or @held.has(held) }

  while @is_due(now) {
    batch = @take_lowest()
    first = max(batch.first, @next)
    repeats = min(first - batch.first, batch.records.size)
    @ignored += repeats
    if repeats == batch.records.size { continue }

    records = copy batch.records[repeats..]
    @lost += first - @next
    @received += records.size
    @next = first + records.size
    return Delivery { first, records }
  }

  none
}

// Lets go of the lowest held datagram, as if it had never come.
pub fn Sequencer.drop_lowest(edit self) {
  require @held.size > 0
  claim @next == old @next and @held[..] == (old @held)[1..] and @keeps_records(old self)

  _ = @take_lowest()
}

fn Sequencer.take_lowest(edit self) -> Frozen<Batch> {
  ticket = @held.remove(0).ticket
  batch = copy @batches.at(ticket)
  @batches.remove(ticket)
  batch
}
