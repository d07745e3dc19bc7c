// Puts a trace's datagrams back in order, drops repeats, and decides when records are lost.
import ./records { Batch, Record, RecordNumber }

// An early datagram waits this long for the ones before it, unless too many are waiting.
pub const patience = 200ms
pub const max_held = 1024

data Held { batch: Frozen<Batch>, arrived: MonotonicTime }

pub type Sequencer {
  pub readonly next: RecordNumber = 0,  // the first record that's neither passed on nor lost
  pub readonly received: Int = 0,
  pub readonly lost: Int = 0,
  pub readonly ignored: Int = 0,  // repeats, and records that came after they were given up
  held: List<Held> = [],          // in order of their first records
}
  claim @received >= 0 and @lost >= 0 and @received + @lost == @next
  claim every i in 0..@held.size, j in i..@held.size {
    @held[i].batch.first <= @held[j].batch.first
  }

// Whether a held datagram has this record.
spec fn Held.has(self, number: Int) -> Bool {
  @batch.first <= number < @batch.first + @batch.records.size
}

// Records that are numbered on from `first`.
pub data Stretch { first: RecordNumber, records: List<Record> }

pub fn Sequencer.new() -> Sequencer { Sequencer {} }

pub fn Sequencer.push(edit self, take batch: Batch, now: MonotonicTime) {
  claim @next == old @next
  claim every number: Int {
    (any held in @held { held.has(number) })
      == ((any held in old @held { held.has(number) })
        or (old batch).first <= number < (old batch).first + (old batch).records.size)
  }

  place = @held.partition_point(held => held.batch.first <= batch.first)
  @held.insert(place, Held { batch: Frozen.of(batch), arrived: now })
}

// Whether the lowest held datagram has nothing left to wait for.
pub fn Sequencer.is_due(self, now: MonotonicTime) -> Bool {
  lowest = @held.first() else return false
  lowest.batch.first <= @next or now - lowest.arrived >= patience or @held.size > max_held
}

// Returns the next records that are due. Any that it skips are lost for good.
pub fn Sequencer.pop(edit self, now: MonotonicTime) -> Stretch? {
  // **Once each.** No record is passed on twice, or after a later one.
  claim if result is some(stretch) {
    old @next <= stretch.first and @next == stretch.first + stretch.records.size
  } else {
    @next == old @next
  }

  // Each record is passed on under the number that it came with.
  claim if result is some(stretch) {
    any held in old @held {
      held.has(stretch.first)
        and stretch.records[..] == held.batch.records[stretch.first - held.batch.first..]
    }
  }

  // **Losses.** No record that's here is called lost, and a gap is waited for first.
  claim if result is some(stretch) and stretch.first > old @next {
    (every held in old @held, number in old @next..stretch.first { not held.has(number) })
      and ((old @held).size > max_held or any held in old @held { now - held.arrived >= patience })
  }

  // A datagram is let go only when none of its records is still to come.
  claim every held in old @held {
    held.batch.first + held.batch.records.size <= @next or @held.has(held)
  }

  while @is_due(now) {
    batch = @held.remove(0).batch
    first = max(batch.first, @next)
    repeats = min(first - batch.first, batch.records.size)
    @ignored += repeats
    if repeats == batch.records.size { continue }

    records = copy batch.records[repeats..]
    @lost += first - @next
    @received += records.size
    @next = first + records.size
    return Stretch { first, records }
  }

  none
}

// Lets go of the lowest held datagram, as if it had never come.
pub fn Sequencer.drop_lowest(edit self) {
  require @held.size > 0
  claim @next == old @next and @held[..] == (old @held)[1..]

  _ = @held.remove(0)
}
