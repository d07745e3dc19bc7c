// Puts a trace's datagrams back in order, drops repeats, and decides when records are lost.
import ./records { Batch, Record, RecordNumber }

// An early datagram waits this long for the ones before it, unless too many are waiting.
pub const patience = 200ms
pub const max_held = 1024

data Held { batch: Frozen<Batch>, arrived: MonotonicTime }

pub type Sequencer {
  pub readonly next: RecordNumber = 0,  // the first record that's neither passed on nor lost
  pub readonly received: Int = 0,
  pub readonly lost: Int = 0,
  pub readonly ignored: Int = 0,  // repeats, and records that came after they were given up
  held: List<Held> = [],          // in order of their first records
}
  claim @received >= 0 and @lost >= 0 and @received + @lost == @next

// Records that are numbered on from `first`.
pub data Stretch { first: RecordNumber, records: List<Record> }

pub fn Sequencer.new() -> Sequencer { Sequencer {} }

pub fn Sequencer.push(edit self, take batch: Batch, now: MonotonicTime) {
  place = @held.partition_point(held => held.batch.first <= batch.first)
  @held.insert(place, Held { batch: Frozen.of(batch), arrived: now })
}

// Whether the lowest held datagram has nothing left to wait for.
pub fn Sequencer.is_due(self, now: MonotonicTime) -> Bool {
  lowest = @held.first() else return false
  lowest.batch.first <= @next or now - lowest.arrived >= patience or @held.size > max_held
}

// Returns the next records that are due. Any that it skips are lost for good.
pub fn Sequencer.pop(edit self, now: MonotonicTime) -> Stretch? {
  // **Once each.** No record is passed on twice, or after a later one.
  claim if result is some(stretch) {
    old @next <= stretch.first and @next == stretch.first + stretch.records.size
  } else {
    @next == old @next
  }

  while @is_due(now) {
    batch = @held.remove(0).batch
    first = max(batch.first, @next)
    repeats = min(first - batch.first, batch.records.size)
    @ignored += repeats
    if repeats == batch.records.size { continue }

    records = copy batch.records[repeats..]
    @lost += first - @next
    @received += records.size
    @next = first + records.size
    return Stretch { first, records }
  }

  none
}
