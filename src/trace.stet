// All that's known of one trace, which is one boot or test of one bench.
import ./records { Batch }
import ./sequencer { Sequencer }

pub type Trace { pub readonly sequencer: Sequencer = Sequencer() }

pub fn Trace.new() -> Trace { Trace {} }

pub fn Trace.receive(edit self, take batch: Batch, now: MonotonicTime) {
  @sequencer.push(batch, now)
  @catch_up(now)
}

// Takes in the records that have nothing left to wait for.
pub fn Trace.catch_up(edit self, now: MonotonicTime) {
  while @sequencer.pop(now) is not none {}
}
