// Feeds records straight to a trace, for the tests that need no network.
import ./records { Batch, Record, RecordNumber }
import ./sequencer { patience }
import ./state { State }
import ./trace { Trace }

// When a datagram that arrives now will stop waiting for those before it, which are then lost.
pub fn end_of_wait() -> MonotonicTime { Clock.monotonic() + patience }

// Takes in one datagram at once. Any records that it skips are lost.
pub fn feed(edit trace: Trace, first: RecordNumber, batch: [Record]) {
  trace.receive(Batch { trace: 7, first, records: copy batch }, Clock.monotonic())
  trace.take_next(end_of_wait())
}

// The same, for a state's trace 7.
pub fn feed_state(edit state: State, first: RecordNumber, batch: [Record]) {
  state.receive(Batch { trace: 7, first, records: copy batch }, Clock.monotonic())
  state.take_next(7, end_of_wait())
}

// Takes in each record in a datagram of its own, apart from those whose numbers are lost.
pub fn feed_singly(edit trace: Trace, all: [Record], lost: Set<Int>) {
  for number, record in all {
    if not lost.has(number) { feed(edit trace, number, [record]) }
  }
}
