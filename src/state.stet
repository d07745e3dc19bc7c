// The state that the intake changes and the reports read. A change runs on a draft, so if it
// panics, the state stays as it was and the collector carries on. The draft copies a trace's fields
// for every datagram, so whatever grows belongs in a Table, a Fifo or a Frozen (test/pace.py).
import shared_state { SharedState, Table, Visitor }
import ./records { Batch, TraceId }
import ./trace { Trace }

const max_traces = 256

pub shared port Shared = SharedState<State>

pub type State {
  max_history: Size,  // for each trace
  pub readonly traces: Table<TraceId, Trace> = Table(),
  pub readonly malformed: Int = 0,  // datagrams that couldn't be read
  pub readonly refused: Int = 0,    // datagrams that there was no room for
}

fn State.visit_tables(edit self, edit visitor: Visitor) {
  @traces.visit_with_rows(edit visitor, Trace.visit_tables)
}

pub fn State.new(max_history: Size) -> State { State { max_history } }

pub fn new(max_history: Size) -> SharedState<State> {
  shared_state.new(State(max_history), State.visit_tables)
}

pub fn State.receive(edit self, take batch: Batch, now: MonotonicTime) {
  id = batch.trace
  if not @traces.has(id) {
    if @traces.size() >= max_traces { return @count_refused() }
    @traces.put(id, Trace(@max_history))
  }

  @traces.at_to_edit(id).receive(batch, now)
}

pub fn State.traces_due(self, now: MonotonicTime) -> List<TraceId> {
  @traces.keys_where((_, trace) => trace.sequencer.is_due(now))
}

pub fn State.is_due(self, id: TraceId, now: MonotonicTime) -> Bool {
  @traces.get(id) is some(trace) and trace.sequencer.is_due(now)
}

pub fn State.take_next(edit self, id: TraceId, now: MonotonicTime) {
  if edit @traces.get_to_edit(id) is some(trace) { trace.take_next(now) }
}

// Gives something up because a trace's next datagram cost too much, and in the end that datagram.
pub fn State.shed(edit self, id: TraceId) {
  edit trace = @traces.get_to_edit(id) else return
  if not trace.shed() { @drop_next(id) }
}

pub fn State.drop_next(edit self, id: TraceId) {
  edit trace = @traces.get_to_edit(id) else return
  trace.drop_next()
  @count_refused()
}

// Returns false if there's no such trace.
pub fn State.forget(edit self, id: TraceId) -> Bool {
  was_there = @traces.has(id)
  @traces.remove(id)
  was_there
}

pub fn State.count_malformed(edit self) { @malformed += 1 }

pub fn State.count_refused(edit self) { @refused += 1 }
