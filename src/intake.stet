// Takes the benches' datagrams. It never replies, so a forged sender can't use it to flood anyone.
import net
import shared_state
import tasks
import server/config
import ./records { Batch, TraceId }
import ./state { Shared, State }

const max_datagram_size = 65_535
const max_unread = 8192  // more datagrams than the socket's buffer can hold
const datagrams_per_change = 16
const sweep_interval = 50ms

// Runs until it's canceled or the socket fails.
pub fn collect(socket: net.Socket) {
  // Every datagram that came before this has been read. A wait for a missing one is timed by it,
  // and not by the clock, which runs on while the collector is too busy to read.
  var read_until = Clock.monotonic()
  while tasks.yield_now() {
    var datagram = List<u8>()
    until_sweep = max(read_until + sweep_interval - Clock.monotonic(), 1ms)
    match tasks.limit_waits(
      until_sweep,
      () => Udp.receive(socket, edit datagram, max_datagram_size),
    ) {
      :ok(_, _) => handle_datagram(datagram, read_until)
      :refused | :timed_out => {}
      :closed | :canceled | :malformed => return
    }

    now = Clock.monotonic()
    if now - read_until >= sweep_interval {
      handle_unread(socket, read_until)
      read_until = now
      sweep(read_until)
    }
  }
}

fn handle_unread(socket: net.Socket, read_until: MonotonicTime) {
  for _ in 0..max_unread {
    var datagram = List<u8>()
    :ok(_, _) = Udp.receive_now(socket, edit datagram, max_datagram_size) else return
    handle_datagram(datagram, read_until)
    if not tasks.yield_now() { return }
  }
}

// A bench may fall silent just after a loss, so the records that it left waiting need a timer.
fn sweep(read_until: MonotonicTime) {
  for id in shared_state.read(Shared, state => state.traces_due(read_until)) {
    catch_up(id, read_until)
  }
}

fn handle_datagram(datagram: [u8], read_until: MonotonicTime) {
  batch = records.decode(datagram)
    else return shared_state.change(Shared, (state, _) => state.count_malformed())
  if config.has_memory_for_growth() and receive(batch, read_until) {
    catch_up(batch.trace, read_until)
  } else {
    shared_state.change(Shared, (state, _) => state.count_refused())
  }
}

// A change costs more than a small datagram does, so one change both holds it and takes it in. If
// that's too much, it's only held. Returns false if even that is.
fn receive(batch: Batch, read_until: MonotonicTime) -> Bool {
  now = Clock.monotonic()
  is_done = try_change(batch.trace, state => {
    state.receive(batch, now)
    state.take_next(batch.trace, read_until)
  })

  is_done or try_change(batch.trace, state => state.receive(batch, now))
}

// Takes in the datagrams that are due, a few in each change.
fn catch_up(id: TraceId, read_until: MonotonicTime) {
  while is_due(id, read_until) {
    is_done = try_change(id, state => {
      for _ in 0..datagrams_per_change { state.take_next(id, read_until) }
    })

    if not is_done { return catch_up_singly(id, read_until) }
  }
}

// One record can end all of a trace's open runs. If explaining them is too much, it would be too
// much at every later try, so something is given up each time.
fn catch_up_singly(id: TraceId, read_until: MonotonicTime) {
  while is_due(id, read_until) {
    has_moved_on = try_change(id, state => state.take_next(id, read_until))
      or try_change(id, state => state.shed(id))
      or try_change(id, state => state.drop_next(id))
    if not has_moved_on { return }
  }
}

// Gives the engineers a turn first. Nothing is due once the intake is canceled.
fn is_due(id: TraceId, read_until: MonotonicTime) -> Bool {
  tasks.yield_now() and shared_state.read(Shared, state => state.is_due(id, read_until))
}

// Returns false, with the state as it was, if the change runs out of memory or time, or panics.
fn try_change(id: TraceId, change: pure fn(edit State)) -> Bool {
  tasks.isolated(
    limits: tasks.request_limits,
    () => shared_state.change(Shared, (state, _) => change(edit state)),
  ) catch stop {
    Log.line("trace {id} couldn't take in its records: {stop}")
    return false
  }

  true
}
