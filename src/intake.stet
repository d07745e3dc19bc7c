// Takes the benches' datagrams. It never replies, so a forged sender can't use it to flood anyone.
import net
import shared_state
import tasks
import server/config
import ./records { TraceId }
import ./state { Shared }

const max_datagram_size = 65_535
const sweep_interval = 50ms

// Runs until it's canceled or the socket fails.
pub fn collect(socket: net.Socket) { tasks.cancel_when(() => receive_all(socket), sweep) }

// A bench may fall silent just after a loss, so the records that it left waiting need a timer.
fn sweep() {
  while tasks.sleep(sweep_interval) is :woke {
    now = Clock.monotonic()
    for id in shared_state.read(Shared, state => state.traces_due(now)) { catch_up(id, now) }
  }
}

// A loss ends all of a trace's open runs at once. If explaining them is too much, it would be too
// much at every later try, so they're dropped unexplained and the trace goes on.
fn catch_up(id: TraceId, now: MonotonicTime) {
  tasks.isolated(
    limits: tasks.request_limits,
    () => shared_state.change(Shared, (state, _) => state.catch_up(id, now)),
  ) catch stop {
    Log.line("trace {id} couldn't catch up, so its open runs are incomplete: {stop}")
    tasks.isolated(() => shared_state.change(Shared, (state, _) => state.shed(id))) catch again {
      Log.line("trace {id} couldn't drop its open runs: {again}")
    }
  }
}

// There's one worker, which keeps the datagrams in order. If it panics, only that datagram is
// dropped, and its records show as lost.
fn receive_all(socket: net.Socket) {
  tasks.workers<List<u8>>(
    max_tasks: 1,
    limits: tasks.request_limits,
    () => next_datagram(socket),
    datagram => handle_datagram(datagram),
  )
}

fn next_datagram(socket: net.Socket) -> tasks.Next<List<u8>> {
  var datagram = List<u8>()
  match Udp.receive(socket, edit datagram, max_datagram_size) {
    :ok(_, _) => :ok(datagram)
    :refused | :timed_out => :not_yet
    :closed | :canceled | :malformed => :done
  }
}

fn handle_datagram(datagram: [u8]) {
  batch = records.decode(datagram)
    else return shared_state.change(Shared, (state, _) => state.count_malformed())
  if config.has_memory_for_growth() {
    shared_state.change(Shared, (state, _) => state.receive(batch, Clock.monotonic()))
  } else {
    shared_state.change(Shared, (state, _) => state.count_refused())
  }
}
