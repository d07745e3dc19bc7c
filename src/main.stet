// late --records HOST:PORT --reports HOST:PORT [--history ENTRIES]
//
// Collects task switches from test benches over UDP, and explains missed deadlines over TCP.
import cli
import net
import tasks
import server/listener
import ./intake
import ./state { Shared }
import ./talk

data Options is cli.Cli {
  records: net.Address,     // where benches send their records (UDP)
  reports: net.Address,     // where engineers ask for reports (TCP)
  history: Size = 100_000,  // how many changes of the schedule a run is followed through
}

fn collect_or_quit(socket: net.Socket) {
  intake.collect(socket)
  if not tasks.is_canceled() {
    Log.line("the socket for records failed")
    tasks.quit(1)
  }
}

// The exit code is 2 for a bad option, and 1 for any other failure.
fn main() {
  Options { records, reports, history } = cli.read<Options>("late")
  socket = net.listen_udp(records.host, records.port)
  with Shared = state.new(history) {
    has_listened = listener.serve(
      reports.host,
      reports.port,
      talk.options,
      port => Console.line("records on {records}, reports on {reports.line_with_port(port)}"),
      connection => talk.handle_connection(edit connection),
      talk.send_goodbye,
      background: () => collect_or_quit(socket),
    )
    if not has_listened { tasks.quit(1) }
  }
}
