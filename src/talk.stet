// Handles an engineer's connection. Each line is a command, and each reply ends with a line that's
// `ok` or begins with `error:`.
import net
import shared_state
import server/listener
import ./state { Shared, State }

const max_line_size = 256

pub const options: listener.Options = listener.Options {
  files_per_connection: 0,
  shutdown_timeout: 4s,
}

type Command = traces

fn parse_command(line: [u8]) -> Command? {
  match (try line.utf8()).words().list() {
    ["traces"] => :traces
    else => none
  }
}

pub fn handle_connection(edit connection: listener.Connection) {
  loop {
    connection.mark_idle()
    line = connection.read_line(max_line_size)

    // A bad line closes the connection, since the client may be speaking some other protocol.
    command = parse_command(line) else return connection.send("error: that isn't a command\n")
    match command {
      :traces => connection.send("{shared_state.read(Shared, list_traces)}ok\n")
    }
  }
}

fn list_traces(state: State) -> Text {
  var text = ""
  for id in state.traces.keys().sorted() {
    counts = state.traces.at(id).sequencer
    text.add("trace {id}: received {counts.received}, lost {counts.lost}, ")
    text.add("ignored {counts.ignored}\n")
  }

  text + "datagrams dropped: malformed {state.malformed}, no room {state.refused}\n"
}

pub fn send_goodbye(socket: net.Conn, reason: listener.EndReason) {
  match reason {
    :full => _ = Net.write(socket, "error: the collector is busy\n")
    :too_long => _ = Net.write(socket, "error: that line is too long\n")
    :draining | :idle | :stopped(_) | :closed | :aborted => {}
  }
}
