// Handles an engineer's connection. Each line is a command, and each reply ends with a line that's
// `ok` or begins with `error:`.
import net
import shared_state
import tasks
import server/listener
import ./reports { Query }
import ./state { Shared }
import ./wording

const max_line_size = 256
const piece_size = 16 << 10

pub const options: listener.Options = listener.Options {
  files_per_connection: 0,
  shutdown_timeout: 4s,
}

fn parse_query(line: [u8]) -> Query? {
  match (try line.utf8()).words().list() {
    ["traces"] => :traces
    ["tasks", trace] => :about(try parse_u32(trace), :tasks)
    ["misses", trace] => :about(try parse_u32(trace), :misses)
    ["incomplete", trace] => :about(try parse_u32(trace), :incomplete)
    ["inversions", trace] => :about(try parse_u32(trace), :inversions)
    ["explain", trace, task, run] =>
      :about(try parse_u32(trace), :explain(try parse_u8(task), try parse_u32(run)))
    ["worst", trace, task] => :about(try parse_u32(trace), :worst(try parse_u8(task)))
    else => none
  }
}

fn parse_u32(word: Str) -> u32? { u32.of(try word.to_u64()) }

fn parse_u8(word: Str) -> u8? { u8.of(try word.to_u64()) }

pub fn handle_connection(edit connection: listener.Connection) {
  loop {
    connection.mark_idle()
    line = connection.read_line(max_line_size)

    // A bad line closes the connection, since the client may be speaking some other protocol.
    query = parse_query(line) else return connection.send("error: that isn't a command\n")
    answer(edit connection, query)
  }
}

fn answer(edit connection: listener.Connection, query: Query) {
  items = shared_state.read(Shared, state => reports.gather(state, query)) catch missing {
    return connection.send("error: {missing.text}\n")
  }

  var out = ""
  for item in items {
    match item {
      :line(text) => add_line(edit connection, edit out, text)
      :summary(run) => add_line(edit connection, edit out, wording.summary(run))
      :unseen(runs) => add_line(edit connection, edit out, wording.unseen(runs))
      :sequence(run) => {
        add_line(edit connection, edit out, wording.summary(run.summary))
        for step in run.steps {
          add_line(edit connection, edit out, wording.step(run.summary.start.actor.task, step))
        }
      }
    }
  }

  connection.send("{out}ok\n")
}

// A long reply goes in pieces, with a turn for the intake between them, or records would be lost.
fn add_line(edit connection: listener.Connection, edit out: Text, line: Str) {
  out.add("{line}\n")
  if out.size < piece_size { return }
  connection.send(out)
  out.clear()
  if not tasks.yield_now() { fail listener.EndReason.aborted }
}

pub fn send_goodbye(socket: net.Conn, reason: listener.EndReason) {
  match reason {
    :full => _ = Net.write(socket, "error: the collector is busy\n")
    :too_long => _ = Net.write(socket, "error: that line is too long\n")
    :draining | :idle | :stopped(_) | :closed | :aborted => {}
  }
}
