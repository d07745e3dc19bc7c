// Handles an engineer's connection. Each line is a command, and each reply ends with a line that's
// `ok` or begins with `error:`.
import net
import shared_state
import tasks
import server/listener
import ./records { TraceId }
import ./reports { NotFound, Query }
import ./state { Shared }
import ./wording

const max_line_size = 256
const piece_size = 16 << 10

pub const options: listener.Options = listener.Options {
  files_per_connection: 0,
  memory_per_connection: 16 << 20,  // for the longest list of misses
  shutdown_timeout: 4s,
}

type Command = ask(Query) | forget(TraceId)

fn parse_command(line: [u8]) -> Command? {
  words = (try line.utf8()).words().list()
  if words is ["forget", trace] {
    :forget(try parse_u32(trace))
  } else {
    :ask(try parse_query(words))
  }
}

fn parse_query(words: [Str]) -> Query? {
  match words {
    ["traces"] => :traces
    ["tasks", trace] => :about(try parse_u32(trace), :tasks)
    ["misses", trace] => :about(try parse_u32(trace), :misses)
    ["incomplete", trace] => :about(try parse_u32(trace), :incomplete)
    ["inversions", trace] => :about(try parse_u32(trace), :inversions)
    ["explain", trace, task, run] =>
      :about(try parse_u32(trace), :explain(try parse_u8(task), try parse_u32(run)))
    ["worst", trace, task] => :about(try parse_u32(trace), :worst(try parse_u8(task)))
    ["causes", trace] => :about(try parse_u32(trace), :causes)
    ["causes", trace, task] => :about(try parse_u32(trace), :task_causes(try parse_u8(task)))
    ["causes", trace, task, run] =>
      :about(try parse_u32(trace), :run_causes(try parse_u8(task), try parse_u32(run)))
    else => none
  }
}

fn parse_u32(word: Str) -> u32? { u32.of(try word.to_u64()) }

fn parse_u8(word: Str) -> u8? { u8.of(try word.to_u64()) }

pub fn handle_connection(edit connection: listener.Connection) {
  loop {
    connection.mark_idle()
    line = connection.read_line(max_line_size)

    // A bad line closes the connection, since the client may be speaking some other protocol.
    command = parse_command(line) else return connection.send("error: that isn't a command\n")
    match command {
      :ask(query) => answer(edit connection, query)
      :forget(id) => {
        was_there = shared_state.change(Shared, (state, _) => state.forget(id))
        connection.send(if was_there { "ok\n" } else { "error: {NotFound.trace.text}\n" })
      }
    }
  }
}

fn answer(edit connection: listener.Connection, query: Query) {
  var out = ""
  add_report(edit connection, edit out, query) catch NotFound(missing) {
    return connection.send("{out}error: {missing.text}\n")
  }

  connection.send("{out}ok\n")
}

fn add_report(edit connection: listener.Connection, edit out: Text, query: Query) {
  report = shared_state.read(Shared, state => reports.gather(state, query))
  names = report.names
  for item in report.items {
    match item {
      :line(text) => add_line(edit connection, edit out, text)
      :summary(run) => add_line(edit connection, edit out, wording.summary(names, run))
      :unseen(runs) => add_line(edit connection, edit out, wording.unseen(names, runs))
      :sequence(run) => {
        add_line(edit connection, edit out, wording.summary(names, run.summary))
        for step in run.steps {
          add_line(
            edit connection,
            edit out,
            wording.step(names, run.summary.start.actor.task, step),
          )
        }
      }
      :causes(lines, other) => {
        for line in wording.ranked(lines) {
          for text in wording.cause_lines(names, line) { add_line(edit connection, edit out, text) }
        }

        if other.all > 0 {
          add_line(edit connection, edit out, wording.other_causes(other))
        }
      }
      // allow(may-not-terminate): a part that's gathered later has no such parts of its own.
      :later(rest) => add_report(edit connection, edit out, rest)
    }
  }
}

// A long reply goes in pieces, with a turn for the intake between them, or records would be lost.
fn add_line(edit connection: listener.Connection, edit out: Text, line: Str) {
  out.add("{line}\n")
  if out.size < piece_size { return }
  connection.send(out)
  out.clear()
  if not tasks.yield_now() { fail listener.EndReason.aborted }
}

pub fn send_goodbye(socket: net.Conn, reason: listener.EndReason) {
  match reason {
    :full => _ = Net.write(socket, "error: the collector is busy\n")
    :too_long => _ = Net.write(socket, "error: that line is too long\n")
    :draining | :idle | :stopped(_) | :closed | :aborted => {}
  }
}
