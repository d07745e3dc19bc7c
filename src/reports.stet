// Gathers what each report shows. The intake waits meanwhile, so the long parts are put into words
// later, as they're sent.
import ./records { TaskId, TraceId }
import ./run { Run }
import ./state { State }
import ./trace { Trace }

pub type Query = traces | about(TraceId, Topic)
pub type Topic = tasks | worst(TaskId)

pub type Item = line(Text) | sequence(Frozen<Run>)

pub table NotFound | text: Str {
  trace            | "there's no such trace"
  complete_run     | "that task has no complete run"
}

pub fn gather(state: State, query: Query) -> List<Item> fails NotFound {
  :about(id, topic) = query else return list_traces(state)
  trace = state.traces.get(id) else fail :trace
  match topic {
    :tasks => trace.schedule.tasks().map(task => Item.line(task_line(trace, task)))
    :worst(task) => [:sequence(trace.tally(task).worst else fail :complete_run)]
  }
}

fn list_traces(state: State) -> List<Item> {
  var items = List<Item>()
  for id in state.traces.keys().sorted() { items.push(:line(trace_line(id, state.traces.at(id)))) }

  items.push(:line("datagrams dropped: malformed {state.malformed}, no room {state.refused}"))
  items
}

fn trace_line(id: TraceId, trace: Trace) -> Text {
  counts = trace.sequencer
  "trace {id}: tick {trace.schedule.now}, received {counts.received}, lost {counts.lost}, "
    + "ignored {counts.ignored}, contradictions {trace.schedule.contradictions}"
}

fn task_line(trace: Trace, task: TaskId) -> Text {
  tally = trace.tally(task)
  open = trace.schedule.open_runs(task)
  overdue = tally.overdue + open.count(start => start.is_overdue(trace.schedule.now))
  margin: Text = if tally.worst is some(worst) {
    "tightest margin {worst.summary.margin()} in run {worst.summary.start.actor.run}"
  } else {
    "no complete run"
  }

  "task {task}: on time {tally.on_time}, late {tally.late}, incomplete {tally.incomplete}, "
    + "open {open.size}, overdue {overdue}, inverted {tally.inverted}, {margin}"
}
