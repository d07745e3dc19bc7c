// Gathers what each report shows. The intake waits meanwhile, so the long parts are put into words
// later, as they're sent.
import ./block { Block, Line, Ticks }
import ./journal { Journal }
import ./names { Names }
import ./records { RunNumber, TaskId, TraceId }
import ./run { Account, Summary }
import ./outcome { Unseen }
import ./state { State }
import ./trace { Trace }

pub type Query = traces | about(TraceId, Topic)

pub type Topic =
  | tasks
  | misses
  | incomplete
  | inversions
  | most_inverted(TaskId)  // one task's part of `inversions`
  | worst(TaskId)
  | explain(TaskId, RunNumber)
  | causes
  | task_causes(TaskId)
  | run_causes(TaskId, RunNumber)

pub type Item =
  | line(Text)
  | summary(Summary)
  | unseen(Unseen)
  | sequence(Account)
  | causes(lines: List<Line>, other: Ticks)
  | later(Query)  // gathered only when its turn comes, since all of them may not fit in memory

pub data Report { items: List<Item>, names: Names = Names() }

pub table NotFound | text: Str {
  trace            | "there's no such trace"
  complete_run     | "that task has no complete run"
  run              | "that run isn't kept"
}

pub fn gather(state: State, query: Query) -> Report fails NotFound {
  :about(id, topic) = query else return Report { items: list_traces(state) }
  trace = state.traces.get(id) else fail :trace
  Report { items: items_about(id, trace, topic), names: trace.names }
}

fn items_about(id: TraceId, trace: Trace, topic: Topic) -> List<Item> fails NotFound {
  match topic {
    :tasks => trace.schedule.tasks().map(task => Item.line(task_line(trace, task)))
    :misses => list_journal(trace.all_misses()) + list_overdue(trace)
    :incomplete => list_journal(trace.all_incomplete())
    :inversions => trace.schedule.tasks().map(task => Item.later(:about(id, :most_inverted(task))))
    :most_inverted(task) => most_inverted(trace, task)
    :explain(task, number) => [:sequence(trace.find_run(task, number) else fail :run)]
    :worst(task) => [:sequence(trace.tally(task).worst else fail :complete_run)]
    :causes => trace.schedule.tasks().map(task => Item.later(:about(id, :task_causes(task))))
    :task_causes(task) => task_causes(trace, task)
    :run_causes(task, number) => run_causes(trace.find_run_with_causes(task, number) else fail :run)
  }
}

fn list_traces(state: State) -> List<Item> {
  var items = List<Item>()
  for id in state.traces.keys().sorted() { items.push(:line(trace_line(id, state.traces.at(id)))) }

  items.push(:line("datagrams dropped: malformed {state.malformed}, no room {state.refused}"))
  items
}

fn trace_line(id: TraceId, trace: Trace) -> Text {
  counts = trace.sequencer
  "trace {id}: tick {trace.schedule.timeline.now}, received {counts.received}, lost {counts.lost}, "
    + "ignored {counts.ignored}, contradictions {trace.schedule.timeline.contradictions}"
}

fn task_line(trace: Trace, task: TaskId) -> Text {
  tally = trace.tally_so_far(task)
  open = trace.schedule.open_runs(task)
  overdue = tally.overdue + open.count(start => start.is_overdue(trace.schedule.timeline.now))
  margin: Text = if tally.worst is some(worst) {
    "tightest margin {worst.summary.margin()} in run {worst.summary.start.actor.run}"
  } else {
    "no complete run"
  }

  "{trace.names.task(task)}: on time {tally.on_time}, late {tally.late}, incomplete {tally.incomplete}, "
    + "open {open.size}, overdue {overdue}, inverted {tally.inverted}, {margin}"
}

fn most_inverted(trace: Trace, task: TaskId) -> List<Item> {
  run = trace.tally_so_far(task).most_inverted else return []
  [:sequence(run)]
}

fn task_causes(trace: Trace, task: TaskId) -> List<Item> {
  block = trace.block(task) else return []
  heading = "{trace.names.task(task)}: late {block.late}, overdue {block.overdue}, "
    + "followed for {block.followed}"
  [:line(heading), causes(block)]
}

fn run_causes(run: Account) -> List<Item> {
  var block = Block()
  block.add(run)
  [:summary(run.summary), causes(block)]
}

fn causes(block: Block) -> Item {
  :causes(List.filled_by(block.lines.size(), place => block.lines.at(place)), block.other)
}

fn list_journal(journal: Journal) -> List<Item> {
  var items = List<Item>()
  if journal.dropped > 0 {
    items.push(:line("older entries dropped: {journal.dropped}"))
  }

  journal.entries.each(entry => items.push(match entry {
    :run(run) => :summary(run.summary)
    :brief(summary) => :summary(summary)
    :unseen(runs) => :unseen(runs)
  }))

  items
}

// A run that never finishes, as in a deadlock, has missed its deadline too.
fn list_overdue(trace: Trace) -> List<Item> {
  schedule = trace.schedule
  var items = List<Item>()
  for task in schedule.tasks() {
    for place, start in schedule.open_runs(task) {
      if start.is_overdue(schedule.timeline.now) {
        items.push(:summary(schedule.explain_open(task, place).summary))
      }
    }
  }

  items
}
