// Puts runs and their steps into words.
import ./activity { Activity, Blockage }
import ./kernel { Processor }
import ./names { Names }
import ./records { Task }
import ./run { Step, Summary }
import ./outcome { Unseen }

pub fn summary(names: Names, run: Summary) -> Text {
  start = run.start
  verdict: Text = match run.ending {
    :finished => if run.verdict() is :on_time { "on time" } else { "late" }
    :open => "open"
    :incomplete(cause) => "incomplete because {cause.text}"
  }

  // Only a complete run has a response time and a margin.
  extent = if run.ending is :finished {
    "response {run.response()}, margin {run.margin()}"
  } else if run.has_missed_deadline() {
    "followed for {run.followed()}, already {run.overdue()} overdue"
  } else {
    "followed for {run.followed()}"
  }

  "{names.task(start.actor.task.id)} run {start.actor.run}: {verdict}, ready at {start.tick}, "
    + "deadline {start.deadline}, {extent}, working {run.working}, "
    + "interrupted {run.interrupted}, blocked {run.blocked}, inverted {run.inverted}"
}

pub fn unseen(names: Names, runs: Unseen) -> Text {
  which = if runs.first == runs.last {
    "run {runs.first}"
  } else {
    "runs {runs.first} to {runs.last}"
  }

  "{names.task(runs.task)} {which}: incomplete because no ready record came"
}

pub fn step(names: Names, of: Task, part: Step) -> Text {
  var text = "  {part.from}..{part.to} {doing(names, part.activity)}"
  if part.activity.culprit(of) is some(culprit) {
    text.add("; INVERSION: {names.task(culprit.id)} has priority {culprit.priority}, ")
    text.add("below {of.priority}")
  }

  text
}

fn doing(names: Names, what: Activity) -> Text {
  match what {
    :working => "working"
    :queued => "interrupted by its own earlier run"
    :interrupted(:running(other)) => "interrupted by {names.task(other.task.id)}"
    :interrupted(processor) => "interrupted {meanwhile(names, processor)}"
    :blocked(blockage) => chain(names, blockage)
    :unknown => "unknown, because records were lost"
  }
}

fn chain(names: Names, blockage: Blockage) -> Text {
  links = blockage.links.map(link => "{names.lock(link.lock)} held by {names.task(link.holder.id)}")
  end: Text = match blockage.end {
    :unblocked(processor) => meanwhile(names, processor)
    :unheard(processor) => "which may be blocked too, {meanwhile(names, processor)}"
    :deadlock => "in a DEADLOCK"
  }

  "blocked on {links.join(", which is blocked on ")}, {end}"
}

fn meanwhile(names: Names, processor: Processor) -> Text {
  match processor {
    :running(other) => "while {names.task(other.task.id)} ran"
    :idle => "while no task ran"
    :unknown => "while it's unknown what ran"
  }
}
