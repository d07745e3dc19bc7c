// Puts runs, their steps and their causes into words.
import ./activity { Activity }
import ./block { Line, Ticks }
import ./charge { Meanwhile, Cause }
import ./names { Names }
import ./records { Task }
import ./run { Step, Summary }
import ./outcome { Unseen }

pub fn summary(names: Names, run: Summary) -> Text {
  start = run.start
  verdict: Text = match run.ending {
    :finished => if run.verdict() is :on_time { "on time" } else { "late" }
    :open => "open"
    :incomplete(reason) => "incomplete because {reason.text}"
  }

  // Only a complete run has a response time and a margin.
  extent = if run.ending is :finished {
    "response {run.response()}, margin {run.margin()}"
  } else if run.has_missed_deadline() {
    "followed for {run.followed()}, already {run.overdue()} overdue"
  } else {
    "followed for {run.followed()}"
  }

  "{names.task(start.actor.task.id)} run {start.actor.run}: {verdict}, ready at {start.tick}, "
    + "deadline {start.deadline}, {extent}, working {run.working}, "
    + "interrupted {run.interrupted}, blocked {run.blocked}, inverted {run.inverted}"
}

pub fn unseen(names: Names, runs: Unseen) -> Text {
  which = if runs.first == runs.last {
    "run {runs.first}"
  } else {
    "runs {runs.first} to {runs.last}"
  }

  "{names.task(runs.task)} {which}: incomplete because no ready record came"
}

pub fn step(names: Names, of: Task, part: Step) -> Text {
  var text = "  {part.from}..{part.to} {doing(names, part.activity)}"
  if part.activity.culprit(of) is some(culprit) {
    text.add("; INVERSION: {names.task(culprit.id)} has priority {culprit.priority}, ")
    text.add("below {of.priority}")
  }

  text
}

fn doing(names: Names, what: Activity) -> Text {
  charged = charge.of(what) else return "unknown, because records were lost"
  var text = cause_text(names, charged.cause)
  if what is :blocked(by) and by.end is :unheard(_) { text.add(", which may be blocked too") }
  if charged.meanwhile is some(it) { text.add(", {meanwhile(names, it)}") }
  text
}

fn cause_text(names: Names, cause: Cause) -> Text {
  match cause {
    :working => "working"
    :queued => "interrupted by its own earlier run"
    :interrupted(:ran(other)) => "interrupted by {names.task(other)}"
    :interrupted(during) => "interrupted {meanwhile(names, during)}"
    :asleep => "asleep"
    :blocked(chain) => {
      links = chain.links().map(link => "{names.lock(link.lock)} held by {names.task(link.holder)}")
      "blocked on {links.join(", which is blocked on ")}"
    }
  }
}

fn meanwhile(names: Names, during: Meanwhile) -> Text {
  match during {
    :ran(other) => "while {names.task(other)} ran"
    :slept(holder) => "while {names.task(holder)} slept"
    :idle => "while no task ran"
    :unknown => "while it's unknown what ran"
    :deadlock => "in a DEADLOCK"
  }
}

// The most ticks come first, and ties go by the wording without names.
pub fn ranked(lines: [Line]) -> List<Line> {
  unnamed = Names()
  keyed = lines.map(line => (-line.ticks.all, cause_text(unnamed, line.cause), line))
  keyed.sorted_by(it => (it.0, it.1[..])).map(it => it.2)
}

// A cause's line, and for a blockage the lines that split it, ranked in the same way.
pub fn cause_lines(names: Names, line: Line) -> List<Text> {
  unnamed = Names()
  splits = line.splits.map((during, ticks) => (-ticks, meanwhile(unnamed, during), during))
  first = "  {cause_text(names, line.cause)}: {counts(line.ticks)}, runs {line.runs}, "
    + "enough for {line.enough_for}"
  [first] + splits
    .sorted_by(it => (it.0, it.1[..]))
    .map(it => "    {meanwhile(names, it.2)}: ticks {-it.0}")
}

pub fn other_causes(ticks: Ticks) -> Text { "  other causes: {counts(ticks)}" }

fn counts(ticks: Ticks) -> Text {
  "ticks {ticks.all}, queued {ticks.queued}, inverted {ticks.inverted}"
}
